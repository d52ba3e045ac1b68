// Flags the lines that are left out of the draw.
part of flags

spec fn flags_late_byes(flags: [Flag], season: Season) -> Bool {
  every bye in season.late_byes {
    flags.has(Flag { line: bye.line, misfit: :late_bye(bye.team, bye.played_line) })
  }
}

fn late_byes(season: Season) -> List<Flag> {
  claim every flag in result { flag.misfit is :late_bye(_, _) }
  claim flags_late_byes(result, season)

  season.late_byes.map(bye => Flag { line: bye.line, misfit: :late_bye(bye.team, bye.played_line) })
}

spec fn flags_self_matches(flags: [Flag], season: Season) -> Bool {
  every game in season.self_matches {
    flags.has(Flag { line: game.line, misfit: :played_itself(game.home) })
  }
}

fn self_matches(season: Season) -> List<Flag> {
  claim every flag in result { flag.misfit is :played_itself(_) }
  claim flags_self_matches(result, season)

  season.self_matches.map(game => Flag { line: game.line, misfit: :played_itself(game.home) })
}
