// Flags a shoot-out after scores that aren't level.
part of flags

pub spec fn has_needless_shoot_out(game: Match) -> Bool {
  is_level = game.outcome is :played(home, away)
    and 3 * home.goals + home.points == 3 * away.goals + away.points

  game.shoot_out is not none and not is_level
}

spec fn flags_needless_shoot_outs(flags: [Flag], matches: [Match]) -> Bool {
  every game in matches {
    if has_needless_shoot_out(game) {
      flags.has(Flag { line: game.line, misfit: :needless_shoot_out })
    }
  }
}

spec fn has_needless_shoot_out_at(matches: [Match], line: Int) -> Bool {
  any game in matches { game.line == line and has_needless_shoot_out(game) }
}

fn needless_shoot_outs(matches: [Match]) -> List<Flag> {
  claim flags_needless_shoot_outs(result, matches)
  claim every flag in result {
    flag.misfit is :needless_shoot_out and has_needless_shoot_out_at(matches, flag.line)
  }

  var flags = List<Flag>()
  for game in matches {
    if game.shoot_out is not none and not game.is_won_on_penalties() {
      flags.push(Flag { line: game.line, misfit: :needless_shoot_out })
    }
  }

  flags
}
