// Flags a replay that comes too late, or never comes.
part of flags

// After a drawn match, each team's next match should be the replay.
fn matches_before_replays(draw: Draw) -> List<Flag> {
  claim every flag in result { flag.misfit is :played_before_replay(_, _) }

  var flags = List<Flag>(), just_drew = Map<Text, Size>()
  for at, game in draw.season.matches {
    for side in Side.all {
      team = game.team(side)
      if just_drew.swap_remove(team) is some(drawn) and draw.place_of[drawn] != draw.place_of[at] {
        level_line = draw.season.matches[drawn].line
        flags.push(Flag { line: game.line, misfit: :played_before_replay(team, level_line) })
      }

      if game.is_drawn() { just_drew[team] = at }
    }
  }

  flags
}

fn missing_replays(draw: Draw) -> List<Flag> {
  claim every flag in result { flag.misfit is :never_replayed(_, _) }

  var flags = List<Flag>()
  for place in draw.places {
    game = place.tie.last_match()
    if game.is_drawn() {
      flags.push(Flag { line: game.line, misfit: :never_replayed(game.home, game.away) })
    }
  }

  flags
}
