// Flags a team that plays on when it's out, and one that never uses its second chance.
part of flags

import /src/defeats { plays_on, plays_on_in_group }

spec fn is_flagged(flags: [Flag], team: Str, line: Int) -> Bool {
  any flag in flags {
    flag.line == line and flag.misfit is :played_on(named, _) and named == team
  }
}

spec fn flags_playing_on(flags: [Flag], draw: Draw) -> Bool {
  in_knockout = every at, game in draw.season.matches {
    every team: Text {
      if plays_on(draw, team, at) { is_flagged(flags, team, game.line) }
    }
  }

  in_knockout and every group in draw.season.groups {
    every game in group.matches {
      every team: Text {
        if plays_on_in_group(draw, team, game) { is_flagged(flags, team, game.line) }
      }
    }
  }
}

fn playing_on(defeats: Defeats) -> List<Flag> {
  defeats.played_on.map(found => Flag {
    line: found.line,
    misfit: :played_on(found.team, found.out_line),
  })
}

fn unused_second_chances(season: Season, defeats: Defeats) -> List<Flag> {
  claim every flag in result { flag.misfit is :unused_second_chance(_) }

  var flags = List<Flag>(), last_lines = Map<Text, Int>()
  for game in season.matches {
    for side in Side.all { last_lines[game.team(side)] = game.line }
  }

  for team, line in last_lines {
    if defeats.standing(team) == :on_second_chance(line) {
      flags.push(Flag { line, misfit: :unused_second_chance(team) })
    }
  }

  flags
}
