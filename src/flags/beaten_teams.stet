// Flags a team that plays on when it's out, and one that never uses its second chance.
part of flags

import /src/defeats { plays_on, went_out_at }
import /src/season { lines_rise }

spec fn is_flagged(flags: [Flag], team: Str, line: Int) -> Bool {
  any flag in flags {
    flag.line == line and flag.misfit is :played_on(named, _) and named == team
  }
}

spec fn flags_playing_on(flags: [Flag], draw: Draw, matches: [Match]) -> Bool {
  every game in matches {
    every team: Text {
      if plays_on(draw, team, game) { is_flagged(flags, team, game.line) }
    }
  }
}

spec fn plays_on_at(draw: Draw, matches: [Match], team: Str, line: Int) -> Bool {
  any game in matches { game.line == line and plays_on(draw, team, game) }
}

fn playing_on(draw: Draw, defeats: Defeats, matches: [Match]) -> List<Flag> {
  proved require defeats.are_those_of(draw)
  claim flags_playing_on(result, draw, matches)
  claim every flag in result {
    flag.misfit is :played_on(team, out_line)
      and plays_on_at(draw, matches, team, flag.line)
      and went_out_at(draw, team, out_line)
  }

  proof lines_rise(draw.season)
  var flags = List<Flag>()
  for game in matches {
    for side in Side.all {
      if defeats.standing(game.team(side)) is :out(out_line) and out_line < game.line {
        flags.push(Flag { line: game.line, misfit: :played_on(game.team(side), out_line) })
      }
    }
  }

  flags
}

fn unused_second_chances(season: Season, defeats: Defeats) -> List<Flag> {
  claim every flag in result { flag.misfit is :unused_second_chance(_) }

  var flags = List<Flag>(), last_lines = Map<Text, Int>()
  for game in season.matches {
    for side in Side.all { last_lines[game.team(side)] = game.line }
  }

  for team, line in last_lines {
    if defeats.standing(team) == :on_second_chance(line) {
      flags.push(Flag { line, misfit: :unused_second_chance(team) })
    }
  }

  flags
}
