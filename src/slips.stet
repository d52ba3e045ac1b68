// The slips in copying that can leave a season with a draw that looks sound.
part of flags

import ./placing { plays_at }
import ./results { Match, Number, RawSeason, Score }
import ./season { has_bye, tidy }

pub spec fn has_needless_shoot_out(game: Match) -> Bool {
  is_level = game.outcome is :played(home, away)
    and 3 * home.goals + home.points == 3 * away.goals + away.points

  game.shoot_out is not none and not is_level
}

spec fn flags_needless_shoot_outs(flags: [Flag], matches: [Match]) -> Bool {
  every game in matches {
    if has_needless_shoot_out(game) {
      flags.has(Flag { line: game.line, misfit: :needless_shoot_out })
    }
  }
}

spec fn has_needless_shoot_out_at(matches: [Match], line: Int) -> Bool {
  any game in matches { game.line == line and has_needless_shoot_out(game) }
}

fn needless_shoot_outs(matches: [Match]) -> List<Flag> {
  claim flags_needless_shoot_outs(result, matches)
  claim every flag in result {
    flag.misfit is :needless_shoot_out and has_needless_shoot_out_at(matches, flag.line)
  }

  var flags = List<Flag>()
  for game in matches {
    if game.shoot_out is not none and not game.is_won_on_penalties() {
      flags.push(Flag { line: game.line, misfit: :needless_shoot_out })
    }
  }

  flags
}

// The match is as it was read, before `tidy` moved it.
pub proof fn a_needless_shoot_out_is_flagged(typed: RawSeason, flags: [Flag], game: Match) {
  spec tidied = tidy(typed)

  require flags_self_matches(flags, tidied)
    and flags_needless_shoot_outs(flags, all_matches(tidied))
  require typed.matches.has(game)

  claim if has_needless_shoot_out(game) { flags.size > 0 }
}

// The season has a back door, and this is the first tie of a team with no bye, but not in round 1.
pub spec fn starts_late(draw: Draw, team: Str, index: Int) -> Bool {
  draw.season.back_door >= 1
    and not has_bye(draw.season, team)
    and draw.places.find_where(place => plays_at(place, team)) == index
    and draw.places[index].round > 1
}

spec fn flags_late_starts(flags: [Flag], draw: Draw) -> Bool {
  every index, place in draw.places {
    every team: Text {
      if starts_late(draw, team, index) {
        flags.has(Flag { line: place.tie.matches[0].line, misfit: :late_start(team) })
      }
    }
  }
}

spec fn starts_late_at(draw: Draw, team: Str, line: Int) -> Bool {
  any index, place in draw.places {
    place.tie.matches[0].line == line and starts_late(draw, team, index)
  }
}

fn late_starts(draw: Draw) -> List<Flag> {
  claim flags_late_starts(result, draw)
  claim every flag in result {
    flag.misfit is :late_start(team) and starts_late_at(draw, team, flag.line)
  }

  if draw.season.back_door == 0 { return [] }

  var flags = List<Flag>(), started = Set.of(draw.season.byes.map(bye => bye.team))
  for index, place in draw.places {
    invariant every team: Text {
      started.has(team)
        == (has_bye(draw.season, team)
          or any earlier in 0..index { plays_at(draw.places[earlier], team) })
    }

    for side in Side.all {
      team = place.tie.team(side)
      if started.add(team) and place.round > 1 {
        flags.push(Flag { line: place.tie.matches[0].line, misfit: :late_start(team) })
      }
    }
  }

  flags
}

// Each side has the same goals, points and penalties in both matches, or else each has the other's.
spec fn has_same_figures(a: Match, b: Match, is_turned_round: Bool) -> Bool {
  :played(home, away) = b.outcome else return false
  if not is_turned_round { return a.outcome == b.outcome and a.shoot_out == b.shoot_out }
  a.outcome == :played(away, home)
    and a.shoot_out?.home == b.shoot_out?.away
    and a.shoot_out?.away == b.shoot_out?.home
}

pub spec fn has_same_result(a: Match, b: Match) -> Bool {
  a.home != a.away
    and ((a.home == b.home and a.away == b.away and has_same_figures(a, b, is_turned_round: false))
      or (a.home == b.away and a.away == b.home and has_same_figures(a, b, is_turned_round: true)))
}

// The earliest match with the same result as this one is above it, at `line`.
spec fn repeats(game: Match, matches: [Match], line: Int) -> Bool {
  line < game.line
    and (any other in matches { other.line == line and has_same_result(game, other) })
    and every other in matches {
      if has_same_result(game, other) { line <= other.line }
    }
}

spec fn flags_repeated_results(flags: [Flag], matches: [Match]) -> Bool {
  every game in matches {
    every earlier in matches {
      if earlier.line < game.line and has_same_result(game, earlier) {
        any flag in flags {
          flag.line == game.line and flag.misfit is :repeated_result(_)
        }
      }
    }
  }
}

spec fn repeats_at(matches: [Match], line: Int, first_line: Int) -> Bool {
  any game in matches { game.line == line and repeats(game, matches, first_line) }
}

// One team's half of a result.
type Showing { team: Text, score: Score, penalties: Number? }

// This is the same whichever team is written first. It's none unless two teams played.
fn result_key(game: Match) -> (Showing, Showing)? {
  :played(home_score, away_score) = game.outcome else return none
  home = Showing { team: game.home, score: home_score, penalties: game.shoot_out?.home }
  away = Showing { team: game.away, score: away_score, penalties: game.shoot_out?.away }
  if game.home < game.away {
    (home, away)
  } else if game.away < game.home {
    (away, home)
  } else {
    none
  }
}

// Gives the line of the earliest match with each result.
fn find_first_lines(matches: [Match]) -> Map<(Showing, Showing), Int> {
  claim every game in matches {
    if result_key(game) is some(key) { result.get(key) is some(line) and line <= game.line }
  }

  claim every key, line in result {
    any game in matches { game.line == line and result_key(game) == key }
  }

  var first_lines = Map<(Showing, Showing), Int>()
  for game in matches {
    key = result_key(game) else continue
    edit first = first_lines.get_or_insert(key, game.line)
    first = min(first, game.line)
  }

  first_lines
}

fn repeated_results(matches: [Match]) -> List<Flag> {
  claim flags_repeated_results(result, matches)
  claim every flag in result {
    flag.misfit is :repeated_result(first) and repeats_at(matches, flag.line, first)
  }

  var flags = List<Flag>()
  first_lines = find_first_lines(matches)
  for game in matches {
    key = result_key(game) else continue
    first = first_lines[key]
    if first < game.line {
      flags.push(Flag { line: game.line, misfit: :repeated_result(first) })
    }
  }

  flags
}
