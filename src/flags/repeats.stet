// Flags a result that's typed twice.
part of flags

import /src/results { Number, Score }

// Each side has the same goals, points and penalties in both matches, or else each has the other's.
spec fn has_same_figures(a: Match, b: Match, is_turned_round: Bool) -> Bool {
  :played(home, away) = b.outcome else return false
  if not is_turned_round { return a.outcome == b.outcome and a.shoot_out == b.shoot_out }
  a.outcome == :played(away, home)
    and a.shoot_out?.home == b.shoot_out?.away
    and a.shoot_out?.away == b.shoot_out?.home
}

pub spec fn has_same_result(a: Match, b: Match) -> Bool {
  a.home != a.away
    and ((a.home == b.home and a.away == b.away and has_same_figures(a, b, is_turned_round: false))
      or (a.home == b.away and a.away == b.home and has_same_figures(a, b, is_turned_round: true)))
}

// The earliest match with the same result as this one is above it, at `line`.
spec fn repeats(game: Match, matches: [Match], line: Int) -> Bool {
  line < game.line
    and (any other in matches { other.line == line and has_same_result(game, other) })
    and every other in matches {
      if has_same_result(game, other) { line <= other.line }
    }
}

spec fn flags_repeated_results(flags: [Flag], matches: [Match]) -> Bool {
  every game in matches {
    every earlier in matches {
      if earlier.line < game.line and has_same_result(game, earlier) {
        any flag in flags {
          flag.line == game.line and flag.misfit is :repeated_result(_)
        }
      }
    }
  }
}

spec fn repeats_at(matches: [Match], line: Int, first_line: Int) -> Bool {
  any game in matches { game.line == line and repeats(game, matches, first_line) }
}

// One team's half of a result.
type Showing { team: Text, score: Score, penalties: Number? }

// This is the same whichever team is written first. It's none unless two teams played.
fn result_key(game: Match) -> (Showing, Showing)? {
  :played(home_score, away_score) = game.outcome else return none
  home = Showing { team: game.home, score: home_score, penalties: game.shoot_out?.home }
  away = Showing { team: game.away, score: away_score, penalties: game.shoot_out?.away }
  if game.home < game.away {
    (home, away)
  } else if game.away < game.home {
    (away, home)
  } else {
    none
  }
}

// Gives the line of the earliest match with each result.
fn find_first_lines(matches: [Match]) -> Map<(Showing, Showing), Int> {
  claim every game in matches {
    if result_key(game) is some(key) { result.get(key) is some(line) and line <= game.line }
  }

  claim every key, line in result {
    any game in matches { game.line == line and result_key(game) == key }
  }

  var first_lines = Map<(Showing, Showing), Int>()
  for game in matches {
    key = result_key(game) else continue
    edit first = first_lines.get_or_insert(key, game.line)
    first = min(first, game.line)
  }

  first_lines
}

fn repeated_results(matches: [Match]) -> List<Flag> {
  claim flags_repeated_results(result, matches)
  claim every flag in result {
    flag.misfit is :repeated_result(first) and repeats_at(matches, flag.line, first)
  }

  var flags = List<Flag>()
  first_lines = find_first_lines(matches)
  for game in matches {
    key = result_key(game) else continue
    first = first_lines[key]
    if first < game.line {
      flags.push(Flag { line: game.line, misfit: :repeated_result(first) })
    }
  }

  flags
}
