// Finds the byes that are listed below their team's first match. Names may be in any spelling.
import ./names { team_key }
import ./results { Bye, Match, Side }

// A bye that's listed below its team's first match, which is at `played_line`.
pub data LateBye { line: Int, team: Text, played_line: Int }

spec fn names_team(game: Match, key: Str) -> Bool {
  team_key(game.home) == key or team_key(game.away) == key
}

// The line of the first match that names the team, in any spelling.
pub spec fn first_line(matches: [Match], team: Str) -> Int? {
  matches[try matches.find_where(game => names_team(game, team_key(team)))].line
}

pub spec fn is_late(matches: [Match], bye: Bye) -> Bool {
  first_line(matches, bye.team) is some(line) and line < bye.line
}

// A team's first match: its line, its index among the season's, and the team's side in it.
pub data Debut { line: Int, at: Size, side: Side }

spec fn points_to(debut: Debut, matches: [Match], key: Str) -> Bool {
  matches.get(debut.at) is some(game)
    and game.line == debut.line
    and team_key(game.team(debut.side)) == key
}

// Gives each team's debut under its `team_key`.
fn find_debuts(matches: [Match]) -> Map<Text, Debut> {
  claim every key: Text {
    result.get(key)?.at == matches.find_where(game => names_team(game, key))
  }

  claim every key, debut in result { points_to(debut, matches, key) }

  var debuts = Map<Text, Debut>()
  for at, game in matches {
    invariant every key: Text {
      debuts.get(key)?.at == matches[..at].find_where(earlier => names_team(earlier, key))
    }

    for side in Side.all {
      _ = debuts.get_or_insert(team_key(game.team(side)), Debut { line: game.line, at, side })
    }
  }

  debuts
}

// Returns each bye that it removes, with its team's debut.
pub fn take_late_byes(edit byes: List<Bye>, matches: [Match]) -> List<(Bye, Debut)> {
  claim byes == (old byes).filter(bye => not is_late(matches, bye))
  claim result.map(found => found.0) == (old byes).filter(bye => is_late(matches, bye))
  claim every (bye, debut) in result {
    first_line(matches, bye.team) == debut.line and points_to(debut, matches, team_key(bye.team))
  }

  debuts = find_debuts(matches)
  listed = replace(edit byes, [])
  var late = List<(Bye, Debut)>()
  for at, bye in listed {
    invariant byes == listed[..at].filter(done => not is_late(matches, done))
    invariant late.map(found => found.0) == listed[..at].filter(done => is_late(matches, done))

    if debuts.get(team_key(bye.team)) is some(debut) and debut.line < bye.line {
      late.push((bye, debut))
    } else {
      byes.push(bye)
    }
  }

  late
}
