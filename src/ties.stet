// Joins each drawn match to its replays. Together they're a tie, which fills one place in a
// bracket.
import ./results { Match, Side }

pub data Tie { matches: List<Match> } where matches.size > 0

pub fn Tie.last_match(self) -> read Match { @matches[@matches.size - 1] }

// A replay may list the teams the other way round, so a tie's sides are those of its first match.
pub fn Tie.team(self, side: Side) -> Str { @matches[0].team(side) }

pub fn Tie.winner(self) -> Str? { @last_match().winner() }

pub fn Tie.loser(self) -> Str? { @last_match().loser() }

// The ties are in order of their first matches. `tie_of` gives each match's index among them.
pub data Grouping { ties: List<Tie>, tie_of: List<Size> }

// The two teams in a match, whichever is at home.
fn pairing(game: Match) -> (Text, Text) {
  if game.home < game.away { (game.home, game.away) } else { (game.away, game.home) }
}

pub proof fn a_pairing_is_the_two_teams(a: Match, b: Match) {
  claim (pairing(a) == pairing(b))
    == ((a.home == b.home and a.away == b.away) or (a.home == b.away and a.away == b.home))
}

// The match at `first` was drawn, and so was each later meeting of its teams before `end`.
spec fn is_still_level(matches: [Match], first: Int, end: Int) -> Bool {
  every at in first..end {
    if pairing(matches[at]) == pairing(matches[first]) { matches[at].is_drawn() }
  }
}

pub fn group_replays(matches: [Match]) -> Grouping {
  claim result.tie_of.size == matches.size

  // Two matches share a tie exactly when the same teams meet again with nothing settled.
  claim every later in 0..matches.size {
    every earlier in 0..later {
      (result.tie_of[earlier] == result.tie_of[later])
        == (pairing(matches[earlier]) == pairing(matches[later])
          and is_still_level(matches, earlier, later))
    }
  }

  // Each match is in its tie, and the ties hold nothing more.
  claim every at, tie in result.tie_of {
    tie < result.ties.size and result.ties[tie].matches.has(matches[at])
  }

  claim result.ties.sum(tie => tie.matches.size) == matches.size

  var ties = List<Tie>(), tie_of = List<Size>(), awaiting_replay = Map<(Text, Text), Size>()
  for at, game in matches {
    invariant tie_of.size == at and ties.sum(tie => tie.matches.size) == at
    invariant every earlier, tie in tie_of {
      tie < ties.size and ties[tie].matches.has(matches[earlier])
    }

    invariant every earlier, tie in tie_of {
      pairing(ties[tie].matches[0]) == pairing(matches[earlier])
    }

    invariant every teams, tie in awaiting_replay {
      tie < ties.size and pairing(ties[tie].matches[0]) == teams
    }

    invariant every earlier in 0..at {
      (awaiting_replay.get(pairing(matches[earlier])) == tie_of[earlier])
        == is_still_level(matches, earlier, at)
    }

    invariant every later in 0..at {
      every earlier in 0..later {
        (tie_of[earlier] == tie_of[later])
          == (pairing(matches[earlier]) == pairing(matches[later])
            and is_still_level(matches, earlier, later))
      }
    }

    teams = pairing(game)
    if awaiting_replay.swap_remove(teams) is some(tie) {
      ties[tie].matches.push(game)
      tie_of.push(tie)
    } else {
      tie_of.push(ties.size)
      ties.push(Tie { matches: [game] })
    }

    if game.is_drawn() { awaiting_replay[teams] = tie_of[at] }
  }

  Grouping { ties, tie_of }
}
