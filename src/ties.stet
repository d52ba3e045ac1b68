// Joins each drawn match to its replays. Together they're a tie, which fills one place in a
// bracket.
import ./results { Match, Side }

pub type Tie { pub readonly matches: List<Match> } where matches.size > 0
  // The same two teams play each match, and all but the last are drawn.
  claim every at, game in @matches {
    pairing(game) == pairing(@matches[0]) and (game.is_drawn() or at == @matches.size - 1)
  }

pub fn Tie.last_match(self) -> read Match { @matches[@matches.size - 1] }

// A replay may list the teams the other way round, so a tie's sides are those of its first match.
pub fn Tie.team(self, side: Side) -> Str { @matches[0].team(side) }

pub fn Tie.winner(self) -> Str? { @last_match().winner() }

pub fn Tie.loser(self) -> Str? { @last_match().loser() }

pub proof fn a_tie_is_settled_by_its_last_match(tie: Tie) {
  spec last = tie.matches[tie.matches.size - 1]
  claim tie.winner() == last.winner() and tie.loser() == last.loser()
  claim tie.team(:home) == tie.matches[0].home and tie.team(:away) == tie.matches[0].away

  // No result is overlooked.
  claim every game in tie.matches {
    game.is_drawn() or (tie.winner() == game.winner() and tie.loser() == game.loser())
  }
}

// The ties are in order of their first matches. `tie_of` gives each match's index among them.
pub data JoinedTies { ties: List<Tie>, tie_of: List<Size> }

// The two teams in a match, whichever is at home.
fn pairing(game: Match) -> (Text, Text) {
  if game.home < game.away { (game.home, game.away) } else { (game.away, game.home) }
}

pub proof fn a_pairing_is_the_two_teams(a: Match, b: Match) {
  claim (pairing(a) == pairing(b))
    == ((a.home == b.home and a.away == b.away) or (a.home == b.away and a.away == b.home))
}

// The match at `first` was drawn, and so was each later meeting of its teams before `end`.
spec fn is_still_level(matches: [Match], first: Int, end: Int) -> Bool {
  every at in first..end {
    if pairing(matches[at]) == pairing(matches[first]) { matches[at].is_drawn() }
  }
}

// The match at `at` is in this tie, and no later one is.
pub spec fn is_last_in(tie_of: [Size], tie: Int, at: Int) -> Bool {
  tie_of[at] == tie and every later in at + 1..tie_of.size { tie_of[later] != tie }
}

// The matches that `tie_of` gives to this tie, in the order that they were played.
pub spec fn matches_in(matches: [Match], tie_of: [Size], tie: Int) -> [Match] {
  claim if tie_of.size <= matches.size {
    every at, each in tie_of { each != tie or result.has(matches[at]) }
  }

  claim every game in result {
    any at, each in tie_of { each == tie and matches.get(at) == game }
  }

  claim if tie_of.size <= matches.size {
    every at in 0..tie_of.size {
      if is_last_in(tie_of, tie, at) { result.last() == matches[at] }
    }
  }

  at = tie_of.size - 1
  if not 0 <= at < matches.size { return [] }
  earlier = matches_in(matches, tie_of[..at], tie)
  if tie_of[at] == tie { earlier + [matches[at]] } else { earlier }
}

// Each tie begins after all those with a lower index have begun.
pub spec fn is_in_order_of_play(tie_of: [Size]) -> Bool {
  every at, tie in tie_of {
    every lower in 0..tie {
      any earlier in 0..at { tie_of[earlier] == lower }
    }
  }
}

// The ties that have begun are just the first `count`.
pub spec fn has_begun(tie_of: [Size], count: Int) -> Bool {
  (every tie in tie_of { tie < count }) and every tie in 0..count {
    any each in tie_of { each == tie }
  }
}

pub fn join_replays(matches: [Match]) -> JoinedTies {
  claim result.tie_of.size == matches.size
  claim is_in_order_of_play(result.tie_of)
  claim has_begun(result.tie_of, result.ties.size)

  // Two matches share a tie exactly when the same teams meet again with nothing settled.
  claim every later in 0..matches.size {
    every earlier in 0..later {
      (result.tie_of[earlier] == result.tie_of[later])
        == (pairing(matches[earlier]) == pairing(matches[later])
          and is_still_level(matches, earlier, later))
    }
  }

  // Each match is in its tie, and the ties hold nothing more.
  claim every at, tie in result.tie_of {
    tie < result.ties.size and result.ties[tie].matches.has(matches[at])
  }

  claim result.ties.sum(tie => tie.matches.size) == matches.size
  claim every index, tie in result.ties { tie.matches == matches_in(matches, result.tie_of, index) }

  var ties = List<Tie>(), tie_of = List<Size>(), awaiting_replay = Map<(Text, Text), Size>()
  for at, game in matches {
    invariant tie_of.size == at and ties.sum(tie => tie.matches.size) == at
    invariant every earlier, tie in tie_of {
      tie < ties.size and ties[tie].matches.has(matches[earlier])
    }

    invariant every earlier, tie in tie_of {
      pairing(ties[tie].matches[0]) == pairing(matches[earlier])
    }

    invariant every index, tie in ties { tie.matches == matches_in(matches, tie_of, index) }
    invariant every index in 0..ties.size {
      any earlier in 0..at { tie_of[earlier] == index }
    }

    invariant is_in_order_of_play(tie_of)
    invariant every _, tie in awaiting_replay {
      tie < ties.size and ties[tie].last_match().is_drawn()
    }

    invariant every teams, tie in awaiting_replay {
      tie < ties.size and pairing(ties[tie].matches[0]) == teams
    }

    invariant every earlier in 0..at {
      (awaiting_replay.get(pairing(matches[earlier])) == tie_of[earlier])
        == is_still_level(matches, earlier, at)
    }

    invariant every later in 0..at {
      every earlier in 0..later {
        (tie_of[earlier] == tie_of[later])
          == (pairing(matches[earlier]) == pairing(matches[later])
            and is_still_level(matches, earlier, later))
      }
    }

    // A new tie starts with none of the earlier matches.
    prove matches_in(matches, tie_of, ties.size).first() is none
    teams = pairing(game)
    if awaiting_replay.swap_remove(teams) is some(tie) {
      ties[tie].matches.push(game)
      tie_of.push(tie)
    } else {
      tie_of.push(ties.size)
      ties.push(Tie { matches: [game] })
    }

    if game.is_drawn() { awaiting_replay[teams] = tie_of[at] }
  }

  JoinedTies { ties, tie_of }
}
