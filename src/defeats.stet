// Follows each team's defeats, to find who's out, and says what it is to play on regardless.
part second_chances

import ./draw { Draw }
import ./results { Match }
import ./season { lines_rise }

// Each line is that of the defeat which left the team in this state.
pub type Standing = unbeaten | on_second_chance(line: Int) | out(line: Int)

pub type Defeats { standings: Map<Text, Standing> }

pub fn Defeats.standing(self, team: Str) -> Standing { @standings.get(team) else :unbeaten }

fn Standing.after_defeat(self, line: Int, gives_second_chance: Bool) -> Standing {
  match self {
    :unbeaten if gives_second_chance => :on_second_chance(line)
    :unbeaten | :on_second_chance(_) => :out(line)
    :out(_) => self
  }
}

spec fn lost(draw: Draw, team: Str, at: Int) -> Bool { draw.season.matches[at].loser() == team }

// The team lost the match at `at`, either past the back door or for the second time.
spec fn is_final_defeat(draw: Draw, team: Str, at: Int) -> Bool {
  place = draw.places[draw.place_of[at]]
  is_past_back_door = place.section == :second_chance or place.round > draw.season.back_door
  lost(draw, team, at) and (is_past_back_door or any earlier in 0..at { lost(draw, team, earlier) })
}

// The team had its last permitted defeat before the match at `end`.
pub spec fn is_out(draw: Draw, team: Str, end: Int) -> Bool {
  any at in 0..end { is_final_defeat(draw, team, at) }
}

// The match at `line` is the one that put the team out.
pub spec fn went_out_at(draw: Draw, team: Str, line: Int) -> Bool {
  any at, game in draw.season.matches {
    game.line == line and is_final_defeat(draw, team, at) and not is_out(draw, team, at)
  }
}

// The team is in this match, which is listed below a defeat that put it out. The match may be in a
// group, though a defeat there never counts.
pub spec fn plays_on(draw: Draw, team: Str, game: Match) -> Bool {
  (game.home == team or game.away == team) and any at, defeat in draw.season.matches {
    defeat.line < game.line and is_final_defeat(draw, team, at)
  }
}

// Just the teams that had their last permitted defeat are out, each at that defeat's line.
pub spec fn Defeats.are_those_of(self, draw: Draw) -> Bool {
  every team: Text {
    if @standing(team) is :out(line) {
      went_out_at(draw, team, line)
    } else {
      not is_out(draw, team, draw.season.matches.size)
    }
  }
}

pub fn Defeats.follow(draw: Draw) -> Defeats {
  claim result.are_those_of(draw)

  var defeats = Defeats { standings: Map() }
  for at, game in draw.season.matches {
    invariant every team: Text {
      (defeats.standing(team) is :out(_)) == is_out(draw, team, at)
    }

    invariant every team: Text {
      (defeats.standing(team) is :unbeaten)
        == not any earlier in 0..at { lost(draw, team, earlier) }
    }

    loser = game.loser() else continue
    gives_second_chance = draw.places[draw.place_of[at]].gives_second_chance(draw.season)
    defeats.standings[loser] = defeats.standing(loser).after_defeat(game.line, gives_second_chance)
  }

  defeats
}

// These hold however the rounds were worked out.
pub proof fn defeats_alone_can_decide(draw: Draw, team: Text, at: Size) {
  require at < draw.season.matches.size

  spec game = draw.season.matches[at]

  require game.home == team or game.away == team

  // Nobody gets a third chance.
  claim every second in 0..at {
    every first in 0..second {
      if lost(draw, team, first) and lost(draw, team, second) { plays_on(draw, team, game) }
    }
  }

  // Nobody gets a second chance in a knockout.
  claim every first in 0..at {
    if draw.season.back_door == 0 and lost(draw, team, first) { plays_on(draw, team, game) }
  }

  // An unbeaten team is never accused.
  claim if plays_on(draw, team, game) {
    any first in 0..at { lost(draw, team, first) }
  }

  lines_rise(draw.season)
}

pub spec fn lost_on_penalties(game: Match, team: Str) -> Bool {
  game.outcome is :played(home, away)
    and 3 * home.goals + home.points == 3 * away.goals + away.points
    and game.shoot_out is some(penalties)
    and team == if penalties.home < penalties.away { game.home } else { game.away }
}

pub proof fn losing_on_penalties_is_a_defeat(draw: Draw, team: Text, at: Size) {
  require at < draw.season.matches.size and lost_on_penalties(draw.season.matches[at], team)

  // Every rule about defeats is stated in these terms.
  claim lost(draw, team, at)

  // No replay can undo it.
  claim every later in at + 1..draw.place_of.size { draw.place_of[later] != draw.place_of[at] }
}
