// Follows each team's defeats, to find who's out and who plays on regardless.
part second_chances

import ./draw { Draw }
import ./results { Match, Side }

// Each line is that of the defeat which left the team in this state.
pub type Standing = unbeaten | on_second_chance(line: Int) | out(line: Int)

// `team` plays the match at `line`, though it went out at `out_line`.
pub data PlayedOn { line: Int, team: Text, out_line: Int }

pub type Defeats { standings: Map<Text, Standing>, pub readonly played_on: List<PlayedOn> }

pub fn Defeats.standing(self, team: Str) -> Standing { @standings.get(team) else :unbeaten }

fn Standing.after_defeat(self, line: Int, gives_second_chance: Bool) -> Standing {
  match self {
    :unbeaten if gives_second_chance => :on_second_chance(line)
    :unbeaten | :on_second_chance(_) => :out(line)
    :out(_) => self
  }
}

spec fn lost(draw: Draw, team: Str, at: Int) -> Bool { draw.season.matches[at].loser() == team }

// The team lost the match at `at`, either past the back door or for the second time.
spec fn is_final_defeat(draw: Draw, team: Str, at: Int) -> Bool {
  place = draw.places[draw.place_of[at]]
  is_past_back_door = place.section == :second_chance or place.round > draw.season.back_door
  lost(draw, team, at) and (is_past_back_door or any earlier in 0..at { lost(draw, team, earlier) })
}

// The team had its last permitted defeat before the match at `end`.
pub spec fn is_out(draw: Draw, team: Str, end: Int) -> Bool {
  any at in 0..end { is_final_defeat(draw, team, at) }
}

// The match at `line` is the one that put the team out.
pub spec fn went_out_at(draw: Draw, team: Str, line: Int) -> Bool {
  any at, game in draw.season.matches {
    game.line == line and is_final_defeat(draw, team, at) and not is_out(draw, team, at)
  }
}

// The team is in the match at `at`, though it's out.
pub spec fn plays_on(draw: Draw, team: Str, at: Int) -> Bool {
  game = draw.season.matches[at]
  (game.home == team or game.away == team) and is_out(draw, team, at)
}

// The team is in this group match, which is listed below the defeat that put it out.
pub spec fn plays_on_in_group(draw: Draw, team: Str, game: Match) -> Bool {
  (game.home == team or game.away == team) and any at, defeat in draw.season.matches {
    defeat.line < game.line and is_final_defeat(draw, team, at) and not is_out(draw, team, at)
  }
}

// The team is out, and plays the match at `line`, in the knockout or in a group.
pub spec fn plays_on_at_line(draw: Draw, team: Str, line: Int) -> Bool {
  (any at, game in draw.season.matches { game.line == line and plays_on(draw, team, at) })
    or any group in draw.season.groups {
      any game in group.matches { game.line == line and plays_on_in_group(draw, team, game) }
    }
}

pub fn Defeats.follow(draw: Draw) -> Defeats {
  claim every at, game in draw.season.matches {
    every team: Text {
      if plays_on(draw, team, at) {
        result.played_on.any(found => found.line == game.line and found.team == team)
      }
    }
  }

  claim every group in draw.season.groups {
    every game in group.matches {
      every team: Text {
        if plays_on_in_group(draw, team, game) {
          result.played_on.any(found => found.line == game.line and found.team == team)
        }
      }
    }
  }

  claim every found in result.played_on { plays_on_at_line(draw, found.team, found.line) }
  claim every found in result.played_on { went_out_at(draw, found.team, found.out_line) }
  claim every team: Text {
    (result.standing(team) is :out(_)) == is_out(draw, team, draw.season.matches.size)
  }

  var defeats = Defeats { standings: Map(), played_on: [] }
  for at, game in draw.season.matches {
    invariant every team: Text {
      (defeats.standing(team) is :out(_)) == is_out(draw, team, at)
    }

    invariant every team: Text {
      (defeats.standing(team) is :unbeaten)
        == not any earlier in 0..at { lost(draw, team, earlier) }
    }

    for side in Side.all {
      if defeats.standing(game.team(side)) is :out(out_line) {
        defeats.played_on.push(PlayedOn { line: game.line, team: game.team(side), out_line })
      }
    }

    loser = game.loser() else continue
    gives_second_chance = draw.places[draw.place_of[at]].gives_second_chance(draw.season)
    defeats.standings[loser] = defeats.standing(loser).after_defeat(game.line, gives_second_chance)
  }

  defeats.played_on += defeats.played_on_in_groups(draw)
  defeats
}

// A group match never puts a team out, but one that's below its knockout defeat is playing on.
fn Defeats.played_on_in_groups(self, draw: Draw) -> List<PlayedOn> {
  proved require every team: Text {
    (@standing(team) is :out(_)) == is_out(draw, team, draw.season.matches.size)
  }

  proved require every team: Text {
    if @standing(team) is :out(line) { went_out_at(draw, team, line) }
  }

  claim every group in draw.season.groups {
    every game in group.matches {
      every team: Text {
        if plays_on_in_group(draw, team, game) {
          result.any(found => found.line == game.line and found.team == team)
        }
      }
    }
  }

  claim every found in result {
    plays_on_at_line(draw, found.team, found.line) and went_out_at(draw, found.team, found.out_line)
  }

  matches = draw.season.groups.flat_map(group => group.matches)
  prove every game in matches {
    every team: Text {
      @is_out_before(team, game) == plays_on_in_group(draw, team, game)
    }
  }

  @played_on_in(matches)
}

spec fn Defeats.is_out_before(self, team: Str, game: Match) -> Bool {
  (game.home == team or game.away == team) and @standing(team) is :out(line) and line < game.line
}

fn Defeats.played_on_in(self, matches: [Match]) -> List<PlayedOn> {
  claim every game in matches {
    every team: Text {
      if @is_out_before(team, game) {
        result.any(found => found.line == game.line and found.team == team)
      }
    }
  }

  claim every found in result {
    @standing(found.team) == :out(found.out_line)
      and any game in matches { game.line == found.line and @is_out_before(found.team, game) }
  }

  var played_on = List<PlayedOn>()
  for game in matches {
    for side in Side.all {
      if @standing(game.team(side)) is :out(out_line) and out_line < game.line {
        played_on.push(PlayedOn { line: game.line, team: game.team(side), out_line })
      }
    }
  }

  played_on
}

// These hold however the rounds were worked out.
pub proof fn defeats_alone_can_decide(draw: Draw, team: Text, at: Size) {
  require at < draw.season.matches.size
  require draw.season.matches[at].home == team or draw.season.matches[at].away == team

  // Nobody gets a third chance.
  claim every second in 0..at {
    every first in 0..second {
      if lost(draw, team, first) and lost(draw, team, second) { plays_on(draw, team, at) }
    }
  }

  // Nobody gets a second chance in a knockout.
  claim every first in 0..at {
    if draw.season.back_door == 0 and lost(draw, team, first) { plays_on(draw, team, at) }
  }

  // An unbeaten team is never accused.
  claim if plays_on(draw, team, at) {
    any first in 0..at { lost(draw, team, first) }
  }
}

pub spec fn lost_on_penalties(game: Match, team: Str) -> Bool {
  game.outcome is :played(home, away)
    and 3 * home.goals + home.points == 3 * away.goals + away.points
    and game.shoot_out is some(penalties)
    and team == if penalties.home < penalties.away { game.home } else { game.away }
}

pub proof fn losing_on_penalties_is_a_defeat(draw: Draw, team: Text, at: Size) {
  require at < draw.season.matches.size and lost_on_penalties(draw.season.matches[at], team)

  // Every rule about defeats is stated in these terms.
  claim lost(draw, team, at)

  // No replay can undo it.
  claim every later in at + 1..draw.place_of.size { draw.place_of[later] != draw.place_of[at] }
}
