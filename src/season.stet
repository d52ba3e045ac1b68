// A season that's ready for its draw.
part tidying

import ./late_byes { LateBye }
import ./results { Bye, Match, Number }
import ./stages { Group }

// Only `tidy` makes one, so each team has one spelling, and each match and bye is in its own list.
pub type Season {
  pub readonly line: Int,
  pub readonly title: Text,
  pub readonly team_count: Number,
  pub readonly back_door: Number,
  pub readonly groups: List<Group>,
  pub readonly byes: List<Bye>,
  pub readonly matches: List<Match>,  // These are the knockout's.

  // These are left out of the draw.
  pub readonly self_matches: List<Match>,
  pub readonly late_byes: List<LateBye>,
} where every at in 1..matches.size { matches[at - 1].line < matches[at].line }

// So a knockout match is before another exactly when it's listed above it.
pub proof fn lines_rise(season: Season) {
  claim every later, game in season.matches {
    every earlier in 0..later { season.matches[earlier].line < game.line }
  }
}

pub spec fn has_bye(season: Season, team: Str) -> Bool {
  any bye in season.byes { bye.team == team }
}

spec fn is_in_group(season: Season, team: Str) -> Bool {
  any group in season.groups { group.teams.has(team) }
}

pub spec fn is_named(season: Season, team: Str) -> Bool {
  is_in_group(season, team)
    or has_bye(season, team)
    or (any game in season.matches { game.home == team or game.away == team })
    or any game in season.self_matches { game.home == team }
}

// The groups' matches, and then the knockout's.
pub spec fn all_matches(season: Season) -> [Match] {
  season.groups.flat_map(group => group.matches) + season.matches
}

// Every team that the season names, once each.
pub fn Season.teams(self) -> List<Text> {
  claim every team: Text { result.has(team) == is_named(self, team) }
  claim every later in 0..result.size {
    every earlier in 0..later { result[earlier] != result[later] }
  }

  var teams = Set.of(@groups.flat_map(group => group.teams))
  teams.extend(@byes.map(bye => bye.team))
  for at, game in @matches {
    invariant every team: Text {
      teams.has(team)
        == (is_in_group(self, team) or has_bye(self, team) or any earlier in 0..at {
          @matches[earlier].home == team or @matches[earlier].away == team
        })
    }

    teams.add(game.home)
    teams.add(game.away)
  }

  teams.extend(@self_matches.map(game => game.home))
  teams.keys()
}

// How many rounds a straight knockout of the stated teams takes.
pub fn Season.knockout_rounds(self) -> Int {
  claim never panics
  claim terminates
  claim 0 <= result <= 14
  claim @team_count <= 1 << result and (result == 0 or 1 << (result - 1) < @team_count)

  var rounds = 0, teams: Int = @team_count
  while teams > 1 {
    invariant (teams - 1) * (1 << rounds) < @team_count <= teams * (1 << rounds)

    teams = teams.ceil_div(2)
    rounds += 1
  }

  rounds
}
