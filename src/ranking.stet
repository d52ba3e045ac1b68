// Says what a group's table holds, by adding up all of its matches afresh for each question. This
// is what tables.rank is proved against, so it mustn't share that code's helpers. None of it is
// run.
import ./results { Match, Score }
import ./stages { Group }

pub type Column = won | drawn | lost | scored | conceded | walkovers

// What one side of a match adds to a column.
spec fn side_entry(game: Match, is_home: Bool, column: Column) -> Int {
  match game.outcome {
    :walkover(winner) => match column {
      :won => Int((winner == :home) == is_home)
      :lost => Int((winner == :home) != is_home)
      :walkovers => 1
      :drawn | :scored | :conceded => 0
    }
    :played(home, away) => {
      (own, other) = if is_home { (worth(home), worth(away)) } else { (worth(away), worth(home)) }
      match column {
        :won => Int(own > other)
        :drawn => Int(own == other)
        :lost => Int(own < other)
        :scored => own
        :conceded => other
        :walkovers => 0
      }
    }
  }
}

spec fn worth(score: Score) -> Int { 3 * score.goals + score.points }

pub spec fn entry(game: Match, team: Str, column: Column) -> Int {
  at_home = if game.home == team { side_entry(game, true, column) } else { 0 }
  away = if game.away == team { side_entry(game, false, column) } else { 0 }
  at_home + away
}

pub spec fn total(matches: [Match], team: Str, column: Column) -> Int {
  matches.sum(game => entry(game, team, column))
}

pub spec fn points(matches: [Match], team: Str) -> Int {
  2 * total(matches, team, :won) + total(matches, team, :drawn)
}

// The matches between teams that are level on points.
pub spec fn among_level(matches: [Match]) -> [Match] {
  matches.filter(game => points(matches, game.home) == points(matches, game.away))
}

pub spec fn level_count(group: Group, level: Int) -> Int {
  group.teams.count(team => points(group.matches, team) == level)
}

pub spec fn level_has_walkover(group: Group, level: Int) -> Bool {
  any team in group.teams {
    points(group.matches, team) == level and total(group.matches, team, :walkovers) > 0
  }
}

pub spec fn is_above(group: Group, a: Str, b: Str) -> Bool {
  level = points(group.matches, b)
  if points(group.matches, a) != level { return points(group.matches, a) > level }

  meetings = among_level(group.matches)
  lead = total(meetings, a, :won) - total(meetings, b, :won)
  if level_count(group, level) == 2 and lead != 0 { return lead > 0 }

  counted = if level_has_walkover(group, level) { meetings } else { group.matches }
  more_for = total(counted, a, :scored) - total(counted, b, :scored)
  more_against = total(counted, a, :conceded) - total(counted, b, :conceded)
  if more_for != more_against { more_for > more_against } else { more_for > 0 }
}

pub spec fn position(group: Group, team: Str) -> Int {
  1 + group.teams.count(other => is_above(group, other, team))
}
