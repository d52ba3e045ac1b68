// Adds up a group's results, and ranks its teams.
part same_table

import ./ranking { among_level, is_above, level_count, level_has_walkover, position, total }
import ./results { Match, Side }
import ./stages { Group }

// `scored` and `conceded` are For and Against. `walkovers` counts those given and those had.
pub data Record {
  won: Int = 0,
  drawn: Int = 0,
  lost: Int = 0,
  scored: Int = 0,
  conceded: Int = 0,
  walkovers: Int = 0,
}

pub fn Record.played(self) -> Int { @won + @drawn + @lost }

pub fn Record.points(self) -> Int { 2 * @won + @drawn }

pub data Row { team: Text, record: Record, position: Int }

pub spec fn is_record_of(record: Record, matches: [Match], team: Str) -> Bool {
  record.won == total(matches, team, :won)
    and record.drawn == total(matches, team, :drawn)
    and record.lost == total(matches, team, :lost)
    and record.scored == total(matches, team, :scored)
    and record.conceded == total(matches, team, :conceded)
    and record.walkovers == total(matches, team, :walkovers)
}

// The rows are in the order of the group's line.
pub fn rank(group: Group) -> List<Row> {
  claim result.size == group.teams.size
  claim every at, row in result {
    row.team == group.teams[at] and is_record_of(row.record, group.matches, row.team)
  }

  claim every row in result { row.position == position(group, row.team) }

  // No tie-break ever lifts a team to the position of one with more points.
  claim every row in result {
    every other in result {
      if row.record.points() > other.record.points() { row.position < other.position }
    }
  }

  totals = tally(group.matches)
  merits = find_merits(group, totals)
  positions = positions_of(merits)
  List.filled_by(group.teams.size, at => Row {
    team: group.teams[at],
    record: totals.of(group.teams[at]),
    position: positions[at],
  })
}

type Tally { records: Map<Text, Record> }

fn Tally.of(self, team: Str) -> Record { @records.get(team) else Record {} }

fn tally(matches: [Match]) -> Tally {
  claim every team: Text { is_record_of(result.of(team), matches, team) }

  var records = Map<Text, Record>()
  for at, game in matches {
    invariant every team: Text {
      is_record_of(records.get(team) else Record {}, matches[..at], team)
    }

    records.get_or_insert(game.home, Record {}).add(game, :home)
    records.get_or_insert(game.away, Record {}).add(game, :away)
  }

  Tally { records }
}

fn Record.add(edit self, game: Match, side: Side) {
  match game.outcome.winning_side() {
    none => @drawn += 1
    some(winner) if winner == side => @won += 1
    some(_) => @lost += 1
  }

  match game.outcome {
    :walkover(_) => @walkovers += 1
    :played(home, away) => {
      (own, other) = if side is :home { (home, away) } else { (away, home) }
      @scored += own.total()
      @conceded += other.total()
    }
  }
}

// The teams that have the same points.
type Level { team_count: Int = 0, has_walkover: Bool = false }

// Gives each level under its points.
fn find_levels(group: Group, totals: Tally) -> Map<Int, Level> {
  proved require every team: Text { is_record_of(totals.of(team), group.matches, team) }
  claim every points: Int { sums_up(result, group, points) }

  var levels = Map<Int, Level>()
  for at, team in group.teams {
    invariant every points: Int {
      sums_up(levels, Group { ..group, teams: group.teams[..at] }, points)
    }

    record = totals.of(team)
    edit level = levels.get_or_insert(record.points(), Level {})
    level.team_count += 1
    if record.walkovers > 0 { level.has_walkover = true }
  }

  levels
}

spec fn sums_up(levels: Map<Int, Level>, group: Group, points: Int) -> Bool {
  level = levels.get(points) else Level {}
  level.team_count == level_count(group, points)
    and level.has_walkover == level_has_walkover(group, points)
}

// A team's points, and then its three tie-breaks. The higher ranks above the lower.
type Merit = (Int, Int, Int, Int)

fn find_merits(group: Group, totals: Tally) -> List<Merit> {
  proved require every team: Text { is_record_of(totals.of(team), group.matches, team) }
  claim result.size == group.teams.size
  claim every a, first in result {
    every b, second in result {
      (first > second) == is_above(group, group.teams[a], group.teams[b])
    }
  }

  meetings =
    group.matches.filter(game => totals.of(game.home).points() == totals.of(game.away).points())
  prove meetings == among_level(group.matches)
  level_totals = tally(meetings)
  levels = find_levels(group, totals)
  group.teams.map(team => {
    record = totals.of(team)
    merit(record, level_totals.of(team), levels[record.points()])
  })
}

// `against_level` is the team's record against just those with the same points.
fn merit(record: Record, against_level: Record, level: Level) -> Merit {
  head_to_head = if level.team_count == 2 { against_level.won } else { 0 }
  counted = if level.has_walkover { against_level } else { record }
  (record.points(), head_to_head, counted.scored - counted.conceded, counted.scored)
}

// Each is one more than the number above it.
fn positions_of(merits: [Merit]) -> List<Int> {
  claim result.size == merits.size
  claim every at, own in merits { result[at] == 1 + merits.count(other => other > own) }

  rising = merits.sorted()
  merits.map(own => 1 + rising.size - rising.partition_point(other => other <= own))
}
