// Adds up a group's results, and ranks its teams.
import ./results { Group, Match, Side }

// `scored` and `conceded` are For and Against. `walkovers` counts those given and those had.
pub data Record {
  won: Int = 0,
  drawn: Int = 0,
  lost: Int = 0,
  scored: Int = 0,
  conceded: Int = 0,
  walkovers: Int = 0,
}

pub fn Record.played(self) -> Int { @won + @drawn + @lost }

pub fn Record.points(self) -> Int { 2 * @won + @drawn }

pub data Row { team: Text, record: Record, position: Int }

// The rows are in the order of the group's line.
pub fn rank(group: Group) -> List<Row> {
  totals = tally(group.matches)
  among_level = tally(
    group.matches.filter(game => totals.of(game.home).points() == totals.of(game.away).points())
  )
  levels = find_levels(group.teams, totals)
  merits = group.teams.map(team => {
    level = levels[totals.of(team).points()]
    merit(totals.of(team), among_level.of(team), level)
  })

  positions = positions_of(merits)
  List.filled_by(group.teams.size, at => Row {
    team: group.teams[at],
    record: totals.of(group.teams[at]),
    position: positions[at],
  })
}

type Tally { records: Map<Text, Record> }

fn Tally.of(self, team: Str) -> Record { @records.get(team) else Record {} }

fn tally(matches: [Match]) -> Tally {
  var records = Map<Text, Record>()
  for game in matches {
    records.get_or_insert(game.home, Record {}).add(game, :home)
    records.get_or_insert(game.away, Record {}).add(game, :away)
  }

  Tally { records }
}

fn Record.add(edit self, game: Match, side: Side) {
  match game.outcome.winning_side() {
    none => @drawn += 1
    some(winner) if winner == side => @won += 1
    some(_) => @lost += 1
  }

  match game.outcome {
    :walkover(_) => @walkovers += 1
    :played(home, away) => {
      (own, other) = if side is :home { (home, away) } else { (away, home) }
      @scored += own.total()
      @conceded += other.total()
    }
  }
}

// The teams that have the same points.
type Level { team_count: Int = 0, has_walkover: Bool = false }

// Gives each level under its points.
fn find_levels(teams: [Text], totals: Tally) -> Map<Int, Level> {
  var levels = Map<Int, Level>()
  for team in teams {
    record = totals.of(team)
    edit level = levels.get_or_insert(record.points(), Level {})
    level.team_count += 1
    if record.walkovers > 0 { level.has_walkover = true }
  }

  levels
}

// A team's points, and then its three tie-breaks. The higher ranks above the lower.
type Merit = (Int, Int, Int, Int)

// `among_level` is the team's record against just those with the same points.
fn merit(total: Record, among_level: Record, level: Level) -> Merit {
  head_to_head = if level.team_count == 2 { among_level.won } else { 0 }
  counted = if level.has_walkover { among_level } else { total }
  (total.points(), head_to_head, counted.scored - counted.conceded, counted.scored)
}

// Each is one more than the number above it.
fn positions_of(merits: [Merit]) -> List<Int> {
  rising = merits.sorted()
  merits.map(own => 1 + rising.size - rising.partition_point(other => other <= own))
}
