// The plain model's groups, from the rules in README.md. It calls none of the program's functions.
import /src/results { Match, RawGroup, RawSeason }
import ./model { is_same_team }

fn is_between(game: Match, a: Str, b: Str) -> Bool {
  (is_same_team(game.home, a) and is_same_team(game.away, b))
    or (is_same_team(game.home, b) and is_same_team(game.away, a))
}

fn group_match(season: RawSeason, a: Str, b: Str) -> Match? {
  if a == b { return none }
  season.matches.filter(game => is_between(game, a, b)).first().map(game => copy game)
}

fn matches_against(season: RawSeason, team: Str, opponents: [Text]) -> List<Match> {
  opponents.filter_map(other => group_match(season, team, other))
}

pub fn knockout_matches(season: RawSeason) -> List<Match> {
  in_groups = season.groups.flat_map(
    group => group.teams.flat_map(team => matches_against(season, team, group.teams))
  )
  season.matches.filter(game => not in_groups.has(game))
}

// One match, as one of its teams sees it. A walkover's margin is 1 or -1, and penalties don't
// count.
type Showing { margin: Int, scored: Int = 0, conceded: Int = 0, is_walkover: Bool = false }

fn showings(season: RawSeason, team: Str, opponents: [Text]) -> List<Showing> {
  matches_against(season, team, opponents).map(game => {
    is_home = is_same_team(game.home, team)
    match game.outcome {
      :walkover(side) => Showing {
        margin: if (side == :home) == is_home { 1 } else { -1 },
        is_walkover: true,
      }
      :played(home, away) => {
        totals = [home, away].map(score => 3 * score.goals + score.points)
        (scored, conceded) = if is_home { (totals[0], totals[1]) } else { (totals[1], totals[0]) }
        Showing { margin: scored - conceded, scored, conceded }
      }
    }
  })
}

fn points(season: RawSeason, group: RawGroup, team: Str) -> Int {
  showings(season, team, group.teams).sum(each => each.margin.sign() + 1)
}

// `all_points` has each team's, in the order of the group's line.
fn is_above(season: RawSeason, group: RawGroup, all_points: [Int], a: Size, b: Size) -> Bool {
  if all_points[a] != all_points[b] { return all_points[a] > all_points[b] }
  var level = List<Text>()
  for at, team in group.teams {
    if all_points[at] == all_points[a] { level.push(team) }
  }

  if level.size == 2
      and showings(season, group.teams[a], [group.teams[b]]) is [meeting]
      and meeting.margin != 0 {
    return meeting.margin > 0
  }

  has_walkover =
    level.any(team => showings(season, team, group.teams).any(each => each.is_walkover))
  scores = [a, b].map(at => {
    counted = showings(season, group.teams[at], if has_walkover { level } else { group.teams })
    (counted.sum(each => each.scored - each.conceded), counted.sum(each => each.scored))
  })

  scores[0] > scores[1]
}

fn positions(season: RawSeason, group: RawGroup) -> List<Int> {
  all_points = group.teams.map(team => points(season, group, team))
  indexes = List.filled_by(group.teams.size, at => at)
  indexes.map(at => 1 + indexes.count(other => is_above(season, group, all_points, other, at)))
}

fn missing_matches(season: RawSeason, group: RawGroup) -> List<Text> {
  group.teams.flat_map(team => {
    unmet = group.teams.filter(other => other != team and group_match(season, team, other) is none)
    unmet.map(other => "{team} never plays {other}")
  })
}

fn is_decided(season: RawSeason, group: RawGroup) -> Bool {
  missing_matches(season, group).is_empty()
    or knockout_matches(season).any(game => not is_same_team(game.home, game.away))
}

// Each team that's put out, with its group's name.
pub fn teams_put_out(season: RawSeason) -> List<(Text, Text)> {
  var found = List<(Text, Text)>()
  for group in season.groups {
    if not is_decided(season, group) { continue }
    for at, position in positions(season, group) {
      if position > group.top { found.push((group.teams[at], group.name)) }
    }
  }

  found
}

pub fn missing_match_flag(season: RawSeason, group: RawGroup) -> Text? {
  // Each match is in these lists twice, once for each of its teams.
  missing = missing_matches(season, group)
  played = group.teams.flat_map(team => matches_against(season, team, group.teams))
  due = (played.size + missing.size) / 2
  noun = if due == 1 { "match" } else { "matches" }
  "Group {group.name} has {played.size / 2} of its {due} {noun}, and {try missing.first()}"
}

// The rows of every table, with one space between their columns.
pub fn expected_tables(season: RawSeason) -> List<Text> {
  var rows = List<Text>()
  for group in season.groups {
    placed = positions(season, group)
    for position in 1..=group.teams.size {
      mark = if position <= group.top and is_decided(season, group) { " Q" } else { "" }
      for at, team in group.teams {
        if placed[at] != position { continue }
        all = showings(season, team, group.teams)
        results =
          [1, 0, -1].map(sign => "{all.count(each => each.margin.sign() == sign)}").join(" ")
        scores = "{all.sum(each => each.scored)} {all.sum(each => each.conceded)}"
        rows.push(
          "{position} {team} {all.size} {results} {scores} {points(season, group, team)}{mark}"
        )
      }
    }
  }

  rows
}

// Those rows as a report has them. No team's name may begin with a digit.
pub fn tables_in(report: Str) -> List<Text> {
  report.lines()
    .filter(line => line.starts_with("  ") and line.trim()[0].is_digit())
    .map(line => line.words().list().join(" "))
}
