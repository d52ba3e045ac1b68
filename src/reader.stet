// Reads the archive's lines. This replaces `read` in legacy/results_archive.py.
import ./names
import ./results { Bye, Match, Number, Outcome, RawGroup, RawSeason, Score, ShootOut }

pub table Mistake    | message: Str {
  not_utf8           | "the line isn't UTF-8"
  lone_cr            | "a lone CR doesn't end a line"
  empty_field        | "a field is empty"
  no_season          | "expected a SEASON line first"
  bad_heading        | "expected SEASON | title | number of teams | structure"
  bad_team_count     | "expected a number of teams, such as \"16 teams\""
  bad_structure      | "expected \"knockout\", or a back door such as \"back door 1\""
  misplaced_group    | "a GROUP line must be straight below a knockout heading, before any bye or match"
  bad_group          | "expected GROUP | name | top N | team | team, and any more teams"
  bad_top            | "expected \"top N\", where N is from 1 to the group's number of teams"
  listed_twice       | "a team is already listed in this season's groups"
  bad_bye            | "expected BYE | team"
  bad_match          | "expected team | score | team | score"
  bad_score          | "expected two scores such as 1-08, or else w/o and scr"
  bad_penalties      | "expected penalties after both scores, as in 1-08 (4), or after neither"
  equal_penalties    | "a shoot-out can't end level"
  walkover_penalties | "a walkover can't have penalties"
  no_name            | "a team has no name"
}

pub data BadLine { line: Int, mistake: Mistake }

const padding = ascii_set(" \t\r")
const byte_order_mark = "\u{feff}"

// Fails at the first line that it can't read.
pub fn read_seasons(archive: [u8]) -> List<RawSeason> {
  var seasons = List<RawSeason>(), grouped = Set<Text>(), line = 0
  for bytes in (archive.strip_prefix(byte_order_mark) else archive).split('\n') {
    line += 1
    read_line(edit seasons, edit grouped, bytes, line) catch mistake {
      fail BadLine { line, mistake }
    }
  }

  seasons
}

// `grouped` has the key of each team in the latest season's groups.
fn read_line(edit seasons: List<RawSeason>, edit grouped: Set<Text>, bytes: [u8], line: Int) {
  text = (bytes.utf8() else fail Mistake.not_utf8).trim_chars(padding)
  if text.is_empty() { return }
  if text.starts_with("#") {
    // What follows the CR may have been meant as more lines, which nothing would check.
    if text.has('\r') { fail Mistake.lone_cr }
    return
  }

  fields = text.split('|').map(field => field.trim_chars(padding))
  if fields.any(field => field.is_empty()) { fail Mistake.empty_field }
  if fields[0] == "SEASON" {
    seasons.push(read_heading(fields, line))
    grouped = Set()
    return
  }

  edit season = seasons.last() else fail Mistake.no_season
  if fields[0] == "GROUP" {
    if season.back_door > 0 or not season.byes.is_empty() or not season.matches.is_empty() {
      fail Mistake.misplaced_group
    }

    season.groups.push(read_group(fields, line, edit grouped))
  } else if fields[0] == "BYE" {
    [_, team] = fields else fail Mistake.bad_bye
    season.byes.push(Bye { line, team: read_team(team) })
  } else {
    season.matches.push(read_match(fields, line))
  }
}

fn read_team(field: Str) -> Str {
  if names.is_blank(field) { fail Mistake.no_name }
  field
}

fn read_heading(fields: [Str], line: Int) -> RawSeason {
  [_, title, teams, structure] = fields else fail Mistake.bad_heading
  team_count = read_team_count(teams) else fail Mistake.bad_team_count
  back_door = read_back_door(structure) else fail Mistake.bad_structure
  RawSeason { line, title, team_count, back_door }
}

fn read_group(fields: [Str], line: Int, edit grouped: Set<Text>) -> RawGroup {
  [_, name, places, _, _, ..] = fields else fail Mistake.bad_group
  teams = fields[3..]
  top = read_top(places) else fail Mistake.bad_top
  if not 1 <= top <= teams.size { fail Mistake.bad_top }
  for team in teams {
    if not names.is_blank(team) and not grouped.add(names.team_key(team)) {
      fail Mistake.listed_twice
    }
  }

  RawGroup { line, name, top, teams: teams.map(team => copy read_team(team)) }
}

fn read_match(fields: [Str], line: Int) -> Match {
  [home, home_field, away, away_field] = fields else fail Mistake.bad_match
  (home_score, home_penalties) = home_field.cut_text(" (")
  (away_score, away_penalties) = away_field.cut_text(" (")
  outcome = read_outcome(home_score, away_score) else fail Mistake.bad_score
  shoot_out = read_shoot_out(outcome, home_penalties, away_penalties)
  Match { line, home: read_team(home), away: read_team(away), outcome, shoot_out }
}

// Takes what follows each score's opening bracket, if it has one.
fn read_shoot_out(outcome: Outcome, home_rest: Str?, away_rest: Str?) -> ShootOut? {
  if home_rest is none and away_rest is none { return none }
  if outcome is :walkover(_) { fail Mistake.walkover_penalties }
  home = read_penalties(home_rest) else fail Mistake.bad_penalties
  away = read_penalties(away_rest) else fail Mistake.bad_penalties
  if home == away { fail Mistake.equal_penalties }
  ShootOut { home, away }
}

fn read_penalties(rest: Str?) -> Number? { read_number(try (try rest).strip_suffix(")")) }

fn read_top(field: Str) -> Number? { read_number(try field.strip_prefix("top ")) }

fn read_team_count(field: Str) -> Number? { read_number(try field.strip_suffix(" teams")) }

fn read_back_door(field: Str) -> Number? {
  if field == "knockout" { 0 } else { read_number(try field.strip_prefix("back door ")) }
}

fn read_outcome(home: Str, away: Str) -> Outcome? {
  match (home, away) {
    ("w/o", "scr") => :walkover(:home)
    ("scr", "w/o") => :walkover(:away)
    else => :played(try read_score(home), try read_score(away))
  }
}

fn read_score(field: Str) -> Score? {
  (goals, points) = field.cut('-')
  Score { goals: try read_number(goals), points: try read_number(try points) }
}

fn read_number(digits: Str) -> Number? {
  if digits.size > 4 { return none }
  Number.of(try digits.parse_digits(10))
}
