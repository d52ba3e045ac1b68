const heading = "SEASON | 1998 | 4 teams | knockout\n"

test "each kind of line is read" {
  archive = """
    \u{feff}# From the minute book
    SEASON | 1998 Senior | 3 teams | back door 1\r

    BYE | Glenroe
      Cill Mhór|1-02 |\tBallybeg | 0-15
    Glenroe | scr | Ballybeg | w/o
    SEASON | 1999 Senior | 16 teams | knockout
    """

  score = Outcome.played(Score { goals: 1, points: 2 }, Score { goals: 0, points: 15 })
  matches: List<Match> = [
    Match { line: 5, home: "Cill Mhór", away: "Ballybeg", outcome: score },
    Match { line: 6, home: "Glenroe", away: "Ballybeg", outcome: :walkover(:away) },
  ]

  expect read_seasons(archive) == [
    RawSeason {
      line: 2,
      title: "1998 Senior",
      team_count: 3,
      back_door: 1,
      byes: [Bye { line: 4, team: "Glenroe" }],
      matches,
    },
    RawSeason { line: 7, title: "1999 Senior", team_count: 16, back_door: 0 },
  ]
}

expect read_seasons("").is_empty()
expect read_seasons("A | 0-1 | B | 0-2") fails BadLine { line: 1, mistake: :no_season }
expect read_seasons(concat([heading, [0xff]])) fails BadLine { line: 2, mistake: :not_utf8 }

fn mistake_in(line: Str) -> Mistake? {
  _ = read_seasons("{heading}{line}") catch e { return e.mistake }
  none
}

expect mistake_in(" | 0-1 | B | 0-2") == :empty_field
expect mistake_in("SEASON | 1999 | 4 teams") == :bad_heading
expect mistake_in("SEASON | 1999 | four teams | knockout") == :bad_team_count
expect mistake_in("SEASON | 1999 | 4 teams | league") == :bad_structure
expect mistake_in("BYE | A | B") == :bad_bye
expect mistake_in("A 0-1 B 0-2") == :bad_match
expect mistake_in("A | w/o | B | w/o") == :bad_score
expect mistake_in("BYE | .") == :no_name
expect mistake_in(". | 0-1 |  | 0-2") == :empty_field
expect mistake_in(". | 12 | B | 0-2") == :bad_score
expect mistake_in("SEASON | - | 4 teams | knockout") is none
expect mistake_in("A | 9999-9999 | B | 0-0") is none

test "a score is goals and points, in plain digits" {
  score = each("12", "1-", "-1", "1--2", "+1-2", "1 - 2", "1-00002", "1-٣", "w/o", "scr")
  expect mistake_in("A | {score} | B | 0-1") == :bad_score
}

test "each score may be followed by its team's penalties" {
  game = read_seasons("{heading}A (B) | 1-12 (0) | C | 0-15 (0010)")[0].matches[0]
  outcome = Outcome.played(Score { goals: 1, points: 12 }, Score { goals: 0, points: 15 })
  shoot_out = ShootOut { home: 0, away: 10 }
  expect game == Match { line: 2, home: "A (B)", away: "C", outcome, shoot_out }
}

test "penalties are one to four digits in brackets, after both scores" {
  penalties = each("", "()", "(3", "(3))", "((3)", "( 3)", "(+3)", "(00003)", "(٣)", "(3) (3)")
  expect mistake_in("A | 0-1 {penalties} | B | 0-1 (4)") == :bad_penalties
  expect mistake_in("A | 0-1 (4) | B | 0-1 {penalties}") == :bad_penalties
}

test "just one space comes between a score and its penalties" {
  score = each("0-1(3)", "0-1  (3)", "0-1\t(3)", "0-1\u{a0}(3)", "0-1 3", "(3)", "(3) 0-1")
  expect mistake_in("A | {score} | B | 0-1 (4)") == :bad_score
}

expect mistake_in("A | 0-1 (9999) | B | 0-2 (0)") is none
expect mistake_in("A | 0-1 (4) | B | 0-1 (04)") == :equal_penalties
expect mistake_in(". | 0-1 (0) | B | 0-1 (0)") == :equal_penalties
expect mistake_in("A | w/o (3) | B | scr (0)") == :walkover_penalties
expect mistake_in("A | scr | B | w/o (3)") == :walkover_penalties

test "groups are read straight below a knockout heading, and each season has its own" {
  groups = "# Two groups\nGROUP | North | top 2 | A | B\n\nGROUP|2|top 1|C|D|E\n"
  seasons = read_seasons("{heading}{groups}BYE | A\n{heading}{groups}")
  expect seasons[0].groups == [
    RawGroup { line: 3, name: "North", top: 2, teams: ["A", "B"] },
    RawGroup { line: 5, name: "2", top: 1, teams: ["C", "D", "E"] },
  ]

  expect seasons[1].groups.map(group => group.line) == [9, 11]
}

test "a group is refused anywhere else" {
  above = each("BYE | C", "C | 0-1 | D | 0-2", "SEASON | 1999 | 4 teams | back door 1")
  expect mistake_in("{above}\nGROUP | A | top 1 | A | B") == :misplaced_group
}

test "a group's top is from 1 to its number of teams" {
  top = each("top 0", "top 3", "top", "2", "Top 1", "top  1", "top -1", "top 00001")
  expect mistake_in("GROUP | A | {top} | A | B") == :bad_top
}

expect read_seasons("GROUP | A | top 1 | A | B") fails BadLine { line: 1, mistake: :no_season }
expect mistake_in("GROUP | A | top 1 | A") == :bad_group
expect mistake_in("GROUP | 0-1 | B | 0-2") == :bad_group
expect mistake_in("GROUP | A | top 1 | A | B |") == :empty_field
expect mistake_in("GROUP | A | top 1 | A | – | .") == :no_name
expect mistake_in("GROUP | A | top 1 | . | A | á") == :listed_twice
