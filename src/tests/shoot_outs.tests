// Matches with penalties, in the knockout and in groups.
import random
import server/scenarios
import /src/main { expect_brackets, expect_listing }
import /src/report { season_report }
import /src/results { RawSeason, Score, ShootOut }
import ./support/board { Format, Slip, hold_championship }

test "a bracket shows the penalties, and their winner goes on" with scenarios {
  archive = """
    SEASON | 2020 Senior | 4 teams | knockout
    Ballybeg | 1-12 (3) | Kilmore | 0-15 (4)
    Glenroe | 0-10 | Ardmore | 1-11
    Kilmore | 2-10 | Ardmore | 1-11
    """

  stdout = """
    2020 Senior
    4 teams, knockout

    Semi-finals           Final
    Ballybeg 1-12 (3) ─┐
                   [1] ├─ Kilmore 2-10 ─┐
    Kilmore  0-15 (4) ─┘                │
                                    [3] ├─ Kilmore
    Glenroe  0-10 ─────┐                │
                   [2] ├─ Ardmore 1-11 ─┘
    Ardmore  1-11 ─────┘

    Champions: Kilmore

    """

  expect_brackets(archive, stdout, exit_code: 0)
}

test "a shoot-out can settle a replay, and its figures lose their leading zeros" with scenarios {
  archive = """
    SEASON | 2021 Senior | 4 teams | knockout
    Ballybeg | 1-12 | Kilmore | 0-15
    Glenroe | 0-14 (03) | Ardmore | 2-08 (0)
    Kilmore | 1-13 (9) | Ballybeg | 2-10 (10)
    Glenroe | 0-09 (2) | Ballybeg | 1-06 (4)
    """

  stdout = """
    2021 Senior
    4 teams, knockout

    Semi-finals
      [1] Ballybeg 1-12 drew with Kilmore 0-15
          Replay: Ballybeg 2-10 (10) beat Kilmore 1-13 (9) on penalties
      [2] Glenroe 0-14 (3) beat Ardmore 2-08 (0) on penalties
    Final
      [3] Ballybeg 1-06 (4) beat Glenroe 0-09 (2) on penalties

    Champions: Ballybeg

    """

  expect_listing(archive, stdout, exit_code: 0)
}

test "a team beaten on penalties has its second chance" with scenarios {
  archive = """
    SEASON | 2022 Junior | 4 teams | back door 1
    Ballybeg | 1-10 (5) | Kilmore | 0-13 (4)
    Glenroe | 0-12 | Ardmore | 0-08
    Kilmore | 2-07 (3) | Ardmore | 1-10 (1)
    Ballybeg | 0-16 | Glenroe | 1-09
    Ballybeg | 0-11 (2) | Kilmore | 1-08 (3)
    """

  stdout = """
    2022 Junior
    4 teams, with a second chance for those beaten in round 1

    Round 1
      [1] Ballybeg 1-10 (5) beat Kilmore 0-13 (4) on penalties
      [2] Glenroe 0-12 beat Ardmore 0-08
    Semi-final
      [4] Ballybeg 0-16 beat Glenroe 1-09
    Final
      [5] Kilmore 1-08 (3) beat Ballybeg 0-11 (2) on penalties

    Second-chance round 1
      [3] Kilmore 2-07 (3) beat Ardmore 1-10 (1) on penalties

    Champions: Kilmore

    """

  expect_listing(archive, stdout, exit_code: 0)
}

test "a team beaten on penalties is flagged if it plays on" with scenarios {
  archive = """
    SEASON | 2022 Minor | 3 teams | knockout
    Ballybeg | 1-12 (4) | Kilmore | 0-15 (2)
    Kilmore | 0-08 | Glenroe | 0-11
    Ballybeg | 1-10 | Glenroe | 0-09
    """

  stdout = """
    2022 Minor
    3 teams, knockout

    Semi-finals
      [1] Ballybeg 1-12 (4) beat Kilmore 0-15 (2) on penalties
      [2] Glenroe 0-11 beat Kilmore 0-08
    Final
      [3] Ballybeg 1-10 beat Glenroe 0-09

    Champions: Ballybeg
    FLAG line 3: Kilmore plays on after its last permitted defeat, at line 2
    FLAG line 4: this would be round 3, but the structure allows only 2

    """

  expect_listing(archive, stdout, exit_code: 1)
}

test "a shoot-out is a draw in a group, but wins the final" with scenarios {
  archive = """
    SEASON | 2023 Senior | 3 teams | knockout
    GROUP | A | top 2 | Ballybeg | Kilmore | Glenroe
    Ballybeg | 1-09 (1) | Kilmore | 0-12 (5)
    Ballybeg | 1-11 | Glenroe | 0-07
    Kilmore | 0-11 | Glenroe | 1-07
    Ballybeg | 0-13 (3) | Kilmore | 1-10 (4)
    """

  stdout = """
    2023 Senior
    3 teams, 1 group, then knockout

    Group A, top 2
      Ballybeg 1-09 (1) drew with Kilmore 0-12 (5)
      Ballybeg 1-11 beat Glenroe 0-07
      Kilmore 0-11 beat Glenroe 1-07
      Pos  Team      P  W  D  L  For  Against  Pts
        1  Ballybeg  2  1  1  0   26       19    3  Q
        2  Kilmore   2  1  1  0   23       22    3  Q
        3  Glenroe   2  0  0  2   17       25    0

    Final
      [1] Kilmore 1-10 (4) beat Ballybeg 0-13 (3) on penalties

    Champions: Kilmore

    """

  expect_listing(archive, stdout, exit_code: 0)
}

test "a shoot-out after scores that aren't level is flagged, and wins nothing" with scenarios {
  archive = """
    SEASON | 2021 Senior | 4 teams | knockout
    Ballybeg | 1-12 (5) | Glenroe | 0-10 (4)
    Kilmore | 0-11 (4) | Ardmore | 1-08 (2)
    Ballybeg | 1-12 (3) | Kilmore | 0-14 (4)
    """

  stdout = """
    2021 Senior
    4 teams, knockout

    Semi-finals
      [1] Ballybeg 1-12 (5) beat Glenroe 0-10 (4)
      [2] Kilmore 0-11 (4) beat Ardmore 1-08 (2) on penalties
    Final
      [3] Ballybeg 1-12 (3) beat Kilmore 0-14 (4)

    Champions: Ballybeg
    FLAG line 2: the scores aren't level, so the penalties don't count
    FLAG line 4: the scores aren't level, so the penalties don't count

    """

  expect_listing(archive, stdout, exit_code: 1)
}

test "a shoot-out after scores that aren't level is flagged in a group too" with scenarios {
  archive = """
    SEASON | 2022 Senior | 3 teams | knockout
    GROUP | A | top 2 | Ballybeg | Kilmore | Glenroe
    Ballybeg | 1-09 (1) | Kilmore | 0-12 (5)
    Ballybeg | 1-11 (2) | Glenroe | 0-07 (3)
    Kilmore | 0-11 | Glenroe | 1-07
    Ballybeg | 0-13 | Kilmore | 1-11
    """

  stdout = """
    2022 Senior
    3 teams, 1 group, then knockout

    Group A, top 2
      Ballybeg 1-09 (1) drew with Kilmore 0-12 (5)
      Ballybeg 1-11 (2) beat Glenroe 0-07 (3)
      Kilmore 0-11 beat Glenroe 1-07
      Pos  Team      P  W  D  L  For  Against  Pts
        1  Ballybeg  2  1  1  0   26       19    3  Q
        2  Kilmore   2  1  1  0   23       22    3  Q
        3  Glenroe   2  0  0  2   17       25    0

    Final
      [1] Kilmore 1-11 beat Ballybeg 0-13

    Champions: Kilmore
    FLAG line 4: the scores aren't level, so the penalties don't count

    """

  expect_listing(archive, stdout, exit_code: 1)
}

// Turns about half of the wins in play into wins on penalties, for the same teams.
fn with_shoot_outs(take season: RawSeason, seed: u32) -> RawSeason {
  for edit game in season.matches {
    :played(home, _) = game.outcome else continue
    winner = game.outcome.winning_side() else continue

    // The choices depend on the score, so a result that's typed twice is still a repeat.
    var rng = random.new(Int(seed) + home.total())
    if rng.below(2) == 0 { continue }
    (fewer, more) = (rng.below(5), 5 + rng.below(10))
    game.outcome = :played(home, Score { goals: 0, points: home.total() })
    game.shoot_out = if winner is :home {
      ShootOut { home: more, away: fewer }
    } else {
      ShootOut { home: fewer, away: more }
    }
  }

  season
}

// A season's listing, with nothing to show how its ties were won.
fn listing_without_scores(season: RawSeason) -> List<Text> {
  lines = season_report(season, as_list: true).text.replace(" on penalties", "").lines()
  lines.map(line => line.words().filter(word => not is_score(word)).join(" "))
}

fn is_score(word: Str) -> Bool {
  word.starts_with("(") or (word[0].is_digit() and word.contains("-"))
}

test "a team beaten on penalties fares just as if it were beaten in play" (
  format: Format,
  slip: Slip?,
  seed: u32,
) {
  var board = hold_championship(format, seed)
  in_play = if slip is some(made) { board.miscopied(made) } else { copy board.season }
  on_penalties = with_shoot_outs(in_play, seed)
  expect listing_without_scores(on_penalties) == listing_without_scores(in_play)
}
