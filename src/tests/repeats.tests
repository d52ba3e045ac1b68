// Results that are typed twice.
import server/scenarios
import /src/main { expect_listing }
import /src/report { season_report }
import /src/results { RawGroup }
import ./support/jumbled { NearResult, OneOfThreeMisspelled, jumbled_season }
import ./support/model { expected_verdict, verdict_in }

test "a group match that's typed twice is flagged, though it makes a final" with scenarios {
  archive = """
    SEASON | 2023 League | 3 teams | knockout
    GROUP | A | top 2 | Ballybeg | Kilmore | Glenroe
    Ballybeg | 1-10 | Glenroe | 0-07
    Kilmore | 1-10 | Glenroe | 0-07
    Ballybeg | 1-10 | Kilmore | 0-07
    KILMORE | 0-7 | Ballybeg | 1-10
    """

  stdout = """
    2023 League
    3 teams, 1 group, then knockout

    Group A, top 2
      Ballybeg 1-10 beat Glenroe 0-07
      Kilmore 1-10 beat Glenroe 0-07
      Ballybeg 1-10 beat Kilmore 0-07
      Pos  Team      P  W  D  L  For  Against  Pts
        1  Ballybeg  2  2  0  0   26       14    4  Q
        2  Kilmore   2  1  0  1   20       20    2  Q
        3  Glenroe   2  0  0  2   14       26    0

    Final
      [1] Ballybeg 1-10 beat Kilmore 0-07

    Champions: Ballybeg
    FLAG line 6: this repeats the result at line 5

    """

  expect_listing(archive, stdout, exit_code: 1)
}

test "a draw that's typed again is flagged each time, but a walkover isn't" with scenarios {
  archive = """
    SEASON | 1971 Senior | 2 teams | knockout
    Ballybeg | 1-07 | Kilmore | 0-10
    Ballybeg | 0-10 | Kilmore | 1-07
    Ballybeg | 1-07 | Kilmore | 0-10
    Ballybeg | 1-07 | Kilmore | 0-10
    Ballybeg | 1-07 (4) | Kilmore | 0-10 (3)
    SEASON | 1972 League | 2 teams | knockout
    GROUP | A | top 2 | Ballybeg | Kilmore
    Ballybeg | w/o | Kilmore | scr
    Ballybeg | w/o | Kilmore | scr
    """

  stdout = """
    1971 Senior
    2 teams, knockout

    Final
      [1] Ballybeg 1-07 drew with Kilmore 0-10
          Replay: Ballybeg 0-10 drew with Kilmore 1-07
          Replay: Ballybeg 1-07 drew with Kilmore 0-10
          Replay: Ballybeg 1-07 drew with Kilmore 0-10
          Replay: Ballybeg 1-07 (4) beat Kilmore 0-10 (3) on penalties

    Champions: Ballybeg
    FLAG line 4: this repeats the result at line 2
    FLAG line 5: this repeats the result at line 2

    1972 League
    2 teams, 1 group, then knockout

    Group A, top 2
      Ballybeg had a walkover from Kilmore
      Pos  Team      P  W  D  L  For  Against  Pts
        1  Ballybeg  1  1  0  0    0        0    2  Q
        2  Kilmore   1  0  0  1    0        0    0  Q

    Final
      [1] Ballybeg had a walkover from Kilmore

    Champions: Ballybeg

    """

  expect_listing(archive, stdout, exit_code: 1)
}

test "among results that are much alike, the repeats that are flagged are the model's" (
  games: List<(OneOfThreeMisspelled, NearResult, OneOfThreeMisspelled)>,
  has_group: Bool,
) {
  var season = jumbled_season(games, back_door: 0)
  if has_group {
    season.groups.push(RawGroup { line: 0, name: "1", top: 1, teams: ["Ardmore", "Kilmore B"] })
  }

  expect verdict_in(season_report(season, as_list: true).text) == expected_verdict(season)
}
