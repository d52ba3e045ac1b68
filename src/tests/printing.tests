// How a season's results and flags are laid out.
import server/scenarios
import /src/main { expect_brackets, expect_listing, knockout_archive }
import /src/report { season_report }
import /src/results { RawSeason }
import ./support/board { BackDoor }
import ./support/jumbled { InPlay, OneOfFive, jumbled_season }

test "a knockout is listed round by round" with scenarios {
  stdout = """
    1998 Senior
    4 teams, knockout

    Semi-finals
      [1] Ballybeg 1-12 drew with Kilmore 0-15
          Replay: Ballybeg 2-08 beat Kilmore 0-10
      [2] Ardmore had a walkover from Glenroe
    Final
      [3] Ardmore 3-01 beat Ballybeg 0-09

    Champions: Ardmore

    """

  expect_listing(knockout_archive, stdout, exit_code: 0)
}

test "a bracket shows a draw that's never replayed, and leaves out a match against itself"
    with scenarios {
  archive = """
    SEASON | 1976 Junior | 4 teams | knockout
    Ballybeg | 1-07 | Kilmore | 0-10
    Glenroe | 2-06 | Ardmore | 0-07
    Ardmore | 0-05 | ARDMORE | 0-04
    Ballybeg | 1-11 | Glenroe | 0-09
    """

  stdout = """
    1976 Junior
    4 teams, knockout

    Round 1           Round 2
    Ballybeg 1-07 ─┐
               [1] ├─ (not settled)
    Kilmore  0-10 ─┘

                      Ballybeg (drew 1) 1-11 ─┐
                                          [3] ├─ Ballybeg
    Glenroe  2-06 ─┐                          │
               [2] ├─ Glenroe           0-09 ─┘
    Ardmore  0-07 ─┘

    FLAG line 1: there's no champion, since these are still in: Ballybeg, Kilmore
    FLAG line 2: the draw between Ballybeg and Kilmore is never replayed
    FLAG line 4: Ardmore is listed against itself, so the match is left out
    FLAG line 5: Ballybeg plays another team before replaying its draw at line 2

    """

  expect_brackets(archive, stdout, exit_code: 1)
}

test "a bracket of more than 12 rounds is printed as a list" with scenarios {
  archive = """
    SEASON | 1977 Challenge | 14 teams | knockout
    Ballybeg | w/o | Club 1 | scr
    Ballybeg | w/o | Club 2 | scr
    Ballybeg | w/o | Club 3 | scr
    Ballybeg | w/o | Club 4 | scr
    Ballybeg | w/o | Club 5 | scr
    Ballybeg | w/o | Club 6 | scr
    Ballybeg | w/o | Club 7 | scr
    Ballybeg | w/o | Club 8 | scr
    Ballybeg | w/o | Club 9 | scr
    Ballybeg | w/o | Club 10 | scr
    Ballybeg | w/o | Club 11 | scr
    Ballybeg | w/o | Club 12 | scr
    Ballybeg | w/o | Club 13 | scr
    """

  stdout = """
    1977 Challenge
    14 teams, knockout

    Round 1
      [1] Ballybeg had a walkover from Club 1
    Round 2
      [2] Ballybeg had a walkover from Club 2
    Round 3
      [3] Ballybeg had a walkover from Club 3
    Round 4
      [4] Ballybeg had a walkover from Club 4
    Round 5
      [5] Ballybeg had a walkover from Club 5
    Round 6
      [6] Ballybeg had a walkover from Club 6
    Round 7
      [7] Ballybeg had a walkover from Club 7
    Round 8
      [8] Ballybeg had a walkover from Club 8
    Round 9
      [9] Ballybeg had a walkover from Club 9
    Round 10
      [10] Ballybeg had a walkover from Club 10
    Quarter-final
      [11] Ballybeg had a walkover from Club 11
    Semi-final
      [12] Ballybeg had a walkover from Club 12
    Final
      [13] Ballybeg had a walkover from Club 13

    Champions: Ballybeg
    FLAG line 6: this would be round 5, but the structure allows only 4
    FLAG line 7: this would be round 6, but the structure allows only 4
    FLAG line 8: this would be round 7, but the structure allows only 4
    FLAG line 9: this would be round 8, but the structure allows only 4
    FLAG line 10: this would be round 9, but the structure allows only 4
    FLAG line 11: this would be round 10, but the structure allows only 4
    FLAG line 12: this would be round 11, but the structure allows only 4
    FLAG line 13: this would be round 12, but the structure allows only 4
    FLAG line 14: this would be round 13, but the structure allows only 4

    """

  expect_brackets(archive, stdout, exit_code: 1)
}

test "the flags at one line are in a fixed order" with scenarios {
  archive = """
    SEASON | 2025 Senior | 3 teams | knockout
    GROUP | A | top 1 | Ballybeg | Kilmore | Glenroe
    Ballybeg | 1-10 | Kilmore | 0-09
    Ballybeg | 0-14 | Glenroe | 0-08
    Kilmore | 1-09 (3) | Glenroe | 0-10 (4)
    Kilmore | 0-11 | Glenroe | 0-07
    Glenroe | 0-10 (4) | Kilmore | 1-09 (3)
    """

  stdout = """
    2025 Senior
    3 teams, 1 group, then knockout

    Group A, top 1
      Ballybeg 1-10 beat Kilmore 0-09
      Ballybeg 0-14 beat Glenroe 0-08
      Kilmore 1-09 (3) beat Glenroe 0-10 (4)
      Pos  Team      P  W  D  L  For  Against  Pts
        1  Ballybeg  2  2  0  0   27       17    4  Q
        2  Kilmore   2  1  0  1   21       23    2
        3  Glenroe   2  0  0  2   18       26    0

    Round 1
      [1] Kilmore 0-11 beat Glenroe 0-07
    Round 2
      [2] Kilmore 1-09 (3) beat Glenroe 0-10 (4)

    FLAG line 1: there's no champion, since Ballybeg is the only team left in but didn't win in the last round
    FLAG line 5: the scores aren't level, so the penalties don't count
    FLAG line 6: Kilmore didn't qualify from Group A
    FLAG line 6: Glenroe didn't qualify from Group A
    FLAG line 7: Glenroe plays on after its last permitted defeat, at line 6
    FLAG line 7: the scores aren't level, so the penalties don't count
    FLAG line 7: this repeats the result at line 5
    FLAG line 7: Glenroe didn't qualify from Group A
    FLAG line 7: Kilmore didn't qualify from Group A

    """

  expect_listing(archive, stdout, exit_code: 1)
}

test "however jumbled the results, each score is printed once" (
  games: List<(OneOfFive, InPlay, OneOfFive)>,
  back_door: BackDoor,
  as_list: Bool,
) {
  season = RawSeason { ..jumbled_season(games, back_door), team_count: 5 }
  text = season_report(season, as_list).text
  expect text.count("1-00") == games.count(game => game.0 != game.2)
  expect text.count("against itself") == games.count(game => game.0 == game.2)
}
