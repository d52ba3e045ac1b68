// Groups' tables, and who goes on from them. generated_groups.tests tries many more.
import server/scenarios
import /src/main { expect_brackets, expect_listing }

test "two groups lead to a knockout" with scenarios {
  archive = """
    SEASON | 2016 Senior | 6 teams | knockout
    GROUP | A | top 2 | Ballybeg | Kilmore | Glenroe
    GROUP | B | top 2 | Ardmore | Rathduff | Cnoc Mhór
    Ballybeg | 1-09 | Kilmore | 0-12
    Ardmore | 0-10 | Rathduff | 2-08
    Glenroe | 0-07 | Ballybeg | 1-11
    Cnoc Mhór | 1-06 | Ardmore | 0-13
    Kilmore | 0-11 | Glenroe | 1-07
    Rathduff | 0-15 | Cnoc Mhór | 0-08
    Ballybeg | 1-10 | Ardmore | 0-09
    Rathduff | 0-11 | Kilmore | 1-08
    Kilmore | 2-07 | Rathduff | 0-12
    Ballybeg | 0-14 | Kilmore | 2-09
    """

  stdout = """
    2016 Senior
    6 teams, 2 groups, then knockout

    Group A, top 2
      Ballybeg 1-09 drew with Kilmore 0-12
      Ballybeg 1-11 beat Glenroe 0-07
      Kilmore 0-11 beat Glenroe 1-07
      Pos  Team      P  W  D  L  For  Against  Pts
        1  Ballybeg  2  1  1  0   26       19    3  Q
        2  Kilmore   2  1  1  0   23       22    3  Q
        3  Glenroe   2  0  0  2   17       25    0

    Group B, top 2
      Rathduff 2-08 beat Ardmore 0-10
      Ardmore 0-13 beat Cnoc Mhór 1-06
      Rathduff 0-15 beat Cnoc Mhór 0-08
      Pos  Team       P  W  D  L  For  Against  Pts
        1  Rathduff   2  2  0  0   29       18    4  Q
        2  Ardmore    2  1  0  1   23       23    2  Q
        3  Cnoc Mhór  2  0  0  2   17       28    0

    Semi-finals             Final
    Ballybeg 1-10 ───────┐
                     [1] ├─ Ballybeg 0-14 ─┐
    Ardmore  0-09 ───────┘                 │
                                       [3] ├─ Kilmore
    Rathduff 0-11, 0-12 ─┐                 │
                     [2] ├─ Kilmore  2-09 ─┘
    Kilmore  1-08, 2-07 ─┘

    Champions: Kilmore

    """

  expect_brackets(archive, stdout, exit_code: 0)
}

test "level teams are separated by their match, or by their scores" with scenarios {
  archive = """
    SEASON | 2017 Senior | 10 teams | knockout
    GROUP | North | top 1 | Ballybeg | Kilmore | Glenroe | Ardmore
    GROUP | South | top 1 | Rathduff | Lisnagh | Clonbeg
    GROUP | West | top 1 | Dunmore | Tully | Carrig
    Ballybeg | 0-10 | Kilmore | 1-08
    Glenroe | 0-09 | Ardmore | 0-08
    Ballybeg | 4-15 | Glenroe | 0-05
    Kilmore | 0-09 | Ardmore | 0-12
    Ballybeg | 3-12 | Ardmore | 0-06
    Kilmore | 0-10 | Glenroe | 0-09
    Rathduff | 0-20 | Lisnagh | 0-19
    Lisnagh | 0-10 | Clonbeg | 0-08
    Clonbeg | 2-06 | Rathduff | 0-05
    Dunmore | 0-08 | Tully | 0-06
    Tully | 1-12 | Carrig | 0-13
    Carrig | 0-12 | Dunmore | 1-07
    Kilmore | 1-10 | Carrig | 0-11
    Clonbeg | 0-09 | Kilmore | 0-10
    """

  stdout = """
    2017 Senior
    10 teams, 3 groups, then knockout

    Group North, top 1
      Kilmore 1-08 beat Ballybeg 0-10
      Glenroe 0-09 beat Ardmore 0-08
      Ballybeg 4-15 beat Glenroe 0-05
      Ardmore 0-12 beat Kilmore 0-09
      Ballybeg 3-12 beat Ardmore 0-06
      Kilmore 0-10 beat Glenroe 0-09
      Pos  Team      P  W  D  L  For  Against  Pts
        1  Kilmore   3  2  0  1   30       31    4  Q
        2  Ballybeg  3  2  0  1   58       22    4
        3  Glenroe   3  1  0  2   23       45    2
        4  Ardmore   3  1  0  2   26       39    2

    Group South, top 1
      Rathduff 0-20 beat Lisnagh 0-19
      Lisnagh 0-10 beat Clonbeg 0-08
      Clonbeg 2-06 beat Rathduff 0-05
      Pos  Team      P  W  D  L  For  Against  Pts
        1  Clonbeg   2  1  0  1   20       15    2  Q
        2  Lisnagh   2  1  0  1   29       28    2
        3  Rathduff  2  1  0  1   25       31    2

    Group West, top 1
      Dunmore 0-08 beat Tully 0-06
      Tully 1-12 beat Carrig 0-13
      Carrig 0-12 beat Dunmore 1-07
      Pos  Team     P  W  D  L  For  Against  Pts
        1  Carrig   2  1  0  1   25       25    2  Q
        2  Tully    2  1  0  1   21       21    2
        3  Dunmore  2  1  0  1   18       18    2

    Semi-final
      [1] Kilmore 1-10 beat Carrig 0-11
    Final
      [2] Kilmore 0-10 beat Clonbeg 0-09

    Champions: Kilmore

    """

  expect_listing(archive, stdout, exit_code: 0)
}

test "a walkover narrows the tie-breaks, and teams that stay level play off" with scenarios {
  archive = """
    SEASON | 2018 Senior | 7 teams | knockout
    GROUP | A | top 1 | Ballybeg | Kilmore | Glenroe | Ardmore
    GROUP | B | top 1 | Rathduff | Lisnagh | Clonbeg
    Ballybeg | 0-15 | Kilmore | 0-10
    Kilmore | 0-11 | Glenroe | 0-10
    Glenroe | 0-12 | Ballybeg | 0-11
    Ardmore | 0-02 | Kilmore | 5-15
    Glenroe | 2-10 | Ardmore | 0-06
    Ardmore | scr | Ballybeg | w/o
    Lisnagh | 1-07 | Rathduff | 0-10
    Lisnagh | 0-18 | Clonbeg | 0-06
    Rathduff | w/o | Clonbeg | scr
    BYE | Ballybeg
    Lisnagh | 0-12 | Rathduff | 1-10
    Ballybeg | 1-11 | Rathduff | 0-09
    """

  stdout = """
    2018 Senior
    7 teams, 2 groups, then knockout

    Group A, top 1
      Ballybeg 0-15 beat Kilmore 0-10
      Kilmore 0-11 beat Glenroe 0-10
      Glenroe 0-12 beat Ballybeg 0-11
      Kilmore 5-15 beat Ardmore 0-02
      Glenroe 2-10 beat Ardmore 0-06
      Ballybeg had a walkover from Ardmore
      Pos  Team      P  W  D  L  For  Against  Pts
        1  Ballybeg  3  2  0  1   26       22    4  Q
        2  Glenroe   3  2  0  1   38       28    4
        3  Kilmore   3  2  0  1   51       27    4
        4  Ardmore   3  0  0  3    8       46    0

    Group B, top 1
      Lisnagh 1-07 drew with Rathduff 0-10
      Lisnagh 0-18 beat Clonbeg 0-06
      Rathduff had a walkover from Clonbeg
      Pos  Team      P  W  D  L  For  Against  Pts
        1  Rathduff  2  1  1  0   10       10    3  Q
        1  Lisnagh   2  1  1  0   28       16    3  Q
        3  Clonbeg   2  0  0  2    6       18    0

    Semi-final
      [1] Rathduff 1-10 beat Lisnagh 0-12
    Final
      [2] Ballybeg 1-11 beat Rathduff 0-09

    Champions: Ballybeg

    """

  expect_listing(archive, stdout, exit_code: 0)
}

test "a team that didn't qualify can't be champions" with scenarios {
  archive = """
    SEASON | 2019 Senior | 7 teams | knockout
    GROUP | A | top 2 | Ballybeg | Kilmore | Glenroe
    GROUP | B | top 1 | Ardmore | Rathduff | Lisnagh
    Ballybeg | 1-10 | Kilmore | 0-09
    Ballybeg | 0-14 | Glenroe | 0-08
    Kilmore | 1-09 | Glenroe | 0-10
    Ardmore | 0-12 | Rathduff | 0-07
    Lisnagh | 0-06 | Ardmore | 1-08
    GLENROE | 2-08 | Ardmore | 0-11
    Ballybeg | 0-13 | College | 1-07
    Glenroe | 1-12 | Ballybeg | 0-10
    """

  stdout = """
    2019 Senior
    7 teams, 2 groups, then knockout

    Group A, top 2
      Ballybeg 1-10 beat Kilmore 0-09
      Ballybeg 0-14 beat Glenroe 0-08
      Kilmore 1-09 beat Glenroe 0-10
      Pos  Team      P  W  D  L  For  Against  Pts
        1  Ballybeg  2  2  0  0   27       17    4  Q
        2  Kilmore   2  1  0  1   21       23    2  Q
        3  Glenroe   2  0  0  2   18       26    0

    Group B, top 1
      Ardmore 0-12 beat Rathduff 0-07
      Ardmore 1-08 beat Lisnagh 0-06
      Pos  Team      P  W  D  L  For  Against  Pts
        1  Ardmore   2  2  0  0   23       13    4  Q
        2  Rathduff  1  0  0  1    7       12    0
        3  Lisnagh   1  0  0  1    6       11    0

    Round 1
      [1] Glenroe 2-08 beat Ardmore 0-11
      [2] Ballybeg 0-13 beat College 1-07
    Round 2
      [3] Glenroe 1-12 beat Ballybeg 0-10

    FLAG line 1: there's no champion, since Kilmore is the only team left in but didn't win in the last round
    FLAG line 3: Group B has 2 of its 3 matches, and Rathduff never plays Lisnagh
    FLAG line 9: Glenroe didn't qualify from Group A
    FLAG line 11: Glenroe didn't qualify from Group A

    """

  expect_listing(archive, stdout, exit_code: 1)
}

test "a league needs no final, but it has to be finished" with scenarios {
  archive = """
    SEASON | 2020 League | 3 teams | knockout
    GROUP | A | top 1 | Ballybeg | Kilmore | Glenroe
    Ballybeg | 0-08 | Kilmore | 1-09
    Glenroe | 0-10 | Ballybeg | 1-07
    Kilmore | 0-11 | Glenroe | 0-09
    SEASON | 2021 League | 3 teams | knockout
    GROUP | A | top 1 | Glenroe | Kilmore | Ballybeg
    Ballybeg | 1-08 | Kilmore | 0-09
    """

  stdout = """
    2020 League
    3 teams, 1 group, then knockout

    Group A, top 1
      Kilmore 1-09 beat Ballybeg 0-08
      Glenroe 0-10 drew with Ballybeg 1-07
      Kilmore 0-11 beat Glenroe 0-09
      Pos  Team      P  W  D  L  For  Against  Pts
        1  Kilmore   2  2  0  0   23       17    4  Q
        2  Glenroe   2  0  1  1   19       21    1
        3  Ballybeg  2  0  1  1   18       22    1

    Champions: Kilmore

    2021 League
    3 teams, 1 group, then knockout

    Group A, top 1
      Ballybeg 1-08 beat Kilmore 0-09
      Pos  Team      P  W  D  L  For  Against  Pts
        1  Ballybeg  1  1  0  0   11        9    2
        2  Glenroe   0  0  0  0    0        0    0
        3  Kilmore   1  0  0  1    9       11    0

    FLAG line 6: there's no champion, since these are still in: Glenroe, Kilmore, Ballybeg
    FLAG line 7: Group A has 1 of its 3 matches, and Glenroe never plays Kilmore

    """

  expect_listing(archive, stdout, exit_code: 1)
}
