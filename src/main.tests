// These tests run the whole command on a simulated machine.
import sim
import server/scenarios { CommandResult, run_command }
import ./old_reader { OldReader, Reading, Refused }
import ./tests/support/jumbled { Years, write_season }
import ./tests/support/model { expected_verdict, verdict_in }

pub fn with_archive(archive: Str, scene: fn()) {
  scenarios.run(main, autostart: false, files: [("archive", archive)], scene)
}

pub fn expect_brackets(archive: Str, stdout: Str, exit_code: u8) {
  expect_run("archive", archive, CommandResult { exit_code, stdout })
}

pub fn expect_listing(archive: Str, stdout: Str, exit_code: u8) {
  expect_run("--list archive", archive, CommandResult { exit_code, stdout })
}

// Nothing is printed but the reason, with or without --list.
pub fn expect_refusal(archive: Str, reason: Str) {
  stderr = "rebuild-draw: {reason}\n"
  expect_run(each("archive", "--list archive"), archive, CommandResult { exit_code: 2, stderr })
}

fn expect_run(command: Str, archive: Str, expected: CommandResult) {
  with_archive(archive, () => { expect run_command(command) == expected })
}

test "a missing archive is reported" with scenarios {
  stderr = "rebuild-draw: \"other\": no such file or folder\n"
  expect_run("other", archive: "", CommandResult { exit_code: 2, stderr })
}

test "a command with no archive fails, and nothing is printed" with scenarios {
  with_archive("", () => {
    run = run_command("--list")
    expect run.exit_code == 2 and run.stdout == "" and run.stderr.contains("ARCHIVE")
  })
}

test "--help prints the usage" with scenarios {
  stdout = """
    usage: rebuild-draw [options] ARCHIVE
    Rebuilds each championship's bracket from its results, and flags those that don't fit.
      --list  list the rounds one below another, which suits a narrow screen
      -h, --help

    """

  expect_run(each("--help", "-h"), archive: "", CommandResult { stdout })
}

const knockout = """
  SEASON | 1998 Senior | 4 teams | knockout
  Ballybeg | 1-12 | Kilmore | 0-15
  Glenroe | scr | Ardmore | w/o
  Kilmore | 0-10 | Ballybeg | 2-08
  Ardmore | 3-01 | Ballybeg | 0-09
  """

test "a knockout is listed round by round" with scenarios {
  stdout = """
    1998 Senior
    4 teams, knockout

    Semi-finals
      [1] Ballybeg 1-12 drew with Kilmore 0-15
          Replay: Ballybeg 2-08 beat Kilmore 0-10
      [2] Ardmore had a walkover from Glenroe
    Final
      [3] Ardmore 3-01 beat Ballybeg 0-09

    Champions: Ardmore

    """

  expect_listing(knockout, stdout, exit_code: 0)
}

test "a team that plays on is flagged, even if a later season is sound" with scenarios {
  with_archive("{knockout}\nKilmore | 0-01 | Ardmore | 0-02\n{knockout}", () => {
    run = run_command("archive")
    expect run.exit_code == 1
    expect run.stdout.contains(
      "FLAG line 6: Kilmore plays on after its last permitted defeat, at line 4\n"
    )
  })
}

test "a team can't play on under another spelling, or against itself" with scenarios {
  with_archive("{knockout}\nKILMORE | 0-01 | Ardmore | 0-02\nGlenroe | w/o | glenroe | scr", () => {
    stdout = run_command("archive").stdout
    expect stdout.contains("FLAG line 6: Kilmore plays on")
    expect stdout.contains(
      "FLAG line 7: Glenroe is listed against itself, so the match is left out\n"
    )
  })
}

test "no bracket is printed if the old reader disagrees" with scenarios {
  OldReader.read_archive.answer_next(Refused { line: 2 })
  stderr = "rebuild-draw: the readers disagree: only the old reader refuses line 2\n"
  expect_run("archive", knockout, CommandResult { exit_code: 3, stderr })
}

test "no bracket is printed if the old reader breaks" with scenarios {
  OldReader.read_archive.answer_next(glue.LibraryError { message: "MemoryError" })
  stderr = "rebuild-draw: the old reader failed: MemoryError\n"
  expect_run("archive", knockout, CommandResult { exit_code: 3, stderr })
}

// A call of Python panics if its process dies.
type DeadReader {}

DeadReader is OldReader {
  fn read_archive(self, _archive: [u8]) -> Reading { panic("the library's process ended") }
}

test "no bracket is printed if the old reader's process dies"
    with OldReader = DeadReader {}, scenarios {
  sim.allow_panics(1)
  with_archive(knockout, () => {
    run = run_command("archive")
    expect run.exit_code == 3 and run.stdout == ""
    expect run.stderr.ends_with(
      "rebuild-draw: the old reader failed: it stopped without answering\n"
    )
  })
}

test "two groups lead to a knockout" with scenarios {
  archive = """
    SEASON | 2016 Senior | 6 teams | knockout
    GROUP | A | top 2 | Ballybeg | Kilmore | Glenroe
    GROUP | B | top 2 | Ardmore | Rathduff | Cnoc Mhór
    Ballybeg | 1-09 | Kilmore | 0-12
    Ardmore | 0-10 | Rathduff | 2-08
    Glenroe | 0-07 | Ballybeg | 1-11
    Cnoc Mhór | 1-06 | Ardmore | 0-13
    Kilmore | 0-11 | Glenroe | 1-07
    Rathduff | 0-15 | Cnoc Mhór | 0-08
    Ballybeg | 1-10 | Ardmore | 0-09
    Rathduff | 0-11 | Kilmore | 1-08
    Kilmore | 2-07 | Rathduff | 0-12
    Ballybeg | 0-14 | Kilmore | 2-09
    """

  stdout = """
    2016 Senior
    6 teams, 2 groups, then knockout

    Group A, top 2
      Ballybeg 1-09 drew with Kilmore 0-12
      Ballybeg 1-11 beat Glenroe 0-07
      Kilmore 0-11 beat Glenroe 1-07
      Pos  Team      P  W  D  L  For  Against  Pts
        1  Ballybeg  2  1  1  0   26       19    3  Q
        2  Kilmore   2  1  1  0   23       22    3  Q
        3  Glenroe   2  0  0  2   17       25    0

    Group B, top 2
      Rathduff 2-08 beat Ardmore 0-10
      Ardmore 0-13 beat Cnoc Mhór 1-06
      Rathduff 0-15 beat Cnoc Mhór 0-08
      Pos  Team       P  W  D  L  For  Against  Pts
        1  Rathduff   2  2  0  0   29       18    4  Q
        2  Ardmore    2  1  0  1   23       23    2  Q
        3  Cnoc Mhór  2  0  0  2   17       28    0

    Semi-finals             Final
    Ballybeg 1-10 ───────┐
                     [1] ├─ Ballybeg 0-14 ─┐
    Ardmore  0-09 ───────┘                 │
                                       [3] ├─ Kilmore
    Rathduff 0-11, 0-12 ─┐                 │
                     [2] ├─ Kilmore  2-09 ─┘
    Kilmore  1-08, 2-07 ─┘

    Champions: Kilmore

    """

  expect_brackets(archive, stdout, exit_code: 0)
}

test "level teams are separated by their match, or by their scores" with scenarios {
  archive = """
    SEASON | 2017 Senior | 10 teams | knockout
    GROUP | North | top 1 | Ballybeg | Kilmore | Glenroe | Ardmore
    GROUP | South | top 1 | Rathduff | Lisnagh | Clonbeg
    GROUP | West | top 1 | Dunmore | Tully | Carrig
    Ballybeg | 0-10 | Kilmore | 1-08
    Glenroe | 0-09 | Ardmore | 0-08
    Ballybeg | 4-15 | Glenroe | 0-05
    Kilmore | 0-09 | Ardmore | 0-12
    Ballybeg | 3-12 | Ardmore | 0-06
    Kilmore | 0-10 | Glenroe | 0-09
    Rathduff | 0-20 | Lisnagh | 0-19
    Lisnagh | 0-10 | Clonbeg | 0-08
    Clonbeg | 2-06 | Rathduff | 0-05
    Dunmore | 0-08 | Tully | 0-06
    Tully | 1-12 | Carrig | 0-13
    Carrig | 0-12 | Dunmore | 1-07
    Kilmore | 1-10 | Carrig | 0-11
    Clonbeg | 0-09 | Kilmore | 0-10
    """

  stdout = """
    2017 Senior
    10 teams, 3 groups, then knockout

    Group North, top 1
      Kilmore 1-08 beat Ballybeg 0-10
      Glenroe 0-09 beat Ardmore 0-08
      Ballybeg 4-15 beat Glenroe 0-05
      Ardmore 0-12 beat Kilmore 0-09
      Ballybeg 3-12 beat Ardmore 0-06
      Kilmore 0-10 beat Glenroe 0-09
      Pos  Team      P  W  D  L  For  Against  Pts
        1  Kilmore   3  2  0  1   30       31    4  Q
        2  Ballybeg  3  2  0  1   58       22    4
        3  Glenroe   3  1  0  2   23       45    2
        4  Ardmore   3  1  0  2   26       39    2

    Group South, top 1
      Rathduff 0-20 beat Lisnagh 0-19
      Lisnagh 0-10 beat Clonbeg 0-08
      Clonbeg 2-06 beat Rathduff 0-05
      Pos  Team      P  W  D  L  For  Against  Pts
        1  Clonbeg   2  1  0  1   20       15    2  Q
        2  Lisnagh   2  1  0  1   29       28    2
        3  Rathduff  2  1  0  1   25       31    2

    Group West, top 1
      Dunmore 0-08 beat Tully 0-06
      Tully 1-12 beat Carrig 0-13
      Carrig 0-12 beat Dunmore 1-07
      Pos  Team     P  W  D  L  For  Against  Pts
        1  Carrig   2  1  0  1   25       25    2  Q
        2  Tully    2  1  0  1   21       21    2
        3  Dunmore  2  1  0  1   18       18    2

    Semi-final
      [1] Kilmore 1-10 beat Carrig 0-11
    Final
      [2] Kilmore 0-10 beat Clonbeg 0-09

    Champions: Kilmore

    """

  expect_listing(archive, stdout, exit_code: 0)
}

test "a walkover narrows the tie-breaks, and teams that stay level play off" with scenarios {
  archive = """
    SEASON | 2018 Senior | 7 teams | knockout
    GROUP | A | top 1 | Ballybeg | Kilmore | Glenroe | Ardmore
    GROUP | B | top 1 | Rathduff | Lisnagh | Clonbeg
    Ballybeg | 0-15 | Kilmore | 0-10
    Kilmore | 0-11 | Glenroe | 0-10
    Glenroe | 0-12 | Ballybeg | 0-11
    Ardmore | 0-02 | Kilmore | 5-15
    Glenroe | 2-10 | Ardmore | 0-06
    Ardmore | scr | Ballybeg | w/o
    Lisnagh | 1-07 | Rathduff | 0-10
    Lisnagh | 0-18 | Clonbeg | 0-06
    Rathduff | w/o | Clonbeg | scr
    BYE | Ballybeg
    Lisnagh | 0-12 | Rathduff | 1-10
    Ballybeg | 1-11 | Rathduff | 0-09
    """

  stdout = """
    2018 Senior
    7 teams, 2 groups, then knockout

    Group A, top 1
      Ballybeg 0-15 beat Kilmore 0-10
      Kilmore 0-11 beat Glenroe 0-10
      Glenroe 0-12 beat Ballybeg 0-11
      Kilmore 5-15 beat Ardmore 0-02
      Glenroe 2-10 beat Ardmore 0-06
      Ballybeg had a walkover from Ardmore
      Pos  Team      P  W  D  L  For  Against  Pts
        1  Ballybeg  3  2  0  1   26       22    4  Q
        2  Glenroe   3  2  0  1   38       28    4
        3  Kilmore   3  2  0  1   51       27    4
        4  Ardmore   3  0  0  3    8       46    0

    Group B, top 1
      Lisnagh 1-07 drew with Rathduff 0-10
      Lisnagh 0-18 beat Clonbeg 0-06
      Rathduff had a walkover from Clonbeg
      Pos  Team      P  W  D  L  For  Against  Pts
        1  Rathduff  2  1  1  0   10       10    3  Q
        1  Lisnagh   2  1  1  0   28       16    3  Q
        3  Clonbeg   2  0  0  2    6       18    0

    Semi-final
      [1] Rathduff 1-10 beat Lisnagh 0-12
    Final
      [2] Ballybeg 1-11 beat Rathduff 0-09

    Champions: Ballybeg

    """

  expect_listing(archive, stdout, exit_code: 0)
}

test "a team that didn't qualify can't be champions" with scenarios {
  archive = """
    SEASON | 2019 Senior | 7 teams | knockout
    GROUP | A | top 2 | Ballybeg | Kilmore | Glenroe
    GROUP | B | top 1 | Ardmore | Rathduff | Lisnagh
    Ballybeg | 1-10 | Kilmore | 0-09
    Ballybeg | 0-14 | Glenroe | 0-08
    Kilmore | 1-09 | Glenroe | 0-10
    Ardmore | 0-12 | Rathduff | 0-07
    Lisnagh | 0-06 | Ardmore | 1-08
    GLENROE | 2-08 | Ardmore | 0-11
    Ballybeg | 0-13 | College | 1-07
    Glenroe | 1-12 | Ballybeg | 0-10
    """

  stdout = """
    2019 Senior
    7 teams, 2 groups, then knockout

    Group A, top 2
      Ballybeg 1-10 beat Kilmore 0-09
      Ballybeg 0-14 beat Glenroe 0-08
      Kilmore 1-09 beat Glenroe 0-10
      Pos  Team      P  W  D  L  For  Against  Pts
        1  Ballybeg  2  2  0  0   27       17    4  Q
        2  Kilmore   2  1  0  1   21       23    2  Q
        3  Glenroe   2  0  0  2   18       26    0

    Group B, top 1
      Ardmore 0-12 beat Rathduff 0-07
      Ardmore 1-08 beat Lisnagh 0-06
      Pos  Team      P  W  D  L  For  Against  Pts
        1  Ardmore   2  2  0  0   23       13    4  Q
        2  Rathduff  1  0  0  1    7       12    0
        3  Lisnagh   1  0  0  1    6       11    0

    Round 1
      [1] Glenroe 2-08 beat Ardmore 0-11
      [2] Ballybeg 0-13 beat College 1-07
    Round 2
      [3] Glenroe 1-12 beat Ballybeg 0-10

    FLAG line 1: there's no champion, since Kilmore is the only team left in but didn't win in the last round
    FLAG line 3: Group B has 2 of its 3 matches, and Rathduff never plays Lisnagh
    FLAG line 9: Glenroe didn't qualify from Group A
    FLAG line 11: Glenroe didn't qualify from Group A

    """

  expect_listing(archive, stdout, exit_code: 1)
}

test "a league needs no final, but it has to be finished" with scenarios {
  archive = """
    SEASON | 2020 League | 3 teams | knockout
    GROUP | A | top 1 | Ballybeg | Kilmore | Glenroe
    Ballybeg | 0-08 | Kilmore | 1-09
    Glenroe | 0-10 | Ballybeg | 1-07
    Kilmore | 0-11 | Glenroe | 0-09
    SEASON | 2021 League | 3 teams | knockout
    GROUP | A | top 1 | Glenroe | Kilmore | Ballybeg
    Ballybeg | 1-08 | Kilmore | 0-09
    """

  stdout = """
    2020 League
    3 teams, 1 group, then knockout

    Group A, top 1
      Kilmore 1-09 beat Ballybeg 0-08
      Glenroe 0-10 drew with Ballybeg 1-07
      Kilmore 0-11 beat Glenroe 0-09
      Pos  Team      P  W  D  L  For  Against  Pts
        1  Kilmore   2  2  0  0   23       17    4  Q
        2  Glenroe   2  0  1  1   19       21    1
        3  Ballybeg  2  0  1  1   18       22    1

    Champions: Kilmore

    2021 League
    3 teams, 1 group, then knockout

    Group A, top 1
      Ballybeg 1-08 beat Kilmore 0-09
      Pos  Team      P  W  D  L  For  Against  Pts
        1  Ballybeg  1  1  0  0   11        9    2
        2  Glenroe   0  0  0  0    0        0    0
        3  Kilmore   1  0  0  1    9       11    0

    FLAG line 6: there's no champion, since these are still in: Glenroe, Kilmore, Ballybeg
    FLAG line 7: Group A has 1 of its 3 matches, and Glenroe never plays Kilmore

    """

  expect_listing(archive, stdout, exit_code: 1)
}

test "a beaten team plays on at a group match, whatever its dash" with scenarios {
  archive = """
    SEASON | 2022 Junior | 3 teams | knockout
    GROUP | A | top 2 | Ballybeg | Kilmore-Tully | Glenroe
    Ballybeg | 1-10 | Kilmore – Tully | 0-09
    Ballybeg | 0-14 | Glenroe | 0-08
    Kilmore—Tully | 0-10 | Ballybeg | 0-12
    Kilmore−Tully | 1-09 | Glenroe | 0-10
    """

  stdout = """
    2022 Junior
    3 teams, 1 group, then knockout

    Group A, top 2
      Ballybeg 1-10 beat Kilmore-Tully 0-09
      Ballybeg 0-14 beat Glenroe 0-08
      Kilmore-Tully 1-09 beat Glenroe 0-10
      Pos  Team           P  W  D  L  For  Against  Pts
        1  Ballybeg       2  2  0  0   27       17    4  Q
        2  Kilmore-Tully  2  1  0  1   21       23    2  Q
        3  Glenroe        2  0  0  2   18       26    0

    Final
      [1] Ballybeg 0-12 beat Kilmore-Tully 0-10

    Champions: Ballybeg
    FLAG line 6: Kilmore-Tully plays on after its last permitted defeat, at line 5

    """

  expect_listing(archive, stdout, exit_code: 1)
}

test "a bracket shows the penalties, and their winner goes on" with scenarios {
  archive = """
    SEASON | 2020 Senior | 4 teams | knockout
    Ballybeg | 1-12 (3) | Kilmore | 0-15 (4)
    Glenroe | 0-10 | Ardmore | 1-11
    Kilmore | 2-10 | Ardmore | 1-11
    """

  stdout = """
    2020 Senior
    4 teams, knockout

    Semi-finals           Final
    Ballybeg 1-12 (3) ─┐
                   [1] ├─ Kilmore 2-10 ─┐
    Kilmore  0-15 (4) ─┘                │
                                    [3] ├─ Kilmore
    Glenroe  0-10 ─────┐                │
                   [2] ├─ Ardmore 1-11 ─┘
    Ardmore  1-11 ─────┘

    Champions: Kilmore

    """

  expect_brackets(archive, stdout, exit_code: 0)
}

test "a shoot-out can settle a replay, and its figures lose their leading zeros" with scenarios {
  archive = """
    SEASON | 2021 Senior | 4 teams | knockout
    Ballybeg | 1-12 | Kilmore | 0-15
    Glenroe | 0-14 (03) | Ardmore | 2-08 (0)
    Kilmore | 1-13 (9) | Ballybeg | 2-10 (10)
    Glenroe | 0-09 (2) | Ballybeg | 1-06 (4)
    """

  stdout = """
    2021 Senior
    4 teams, knockout

    Semi-finals
      [1] Ballybeg 1-12 drew with Kilmore 0-15
          Replay: Ballybeg 2-10 (10) beat Kilmore 1-13 (9) on penalties
      [2] Glenroe 0-14 (3) beat Ardmore 2-08 (0) on penalties
    Final
      [3] Ballybeg 1-06 (4) beat Glenroe 0-09 (2) on penalties

    Champions: Ballybeg

    """

  expect_listing(archive, stdout, exit_code: 0)
}

test "a team beaten on penalties has its second chance" with scenarios {
  archive = """
    SEASON | 2022 Junior | 4 teams | back door 1
    Ballybeg | 1-10 (5) | Kilmore | 0-13 (4)
    Glenroe | 0-12 | Ardmore | 0-08
    Kilmore | 2-07 (3) | Ardmore | 1-10 (1)
    Ballybeg | 0-16 | Glenroe | 1-09
    Ballybeg | 0-11 (2) | Kilmore | 1-08 (3)
    """

  stdout = """
    2022 Junior
    4 teams, with a second chance for those beaten in round 1

    Round 1
      [1] Ballybeg 1-10 (5) beat Kilmore 0-13 (4) on penalties
      [2] Glenroe 0-12 beat Ardmore 0-08
    Semi-final
      [4] Ballybeg 0-16 beat Glenroe 1-09
    Final
      [5] Kilmore 1-08 (3) beat Ballybeg 0-11 (2) on penalties

    Second-chance round 1
      [3] Kilmore 2-07 (3) beat Ardmore 1-10 (1) on penalties

    Champions: Kilmore

    """

  expect_listing(archive, stdout, exit_code: 0)
}

test "a team beaten on penalties is flagged if it plays on" with scenarios {
  archive = """
    SEASON | 2022 Minor | 3 teams | knockout
    Ballybeg | 1-12 (4) | Kilmore | 0-15 (2)
    Kilmore | 0-08 | Glenroe | 0-11
    Ballybeg | 1-10 | Glenroe | 0-09
    """

  stdout = """
    2022 Minor
    3 teams, knockout

    Semi-finals
      [1] Ballybeg 1-12 (4) beat Kilmore 0-15 (2) on penalties
      [2] Glenroe 0-11 beat Kilmore 0-08
    Final
      [3] Ballybeg 1-10 beat Glenroe 0-09

    Champions: Ballybeg
    FLAG line 3: Kilmore plays on after its last permitted defeat, at line 2
    FLAG line 4: this would be round 3, but the structure allows only 2

    """

  expect_listing(archive, stdout, exit_code: 1)
}

test "a shoot-out is a draw in a group, but wins the final" with scenarios {
  archive = """
    SEASON | 2023 Senior | 3 teams | knockout
    GROUP | A | top 2 | Ballybeg | Kilmore | Glenroe
    Ballybeg | 1-09 (1) | Kilmore | 0-12 (5)
    Ballybeg | 1-11 | Glenroe | 0-07
    Kilmore | 0-11 | Glenroe | 1-07
    Ballybeg | 0-13 (3) | Kilmore | 1-10 (4)
    """

  stdout = """
    2023 Senior
    3 teams, 1 group, then knockout

    Group A, top 2
      Ballybeg 1-09 (1) drew with Kilmore 0-12 (5)
      Ballybeg 1-11 beat Glenroe 0-07
      Kilmore 0-11 beat Glenroe 1-07
      Pos  Team      P  W  D  L  For  Against  Pts
        1  Ballybeg  2  1  1  0   26       19    3  Q
        2  Kilmore   2  1  1  0   23       22    3  Q
        3  Glenroe   2  0  0  2   17       25    0

    Final
      [1] Kilmore 1-10 (4) beat Ballybeg 0-13 (3) on penalties

    Champions: Kilmore

    """

  expect_listing(archive, stdout, exit_code: 0)
}

test "a shoot-out after scores that aren't level is flagged, and wins nothing" with scenarios {
  archive = """
    SEASON | 2021 Senior | 4 teams | knockout
    Ballybeg | 1-12 (5) | Glenroe | 0-10 (4)
    Kilmore | 0-11 (4) | Ardmore | 1-08 (2)
    Ballybeg | 1-12 (3) | Kilmore | 0-14 (4)
    """

  stdout = """
    2021 Senior
    4 teams, knockout

    Semi-finals
      [1] Ballybeg 1-12 (5) beat Glenroe 0-10 (4)
      [2] Kilmore 0-11 (4) beat Ardmore 1-08 (2) on penalties
    Final
      [3] Ballybeg 1-12 (3) beat Kilmore 0-14 (4)

    Champions: Ballybeg
    FLAG line 2: the scores aren't level, so the penalties don't count
    FLAG line 4: the scores aren't level, so the penalties don't count

    """

  expect_listing(archive, stdout, exit_code: 1)
}

test "a shoot-out after scores that aren't level is flagged in a group too" with scenarios {
  archive = """
    SEASON | 2022 Senior | 3 teams | knockout
    GROUP | A | top 2 | Ballybeg | Kilmore | Glenroe
    Ballybeg | 1-09 (1) | Kilmore | 0-12 (5)
    Ballybeg | 1-11 (2) | Glenroe | 0-07 (3)
    Kilmore | 0-11 | Glenroe | 1-07
    Ballybeg | 0-13 | Kilmore | 1-11
    """

  stdout = """
    2022 Senior
    3 teams, 1 group, then knockout

    Group A, top 2
      Ballybeg 1-09 (1) drew with Kilmore 0-12 (5)
      Ballybeg 1-11 (2) beat Glenroe 0-07 (3)
      Kilmore 0-11 beat Glenroe 1-07
      Pos  Team      P  W  D  L  For  Against  Pts
        1  Ballybeg  2  1  1  0   26       19    3  Q
        2  Kilmore   2  1  1  0   23       22    3  Q
        3  Glenroe   2  0  0  2   17       25    0

    Final
      [1] Kilmore 1-11 beat Ballybeg 0-13

    Champions: Kilmore
    FLAG line 4: the scores aren't level, so the penalties don't count

    """

  expect_listing(archive, stdout, exit_code: 1)
}

test "a group match that's typed twice is flagged, though it makes a final" with scenarios {
  archive = """
    SEASON | 2023 League | 3 teams | knockout
    GROUP | A | top 2 | Ballybeg | Kilmore | Glenroe
    Ballybeg | 1-10 | Glenroe | 0-07
    Kilmore | 1-10 | Glenroe | 0-07
    Ballybeg | 1-10 | Kilmore | 0-07
    KILMORE | 0-7 | Ballybeg | 1-10
    """

  stdout = """
    2023 League
    3 teams, 1 group, then knockout

    Group A, top 2
      Ballybeg 1-10 beat Glenroe 0-07
      Kilmore 1-10 beat Glenroe 0-07
      Ballybeg 1-10 beat Kilmore 0-07
      Pos  Team      P  W  D  L  For  Against  Pts
        1  Ballybeg  2  2  0  0   26       14    4  Q
        2  Kilmore   2  1  0  1   20       20    2  Q
        3  Glenroe   2  0  0  2   14       26    0

    Final
      [1] Ballybeg 1-10 beat Kilmore 0-07

    Champions: Ballybeg
    FLAG line 6: this repeats the result at line 5

    """

  expect_listing(archive, stdout, exit_code: 1)
}

test "a draw that's typed again is flagged each time, but a walkover isn't" with scenarios {
  archive = """
    SEASON | 1971 Senior | 2 teams | knockout
    Ballybeg | 1-07 | Kilmore | 0-10
    Ballybeg | 0-10 | Kilmore | 1-07
    Ballybeg | 1-07 | Kilmore | 0-10
    Ballybeg | 1-07 | Kilmore | 0-10
    Ballybeg | 1-07 (4) | Kilmore | 0-10 (3)
    SEASON | 1972 League | 2 teams | knockout
    GROUP | A | top 2 | Ballybeg | Kilmore
    Ballybeg | w/o | Kilmore | scr
    Ballybeg | w/o | Kilmore | scr
    """

  stdout = """
    1971 Senior
    2 teams, knockout

    Final
      [1] Ballybeg 1-07 drew with Kilmore 0-10
          Replay: Ballybeg 0-10 drew with Kilmore 1-07
          Replay: Ballybeg 1-07 drew with Kilmore 0-10
          Replay: Ballybeg 1-07 drew with Kilmore 0-10
          Replay: Ballybeg 1-07 (4) beat Kilmore 0-10 (3) on penalties

    Champions: Ballybeg
    FLAG line 4: this repeats the result at line 2
    FLAG line 5: this repeats the result at line 2

    1972 League
    2 teams, 1 group, then knockout

    Group A, top 2
      Ballybeg had a walkover from Kilmore
      Pos  Team      P  W  D  L  For  Against  Pts
        1  Ballybeg  1  1  0  0    0        0    2  Q
        2  Kilmore   1  0  0  1    0        0    0  Q

    Final
      [1] Ballybeg had a walkover from Kilmore

    Champions: Ballybeg

    """

  expect_listing(archive, stdout, exit_code: 1)
}

test "a team that's beaten in round 2 joins the second chances in their round 2" with scenarios {
  archive = """
    SEASON | 2011 Senior | 4 teams | back door 2
    Ballybeg | 1-08 | Kilmore | 0-09
    Glenroe | 2-06 | Ardmore | 0-07
    Kilmore | 0-12 | Ardmore | 1-07
    Ballybeg | 0-14 | Glenroe | 1-09
    Glenroe | 0-10 | Kilmore | 1-08
    Ballybeg | 1-10 | Kilmore | 2-09
    """

  stdout = """
    2011 Senior
    4 teams, with a second chance for those beaten in rounds 1 to 2

    Round 1           Round 2           Final
    Ballybeg 1-08 ─┐
               [1] ├─ Ballybeg 0-14 ─┐
    Kilmore  0-09 ─┘                 │
                                 [4] ├─ Ballybeg        1-10 ─┐
    Glenroe  2-06 ─┐                 │                        │
               [2] ├─ Glenroe  1-09 ─┘                        │
    Ardmore  0-07 ─┘                                          │
                                                          [6] ├─ Kilmore
                                        Kilmore (won 5) 2-09 ─┘

    Second-chance round 1     Second-chance round 2
                              Glenroe (lost 4) 0-10 ─┐
                                                 [5] ├─ Kilmore
    Kilmore (lost 1) 0-12 ─┐                         │
                       [3] ├─ Kilmore          1-08 ─┘
    Ardmore (lost 2) 1-07 ─┘

    Champions: Kilmore

    """

  expect_brackets(archive, stdout, exit_code: 0)
}

test "a bracket shows a draw that's never replayed, and leaves out a match against itself"
    with scenarios {
  archive = """
    SEASON | 1976 Junior | 4 teams | knockout
    Ballybeg | 1-07 | Kilmore | 0-10
    Glenroe | 2-06 | Ardmore | 0-07
    Ardmore | 0-05 | ARDMORE | 0-04
    Ballybeg | 1-11 | Glenroe | 0-09
    """

  stdout = """
    1976 Junior
    4 teams, knockout

    Round 1           Round 2
    Ballybeg 1-07 ─┐
               [1] ├─ (not settled)
    Kilmore  0-10 ─┘

                      Ballybeg (drew 1) 1-11 ─┐
                                          [3] ├─ Ballybeg
    Glenroe  2-06 ─┐                          │
               [2] ├─ Glenroe           0-09 ─┘
    Ardmore  0-07 ─┘

    FLAG line 1: there's no champion, since these are still in: Ballybeg, Kilmore
    FLAG line 2: the draw between Ballybeg and Kilmore is never replayed
    FLAG line 4: Ardmore is listed against itself, so the match is left out
    FLAG line 5: Ballybeg plays another team before replaying its draw at line 2

    """

  expect_brackets(archive, stdout, exit_code: 1)
}

test "a back door that stays open too long is flagged, and so is a second chance that's never used"
    with scenarios {
  archive = """
    SEASON | 2012 Senior | 4 teams | back door 2
    Ballybeg | 1-08 | Kilmore | 0-09
    Glenroe | 2-06 | Ardmore | 0-07
    Kilmore | 0-12 | Ardmore | 1-07
    Kilmore | 1-11 | Glenroe | 0-10
    Kilmore | 0-15 | Ballybeg | 1-09
    SEASON | 2013 Junior | 2 teams | back door 1
    Ballybeg | 1-08 | Kilmore | 0-09
    """

  stdout = """
    2012 Senior
    4 teams, with a second chance for those beaten in rounds 1 to 2

    Round 1
      [1] Ballybeg 1-08 beat Kilmore 0-09
      [2] Glenroe 2-06 beat Ardmore 0-07
    Semi-final
      [4] Kilmore 1-11 beat Glenroe 0-10
    Final
      [5] Kilmore 0-15 beat Ballybeg 1-09

    Second-chance round 1
      [3] Kilmore 0-12 beat Ardmore 1-07

    Champions: Kilmore
    FLAG line 1: the season gives a second chance in round 2, but the draw skips that round

    2013 Junior
    2 teams, with a second chance for those beaten in round 1

    Round 1
      [1] Ballybeg 1-08 beat Kilmore 0-09

    FLAG line 7: there's no champion, since these are still in: Ballybeg, Kilmore
    FLAG line 8: Kilmore has a second chance, but never plays again

    """

  expect_listing(archive, stdout, exit_code: 1)
}

test "the flags at one line are in a fixed order" with scenarios {
  archive = """
    SEASON | 2025 Senior | 3 teams | knockout
    GROUP | A | top 1 | Ballybeg | Kilmore | Glenroe
    Ballybeg | 1-10 | Kilmore | 0-09
    Ballybeg | 0-14 | Glenroe | 0-08
    Kilmore | 1-09 (3) | Glenroe | 0-10 (4)
    Kilmore | 0-11 | Glenroe | 0-07
    Glenroe | 0-10 (4) | Kilmore | 1-09 (3)
    """

  stdout = """
    2025 Senior
    3 teams, 1 group, then knockout

    Group A, top 1
      Ballybeg 1-10 beat Kilmore 0-09
      Ballybeg 0-14 beat Glenroe 0-08
      Kilmore 1-09 (3) beat Glenroe 0-10 (4)
      Pos  Team      P  W  D  L  For  Against  Pts
        1  Ballybeg  2  2  0  0   27       17    4  Q
        2  Kilmore   2  1  0  1   21       23    2
        3  Glenroe   2  0  0  2   18       26    0

    Round 1
      [1] Kilmore 0-11 beat Glenroe 0-07
    Round 2
      [2] Kilmore 1-09 (3) beat Glenroe 0-10 (4)

    FLAG line 1: there's no champion, since Ballybeg is the only team left in but didn't win in the last round
    FLAG line 5: the scores aren't level, so the penalties don't count
    FLAG line 6: Kilmore didn't qualify from Group A
    FLAG line 6: Glenroe didn't qualify from Group A
    FLAG line 7: Glenroe plays on after its last permitted defeat, at line 6
    FLAG line 7: the scores aren't level, so the penalties don't count
    FLAG line 7: this repeats the result at line 5
    FLAG line 7: Glenroe didn't qualify from Group A
    FLAG line 7: Kilmore didn't qualify from Group A

    """

  expect_listing(archive, stdout, exit_code: 1)
}

test "a bracket of more than 12 rounds is printed as a list" with scenarios {
  archive = """
    SEASON | 1977 Challenge | 14 teams | knockout
    Ballybeg | w/o | Club 1 | scr
    Ballybeg | w/o | Club 2 | scr
    Ballybeg | w/o | Club 3 | scr
    Ballybeg | w/o | Club 4 | scr
    Ballybeg | w/o | Club 5 | scr
    Ballybeg | w/o | Club 6 | scr
    Ballybeg | w/o | Club 7 | scr
    Ballybeg | w/o | Club 8 | scr
    Ballybeg | w/o | Club 9 | scr
    Ballybeg | w/o | Club 10 | scr
    Ballybeg | w/o | Club 11 | scr
    Ballybeg | w/o | Club 12 | scr
    Ballybeg | w/o | Club 13 | scr
    """

  stdout = """
    1977 Challenge
    14 teams, knockout

    Round 1
      [1] Ballybeg had a walkover from Club 1
    Round 2
      [2] Ballybeg had a walkover from Club 2
    Round 3
      [3] Ballybeg had a walkover from Club 3
    Round 4
      [4] Ballybeg had a walkover from Club 4
    Round 5
      [5] Ballybeg had a walkover from Club 5
    Round 6
      [6] Ballybeg had a walkover from Club 6
    Round 7
      [7] Ballybeg had a walkover from Club 7
    Round 8
      [8] Ballybeg had a walkover from Club 8
    Round 9
      [9] Ballybeg had a walkover from Club 9
    Round 10
      [10] Ballybeg had a walkover from Club 10
    Quarter-final
      [11] Ballybeg had a walkover from Club 11
    Semi-final
      [12] Ballybeg had a walkover from Club 12
    Final
      [13] Ballybeg had a walkover from Club 13

    Champions: Ballybeg
    FLAG line 6: this would be round 5, but the structure allows only 4
    FLAG line 7: this would be round 6, but the structure allows only 4
    FLAG line 8: this would be round 7, but the structure allows only 4
    FLAG line 9: this would be round 8, but the structure allows only 4
    FLAG line 10: this would be round 9, but the structure allows only 4
    FLAG line 11: this would be round 10, but the structure allows only 4
    FLAG line 12: this would be round 11, but the structure allows only 4
    FLAG line 13: this would be round 12, but the structure allows only 4
    FLAG line 14: this would be round 13, but the structure allows only 4

    """

  expect_brackets(archive, stdout, exit_code: 1)
}

test "on any archive, the titles, the flags and the exit code are the model's" (years: Years)
    with scenarios {
  var lines = List<Text>(), expected = List<Text>()
  for year in years { expected += expected_verdict(write_season(year, edit lines)) }
  with_archive(lines.join("\n"), () => {
    for command in ["archive", "--list archive"] {
      run = run_command(command)
      if years.is_empty() {
        stderr = "rebuild-draw: the archive has no season\n"
        expect run == CommandResult { exit_code: 2, stderr }
        continue
      }

      expect verdict_in(run.stdout) == expected and run.stderr == ""
      expect run.exit_code == if expected.any(line => line.starts_with("FLAG")) { 1 } else { 0 }
    }
  })
}
