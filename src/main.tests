// These tests run the whole command on a simulated machine.
import sim
import server/scenarios { CommandResult, run_command }
import ./old_reader { OldReader, Reading, Refused }
import ./tests/support/jumbled { Years, write_season }
import ./tests/support/model { expected_verdict, verdict_in }

pub fn with_archive(archive: Str, scene: fn()) {
  scenarios.run(main, autostart: false, files: [("archive", archive)], scene)
}

pub fn expect_brackets(archive: Str, stdout: Str, exit_code: u8) {
  expect_run("archive", archive, CommandResult { exit_code, stdout })
}

pub fn expect_listing(archive: Str, stdout: Str, exit_code: u8) {
  expect_run("--list archive", archive, CommandResult { exit_code, stdout })
}

// Nothing is printed but the reason, with or without --list.
pub fn expect_refusal(archive: Str, reason: Str) {
  stderr = "rebuild-draw: {reason}\n"
  expect_run(each("archive", "--list archive"), archive, CommandResult { exit_code: 2, stderr })
}

fn expect_run(command: Str, archive: Str, expected: CommandResult) {
  with_archive(archive, () => { expect run_command(command) == expected })
}

test "a missing archive is reported" with scenarios {
  stderr = "rebuild-draw: \"other\": no such file or folder\n"
  expect_run("other", archive: "", CommandResult { exit_code: 2, stderr })
}

test "a command with no archive fails, and nothing is printed" with scenarios {
  with_archive("", () => {
    run = run_command("--list")
    expect run.exit_code == 2 and run.stdout == "" and run.stderr.contains("ARCHIVE")
  })
}

test "--help prints the usage" with scenarios {
  stdout = """
    usage: rebuild-draw [options] ARCHIVE
    Rebuilds each championship's bracket from its results, and flags those that don't fit.
      --list  list the rounds one below another, which suits a narrow screen
      -h, --help

    """

  expect_run(each("--help", "-h"), archive: "", CommandResult { stdout })
}

const knockout = """
  SEASON | 1998 Senior | 4 teams | knockout
  Ballybeg | 1-12 | Kilmore | 0-15
  Glenroe | scr | Ardmore | w/o
  Kilmore | 0-10 | Ballybeg | 2-08
  Ardmore | 3-01 | Ballybeg | 0-09
  """

test "a knockout is listed round by round" with scenarios {
  stdout = """
    1998 Senior
    4 teams, knockout

    Semi-finals
      [1] Ballybeg 1-12 drew with Kilmore 0-15
          Replay: Ballybeg 2-08 beat Kilmore 0-10
      [2] Ardmore had a walkover from Glenroe
    Final
      [3] Ardmore 3-01 beat Ballybeg 0-09

    Champions: Ardmore

    """

  expect_listing(knockout, stdout, exit_code: 0)
}

test "a team that plays on is flagged, even if a later season is sound" with scenarios {
  with_archive("{knockout}\nKilmore | 0-01 | Ardmore | 0-02\n{knockout}", () => {
    run = run_command("archive")
    expect run.exit_code == 1
    expect run.stdout.contains(
      "FLAG line 6: Kilmore plays on after its last permitted defeat, at line 4\n"
    )
  })
}

test "a team can't play on under another spelling, or against itself" with scenarios {
  with_archive("{knockout}\nKILMORE | 0-01 | Ardmore | 0-02\nGlenroe | w/o | glenroe | scr", () => {
    stdout = run_command("archive").stdout
    expect stdout.contains("FLAG line 6: Kilmore plays on")
    expect stdout.contains(
      "FLAG line 7: Glenroe is listed against itself, so the match is left out\n"
    )
  })
}

test "no bracket is printed if the old reader disagrees" with scenarios {
  OldReader.read_archive.answer_next(Refused { line: 2 })
  stderr = "rebuild-draw: the readers disagree: only the old reader refuses line 2\n"
  expect_run("archive", knockout, CommandResult { exit_code: 3, stderr })
}

test "no bracket is printed if the old reader breaks" with scenarios {
  OldReader.read_archive.answer_next(glue.LibraryError { message: "MemoryError" })
  stderr = "rebuild-draw: the old reader failed: MemoryError\n"
  expect_run("archive", knockout, CommandResult { exit_code: 3, stderr })
}

// A call of Python panics if its process dies.
type DeadReader {}

DeadReader is OldReader {
  fn read_archive(self, _archive: [u8]) -> Reading { panic("the library's process ended") }
}

test "no bracket is printed if the old reader's process dies"
    with OldReader = DeadReader {}, scenarios {
  sim.allow_panics(1)
  with_archive(knockout, () => {
    run = run_command("archive")
    expect run.exit_code == 3 and run.stdout == ""
    expect run.stderr.ends_with(
      "rebuild-draw: the old reader failed: it stopped without answering\n"
    )
  })
}

test "a beaten team plays on at a group match, whatever its dash" with scenarios {
  archive = """
    SEASON | 2022 Junior | 3 teams | knockout
    GROUP | A | top 2 | Ballybeg | Kilmore-Tully | Glenroe
    Ballybeg | 1-10 | Kilmore – Tully | 0-09
    Ballybeg | 0-14 | Glenroe | 0-08
    Kilmore—Tully | 0-10 | Ballybeg | 0-12
    Kilmore−Tully | 1-09 | Glenroe | 0-10
    """

  stdout = """
    2022 Junior
    3 teams, 1 group, then knockout

    Group A, top 2
      Ballybeg 1-10 beat Kilmore-Tully 0-09
      Ballybeg 0-14 beat Glenroe 0-08
      Kilmore-Tully 1-09 beat Glenroe 0-10
      Pos  Team           P  W  D  L  For  Against  Pts
        1  Ballybeg       2  2  0  0   27       17    4  Q
        2  Kilmore-Tully  2  1  0  1   21       23    2  Q
        3  Glenroe        2  0  0  2   18       26    0

    Final
      [1] Ballybeg 0-12 beat Kilmore-Tully 0-10

    Champions: Ballybeg
    FLAG line 6: Kilmore-Tully plays on after its last permitted defeat, at line 5

    """

  expect_listing(archive, stdout, exit_code: 1)
}

test "a team that's beaten in round 2 joins the second chances in their round 2" with scenarios {
  archive = """
    SEASON | 2011 Senior | 4 teams | back door 2
    Ballybeg | 1-08 | Kilmore | 0-09
    Glenroe | 2-06 | Ardmore | 0-07
    Kilmore | 0-12 | Ardmore | 1-07
    Ballybeg | 0-14 | Glenroe | 1-09
    Glenroe | 0-10 | Kilmore | 1-08
    Ballybeg | 1-10 | Kilmore | 2-09
    """

  stdout = """
    2011 Senior
    4 teams, with a second chance for those beaten in rounds 1 to 2

    Round 1           Round 2           Final
    Ballybeg 1-08 ─┐
               [1] ├─ Ballybeg 0-14 ─┐
    Kilmore  0-09 ─┘                 │
                                 [4] ├─ Ballybeg        1-10 ─┐
    Glenroe  2-06 ─┐                 │                        │
               [2] ├─ Glenroe  1-09 ─┘                        │
    Ardmore  0-07 ─┘                                          │
                                                          [6] ├─ Kilmore
                                        Kilmore (won 5) 2-09 ─┘

    Second-chance round 1     Second-chance round 2
                              Glenroe (lost 4) 0-10 ─┐
                                                 [5] ├─ Kilmore
    Kilmore (lost 1) 0-12 ─┐                         │
                       [3] ├─ Kilmore          1-08 ─┘
    Ardmore (lost 2) 1-07 ─┘

    Champions: Kilmore

    """

  expect_brackets(archive, stdout, exit_code: 0)
}

test "a bracket shows a draw that's never replayed, and leaves out a match against itself"
    with scenarios {
  archive = """
    SEASON | 1976 Junior | 4 teams | knockout
    Ballybeg | 1-07 | Kilmore | 0-10
    Glenroe | 2-06 | Ardmore | 0-07
    Ardmore | 0-05 | ARDMORE | 0-04
    Ballybeg | 1-11 | Glenroe | 0-09
    """

  stdout = """
    1976 Junior
    4 teams, knockout

    Round 1           Round 2
    Ballybeg 1-07 ─┐
               [1] ├─ (not settled)
    Kilmore  0-10 ─┘

                      Ballybeg (drew 1) 1-11 ─┐
                                          [3] ├─ Ballybeg
    Glenroe  2-06 ─┐                          │
               [2] ├─ Glenroe           0-09 ─┘
    Ardmore  0-07 ─┘

    FLAG line 1: there's no champion, since these are still in: Ballybeg, Kilmore
    FLAG line 2: the draw between Ballybeg and Kilmore is never replayed
    FLAG line 4: Ardmore is listed against itself, so the match is left out
    FLAG line 5: Ballybeg plays another team before replaying its draw at line 2

    """

  expect_brackets(archive, stdout, exit_code: 1)
}

test "a back door that stays open too long is flagged, and so is a second chance that's never used"
    with scenarios {
  archive = """
    SEASON | 2012 Senior | 4 teams | back door 2
    Ballybeg | 1-08 | Kilmore | 0-09
    Glenroe | 2-06 | Ardmore | 0-07
    Kilmore | 0-12 | Ardmore | 1-07
    Kilmore | 1-11 | Glenroe | 0-10
    Kilmore | 0-15 | Ballybeg | 1-09
    SEASON | 2013 Junior | 2 teams | back door 1
    Ballybeg | 1-08 | Kilmore | 0-09
    """

  stdout = """
    2012 Senior
    4 teams, with a second chance for those beaten in rounds 1 to 2

    Round 1
      [1] Ballybeg 1-08 beat Kilmore 0-09
      [2] Glenroe 2-06 beat Ardmore 0-07
    Semi-final
      [4] Kilmore 1-11 beat Glenroe 0-10
    Final
      [5] Kilmore 0-15 beat Ballybeg 1-09

    Second-chance round 1
      [3] Kilmore 0-12 beat Ardmore 1-07

    Champions: Kilmore
    FLAG line 1: the season gives a second chance in round 2, but the draw skips that round

    2013 Junior
    2 teams, with a second chance for those beaten in round 1

    Round 1
      [1] Ballybeg 1-08 beat Kilmore 0-09

    FLAG line 7: there's no champion, since these are still in: Ballybeg, Kilmore
    FLAG line 8: Kilmore has a second chance, but never plays again

    """

  expect_listing(archive, stdout, exit_code: 1)
}

test "the flags at one line are in a fixed order" with scenarios {
  archive = """
    SEASON | 2025 Senior | 3 teams | knockout
    GROUP | A | top 1 | Ballybeg | Kilmore | Glenroe
    Ballybeg | 1-10 | Kilmore | 0-09
    Ballybeg | 0-14 | Glenroe | 0-08
    Kilmore | 1-09 (3) | Glenroe | 0-10 (4)
    Kilmore | 0-11 | Glenroe | 0-07
    Glenroe | 0-10 (4) | Kilmore | 1-09 (3)
    """

  stdout = """
    2025 Senior
    3 teams, 1 group, then knockout

    Group A, top 1
      Ballybeg 1-10 beat Kilmore 0-09
      Ballybeg 0-14 beat Glenroe 0-08
      Kilmore 1-09 (3) beat Glenroe 0-10 (4)
      Pos  Team      P  W  D  L  For  Against  Pts
        1  Ballybeg  2  2  0  0   27       17    4  Q
        2  Kilmore   2  1  0  1   21       23    2
        3  Glenroe   2  0  0  2   18       26    0

    Round 1
      [1] Kilmore 0-11 beat Glenroe 0-07
    Round 2
      [2] Kilmore 1-09 (3) beat Glenroe 0-10 (4)

    FLAG line 1: there's no champion, since Ballybeg is the only team left in but didn't win in the last round
    FLAG line 5: the scores aren't level, so the penalties don't count
    FLAG line 6: Kilmore didn't qualify from Group A
    FLAG line 6: Glenroe didn't qualify from Group A
    FLAG line 7: Glenroe plays on after its last permitted defeat, at line 6
    FLAG line 7: the scores aren't level, so the penalties don't count
    FLAG line 7: this repeats the result at line 5
    FLAG line 7: Glenroe didn't qualify from Group A
    FLAG line 7: Kilmore didn't qualify from Group A

    """

  expect_listing(archive, stdout, exit_code: 1)
}

test "a bracket of more than 12 rounds is printed as a list" with scenarios {
  archive = """
    SEASON | 1977 Challenge | 14 teams | knockout
    Ballybeg | w/o | Club 1 | scr
    Ballybeg | w/o | Club 2 | scr
    Ballybeg | w/o | Club 3 | scr
    Ballybeg | w/o | Club 4 | scr
    Ballybeg | w/o | Club 5 | scr
    Ballybeg | w/o | Club 6 | scr
    Ballybeg | w/o | Club 7 | scr
    Ballybeg | w/o | Club 8 | scr
    Ballybeg | w/o | Club 9 | scr
    Ballybeg | w/o | Club 10 | scr
    Ballybeg | w/o | Club 11 | scr
    Ballybeg | w/o | Club 12 | scr
    Ballybeg | w/o | Club 13 | scr
    """

  stdout = """
    1977 Challenge
    14 teams, knockout

    Round 1
      [1] Ballybeg had a walkover from Club 1
    Round 2
      [2] Ballybeg had a walkover from Club 2
    Round 3
      [3] Ballybeg had a walkover from Club 3
    Round 4
      [4] Ballybeg had a walkover from Club 4
    Round 5
      [5] Ballybeg had a walkover from Club 5
    Round 6
      [6] Ballybeg had a walkover from Club 6
    Round 7
      [7] Ballybeg had a walkover from Club 7
    Round 8
      [8] Ballybeg had a walkover from Club 8
    Round 9
      [9] Ballybeg had a walkover from Club 9
    Round 10
      [10] Ballybeg had a walkover from Club 10
    Quarter-final
      [11] Ballybeg had a walkover from Club 11
    Semi-final
      [12] Ballybeg had a walkover from Club 12
    Final
      [13] Ballybeg had a walkover from Club 13

    Champions: Ballybeg
    FLAG line 6: this would be round 5, but the structure allows only 4
    FLAG line 7: this would be round 6, but the structure allows only 4
    FLAG line 8: this would be round 7, but the structure allows only 4
    FLAG line 9: this would be round 8, but the structure allows only 4
    FLAG line 10: this would be round 9, but the structure allows only 4
    FLAG line 11: this would be round 10, but the structure allows only 4
    FLAG line 12: this would be round 11, but the structure allows only 4
    FLAG line 13: this would be round 12, but the structure allows only 4
    FLAG line 14: this would be round 13, but the structure allows only 4

    """

  expect_brackets(archive, stdout, exit_code: 1)
}

test "on any archive, the titles, the flags and the exit code are the model's" (years: Years)
    with scenarios {
  var lines = List<Text>(), expected = List<Text>()
  for year in years { expected += expected_verdict(write_season(year, edit lines)) }
  with_archive(lines.join("\n"), () => {
    for command in ["archive", "--list archive"] {
      run = run_command(command)
      if years.is_empty() {
        stderr = "rebuild-draw: the archive has no season\n"
        expect run == CommandResult { exit_code: 2, stderr }
        continue
      }

      expect verdict_in(run.stdout) == expected and run.stderr == ""
      expect run.exit_code == if expected.any(line => line.starts_with("FLAG")) { 1 } else { 0 }
    }
  })
}
