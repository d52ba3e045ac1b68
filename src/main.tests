// Runs the whole command on a simulated machine. These tests are of its command line, its exit
// codes and the old reader's failures. Each other subject has a file in tests/.
import sim
import server/scenarios { CommandResult, run_command }
import ./old_reader { OldReader, Reading, Refused }

pub fn with_archive(archive: Str, scene: fn()) {
  scenarios.run(main, autostart: false, files: [("archive", archive)], scene)
}

pub fn expect_brackets(archive: Str, stdout: Str, exit_code: u8) {
  expect_run("archive", archive, CommandResult { exit_code, stdout })
}

pub fn expect_listing(archive: Str, stdout: Str, exit_code: u8) {
  expect_run("--list archive", archive, CommandResult { exit_code, stdout })
}

// Nothing is printed but the reason, with or without --list.
pub fn expect_refusal(archive: Str, reason: Str) {
  stderr = "rebuild-draw: {reason}\n"
  expect_run(each("archive", "--list archive"), archive, CommandResult { exit_code: 2, stderr })
}

fn expect_run(command: Str, archive: Str, expected: CommandResult) {
  with_archive(archive, () => { expect run_command(command) == expected })
}

test "a missing archive is reported" with scenarios {
  stderr = "rebuild-draw: \"other\": no such file or folder\n"
  expect_run("other", archive: "", CommandResult { exit_code: 2, stderr })
}

test "a command with no archive fails, and nothing is printed" with scenarios {
  with_archive("", () => {
    run = run_command("--list")
    expect run.exit_code == 2 and run.stdout == "" and run.stderr.contains("ARCHIVE")
  })
}

test "--help prints the usage" with scenarios {
  stdout = """
    usage: rebuild-draw [options] ARCHIVE
    Rebuilds each championship's bracket from its results, and flags those that don't fit.
      --list  list the rounds one below another, which suits a narrow screen
      -h, --help

    """

  expect_run(each("--help", "-h"), archive: "", CommandResult { stdout })
}

pub const knockout_archive = """
  SEASON | 1998 Senior | 4 teams | knockout
  Ballybeg | 1-12 | Kilmore | 0-15
  Glenroe | scr | Ardmore | w/o
  Kilmore | 0-10 | Ballybeg | 2-08
  Ardmore | 3-01 | Ballybeg | 0-09
  """

test "a team that plays on is flagged, even if a later season is sound" with scenarios {
  with_archive("{knockout_archive}\nKilmore | 0-01 | Ardmore | 0-02\n{knockout_archive}", () => {
    run = run_command("archive")
    expect run.exit_code == 1
    expect run.stdout.contains(
      "FLAG line 6: Kilmore plays on after its last permitted defeat, at line 4\n"
    )
  })
}

test "no bracket is printed if the old reader disagrees" with scenarios {
  OldReader.read_archive.answer_next(Refused { line: 2 })
  stderr = "rebuild-draw: the readers disagree: only the old reader refuses line 2\n"
  expect_run("archive", knockout_archive, CommandResult { exit_code: 3, stderr })
}

test "no bracket is printed if the old reader breaks" with scenarios {
  OldReader.read_archive.answer_next(glue.LibraryError { message: "MemoryError" })
  stderr = "rebuild-draw: the old reader failed: MemoryError\n"
  expect_run("archive", knockout_archive, CommandResult { exit_code: 3, stderr })
}

// A call of Python panics if its process dies.
type DeadReader {}

DeadReader is OldReader {
  fn read_archive(self, _archive: [u8]) -> Reading { panic("the library's process ended") }
}

test "no bracket is printed if the old reader's process dies"
    with OldReader = DeadReader {}, scenarios {
  sim.allow_panics(1)
  with_archive(knockout_archive, () => {
    run = run_command("archive")
    expect run.exit_code == 3 and run.stdout == ""
    expect run.stderr.ends_with(
      "rebuild-draw: the old reader failed: it stopped without answering\n"
    )
  })
}
