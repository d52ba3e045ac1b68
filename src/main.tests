// These tests run the whole command on a simulated machine.
import server/scenarios { CommandResult, run_command }
import ./old_reader { OldReader, Refused }

fn with_archive(archive: Str, scene: fn()) {
  scenarios.run(main, autostart: false, files: [("archive", archive)], scene)
}

test "a line that can't be read is named, and nothing is printed" with scenarios {
  with_archive("SEASON | 1998 | 2 teams | knockout\nA beat B\n", () => {
    stderr = "rebuild-draw: line 2: expected team | score | team | score\n"
    expect run_command("archive") == CommandResult { exit_code: 2, stderr }
  })
}

test "a missing archive is reported" with scenarios {
  with_archive("", () => {
    stderr = "rebuild-draw: \"other\": no such file or folder\n"
    expect run_command("other") == CommandResult { exit_code: 2, stderr }
  })
}

const knockout = """
  SEASON | 1998 Senior | 4 teams | knockout
  Ballybeg | 1-12 | Kilmore | 0-15
  Glenroe | scr | Ardmore | w/o
  Kilmore | 0-10 | Ballybeg | 2-08
  Ardmore | 3-01 | Ballybeg | 0-09
  """

test "a knockout is listed round by round" with scenarios {
  stdout = """
    1998 Senior
    4 teams, knockout

    Semi-finals
      [1] Ballybeg 1-12 drew with Kilmore 0-15
          Replay: Ballybeg 2-08 beat Kilmore 0-10
      [2] Ardmore had a walkover from Glenroe
    Final
      [3] Ardmore 3-01 beat Ballybeg 0-09

    Champions: Ardmore

    """

  with_archive(knockout, () => {
    expect run_command("--list archive") == CommandResult { stdout }
  })
}

test "a team that plays on is flagged, even if a later season is sound" with scenarios {
  with_archive("{knockout}\nKilmore | 0-01 | Ardmore | 0-02\n{knockout}", () => {
    run = run_command("archive")
    expect run.exit_code == 1
    expect run.stdout.contains(
      "FLAG line 6: Kilmore plays on after its last permitted defeat, at line 4\n"
    )
  })
}

test "a team can't play on under another spelling, or against itself" with scenarios {
  with_archive("{knockout}\nKILMORE | 0-01 | Ardmore | 0-02\nGlenroe | w/o | glenroe | scr", () => {
    stdout = run_command("archive").stdout
    expect stdout.contains("FLAG line 6: Kilmore plays on")
    expect stdout.contains(
      "FLAG line 7: Glenroe is listed against itself, so the match is left out\n"
    )
  })
}

test "no bracket is printed if the old reader disagrees" with scenarios {
  OldReader.read_archive.answer_next(Refused { line: 2 })
  with_archive(knockout, () => {
    stderr = "rebuild-draw: the readers disagree: only the old reader refuses line 2\n"
    expect run_command("archive") == CommandResult { exit_code: 3, stderr }
  })
}

test "no bracket is printed if the old reader breaks" with scenarios {
  OldReader.read_archive.answer_next(glue.LibraryError { message: "MemoryError" })
  with_archive(knockout, () => {
    stderr = "rebuild-draw: the old reader failed: MemoryError\n"
    expect run_command("archive") == CommandResult { exit_code: 3, stderr }
  })
}
