// These tests run the whole command on a simulated machine.
import server/scenarios { CommandResult, run_command }

fn with_archive(archive: Str, scene: fn()) {
  scenarios.run(main, autostart: false, files: [("archive", archive)], scene)
}

test "a line that can't be read is named, and nothing is printed" with scenarios {
  with_archive("SEASON | 1998 | 2 teams | knockout\nA beat B\n", () => {
    stderr = "rebuild-draw: line 2: expected team | score | team | score\n"
    expect run_command("archive") == CommandResult { exit_code: 2, stderr }
  })
}

test "a missing archive is reported" with scenarios {
  with_archive("", () => {
    stderr = "rebuild-draw: \"other\": no such file or folder\n"
    expect run_command("other") == CommandResult { exit_code: 2, stderr }
  })
}
