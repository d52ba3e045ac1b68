// Every title and flag, compared with the plain model's.
import server/scenarios { CommandResult, run_command }
import /src/main { with_archive }
import /src/report { season_report }
import ./support/board { Format, Slip, hold_championship }
import ./support/jumbled { Years, write_season }
import ./support/model { expected_verdict, verdict_in }

test "on any archive, the titles, the flags and the exit code are the model's" (years: Years)
    with scenarios {
  var lines = List<Text>(), expected = List<Text>()
  for year in years { expected += expected_verdict(write_season(year, edit lines)) }
  with_archive(lines.join("\n"), () => {
    for command in ["archive", "--list archive"] {
      run = run_command(command)
      if years.is_empty() {
        stderr = "rebuild-draw: the archive has no season\n"
        expect run == CommandResult { exit_code: 2, stderr }
        continue
      }

      expect verdict_in(run.stdout) == expected and run.stderr == ""
      expect run.exit_code == if expected.any(line => line.starts_with("FLAG")) { 1 } else { 0 }
    }
  })
}

test "with any one slip in copying, the title and the flags are the model's" (
  format: Format,
  seed: u32,
) {
  set_time_limit(120s)
  var board = hold_championship(format, seed)
  for slip in Slip.all {
    season = board.miscopied(slip)
    expect verdict_in(season_report(season, as_list: false).text) == expected_verdict(season)
  }
}
