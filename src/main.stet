// rebuild-draw [--list] ARCHIVE
import cli
import glue
import io
import system
import ./cross_check
import ./reader
import ./report { season_report }
import ./results { Season }

// Rebuilds each championship's bracket from its results, and flags those that don't fit.
data Options {
  archive: cli.File,
  list: Bool,  // list the rounds one below another, which suits a narrow screen
}

Options is cli.Cli { archive as "ARCHIVE" }

const exit_flagged: u8 = 1
const exit_failed: u8 = 2
const exit_unconfirmed: u8 = 3

type Failure { exit_code: u8, message: Text }

fn load_seasons(file: cli.File) -> List<Season> {
  archive = io.read(file.path()) catch e { fail Failure { exit_code: exit_failed, message: "{e}" } }

  cross_check.read_confirmed(archive) catch e {
    fail match e {
      reader.BadLine { line, mistake } => Failure {
        exit_code: exit_failed,
        message: "line {line}: {mistake.message}",
      }
      cross_check.Unconfirmed { reason } => Failure {
        exit_code: exit_unconfirmed,
        message: "the readers disagree: {reason}",
      }
      glue.LibraryError(error) => Failure {
        exit_code: exit_unconfirmed,
        message: "the old reader failed: {error.message}",
      }
    }
  }
}

fn main() -> u8 {
  options = cli.read<Options>("rebuild-draw") catch e { return cli.report(e) }
  seasons = load_seasons(options.archive) catch failure {
    return io.report(failure.exit_code, "rebuild-draw: {system.unquoted_line(failure.message)}")
  }

  reports = seasons.map(season => season_report(season, as_list: options.list))
  io.write_stdout(reports.map(each => each.text).join("\n")) catch e {
    return io.report(exit_failed, "rebuild-draw: the output is incomplete: {e}")
  }

  if reports.any(each => each.has_flags) { exit_flagged } else { 0 }
}
