// rebuild-draw [--list] ARCHIVE
import cli
import glue
import io
import system
import ./cross_check
import ./reader
import ./report { archive_report }
import ./results { RawSeason }

// Rebuilds each championship's bracket from its results, and flags those that don't fit.
data Options {
  archive: cli.File,
  list: Bool,  // list the rounds one below another, which suits a narrow screen
}

Options is cli.Cli { archive as "ARCHIVE" }

const exit_flagged: u8 = 1
const exit_failed: u8 = 2
const exit_unconfirmed: u8 = 3

type Failure { exit_code: u8, message: Text }

fn load_seasons(file: cli.File) -> List<RawSeason> {
  archive = io.read(file.path()) catch e { fail Failure { exit_code: exit_failed, message: "{e}" } }

  cross_check.read_confirmed(archive) catch e {
    fail match e {
      reader.BadLine { line, mistake } => Failure {
        exit_code: exit_failed,
        message: "line {line}: {mistake.message}",
      }
      cross_check.Unconfirmed { reason } => Failure {
        exit_code: exit_unconfirmed,
        message: "the readers disagree: {reason}",
      }
      glue.LibraryError(error) => Failure {
        exit_code: exit_unconfirmed,
        message: "the old reader failed: {error.message}",
      }
    }
  }
}

fn help_text(request: cli.Error) -> Text { request.help.map(line => "{line}\n").join("") }

// Returns `exit_code`, unless the text can't be written.
fn print(text: Str, exit_code: u8) -> u8 {
  io.write_stdout(text) catch e {
    return io.report(exit_failed, "rebuild-draw: the output is incomplete: {e}")
  }

  exit_code
}

fn main() -> u8 {
  // Only io.write_stdout prints, since the other ways exit with 101 if their output is lost.
  claim never uses Stdout except [io.write_stdout, cli.read, cli.report]
  claim before cli.read<Options>(prints_help: prints) { not prints }
  claim before cli.report(stop) { stop.reason is not :help }

  // Apart from --help, all that's printed is the report on what both readers found in the archive.
  claim io.write_stdout.calls.size <= 1
  claim before cross_check.read_confirmed(archive) {
    last io.read returned contents and contents == archive
  }

  claim before archive_report(reported, _) {
    last cross_check.read_confirmed returned confirmed and confirmed == reported
  }

  claim before io.write_stdout(bytes) {
    (last archive_report returned made and bytes == made.text.bytes)
      or (cli.read<Options> failed cli.Error { reason: :help, .. })
  }

  // It never gives up on an archive that can be read and confirmed, unless it has no season.
  claim cli.read<Options> failed _ or io.read failed _ or cross_check.read_confirmed called
  claim after cross_check.read_confirmed(_) returned confirmed {
    confirmed.is_empty() or io.write_stdout called
  }

  // These are the exit codes that README.md gives.
  claim io.write_stdout failed _ or every archive_report(_, _) returned made {
    result == if made.has_flags { 1 } else { 0 }
  }

  claim if io.read failed _ or io.write_stdout failed _ { result == 2 }
  claim if cross_check.read_confirmed failed _ {
    result == if cross_check.read_confirmed failed reader.BadLine { 2 } else { 3 }
  }

  claim every cross_check.read_confirmed(_) returned confirmed {
    if confirmed.is_empty() { result == 2 and io.write_stdout never called }
  }

  claim result >= 2 or io.write_stdout returned _

  // An archive never passes unless some season in it was checked.
  claim result != 0
    or cli.read<Options> failed cli.Error { reason: :help, .. }
    or any archive_report(checked, _) returned made { checked.size > 0 and not made.has_flags }

  options = cli.read<Options>("rebuild-draw", prints_help: false) catch e {
    return if e.reason is :help { print(help_text(e), exit_code: 0) } else { cli.report(e) }
  }

  seasons = load_seasons(options.archive) catch failure {
    return io.report(failure.exit_code, "rebuild-draw: {system.unquoted_line(failure.message)}")
  }

  if seasons.is_empty() {
    return io.report(exit_failed, "rebuild-draw: the archive has no season")
  }

  output = archive_report(seasons, as_list: options.list)
  print(output.text, exit_code: if output.has_flags { exit_flagged } else { 0 })
}
