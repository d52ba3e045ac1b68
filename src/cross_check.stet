// Reads an archive with the new reader, and checks what it finds against the old one.
import glue
import tasks
import ./old_reader { OldReader, OldSeason, Reading, Refused }
import ./reader { BadLine }
import ./results { RawSeason }

pub data Unconfirmed { reason: Text }

pub fn read_confirmed(archive: [u8]) -> List<RawSeason> {
  // Seasons are returned only if the old reader found the same ones, with the same winners.
  claim if succeeds {
    any OldReader.read_archive(given) returned reading {
      given == archive
        and reading.seasons == result.map(as_old_season)
        and reading.winners == winners(result)
    }
  }

  seasons = reader.read_seasons(archive) catch bad_line {
    confirm_refusal(archive, bad_line)
    fail bad_line
  }

  reading = ask_old_reader(archive) catch Refused { line } {
    fail Unconfirmed { reason: "only the old reader refuses line {line}" }
  }

  if reading.seasons != seasons.map(as_old_season) or reading.winners != winners(seasons) {
    fail Unconfirmed { reason: first_difference(seasons, reading) }
  }

  seasons
}

// The call panics if Python's process dies, and that's reported like any other failure of Python's.
fn ask_old_reader(archive: [u8]) -> Reading {
  tasks.isolated(() => OldReader.read_archive(archive)) catch tasks.StopReport(_) {
    fail glue.LibraryError { message: "it stopped without answering" }
  }
}

fn as_old_season(season: RawSeason) -> OldSeason {
  RawSeason { line, title, team_count, back_door, groups, byes, matches } = season
  OldSeason { line, title, team_count, back_door, groups, byes: byes.map(bye => bye.team), matches }
}

fn winners(seasons: [RawSeason]) -> List<Text?> {
  seasons.flat_map(season => season.matches.map(game => game.winner().map(team => copy team)))
}

fn confirm_refusal(archive: [u8], bad_line: BadLine) {
  _ = ask_old_reader(archive) catch Refused { line } {
    if line == bad_line.line { return }
    if line < bad_line.line {
      fail Unconfirmed { reason: "only the old reader refuses line {line}" }
    }
  }

  // The old reader takes any field for a name and never compares two, so it only has to have read
  // this far.
  if bad_line.mistake is :no_name | :listed_twice { return }

  fail Unconfirmed {
    reason: "only the new reader refuses line {bad_line.line}: {bad_line.mistake.message}",
  }
}

// Says where two readings that are known to differ first do so.
fn first_difference(seasons: [RawSeason], reading: Reading) -> Text {
  var matches_seen = 0
  for season_index, season in seasons {
    other = reading.seasons.get(season_index)
      else return "the old reader misses the season at line {season.line}"

    for index, game in season.matches {
      if other.matches.get(index) != game { return "they differ on the match at line {game.line}" }
      if not (reading.winners.get(matches_seen) is some(winner) and winner == game.winner()) {
        return "they differ on who won at line {game.line}"
      }

      matches_seen += 1
    }

    if other != as_old_season(season) { return "they differ on the season at line {season.line}" }
  }

  "the old reader finds more at the end"
}
