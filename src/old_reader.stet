// The old Python reader, in legacy/results_archive.py. old_reader.py answers the port.
import glue
import ./results { Match, Number, RawGroup }

// A season as the old reader gives it, without the lines that its byes are on.
pub data OldSeason {
  line: Int,
  title: Text,
  team_count: Number,
  back_door: Number,
  groups: List<RawGroup>,
  byes: List<Text>,
  matches: List<Match>,
}

// `winners` has an item for each match in the archive, in order, which is none if it was drawn.
pub data Reading { seasons: List<OldSeason>, winners: List<Text?> }

pub data Refused { line: Int }

pub port OldReader {
  read_archive(archive: [u8]) readonly -> Reading fails Refused | glue.LibraryError
}
