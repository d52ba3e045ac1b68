// The old Python reader, in legacy/results_archive.py. old_reader.py answers the port.
import glue
import ./results { Season }

// `winners` has an item for each match in the archive, in order, which is none for a draw.
pub data Reading { seasons: List<Season>, winners: List<Text?> }

pub data Refused { line: Int }

pub port OldReader {
  read_archive(archive: [u8]) readonly -> Reading fails Refused | glue.LibraryError
}
