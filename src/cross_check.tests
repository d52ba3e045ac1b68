const final = "SEASON | 1998 | 2 teams | knockout\nBallybeg | 2-00 | Kilmore | 0-05\n"

// These tests call the real Python.
fn readers_agree(archive: [u8]) -> Bool {
  _ = read_confirmed(archive) catch e { return e is BadLine(_) }
  true
}

expect read_confirmed(final)[0].matches[0].winner() == "Ballybeg"
expect read_confirmed("{final}nonsense") fails BadLine { line: 3, .. }

const sample = """
  \u{feff}# note
  SEASON | 98 | 3 teams | back door 1\r
  BYE | C

  Á | 1-02 | B | 0-5
  B | scr | Á | w/o
  C | 0-3 (9) | Á | 1-0 (0090)
  SEASON|99|0002 teams|knockout
  GROUP | A | top 2 | B | C
  GROUP|B|top 1|B9|D|E
  BYE | D
  """

test "the readers agree whichever byte is changed, added or left out" {
  for at in 0..sample.size {
    (before, rest) = (sample.bytes[..at], sample.bytes[at..])
    expect readers_agree(concat([before, rest[1..]]))
    for piece in [
      "|",
      "#",
      " ",
      "\t",
      "\r",
      "\n",
      "\x0b",
      "\x0c",
      "\0",
      "0",
      "9",
      "-",
      "+",
      "_",
      "(",
      ")",
      " (1)",
      "٣",
      "\u{a0}",
      "\u{2028}",
      "\u{feff}",
    ] {
      expect readers_agree(concat([before, piece, rest]))
      expect readers_agree(concat([before, piece, rest[1..]]))
    }
  }
}

test "the readers agree on any name" (name: List<u8>) {
  expect readers_agree(concat([final, name, "| 0-1 | B | 0-2"]))
}

fn refusal_of(archive: Str) -> Text? {
  _ = read_confirmed(archive) catch BadLine { line, mistake } { return "{line}: {mistake.message}" }
  none
}

const blanks: List<Char> =
  "\u{a0}\u{3000}\u{b}\u{200b}\u{ad}\u{3164}\u{1b}\u{301}.-'’´ʼ".char_list()

test "a team is refused, wherever it's named, exactly when its name is all blanks" (
  first: u8,
  rest: List<u8>,
) {
  blank = ([first] + rest).map(pick => "{blanks[pick % blanks.size]}").join(" ")
  for record in ["BYE | ?", "? | 0-1 | B | 0-2", "B | w/o | ? | scr", "? | 0-1 | ? | 0-1"] {
    archive = "{final}{record}\n"
    expect refusal_of(archive.replace("?", blank)) == "3: a team has no name"
    expect refusal_of(archive.replace("?", blank) + "nonsense") == "3: a team has no name"
    for name in ["{blank}á", "7{blank}", "{blank}&{blank}"] {
      expect refusal_of(archive.replace("?", name)) is none
    }
  }
}

table Record   | text: Str {
  heading      | "SEASON | 2016 | 2 teams | knockout"
  result       | "A | 0-1 | B | 0-2"
  comment      | "# From the minute book"
  bare_comment | " #"
  blank        | ""
}

table LineEnd | text: Str {
  lf          | "\n"
  cr_lf       | "\r\n"
  cr          | "\r"
  padded_cr   | " \r\t"
}

test "however its lines end, an archive is refused or has all of its seasons and matches" (
  lines: List<(Record, LineEnd)>,
) {
  archive = final + lines.map(((record, end)) => "{record.text}{end.text}").join("")
  seasons = read_confirmed(archive) catch BadLine { .. } { return }
  expect seasons.size == 1 + lines.count(line => line.0 is :heading)
  expect seasons.sum(season => season.matches.size) == 1 + lines.count(line => line.0 is :result)
}

test "a comment is refused exactly when more than padding follows a CR in it" (picks: List<u8>) {
  pieces = picks.map(pick => ["\r", " ", "\t", "#", "|", "a", "\u{a0}"][pick % 7])
  rest = pieces[pieces.find("\r") else pieces.size..]
  refusal = refusal_of("{final}\r #{pieces.join("")}\n{final}")
  if rest.all(piece => " \t\r".contains(piece)) {
    expect refusal is none
  } else {
    expect refusal == "3: a lone CR doesn't end a line"
  }
}

test "the readers agree on any order of lines" (picks: List<u8>) {
  records = [
    "SEASON | 2016 | 4 teams | knockout",
    "SEASON | 2016 | 4 teams | back door 0",
    "SEASON | 2016 | 4 teams | back door 1",
    "GROUP | A | top 1 | A | B",
    "GROUP | B | top 2 | C | D",
    "GROUP | C | top 1 | E | .",
    "BYE | A",
    "A | 0-1 | GROUP | 0-2",
  ]

  lines = picks.map(pick => records[pick % records.size])
  expect readers_agree("{records[0]}\n{lines.join("\n")}")
}

test "the readers agree on any score" (numbers: [results.Number; 4]) {
  archive = "{final}A | {numbers[0]}-{numbers[1]} | B | {numbers[2]}-{numbers[3]}"
  expect read_confirmed(archive)[0].matches.size == 2
}

test "the readers agree on any mix of scores, walkovers and penalties" {
  home = "{each("0-3", "1-0", "0-4", "w/o", "scr")}{each("", " (0)", " (1)")}"
  away = "{each("0-3", "w/o", "scr")}{each("", " (00)", " (1)")}"
  expect readers_agree("{final}A | {home} | B | {away}")
}

// The rest set the old reader's answer, to see each kind of disagreement reported.
fn disagreement(archive: Str, take old_reading: Reading) -> Text? {
  OldReader.read_archive.answer_next(old_reading)
  _ = read_confirmed(archive) catch Unconfirmed { reason } { return reason }
  none
}

fn reading_of(archive: Str) -> Reading { OldReader.read_archive(archive) }

test "a different score is reported" {
  expect disagreement(final, reading_of(final.replace("0-05", "0-04")))
    == "they differ on the match at line 2"
}

test "a different or missing shoot-out is reported" {
  archive = "{final}A | 0-1 (3) | B | 0-1 (5)"
  misread = each("A | 0-1 (3) | B | 0-1 (4)", "A | 0-1 | B | 0-1")
  expect disagreement(archive, reading_of("{final}{misread}"))
    == "they differ on the match at line 3"
}

test "a different winner is reported" {
  expect disagreement(final, Reading { ..reading_of(final), winners: ["Kilmore"] })
    == "they differ on who won at line 2"
}

test "a different bye is reported" {
  expect disagreement("{final}BYE | Glenroe", reading_of("{final}BYE | Ardmore"))
    == "they differ on the season at line 1"
}

test "a different group is reported" {
  archive = "SEASON | 2016 | 2 teams | knockout\nGROUP | A | top 1 | B | C"
  (typed, misread) = each(("| A", "| Z"), ("top 1", "top 2"), ("B | C", "C | B"), ("GROUP", "#"))
  expect disagreement(archive, reading_of(archive.replace(typed, misread)))
    == "they differ on the season at line 1"
}

test "a different, missing or extra season is reported" {
  expect disagreement(final, reading_of(final.replace("knockout", "back door 1")))
    == "they differ on the season at line 1"
  expect disagreement(final, reading_of("")) == "the old reader misses the season at line 1"
  expect disagreement("", reading_of(final)) == "the old reader finds more at the end"
}

test "a line that only one reader refuses is reported" {
  expect disagreement("BYE | A", reading_of(""))
    == "only the new reader refuses line 1: expected a SEASON line first"
  OldReader.read_archive.answer_next(Refused { line: 2 })
  expect read_confirmed(final) fails Unconfirmed { reason: "only the old reader refuses line 2" }
}

test "readers that refuse different lines disagree about the earlier one" {
  OldReader.read_archive.answer_next(Refused { line: 2 })
  expect read_confirmed("{final}BYE\n") fails Unconfirmed {
    reason: "only the old reader refuses line 2",
  }

  OldReader.read_archive.answer_next(Refused { line: 4 })
  expect read_confirmed("{final}BYE\n") fails Unconfirmed {
    reason: "only the new reader refuses line 3: expected BYE | team",
  }
}

test "a blank name doesn't hide an earlier line that only the old reader refuses" {
  OldReader.read_archive.answer_next(Refused { line: 2 })
  expect read_confirmed("{final}BYE | .") fails Unconfirmed {
    reason: "only the old reader refuses line 2",
  }
}
