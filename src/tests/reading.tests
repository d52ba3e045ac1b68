// Which archives the command refuses, and what it says.
import server/scenarios
import /src/main { expect_listing, expect_refusal }

test "a line that can't be read is named, and nothing is printed" with scenarios {
  expect_refusal(
    "SEASON | 1998 | 2 teams | knockout\nA beat B\n",
    "line 2: expected team | score | team | score",
  )
}

test "only the first bad line is reported, and not for its blank name if it has another mistake"
    with scenarios {
  archive = """
    SEASON | 1979 Senior | 2 teams | knockout
    Ballybeg | 1-08 | Kilmore | 0-09
    SEASON | 1980 Senior | 2 teams | knockout
    - | 11 | Kilmore | 0-09
    Ballybeg beat Kilmore
    """

  expect_refusal(archive, "line 4: expected two scores such as 1-08, or else w/o and scr")
}

test "an archive with no season is refused" with scenarios {
  archive = each("", "\u{feff} \r\n\n# Nothing yet\n")
  expect_refusal(archive, "the archive has no season")
}

test "a comment that runs on past a lone CR is refused" with scenarios {
  (archive, line) = each(
    (
      "# County results\rSEASON | 1965 Senior | 2 teams | knockout\r"
        + "Ballybeg | 1-08 | Kilmore | 0-09\r",
      1,
    ),
    (
      "# County results\r\nSEASON | 1974 Senior | 2 teams | knockout\r\n"
        + "Ballybeg | 1-08 | Kilmore | 0-09\r\n"
        + "# From the old machine\rSEASON | 1975 Senior | 2 teams | knockout\r"
        + "Kilmore | 1-10 | Ballybeg | 0-07\rBallybeg | 0-12 | Kilmore | 0-08\r",
      4,
    ),
  )

  expect_refusal(archive, "line {line}: a lone CR doesn't end a line")
}

test "U+0085, U+2028 and a form feed are ordinary characters in a comment" with scenarios {
  archive = "\u{feff}# From the minute book\u{2028}volume 2\x0cpage 14\u{85}\r \r\n"
    + "SEASON|1978 Senior|02 teams|knockout\r\n\r\n\tBallybeg |1-8| Kilmore\t| 0-9\r\n"

  stdout = """
    1978 Senior
    2 teams, knockout

    Final
      [1] Ballybeg 1-08 beat Kilmore 0-09

    Champions: Ballybeg

    """

  expect_listing(archive, stdout, exit_code: 0)
}

test "a blank team in a match is refused" with scenarios {
  archive = "SEASON | 1966 Senior | 2 teams | knockout\n\u{a0} | 1-08 | Kilmore | 0-09\n"
  expect_refusal(archive, "line 2: a team has no name")
}

test "a bye for nothing but punctuation is refused" with scenarios {
  archive = """
    SEASON | 1967 Senior | 3 teams | knockout
    Ballybeg | 1-08 | Kilmore | 0-09
    BYE | -\u{200b}.
    """

  expect_refusal(archive, "line 3: a team has no name")
}

test "a team can't be in two groups, in any spelling" with scenarios {
  archive = """
    SEASON | 2023 Senior | 4 teams | knockout
    GROUP | A | top 1 | St. Mary's | Kilmore
    GROUP | B | top 1 | Glenroe | St Marys
    """

  expect_refusal(archive, "line 3: a team is already listed in this season's groups")
}

test "a season with a back door can't have groups" with scenarios {
  archive = """
    SEASON | 2024 Senior | 4 teams | back door 1
    GROUP | A | top 2 | Ballybeg | Kilmore | Glenroe | Ardmore
    """

  expect_refusal(
    archive,
    "line 2: a GROUP line must be straight below a knockout heading, before any bye or match",
  )
}

test "penalties that are equal, for one team or after a walkover are refused" with scenarios {
  (lines, reason) = each(
    ("Ballybeg | 1-12 (4) | Kilmore | 0-15 (04)", "line 2: a shoot-out can't end level"),
    (
      "Glenroe | 0-10 | Kilmore | 0-12\nBallybeg | 1-12 | Kilmore | 0-15 (4)",
      "line 3: expected penalties after both scores, as in 1-08 (4), or after neither",
    ),
    ("Ballybeg | w/o (3) | Kilmore | scr (0)", "line 2: a walkover can't have penalties"),
  )

  expect_refusal("SEASON | 2024 Senior | 3 teams | knockout\n{lines}\n", reason)
}
