// Teams that play on after they're out.
import server/scenarios { run_command }
import /src/flags { find_flags }
import /src/main { expect_listing, knockout_archive, with_archive }
import /src/results { Match, RawSeason }
import ./support/board { Format, hold_championship, score_for }
import ./support/helpers { draw_of }

test "a team can't play on under another spelling, or against itself" with scenarios {
  with_archive(
    "{knockout_archive}\nKILMORE | 0-01 | Ardmore | 0-02\nGlenroe | w/o | glenroe | scr",
    () => {
      stdout = run_command("archive").stdout
      expect stdout.contains("FLAG line 6: Kilmore plays on")
      expect stdout.contains(
        "FLAG line 7: Glenroe is listed against itself, so the match is left out\n"
      )
    },
  )
}

test "a beaten team plays on at a group match, whatever its dash" with scenarios {
  archive = """
    SEASON | 2022 Junior | 3 teams | knockout
    GROUP | A | top 2 | Ballybeg | Kilmore-Tully | Glenroe
    Ballybeg | 1-10 | Kilmore – Tully | 0-09
    Ballybeg | 0-14 | Glenroe | 0-08
    Kilmore—Tully | 0-10 | Ballybeg | 0-12
    Kilmore−Tully | 1-09 | Glenroe | 0-10
    """

  stdout = """
    2022 Junior
    3 teams, 1 group, then knockout

    Group A, top 2
      Ballybeg 1-10 beat Kilmore-Tully 0-09
      Ballybeg 0-14 beat Glenroe 0-08
      Kilmore-Tully 1-09 beat Glenroe 0-10
      Pos  Team           P  W  D  L  For  Against  Pts
        1  Ballybeg       2  2  0  0   27       17    4  Q
        2  Kilmore-Tully  2  1  0  1   21       23    2  Q
        3  Glenroe        2  0  0  2   18       26    0

    Final
      [1] Ballybeg 0-12 beat Kilmore-Tully 0-10

    Champions: Ballybeg
    FLAG line 6: Kilmore-Tully plays on after its last permitted defeat, at line 5

    """

  expect_listing(archive, stdout, exit_code: 1)
}

test "any beaten team that challenges the champions is flagged" (format: Format, seed: u32) {
  board = hold_championship(format, seed)
  line = board.season.matches.size + 1
  for team in board.beaten {
    if team == board.main[0] { continue }
    challenge = Match { line, home: team, away: board.main[0], outcome: score_for(:home) }
    found =
      find_flags(draw_of(RawSeason { ..board.season, matches: board.season.matches + [challenge] }))

    expect found.any(
      flag => flag.line == line and flag.misfit is :played_on(named, _) and named == team
    )
  }
}
