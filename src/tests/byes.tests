// Byes that are listed too late, and teams that miss round 1 without one.
import server/scenarios
import /src/flags { find_flags }
import /src/main { expect_listing }
import /src/report { season_report }
import /src/results { Bye, RawSeason, Side }
import /src/season { tidy }
import ./support/board { Format, Slip, hold_championship }
import ./support/helpers { draw_of }
import ./support/typing { mistyped }

test "a bye in a later round doesn't cost another team its second chance" with scenarios {
  archive = """
    SEASON | 2006 Senior | 6 teams | back door 1
    Ballybeg | 1-08 | Kilmore | 0-09
    Glenroe | 2-06 | Ardmore | 0-07
    Rathduff | 0-14 | Clonbeg | 1-10
    BYE | Ballybeg
    Glenroe | 1-11 | Rathduff | 0-12
    Kilmore | 0-13 | Ardmore | 1-07
    Kilmore | 2-09 | Clonbeg | 0-10
    Ballybeg | 0-15 | Kilmore | 1-11
    Ballybeg | 1-12 | Glenroe | 2-08
    """

  stdout = """
    2006 Senior
    6 teams, with a second chance for those beaten in round 1

    Round 1
      [1] Ballybeg 1-08 beat Kilmore 0-09
      [2] Glenroe 2-06 beat Ardmore 0-07
      [3] Rathduff 0-14 beat Clonbeg 1-10
    Semi-finals
      [4] Glenroe 1-11 beat Rathduff 0-12
      [7] Ballybeg 0-15 beat Kilmore 1-11
    Final
      [8] Ballybeg 1-12 beat Glenroe 2-08

    Second-chance round 1
      [5] Kilmore 0-13 beat Ardmore 1-07
    Second-chance round 2
      [6] Kilmore 2-09 beat Clonbeg 0-10

    Champions: Ballybeg
    FLAG line 5: Ballybeg has already played, at line 2, so its bye is left out

    """

  expect_listing(archive, stdout, exit_code: 1)
}

test "a bye is late only below a match of its own team, in its own season" with scenarios {
  archive = """
    SEASON | 1963 Senior | 3 teams | knockout
    Ballybeg | 1-07 | Cill Mhór | 0-10
    Cill Mhór | 0-06 | Ballybeg | 1-08
    BYE | Glenroe
    BYE | CILL MHOR
    Glenroe | 2-06 | Ballybeg | 0-07
    BYE | Glenroe
    SEASON | 1964 Senior | 3 teams | knockout
    BYE | Cill Mhor
    Ballybeg | w/o | Glenroe | scr
    Cill Mhór | 1-09 | Ballybeg | 0-11
    """

  stdout = """
    1963 Senior
    3 teams, knockout

    Semi-final
      [1] Ballybeg 1-07 drew with Cill Mhór 0-10
          Replay: Ballybeg 1-08 beat Cill Mhór 0-06
    Final
      [2] Glenroe 2-06 beat Ballybeg 0-07

    Champions: Glenroe
    FLAG line 5: Cill Mhór has already played, at line 2, so its bye is left out
    FLAG line 7: Glenroe has already played, at line 6, so its bye is left out

    1964 Senior
    3 teams, knockout

    Semi-final
      [1] Ballybeg had a walkover from Glenroe
    Final
      [2] Cill Mhor 1-09 beat Ballybeg 0-11

    Champions: Cill Mhor

    """

  expect_listing(archive, stdout, exit_code: 1)
}

test "a match against itself makes a bye late, though a group match doesn't" with scenarios {
  archive = """
    SEASON | 2026 Senior | 3 teams | back door 0
    GROUP | A | top 2 | Ballybeg | Kilmore | Glenroe
    Ballybeg | 1-10 | Kilmore | 0-09
    Kilmore | 0-05 (2) | KILMORE | 0-04 (1)
    BYE | Kilmore
    Ballybeg | 0-14 | Glenroe | 0-08
    Kilmore | 1-09 | Glenroe | 0-10
    BYE | Glenroe
    Kilmore | 2-08 | Ballybeg | 0-11
    """

  stdout = """
    2026 Senior
    3 teams, 1 group, then knockout

    Group A, top 2
      Ballybeg 1-10 beat Kilmore 0-09
      Ballybeg 0-14 beat Glenroe 0-08
      Kilmore 1-09 beat Glenroe 0-10
      Pos  Team      P  W  D  L  For  Against  Pts
        1  Ballybeg  2  2  0  0   27       17    4  Q
        2  Kilmore   2  1  0  1   21       23    2  Q
        3  Glenroe   2  0  0  2   18       26    0

    Final
      [1] Kilmore 2-08 beat Ballybeg 0-11

    Champions: Kilmore
    FLAG line 4: Kilmore is listed against itself, so the match is left out
    FLAG line 5: Kilmore has already played, at line 4, so its bye is left out

    """

  expect_listing(archive, stdout, exit_code: 1)
}

test "a back-door season that loses a match of round 1 is flagged" with scenarios {
  archive = """
    SEASON | 2007 Senior | 4 teams | back door 1
    Ballybeg | 1-08 | Kilmore | 0-09
    Kilmore | 0-12 | Ardmore | 1-07
    Ballybeg | 2-09 | Glenroe | 0-11
    Ballybeg | 0-14 | Kilmore | 1-09
    """

  stdout = """
    2007 Senior
    4 teams, with a second chance for those beaten in round 1

    Round 1
      [1] Ballybeg 1-08 beat Kilmore 0-09
    Semi-finals
      [2] Kilmore 0-12 beat Ardmore 1-07
      [3] Ballybeg 2-09 beat Glenroe 0-11
    Final
      [4] Ballybeg 0-14 beat Kilmore 1-09

    Champions: Ballybeg
    FLAG line 3: Ardmore starts after round 1, but has no bye
    FLAG line 4: Glenroe starts after round 1, but has no bye

    """

  expect_listing(archive, stdout, exit_code: 1)
}

test "a team that starts after round 1 needs a timely bye, unless it's in a knockout"
    with scenarios {
  archive = """
    SEASON | 2008 Junior | 3 teams | back door 1
    BYE | Glenroe
    Ballybeg | 1-08 | Kilmore | 0-09
    Ballybeg | 0-10 | Glenroe | 1-09
    Glenroe | 2-07 | Kilmore | 0-11
    SEASON | 2009 Junior | 3 teams | back door 1
    Ballybeg | 1-08 | Kilmore | 0-09
    Ballybeg | 0-12 | Glenroe | 1-09
    Glenroe | 1-10 | Ballybeg | 0-08
    BYE | Glenroe
    Glenroe | 2-07 | Kilmore | 0-11
    SEASON | 2010 Junior | 3 teams | knockout
    Ballybeg | 1-08 | Kilmore | 0-09
    Ballybeg | 0-10 | Glenroe | 1-09
    """

  stdout = """
    2008 Junior
    3 teams, with a second chance for those beaten in round 1

    Round 1
      [1] Ballybeg 1-08 beat Kilmore 0-09
    Semi-final
      [2] Glenroe 1-09 beat Ballybeg 0-10
    Final
      [3] Glenroe 2-07 beat Kilmore 0-11

    Champions: Glenroe

    2009 Junior
    3 teams, with a second chance for those beaten in round 1

    Round 1
      [1] Ballybeg 1-08 beat Kilmore 0-09
    Semi-final
      [2] Ballybeg 0-12 drew with Glenroe 1-09
          Replay: Glenroe 1-10 beat Ballybeg 0-08
    Final
      [3] Glenroe 2-07 beat Kilmore 0-11

    Champions: Glenroe
    FLAG line 8: Glenroe starts after round 1, but has no bye
    FLAG line 10: Glenroe has already played, at line 8, so its bye is left out

    2010 Junior
    3 teams, knockout

    Semi-final
      [1] Ballybeg 1-08 beat Kilmore 0-09
    Final
      [2] Glenroe 1-09 beat Ballybeg 0-10

    Champions: Glenroe

    """

  expect_listing(archive, stdout, exit_code: 1)
}

test "a late bye adds its own flag, and changes nothing else in the report" (
  format: Format,
  slip: Slip?,
  seed: u32,
  as_list: Bool,
) {
  var board = hold_championship(format, seed)
  var season = if slip is some(made) { board.miscopied(made) } else { copy board.season }
  if season.matches.is_empty() {
    // The slip took away the only match, so no bye can be late.
    season.byes.push(Bye { line: 1, team: "T0" })
    tidied = tidy(season)
    expect tidied.byes == season.byes and tidied.late_byes.is_empty()
    return
  }

  for edit game in season.matches { game.line *= 2 }  // This leaves a free line below each match.
  before = season_report(season, as_list)

  at = board.rng.below(season.matches.size)
  played = season.matches[board.rng.below(at + 1)]
  team = played.team(Side.all[board.rng.below(2)]).upper_ascii()
  line = season.matches[at].line + 1
  first = season.matches.first_where(
    game => Side.all.any(side => game.team(side).upper_ascii() == team)
  ) else panic("the team has played")

  spelling = tidy(season).teams().filter(name => name.upper_ascii() == team)[0]
  flag = "FLAG line {line}: {spelling} has already played, at line {first.line}, "
    + "so its bye is left out\n"

  season.byes.push(Bye { line, team: mistyped(team, edit board.rng) })
  after = season_report(season, as_list)
  expect after.has_flags and after.text.count(flag) == 1
  expect after.text.replace(flag, "") == before.text
}

test "a back-door championship never passes with a tie of round 1 left out" (
  format: Format,
  seed: u32,
) {
  board = hold_championship(Format { ..format, back_door: max(format.back_door, 1) }, seed)
  for fixture in board.fixtures.filter(each => each.main_round == 1) {
    matches = board.season.matches.filter(game => not fixture.lines.has(game.line))

    // If the two teams' next tie is with each other, it stands in for the one that's missing.
    pair = [fixture.winner, fixture.loser]
    next = matches.first_where(game => pair.has(game.home) or pair.has(game.away))
    if next is some(game) and pair.has(game.home) and pair.has(game.away) { continue }

    expect not find_flags(draw_of(RawSeason { ..board.season, matches })).is_empty()
  }
}
