// A team is followed through every spelling of its name.
import server/scenarios
import /src/main { expect_listing }
import /src/report { season_report }
import ./support/board { Format, hold_championship }
import ./support/typing { mistyped }

test "a beaten team can't play on by dropping an accent" with scenarios {
  archive = """
    SEASON | 1961 Senior | 5 teams | knockout
    Ballybeg | 1-08 | Cill Mhór | 0-09
    Glenroe | 2-06 | Ardmore | 0-07
    Ballybeg | 2-05 | Glenroe | 0-10
    Cill Mhor | 1-10 | Ballybeg | 0-08
    """

  stdout = """
    1961 Senior
    5 teams, knockout

    Round 1
      [1] Ballybeg 1-08 beat Cill Mhór 0-09
      [2] Glenroe 2-06 beat Ardmore 0-07
    Round 2
      [3] Ballybeg 2-05 beat Glenroe 0-10
    Round 3
      [4] Cill Mhór 1-10 beat Ballybeg 0-08

    FLAG line 1: the season states 5 teams, but names 4
    FLAG line 1: there's no champion, since no team is left in
    FLAG line 5: Cill Mhór plays on after its last permitted defeat, at line 2

    """

  expect_listing(archive, stdout, exit_code: 1)
}

test "a beaten team can't play on under a dotless i" with scenarios {
  archive = """
    SEASON | 1973 Senior | 4 teams | knockout
    Ballybeg | 1-10 | Naomh Bríd | 0-07
    Naomh Br\u{131}\u{301}d | 2-08 | Glenroe | 0-09
    Naomh Br\u{131}d | 0-12 | Ballybeg | 1-08
    """

  stdout = """
    1973 Senior
    4 teams, knockout

    Round 2
      [1] Ballybeg 1-10 beat Naomh Bríd 0-07
      [2] Naomh Bríd 2-08 beat Glenroe 0-09
    Round 3
      [3] Naomh Bríd 0-12 beat Ballybeg 1-08

    FLAG line 1: the season states 4 teams, but names 3
    FLAG line 1: there's no champion, since no team is left in
    FLAG line 3: Naomh Bríd plays on after its last permitted defeat, at line 2
    FLAG line 4: Naomh Bríd plays on after its last permitted defeat, at line 2
    FLAG line 4: this would be round 3, but the structure allows only 2

    """

  expect_listing(archive, stdout, exit_code: 1)
}

test "a team is followed however its name is spaced or punctuated" with scenarios {
  archive = """
    SEASON | 1962 Junior | 5 teams | knockout
    St. Mary's | 1-07 | Glenroe-Ardmore | 0-10
    Glenroe Ardmore | 0-08 | St Marys | 2-04
    Kilmore | 1-09 | Kilmore B | 0-05
    Áth Buí | 0-11 | ST.MARY’S | 1-06
    Kilmore | 0-12 | AthBui | 3-04
    """

  stdout = """
    1962 Junior
    5 teams, knockout

    Quarter-final
      [1] St. Mary's 1-07 drew with Glenroe-Ardmore 0-10
          Replay: St. Mary's 2-04 beat Glenroe-Ardmore 0-08
    Semi-finals
      [2] Kilmore 1-09 beat Kilmore B 0-05
      [3] Áth Buí 0-11 beat St. Mary's 1-06
    Final
      [4] Áth Buí 3-04 beat Kilmore 0-12

    Champions: Áth Buí

    """

  expect_listing(archive, stdout, exit_code: 0)
}

test "once a team is named, no slip in typing it changes the report" (format: Format, seed: u32) {
  var board = hold_championship(format, seed)
  for season in [copy board.season, board.miscopied(:reversed)] {
    var retyped = copy season, named = Set.of(season.byes.map(bye => bye.team))
    for edit game in retyped.matches {
      if not named.add(game.home) { game.home = mistyped(game.home, edit board.rng) }
      if not named.add(game.away) { game.away = mistyped(game.away, edit board.rng) }
    }

    expect season_report(retyped, as_list: true) == season_report(season, as_list: true)
  }
}
