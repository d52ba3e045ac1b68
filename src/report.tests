import ./results { Bye, Score, ShootOut }
import ./tests/support/helpers { grouped_season, season_of }
import ./tests/support/model { verdict_in }

test "too many rounds for a bracket are listed" {
  expect season_report(season_of("A>B ".repeat(12)), as_list: false).text.contains("[12] ├─ A")
  expect season_report(season_of("A>B ".repeat(13)), as_list: false).text
    .contains("[13] A 1-00 beat B 0-02")
}

test "a name can't send an escape to the terminal" {
  expect not season_report(season_of("\x1b>B"), as_list: each(false, true)).text.contains("\x1b")
}

test "a bracket stays in line when a name's control character is replaced" {
  shown = season_report(season_of("A>B C>D A>C"), as_list: false).text.replace("A", "\u{fffd}")
  expect season_report(season_of("\x1b>B C>D \x1b>C"), as_list: false).text == shown
}

test "a team that's only listed against itself is still one of the season's teams" {
  expect verdict_in(season_report(season_of("A>B C>C"), as_list: false).text) == [
    "FLAG line 0: there's no champion, since these are still in: A, C",
    "FLAG line 2: C is listed against itself, so the match is left out",
  ]
}

test "a bye is late below a match against itself, and is flagged as its team was first spelled" {
  byes: List<Bye> = [Bye { line: 0, team: "c" }, Bye { line: 4, team: "Ç" }]
  season = RawSeason { ..season_of("C>C A>B C>A"), byes }
  expect verdict_in(season_report(season, as_list: false).text) == [
    "Champions: c",
    "FLAG line 1: c is listed against itself, so the match is left out",
    "FLAG line 4: c has already played, at line 1, so its bye is left out",
  ]
}

test "groups go above the knockout, and only its ties are numbered" {
  text = season_report(grouped_season("2AB", "A=B B>A"), as_list: each(false, true)).text
  expect text.starts_with(
    "Senior\n2 teams, 1 group, then knockout\n\nGroup 1, top 2\n  A 1-00 drew with B 0-03\n"
  )

  expect text.count("[") == 1 and text.contains("[1]") and text.ends_with("\n\nChampions: B\n")
}

test "a table stays in line when a name is wide, or has a control character" {
  var season = grouped_season("1AB", "")
  season.groups[0].teams = ["東京都", "A\x1b"]
  expect season_report(season, as_list: false).text.lines()[4..7] == [
    "  Pos  Team    P  W  D  L  For  Against  Pts",
    "    1  東京都  0  0  0  0    0        0    0",
    "    1  A\u{fffd}      0  0  0  0    0        0    0",
  ]
}

test "a group match's penalties are printed, but not counted" {
  text = season_report(grouped_season("2AB", "A-B"), as_list: each(false, true)).text
  expect text.lines()[4..8] == [
    "  A 1-00 (0) drew with B 0-03 (3)",
    "  Pos  Team  P  W  D  L  For  Against  Pts",
    "    1  A     1  0  1  0    3        3    1  Q",
    "    1  B     1  0  1  0    3        3    1  Q",
  ]
}

test "after scores that aren't level, the higher total wins, in a group and in the knockout" {
  var season = grouped_season("2AB", "A>B A>B")
  for edit game in season.matches { game.shoot_out = ShootOut { home: 3, away: 4 } }
  text = season_report(season, as_list: true).text
  expect text.count(" A 1-00 (3) beat B 0-02 (4)\n") == 2
  expect verdict_in(text) == [
    "Champions: A",
    "FLAG line 1: the scores aren't level, so the penalties don't count",
    "FLAG line 2: the scores aren't level, so the penalties don't count",
    "FLAG line 2: this repeats the result at line 1",
  ]

  for edit game in season.matches { game.shoot_out = ShootOut { home: 4, away: 3 } }
  expect season_report(season, as_list: true).text.lines().filter(line => line.contains(" beat "))
    == ["  A 1-00 (4) beat B 0-02 (3)", "  [1] A 1-00 (4) beat B 0-02 (3)"]
}

type Few = Int where 0 <= it <= 3

test "a match is listed as won on penalties exactly when it would be drawn without them" (
  scores: [Few; 4],
  shoot_out: ShootOut,
) {
  home = Score { goals: scores[0], points: scores[1] }
  away = Score { goals: scores[2], points: scores[3] }
  var season = season_of("A>B")
  season.matches[0].outcome = :played(home, away)
  is_level = season_report(season, as_list: true).text.contains(" drew with ")

  season.matches[0].shoot_out = shoot_out
  expect season_report(season, as_list: true).text.contains(" on penalties") == is_level
}
