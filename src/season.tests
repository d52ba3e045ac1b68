import ./results { Bye }
import ./tests/support/helpers { byes_for, grouped_season, season_of }

test "only a team's match against itself is set aside" {
  tidied = tidy(season_of("A>B a=A c<a"))
  expect tidied.matches.map(game => "{game.line}{game.home}{game.away}") == ["1AB", "3cA"]
  expect tidied.self_matches.map(game => game.line) == [2]
}

test "a group's teams are the season's, and come first, as its line spells them" {
  tidied = tidy(RawSeason { ..grouped_season("1bC", "A>B c>B"), byes: byes_for(["D", "c"]) })
  expect tidied.teams() == ["b", "C", "D", "A"]
  expect tidied.groups[0].matches.map(game => "{game.home}{game.away}") == ["Cb"]
}

test "a group match doesn't make a bye late, but a knockout match does" {
  byes = ["A", "B"].map(team => Bye { line: 3, team })
  tidied = tidy(RawSeason { ..grouped_season("1AB", "A>B B>C"), byes })
  expect tidied.byes == [byes[0]]
  expect tidied.late_byes == [LateBye { line: 3, team: "B", played_line: 2 }]
}
