import ./helpers { season_of }

fn teams_among(take names: List<Text>) -> List<Text> {
  tidy(Season { ..season_of(""), byes: names }).season.teams()
}

test "case, spacing and the way that an accent or an apostrophe is typed make no difference" {
  expect teams_among(["Cill Mhór", "CILL  MHÓR", "Cill\u{a0}Mho\u{301}r"]) == ["Cill Mhór"]
  expect teams_among(["St Mary's", "St Mary’s"]) == ["St Mary's"]
}

test "any mark that's typed for an apostrophe is one" {
  mark = each("’", "‘", "ʼ", "´", "`", "‛", "′", "\u{2035}", "ʹ", "ʻ", "ʽ", "ꞌ", "＇")
  expect teams_among(["O'Loughlin's", "O{mark}Loughlin{mark}s"]) == ["O'Loughlin's"]
}

test "a club's second team is another team" {
  expect teams_among(["Kilmore", "Kilmore B"]).size == 2
}

test "only a team's match against itself is set aside" {
  tidied = tidy(season_of("A>B a=A c<a"))
  expect tidied.season.matches.map(game => "{game.line}{game.home}{game.away}") == ["1AB", "3cA"]
  expect tidied.self_matches.map(game => game.line) == [2]
}

test "a character that can't be seen doesn't make another team" {
  pasted = each("Kil\u{ad}more", "Kilmore\u{200b}", "\u{feff}Kilmore", "Kilmore \u{200e}")
  expect teams_among(["Kilmore", pasted]) == ["Kilmore"]
}
