import ./helpers { season_of }

fn rounds_of(season: Season) -> Text {
  Draw.rebuild(season).places.map(place => "{place.round}").join(" ")
}

expect rounds_of(season_of("")) == ""

test "winners are followed even if one half of the draw runs ahead of the other" {
  expect rounds_of(season_of("A>B C>D A>C E>F G<H E/H A>E")) == "1 1 2 1 1 2 3"
}

test "a replay isn't another round" {
  expect rounds_of(season_of("A=B C>D B>A B=C B<C")) == "1 1 2"
}

test "two teams with byes meet in round 2" {
  expect rounds_of(Season { ..season_of("A>B C>D A>E A>C"), byes: ["C", "D", "E"] }) == "1 2 2 3"
}
