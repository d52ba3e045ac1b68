import ./results { RawSeason }
import ./tests/support/helpers { byes_for, draw_of, season_of }

// A second-chance round has an "s" before its number.
fn rounds_of(season: RawSeason) -> Text {
  draw_of(season).places
    .map(place => if place.section == :main { "{place.round}" } else { "s{place.round}" })
    .join(" ")
}

expect rounds_of(season_of("")) == ""

test "winners are followed even if one half of the draw runs ahead of the other" {
  expect rounds_of(season_of("A>B C>D A>C E>F G<H E/H A>E")) == "1 1 2 1 1 2 3"
}

test "a replay isn't another round" {
  expect rounds_of(season_of("A=B C>D B>A B=C B<C")) == "1 1 2"
}

test "two teams with byes meet in round 2" {
  expect rounds_of(RawSeason { ..season_of("A>B C>D A>E A>C"), byes: byes_for(["C", "D", "E"]) })
    == "1 2 2 3"
}

test "losers are followed through the back door, and rejoin the main draw" {
  season = season_of("A>B C>D E>F G>H B>D F>H B>C F>E B>A F>G B>F", back_door: 1)
  expect rounds_of(season) == "1 1 1 1 s1 s1 2 2 3 3 4"
}

test "a later round's loser joins the second-chance rounds" {
  expect rounds_of(season_of("A>B C>D A>C B>D C>B C>A", back_door: 2)) == "1 1 2 s1 s2 3"
}

test "a knockout has no second-chance rounds, even if its losers meet" {
  expect rounds_of(season_of("A>B C>D B>D")) == "1 1 2"
}

test "a returning team meets one that had a bye in round 2 in round 3" {
  season = season_of("A>B C>D E>F A>C B>D C>F B>E", back_door: 2)
  expect rounds_of(season) == "1 1 1 2 s1 s1 3"
}

test "a team that loses a late replay goes through the back door then, and not before" {
  expect rounds_of(season_of("A=B C>D A>C A<B A>D", back_door: 2)) == "1 1 2 s1"
}
