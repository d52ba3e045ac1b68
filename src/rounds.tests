import ./tests/support/helpers { draw_of, season_of }

fn outline(words: Str, back_door: results.Number = 0, has_champion: Bool = true) -> Text {
  draw = draw_of(season_of(words, back_door))
  all_rounds = Section.all.flat_map(section => arrange(draw, section, has_champion))
  all_rounds.map(round => "{round.name} {round.places}").join(" ")
}

expect outline("") == ""

test "rounds are named back from the final" {
  expect outline("A>I A>B C>D E>F G>H A>C E>G A>E")
    == "Round 1 [0] Quarter-finals [1, 2, 3, 4] Semi-finals [5, 6] Final [7]"
}

test "teams whose byes aren't listed still meet in the right round" {
  expect outline("C>D A>B A>E A>C") == "Quarter-final [1] Semi-finals [0, 2] Final [3]"
}

test "the last match of an unfinished season isn't called the final" {
  expect outline("A>B C>D E>F G>H A>C", has_champion: false) == "Round 1 [0, 1, 2, 3] Round 2 [4]"
}

test "a first-round winner can wait while the back door catches up" {
  expect outline("A>B C>D B>D B>C B>A", back_door: 1)
    == "Round 1 [0, 1] Semi-final [3] Final [4] Second-chance round 1 [2]"
}
