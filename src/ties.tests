import ./tests/support/helpers { matches_of }

fn lines_by_tie(words: Str) -> Text {
  "{join_replays(matches_of(words)).ties.map(tie => tie.matches.map(game => game.line))}"
}

expect lines_by_tie("") == "[]"

test "a replay joins its draw, whoever is at home and whatever comes between" {
  expect lines_by_tie("A=B C=D B>A C<D") == "[[1, 3], [2, 4]]"
  expect lines_by_tie("A=B A>C A>B") == "[[1, 3], [2]]"
}

test "a second replay, or a walkover, can settle a draw" {
  expect lines_by_tie("A=B B=A A>B") == "[[1, 2, 3]]"
  expect join_replays(matches_of("A=B B/A")).ties[0].winner() == "B"
}

test "teams that meet again after a result start a new tie" {
  expect lines_by_tie("A=B A>B A=B B>A") == "[[1, 2], [3, 4]]"
}

test "a shoot-out ends a tie, in its first match or in a replay" {
  expect lines_by_tie("A+B A>B") == "[[1], [2]]"
  expect lines_by_tie("A=B B-A A>B") == "[[1, 2], [3]]"
  expect join_replays(matches_of("A=B B-A")).ties[0].winner() == "A"
}
