import ./season { tidy }
import ./tests/support/helpers { grouped_season }

fn fates_after(groups: Str, words: Str) -> List<Fate> {
  season = tidy(grouped_season(groups, words))
  group_table(season, season.groups[0]).map(entry => entry.fate)
}

test "every team within the top qualifies, even if it shares the last position" {
  expect fates_after("2ABC", "A<B A<C B>C") == [:put_out, :qualified, :qualified]
  expect fates_after("1ABC", "A=B A>C B>C") == [:qualified, :qualified, :put_out]
}

test "a group with a match missing decides nothing until the knockout has a tie" {
  expect fates_after("1ABC", each("A>B A>C", "A>B A>C A>A")) == [:undecided, :undecided, :undecided]
  expect fates_after("1ABC", each("A>B A>C D=E", "A>B A>C A<B")) == [:qualified, :put_out, :put_out]
}

test "the missing match that's named is the first in the order of the group's line" {
  group = tidy(grouped_season("1DCBA", "A>D C>D D>B B>C")).groups[0]
  expect first_missing_match(group) == ("C", "A")
}
