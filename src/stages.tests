import ./tests/support/helpers { grouped_season }

// The lines of each group's matches, and then the knockout's.
fn lines_by_stage(groups: Str, words: Str) -> Text {
  stages = split_stages(grouped_season(groups, words))
  lists = stages.groups.map(group => group.matches) + [stages.knockout]
  lists.map(matches => "{matches.map(game => game.line)}").join(" ")
}

test "only the first meeting of two teams of a group is their group match, even if it's drawn" {
  expect lines_by_stage("1ABC", "A=B B>A A/C c>a b<C") == "[1, 3, 5] [2, 4]"
}

test "a group match may be listed below the knockout" {
  expect lines_by_stage("1AB 1CD", "A>C C>D B>A") == "[3] [2] [1]"
}

test "a match against itself, or against a team in no group, belongs to the knockout" {
  expect lines_by_stage("1AB", "A>a A>C C>D") == "[] [1, 2, 3]"
}
