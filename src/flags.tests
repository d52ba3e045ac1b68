import ./results { RawSeason }
import ./tests/support/helpers { byes_for, draw_of, grouped_season, season_of }

fn flags_of(season: RawSeason) -> List<Text> {
  find_flags(draw_of(season)).map(flag => "{flag.line}: {flag.misfit.message()}")
}

test "a season that fits has no flags" {
  expect flags_of(season_of("A=B C/D B=A A>B C>E A<C")).is_empty()
  expect flags_of(season_of("A>B C>D B>D B>C B>A", back_door: 1)).is_empty()
}

test "an unbeaten finalist has a second chance if the back door is still open" {
  expect flags_of(season_of("A>B C>D A>C B>D C>B C>A C<A", back_door: 3)).is_empty()
  expect flags_of(season_of("A>B C>D A>C B>D C>B C>A A<C", back_door: 2))
    == ["7: A plays on after its last permitted defeat, at line 6"]
}

test "a team that's out can't be champion" {
  expect flags_of(season_of("A>B A>C B>A", back_door: 0)) == [
    "0: there's no champion, since no team is left in",
    "3: B plays on after its last permitted defeat, at line 1",
    "3: this would be round 3, but the structure allows only 2",
  ]
}

test "a missing replay" {
  expect flags_of(season_of("A=B C>D A>C")) == [
    "0: there's no champion, since these are still in: A, B",
    "1: the draw between A and B is never replayed",
    "3: A plays another team before replaying its draw at line 1",
  ]
}

test "a replay that comes too late" {
  expect flags_of(season_of("A=B C>D A<C A>B")) == [
    "3: A plays another team before replaying its draw at line 1",
    "4: A plays on after its last permitted defeat, at line 3",
  ]
}

test "a knockout that's stated to have a back door" {
  expect flags_of(season_of("A>B C>D A>C", back_door: 1)) == [
    "0: there's no champion, since these are still in: A, B, D",
    "1: B has a second chance, but never plays again",
    "2: D has a second chance, but never plays again",
  ]
}

test "one team that takes on each of the others in turn" {
  expect flags_of(season_of("A>B A>C A>D"))
    == ["3: this would be round 3, but the structure allows only 2"]
}

test "too few or too many teams" {
  stated = each(3, 5)
  expect flags_of(RawSeason { ..season_of("A>B C>D A>C"), team_count: stated })
    == ["0: the season states {stated} teams, but names 4"]
}

test "a team with a bye that never plays" {
  expect flags_of(RawSeason { ..season_of("A>B"), team_count: 3, byes: byes_for(["C"]) })
    == ["0: there's no champion, since these are still in: C, A"]
}

test "a back door that's stated to stay open longer than it did" {
  expect flags_of(season_of("A>B C>D B>D B>C B>A", back_door: 2))
    == ["0: the season gives a second chance in round 2, but the draw skips that round"]
}

test "byes that leave no tie in round 1" {
  expect flags_of(RawSeason {
    ..season_of("A>B C>D A>C", back_door: 1),
    byes: byes_for(["A", "C"]),
  })
    == [
      "0: the season gives a second chance in round 1, but the draw skips that round",
      "1: B starts after round 1, but has no bye",
      "2: D starts after round 1, but has no bye",
    ]
}

fn group_flags_of(groups: Str, words: Str) -> List<Text> { flags_of(grouped_season(groups, words)) }

test "a group match is neither a defeat, nor a draw to replay, nor in a replay's way" {
  expect group_flags_of("2AB 2CD", "A<B A=C C=D A>C B>D A>B").is_empty()
}

test "a team that's beaten in the knockout plays on at a later group match" {
  expect group_flags_of("2AB 2CD", "C>D A<C B<D B<A D<C") == [
    "4: B plays on after its last permitted defeat, at line 3",
    "4: A plays on after its last permitted defeat, at line 2",
  ]
}

test "a team that its group put out is flagged at each knockout match, and its wins count" {
  expect group_flags_of("1AB 1CD", "B=D A>B C>D B>D D>D B>A D<C") == [
    "1: B didn't qualify from Group 1",
    "1: D didn't qualify from Group 2",
    "4: B didn't qualify from Group 1",
    "4: D didn't qualify from Group 2",
    "5: D is listed against itself, so the match is left out",
    "6: B didn't qualify from Group 1",
    "7: D plays on after its last permitted defeat, at line 4",
    "7: D didn't qualify from Group 2",
  ]
}

test "a group of two that never meet" {
  expect group_flags_of("1AB", "") == [
    "0: there's no champion, since these are still in: A, B",
    "0: Group 1 has 0 of its 1 match, and A never plays B",
  ]
}

test "play-offs for a shared position count toward the limit on rounds" {
  season = grouped_season("2ABCD", "A>B A>C A>D B>C C>D D>B C<B B>D B<A")
  expect flags_of(season) == ["9: this would be round 3, but the structure allows only 2"]
}
