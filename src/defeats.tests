import ./flags { find_flags }
import ./results { RawSeason }
import ./tests/support/helpers { byes_for, draw_of, season_of }

// "B3/1" means that B plays at line 3 after going out at line 1.
fn who_plays_on(words: Str, back_door: results.Number = 0) -> Text {
  find_flags(draw_of(season_of(words, back_door)))
    .filter_map(flag => {
      :played_on(team, out_line) = flag.misfit else return none
      "{team}{flag.line}/{out_line}"
    })
    .join(" ")
}

test "one defeat ends a knockout, and winning again doesn't undo it" {
  expect who_plays_on("A>B C>D A>C") == ""
  expect who_plays_on("A>B B>C B<A B>D") == "B2/1 B3/1 B4/1"
  expect who_plays_on("A>B C>D B>D") == "B3/1 D3/2"
}

test "giving a walkover is a defeat, and getting one is playing on" {
  expect who_plays_on("A/B B/C") == "B2/1"
}

test "a draw isn't a defeat, but losing its replay is" {
  expect who_plays_on("A=B A=B A>B B=C C>B") == "B4/3 B5/3"
}

test "losing on penalties is a defeat like any other" {
  expect who_plays_on("A+B B>C") == "B2/1"
  expect who_plays_on("A+B C-D B-C A>C B>A", back_door: 1) == "B5/3"
}

test "the back door forgives only a first defeat" {
  expect who_plays_on("A>B C>D B>D A>B", back_door: 5) == ""
  expect who_plays_on("A>B C>D B>D A>B B>D", back_door: 5) == "B5/4 D5/3"
}

test "the back door closes after its last round" {
  expect who_plays_on("A>B C>D A>C C>B", back_door: 1) == "C4/3"
  expect who_plays_on("A>B C>D A>C C>B", back_door: 2) == ""
}

test "a bye can carry a team past the back door" {
  season = RawSeason { ..season_of("A>B", back_door: 1), byes: byes_for(["A", "B"]) }
  expect Defeats.follow(draw_of(season)).standing("B") == :out(1)
}

test "losing a late replay doesn't take a second chance from a match that came before it" {
  expect who_plays_on("A=B C>D A<C A<B", back_door: 2) == ""
  expect who_plays_on("A=B C>D A>C A<B C>D", back_door: 2) == ""
}
