import ./draw { Section }
import ./helpers { season_of }

fn picture(words: Str, section: Section, back_door: results.Number = 0) -> Text {
  rebuilt = Draw.rebuild(season_of(words, back_door))
  draw_bracket(rebuilt, rounds.arrange(rebuilt, section, has_champion: false)).join("\n")
}

test "a draw and its replay share a place, with each score beside its own team" {
  expect picture("A=B C/D B>A C<B", :main) == """
    Round 1          Round 2
    A 1-00, 0-02 ─┐
              [1] ├─ B 0-04 ─┐
    B 0-03, 1-00 ─┘          │
                         [3] ├─ B
    C w/o ────────┐          │
              [2] ├─ C 1-00 ─┘
    D scr ────────┘
    """
}

const back_door_season = "A>B C>D B>D C<B A<B"

test "a line crosses a round that a team sits out, and a returning team says where it came from" {
  expect picture(back_door_season, :main, back_door: 1) == """
    Round 1    Round 2            Round 3
    A 1-00 ─┐
        [1] ├──────────────────── A 1-00 ─┐
    B 0-02 ─┘                             │
                                      [5] ├─ B
    C 1-00 ─┐                             │
        [2] ├─ C         1-00 ─┐          │
    D 0-02 ─┘                  │          │
                           [4] ├─ B 0-04 ─┘
               B (won 3) 0-04 ─┘
    """
}

test "the second-chance bracket says where each team lost" {
  expect picture(back_door_season, :second_chance, back_door: 1) == """
    Second-chance round 1
    B (lost 1) 1-00 ─────┐
                     [3] ├─ B
    D (lost 2) 0-02 ─────┘
    """
}

test "ties that don't join up are drawn apart" {
  expect picture("A=B A>C", :main) == """
    Round 1    Round 2
    A 1-00 ─┐
        [1] ├─ (not settled)
    B 0-03 ─┘

               A (drew 1) 1-00 ─┐
                            [2] ├─ A
               C          0-02 ─┘
    """
}
