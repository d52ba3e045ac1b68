import ./draw { Section }
import ./tests/support/helpers { Ending, draw_of, season_of }
import ./tests/support/jumbled { OneOfSix, jumbled_season }

fn picture(words: Str, section: Section, back_door: results.Number = 0) -> Text {
  rebuilt = draw_of(season_of(words, back_door))
  paint_bracket(rebuilt, rounds.arrange(rebuilt, section, has_champion: false)).join("\n")
}

test "a draw and its replay share a place, with each score beside its own team" {
  expect picture("A=B C/D B>A C<B", :main) == """
    Round 1          Round 2
    A 1-00, 0-02 ─┐
              [1] ├─ B 0-04 ─┐
    B 0-03, 1-00 ─┘          │
                         [3] ├─ B
    C w/o ────────┐          │
              [2] ├─ C 1-00 ─┘
    D scr ────────┘
    """
}

const back_door_season = "A>B C>D B>D C<B A<B"

test "a line crosses a round that a team sits out, and a returning team says where it came from" {
  expect picture(back_door_season, :main, back_door: 1) == """
    Round 1    Round 2            Round 3
    A 1-00 ─┐
        [1] ├──────────────────── A 1-00 ─┐
    B 0-02 ─┘                             │
                                      [5] ├─ B
    C 1-00 ─┐                             │
        [2] ├─ C         1-00 ─┐          │
    D 0-02 ─┘                  │          │
                           [4] ├─ B 0-04 ─┘
               B (won 3) 0-04 ─┘
    """
}

test "the second-chance bracket says where each team lost" {
  expect picture(back_door_season, :second_chance, back_door: 1) == """
    Second-chance round 1
    B (lost 1) 1-00 ─────┐
                     [3] ├─ B
    D (lost 2) 0-02 ─────┘
    """
}

test "ties that don't join up are drawn apart" {
  expect picture("A=B A>C", :main) == """
    Round 1    Round 2
    A 1-00 ─┐
        [1] ├─ (not settled)
    B 0-03 ─┘

               A (drew 1) 1-00 ─┐
                            [2] ├─ A
               C          0-02 ─┘
    """
}

// A row's text in some columns, without the lines that are painted there.
fn words_in(row: [Char]) -> Text {
  text = row.map(each => "{each}").join("")
  text.replace("─", " ").words().list().join(" ")
}

// Follows a tie's upright line up or down, to the row of its corner.
fn corner_row(grid: [List<Char>], start: Int, column: Int, step: Int) -> Int {
  var row = start + step
  while grid[row][column] == '│' { row += step }
  expect grid[row][column] == if step < 0 { '┐' } else { '┘' }
  row
}

test "each tie's lines join its teams and their scores to its winner, below its round's name" (
  games: List<(OneOfSix, Ending, OneOfSix)>,
  has_back_door: Bool,
) {
  played = games.filter(game => game.0 != game.2)
  rebuilt = draw_of(jumbled_season(played, back_door: if has_back_door { 2 } else { 0 }))
  for section in Section.all {
    arranged = rounds.arrange(rebuilt, section, has_champion: false)
    lines = paint_bracket(rebuilt, arranged)
    grid = lines.map(line => line.char_list())
    expect lines.sum(line => line.count("├"))
      == rebuilt.places.count(place => place.section == section)
    for round in arranged {
      left = "{lines[0]} ".find_bytes("{round.name} ") else panic("a round has no heading")
      for index in round.places {
        tie = rebuilt.places[index].tie
        middle =
          lines.find_where(line => line.contains("[{index + 1}] ├")) else panic("a tie is missing")
        column = grid[middle].find('├') else panic("a tie has no line")
        expect words_in(grid[middle][column + 1..]).starts_with(tie.winner() else "(not settled)")

        labels =
          [-1, 1].map(step => words_in(grid[corner_row(grid, middle, column, step)][left..column]))
        for team in [tie.matches[0].home, tie.matches[0].away] {
          label = labels.first_where(each => each.starts_with(team)) else panic("a team is missing")
          own_scores = tie.matches.map(game => {
            ending = played[game.line - 1].1
            if game.home == team { ending.home } else { ending.away }
          })

          has_note = label.starts_with("{team} (")
          expect (if has_note { label.cut(')').1 else "" } else { label[team.size..] })
            == " {own_scores.join(", ")}"
        }
      }
    }
  }
}
