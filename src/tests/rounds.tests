// Each tie is put back in its round, with or without a back door.
import server/scenarios
import /src/champions { find_champion }
import /src/defeats { Defeats }
import /src/draw { Draw }
import /src/flags { Flag, find_flags }
import /src/main { expect_brackets, expect_listing }
import /src/report { season_report }
import /src/results { RawSeason }
import /src/rounds { arrange }
import ./support/board { BackDoor, Board, Byes, Format, TeamCount, hold_championship }
import ./support/helpers { draw_of }
import ./support/jumbled { InPlay, OneOfFive, jumbled_season }

test "a team that's beaten in round 2 joins the second chances in their round 2" with scenarios {
  archive = """
    SEASON | 2011 Senior | 4 teams | back door 2
    Ballybeg | 1-08 | Kilmore | 0-09
    Glenroe | 2-06 | Ardmore | 0-07
    Kilmore | 0-12 | Ardmore | 1-07
    Ballybeg | 0-14 | Glenroe | 1-09
    Glenroe | 0-10 | Kilmore | 1-08
    Ballybeg | 1-10 | Kilmore | 2-09
    """

  stdout = """
    2011 Senior
    4 teams, with a second chance for those beaten in rounds 1 to 2

    Round 1           Round 2           Final
    Ballybeg 1-08 ─┐
               [1] ├─ Ballybeg 0-14 ─┐
    Kilmore  0-09 ─┘                 │
                                 [4] ├─ Ballybeg        1-10 ─┐
    Glenroe  2-06 ─┐                 │                        │
               [2] ├─ Glenroe  1-09 ─┘                        │
    Ardmore  0-07 ─┘                                          │
                                                          [6] ├─ Kilmore
                                        Kilmore (won 5) 2-09 ─┘

    Second-chance round 1     Second-chance round 2
                              Glenroe (lost 4) 0-10 ─┐
                                                 [5] ├─ Kilmore
    Kilmore (lost 1) 0-12 ─┐                         │
                       [3] ├─ Kilmore          1-08 ─┘
    Ardmore (lost 2) 1-07 ─┘

    Champions: Kilmore

    """

  expect_brackets(archive, stdout, exit_code: 0)
}

test "a back door that stays open too long is flagged, and so is a second chance that's never used"
    with scenarios {
  archive = """
    SEASON | 2012 Senior | 4 teams | back door 2
    Ballybeg | 1-08 | Kilmore | 0-09
    Glenroe | 2-06 | Ardmore | 0-07
    Kilmore | 0-12 | Ardmore | 1-07
    Kilmore | 1-11 | Glenroe | 0-10
    Kilmore | 0-15 | Ballybeg | 1-09
    SEASON | 2013 Junior | 2 teams | back door 1
    Ballybeg | 1-08 | Kilmore | 0-09
    """

  stdout = """
    2012 Senior
    4 teams, with a second chance for those beaten in rounds 1 to 2

    Round 1
      [1] Ballybeg 1-08 beat Kilmore 0-09
      [2] Glenroe 2-06 beat Ardmore 0-07
    Semi-final
      [4] Kilmore 1-11 beat Glenroe 0-10
    Final
      [5] Kilmore 0-15 beat Ballybeg 1-09

    Second-chance round 1
      [3] Kilmore 0-12 beat Ardmore 1-07

    Champions: Kilmore
    FLAG line 1: the season gives a second chance in round 2, but the draw skips that round

    2013 Junior
    2 teams, with a second chance for those beaten in round 1

    Round 1
      [1] Ballybeg 1-08 beat Kilmore 0-09

    FLAG line 7: there's no champion, since these are still in: Ballybeg, Kilmore
    FLAG line 8: Kilmore has a second chance, but never plays again

    """

  expect_listing(archive, stdout, exit_code: 1)
}

fn expect_same_ties_and_champions(board: Board, rebuilt: Draw) {
  expect rebuilt.places.size == board.fixtures.size
  for index, place in rebuilt.places {
    expect place.tie.matches.map(game => game.line) == board.fixtures[index].lines
    expect place.tie.winner() == board.fixtures[index].winner
  }

  expect find_champion(rebuilt, Defeats.follow(rebuilt)) == board.main[0]
}

// More byes than fill the bracket can take a round too many. Nothing else is ever flagged.
fn expect_only_extra_rounds_flagged(board: Board, rebuilt: Draw) {
  most = board.format.back_door + board.format.knockout_rounds()
  extra = rebuilt.places.filter(place => place.section == :main and place.round > most)
  expect board.format.byes == :any_number or extra.is_empty()
  expect find_flags(rebuilt) == extra.map(place => Flag {
    line: place.tie.matches[0].line,
    misfit: :extra_round(most + 1, most),
  })
}

test "a sound championship is rebuilt as it was held, whoever had byes" (
  team_count: TeamCount,
  back_door: BackDoor,
  seed: u32,
) {
  for byes in Byes.all {
    board = hold_championship(Format { team_count, back_door, byes }, seed)
    rebuilt = draw_of(board.season)
    expect_same_ties_and_champions(board, rebuilt)
    expect_only_extra_rounds_flagged(board, rebuilt)
    for index, place in rebuilt.places {
      expect board.fixtures[index].main_round
        == if place.section == :main { some(place.round) } else { none }
    }
  }
}

// Two survivors who meet are shown in a second-chance round, so a tie that follows theirs may be
// shown in too early a round. That mustn't change who has a second chance.
test "an open draw gives the same second chances and champions as were held" (
  team_count: TeamCount,
  back_door: BackDoor,
  seed: u32,
) {
  for byes in Byes.all {
    board = hold_championship(Format { team_count, back_door, byes, is_open_draw: true }, seed)
    rebuilt = draw_of(board.season)
    expect_same_ties_and_champions(board, rebuilt)
    expect_only_extra_rounds_flagged(board, rebuilt)
    var hidden_rounds = Set<Int>()
    for index, place in rebuilt.places {
      fixture = board.fixtures[index]
      expect (place.section == :second_chance) == fixture.is_between_survivors
      held = fixture.main_round else continue
      expect place.gives_second_chance(rebuilt.season) == (held <= back_door)
      if fixture.is_between_survivors {
        hidden_rounds.add(held)
      } else {
        expect held - hidden_rounds.count(round => round < held) <= place.round <= held
      }
    }
  }
}

test "a full knockout bracket is printed in the rounds that were held, with or without its byes" (
  team_count: TeamCount,
  seed: u32,
) {
  board = hold_championship(Format { team_count, back_door: 0, byes: :fill_bracket }, seed)
  unlisted = RawSeason { ..board.season, byes: [] }
  arranged = arrange(draw_of(unlisted), :main, has_champion: true)
  expect arranged.sum(round => round.places.size) == board.fixtures.size
  for at, round in arranged {
    expect round.places.all(index => board.fixtures[index].main_round == at + 1)
  }

  expect season_report(unlisted, as_list: false) == season_report(board.season, as_list: false)
}

fn flags_for_playing_on(rebuilt: Draw) -> List<Flag> {
  find_flags(rebuilt).filter(flag => flag.misfit is :played_on(_, _))
}

test "no result changes the round of an earlier tie, or who had played on before it" (
  games: List<(OneOfFive, InPlay, OneOfFive)>,
  back_door: BackDoor,
) {
  season = RawSeason { ..jumbled_season(games, back_door), team_count: 5 }
  whole = draw_of(season)
  played_on = flags_for_playing_on(whole)
  for at, game in season.matches {
    so_far = draw_of(RawSeason { ..season, matches: season.matches[..at + 1] })
    for index, place in so_far.places {
      expect (place.section, place.round)
        == (whole.places[index].section, whole.places[index].round)
    }

    expect flags_for_playing_on(so_far) == played_on.filter(flag => flag.line <= game.line)
  }
}

test "a championship passes only under a back door that gives the second chances that were held" (
  format: Format,
  seed: u32,
) {
  board = hold_championship(format, seed)
  var first_defeats = Map<Text, Int>()
  for fixture in board.fixtures {
    round = fixture.main_round else continue
    _ = first_defeats.get_or_insert(fixture.loser, round)
  }

  for stated in 0..=7 {
    is_misstated = first_defeats.any((_, round) => (round <= stated) != (round <= format.back_door))
    rebuilt = draw_of(RawSeason { ..board.season, back_door: stated })
    if is_misstated { expect not find_flags(rebuilt).is_empty() }
  }
}
