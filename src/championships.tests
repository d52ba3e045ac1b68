// Rebuilds generated championships, and compares them with what was held.
import ./champions { find_champion, teams_left_in }
import ./defeats { Defeats }
import ./draw { Draw }
import ./flags { Flag, find_flags }
import ./report { season_report }
import ./results { Bye, Match, RawSeason, Score, ShootOut, Side }
import ./rounds { arrange }
import ./tests/support/board {
  BackDoor, Board, Byes, Format, Slip, TeamCount, hold_championship, score_for,
}
import ./tests/support/helpers { byes_for, draw_of }
import ./tests/support/jumbled { InPlay, OneOfFive, jumbled_season }
import ./tests/support/model { expected_verdict, verdict_in }

fn expect_same_ties_and_champions(board: Board, rebuilt: Draw) {
  expect rebuilt.places.size == board.fixtures.size
  for index, place in rebuilt.places {
    expect place.tie.matches.map(game => game.line) == board.fixtures[index].lines
    expect place.tie.winner() == board.fixtures[index].winner
  }

  expect find_champion(rebuilt, Defeats.follow(rebuilt)) == board.main[0]
}

// More byes than fill the bracket can take a round too many. Nothing else is ever flagged.
fn expect_only_extra_rounds_flagged(board: Board, rebuilt: Draw) {
  most = board.format.back_door + board.format.knockout_rounds()
  extra = rebuilt.places.filter(place => place.section == :main and place.round > most)
  expect board.format.byes == :any_number or extra.is_empty()
  expect find_flags(rebuilt) == extra.map(place => Flag {
    line: place.tie.matches[0].line,
    misfit: :extra_round(most + 1, most),
  })
}

test "a sound championship is rebuilt as it was held, whoever had byes" (
  team_count: TeamCount,
  back_door: BackDoor,
  seed: u32,
) {
  for byes in Byes.all {
    board = hold_championship(Format { team_count, back_door, byes }, seed)
    rebuilt = draw_of(board.season)
    expect_same_ties_and_champions(board, rebuilt)
    expect_only_extra_rounds_flagged(board, rebuilt)
    for index, place in rebuilt.places {
      expect board.fixtures[index].main_round
        == if place.section == :main { some(place.round) } else { none }
    }
  }
}

// Two survivors who meet are shown in a second-chance round, so a tie that follows theirs may be
// shown in too early a round. That mustn't change who has a second chance.
test "an open draw gives the same second chances and champions as were held" (
  team_count: TeamCount,
  back_door: BackDoor,
  seed: u32,
) {
  for byes in Byes.all {
    board = hold_championship(Format { team_count, back_door, byes, is_open_draw: true }, seed)
    rebuilt = draw_of(board.season)
    expect_same_ties_and_champions(board, rebuilt)
    expect_only_extra_rounds_flagged(board, rebuilt)
    var hidden_rounds = Set<Int>()
    for index, place in rebuilt.places {
      fixture = board.fixtures[index]
      expect (place.section == :second_chance) == fixture.is_between_survivors
      held = fixture.main_round else continue
      expect place.gives_second_chance(rebuilt.season) == (held <= back_door)
      if fixture.is_between_survivors {
        hidden_rounds.add(held)
      } else {
        expect held - hidden_rounds.count(round => round < held) <= place.round <= held
      }
    }
  }
}

test "a full knockout bracket is printed in the rounds that were held, with or without its byes" (
  team_count: TeamCount,
  seed: u32,
) {
  board = hold_championship(Format { team_count, back_door: 0, byes: :fill_bracket }, seed)
  unlisted = RawSeason { ..board.season, byes: [] }
  arranged = arrange(draw_of(unlisted), :main, has_champion: true)
  expect arranged.sum(round => round.places.size) == board.fixtures.size
  for at, round in arranged {
    expect round.places.all(index => board.fixtures[index].main_round == at + 1)
  }

  expect season_report(unlisted, as_list: false) == season_report(board.season, as_list: false)
}

test "any beaten team that challenges the champions is flagged" (format: Format, seed: u32) {
  board = hold_championship(format, seed)
  line = board.season.matches.size + 1
  for team in board.beaten {
    if team == board.main[0] { continue }
    challenge = Match { line, home: team, away: board.main[0], outcome: score_for(:home) }
    found =
      find_flags(draw_of(RawSeason { ..board.season, matches: board.season.matches + [challenge] }))

    expect found.any(
      flag => flag.line == line and flag.misfit is :played_on(named, _) and named == team
    )
  }
}

test "however jumbled the results, each score is printed once" (
  games: List<(OneOfFive, InPlay, OneOfFive)>,
  back_door: BackDoor,
  as_list: Bool,
) {
  season = RawSeason { ..jumbled_season(games, back_door), team_count: 5 }
  text = season_report(season, as_list).text
  expect text.count("1-00") == games.count(game => game.0 != game.2)
  expect text.count("against itself") == games.count(game => game.0 == game.2)
}

test "with any one slip in copying, the title and the flags are the model's" (
  format: Format,
  seed: u32,
) {
  set_time_limit(120s)
  var board = hold_championship(format, seed)
  for slip in Slip.all {
    season = board.miscopied(slip)
    expect verdict_in(season_report(season, as_list: false).text) == expected_verdict(season)
  }
}

fn flags_for_playing_on(rebuilt: Draw) -> List<Flag> {
  find_flags(rebuilt).filter(flag => flag.misfit is :played_on(_, _))
}

test "no result changes the round of an earlier tie, or who had played on before it" (
  games: List<(OneOfFive, InPlay, OneOfFive)>,
  back_door: BackDoor,
) {
  season = RawSeason { ..jumbled_season(games, back_door), team_count: 5 }
  whole = draw_of(season)
  played_on = flags_for_playing_on(whole)
  for at, game in season.matches {
    so_far = draw_of(RawSeason { ..season, matches: season.matches[..at + 1] })
    for index, place in so_far.places {
      expect (place.section, place.round)
        == (whole.places[index].section, whole.places[index].round)
    }

    expect flags_for_playing_on(so_far) == played_on.filter(flag => flag.line <= game.line)
  }
}

test "a championship passes only under a back door that gives the second chances that were held" (
  format: Format,
  seed: u32,
) {
  board = hold_championship(format, seed)
  var first_defeats = Map<Text, Int>()
  for fixture in board.fixtures {
    round = fixture.main_round else continue
    _ = first_defeats.get_or_insert(fixture.loser, round)
  }

  for stated in 0..=7 {
    is_misstated = first_defeats.any((_, round) => (round <= stated) != (round <= format.back_door))
    rebuilt = draw_of(RawSeason { ..board.season, back_door: stated })
    if is_misstated { expect not find_flags(rebuilt).is_empty() }
  }
}
