// Holds whole championships as a county board would, and remembers the rounds that the archive
// forgets.
import random
import /src/results { Match, Outcome, RawSeason, Score, Side }
import ./helpers { byes_for }

pub type TeamCount = Int where 2 <= it <= 33
pub type BackDoor = Int where 0 <= it <= 7

// Who sits out round 1. With `fill_bracket`, round 2 has a power of two of teams.
pub type Byes = odd_team | fill_bracket | any_number

// In an open draw, the back door's survivors go into one hat with the rest, and may meet each
// other. Otherwise each of them is drawn against a team that's still in the main draw.
pub data Format {
  team_count: TeamCount,
  back_door: BackDoor,
  byes: Byes,
  is_open_draw: Bool = false,
}

// What the board knows about a tie. `main_round` is none in the second-chance rounds.
pub data Fixture {
  main_round: Int?,
  winner: Text,
  loser: Text,
  lines: List<Int>,
  is_between_survivors: Bool,
}

pub data Board {
  rng: random.Rng,
  format: Format,
  season: RawSeason,
  fixtures: List<Fixture> = [],
  beaten: Set<Text> = Set(),
  survivors: Set<Text> = Set(),  // Beaten once, and yet to meet a team from the main draw.
  main: List<Text>,
  second_chance: List<Text> = [],
}

pub fn hold_championship(format: Format, seed: u32) -> Board {
  Format { team_count, back_door, .. } = format
  var board = Board {
    rng: random.new(seed),
    format,
    season: RawSeason { line: 0, title: "Senior", team_count, back_door },
    main: List.filled_by(team_count, n => "T{n}"),
  }

  var round = 0
  while board.main.size + board.second_chance.size > 1 {
    round += 1
    board.play_main_round(round)
    board.play_second_chance_round()
  }

  board
}

pub fn Format.knockout_rounds(self) -> Int {
  [1, 2, 4, 8, 16, 32].count(size => size < @team_count)
}

fn Board.play_main_round(edit self, round: Int) {
  if @format.is_open_draw and round > @season.back_door {
    @main += replace(edit @second_chance, [])
  }

  @rng.shuffle(edit @main)
  var pairs = List<(Text, Text)>()
  if round > @season.back_door or @main.size == 1 {
    while @second_chance.size > @main.size { @play_second_chance_round() }
    while @second_chance.pop() is some(returning) { pairs.push((returning, @main.remove(0))) }
  }

  byes = if round == 1 { @choose_bye_count() } else { 0 }
  pairs += pair_off(edit @main, leaving: byes)
  if round == 1 { @season.byes = byes_for(@main) }
  for (a, b) in pairs {
    (winner, loser) = if @rng.below(2) == 0 { (a, b) } else { (b, a) }
    if not (@survivors.has(a) and @survivors.has(b)) {
      @survivors.retain(team => team != a and team != b)
    }

    @play_tie(winner, loser, round)
    @main.push(winner)
    if @beaten.add(loser) and round <= @season.back_door {
      @second_chance.push(loser)
      @survivors.add(loser)
    }
  }
}

fn Board.choose_bye_count(edit self) -> Int {
  match @format.byes {
    :odd_team => @main.size % 2
    :fill_bracket => (1 << @format.knockout_rounds()) - @main.size
    :any_number => @rng.below(@main.size - 1)
  }
}

fn Board.play_second_chance_round(edit self) {
  @rng.shuffle(edit @second_chance)
  for (winner, loser) in pair_off(edit @second_chance) {
    @play_tie(winner, loser, none)
    @second_chance.push(winner)
  }
}

// Leaves `leaving` teams in the list, and one more if the rest are odd.
fn pair_off(edit teams: List<Text>, leaving: Int = 0) -> List<(Text, Text)> {
  var pairs = List<(Text, Text)>()
  while teams.size >= leaving + 2 { pairs.push((teams.remove(0), teams.remove(0))) }
  pairs
}

fn Board.play_tie(edit self, winner: Str, loser: Str, main_round: Int?) {
  var lines = List<Int>()
  replays = @rng.below(3)
  for played in 0..=replays {
    side: Side = if @rng.below(2) == 0 { :home } else { :away }
    (home, away) = if side is :home { (winner, loser) } else { (loser, winner) }
    line = @season.matches.size + 1
    outcome = if played < replays {
      score_for(none, extra: line)
    } else if @rng.below(5) == 0 {
      :walkover(side)
    } else {
      score_for(side, extra: line)
    }

    @season.matches.push(Match { line, home, away, outcome })
    lines.push(line)
  }

  is_between_survivors = @survivors.has(winner) and @survivors.has(loser)
  @fixtures.push(Fixture { main_round, winner, loser, lines, is_between_survivors })
}

// Both teams score `extra` points more, so that one result needn't repeat another.
pub fn score_for(winner: Side?, extra: Int = 0) -> Outcome {
  points = match winner {
    some(:home) => 8
    none => 9
    some(:away) => 10
  }

  :played(Score { goals: 2, points: 3 + extra }, Score { goals: 0, points: points + extra })
}

pub type Slip =
  | reversed
  | left_out
  | repeated
  | moved
  | drawn
  | wrong_team
  | respelled
  | unlisted_byes

pub fn Board.miscopied(edit self, slip: Slip) -> RawSeason {
  var season = copy @season
  (at, other) = (@rng.below(season.matches.size), @rng.below(season.matches.size))
  game = @season.matches[at]
  match slip {
    :reversed => season.matches[at] = Match { ..game, home: game.away, away: game.home }
    :left_out => season.matches.remove(at)
    :repeated => season.matches.insert(other, game)
    :moved => season.matches.swap(at, other)
    :drawn => season.matches[at].outcome = score_for(none)
    :wrong_team => season.matches[at].home = @season.matches[other].away.lower_ascii()
    :respelled => season.matches[at].away = game.away.lower_ascii()
    :unlisted_byes => season.byes.clear()
  }

  for index, edit each in season.matches { each.line = index + 1 }
  season
}
