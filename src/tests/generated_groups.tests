// Holds championships that begin with groups, and judges their reports by the plain model.
import random
import /src/report { season_report }
import /src/results { Bye, Match, Outcome, RawGroup, RawSeason, Score, ShootOut, Side }
import ./support/group_model { expected_tables, tables_in, teams_put_out }
import ./support/model { expected_verdict, verdict_in }

type GroupSize = Int where 2 <= it <= 5
type GroupSizes = List<GroupSize> where 1 <= it.size <= 4
type Few = Int where 0 <= it <= 2

// `exempt` teams are in no group.
type Format { group_sizes: GroupSizes, exempt: Few }

// Scores are low, so that teams are often level.
fn any_outcome(edit rng: random.Rng) -> Outcome {
  if rng.below(10) == 0 { return :walkover(Side.all[rng.below(2)]) }
  :played(
    Score { goals: rng.below(2), points: rng.below(2) },
    Score { goals: 0, points: rng.below(5) },
  )
}

// The scores needn't be level.
fn add_shoot_out(edit game: Match, edit rng: random.Rng) {
  if game.outcome is :walkover(_) { return }
  game.shoot_out = ShootOut { home: 2 * rng.below(5), away: 2 * rng.below(5) + 1 }
}

fn RawSeason.play(edit self, home: Str, away: Str, outcome: Outcome) {
  @matches.push(Match { line: 10 + 2 * @matches.size, home, away, outcome })
}

fn play_groups(format: Format, edit rng: random.Rng) -> RawSeason {
  team_count = format.group_sizes.sum() + format.exempt
  var season = RawSeason { line: 1, title: "Senior", team_count, back_door: 0 }
  for index, size in format.group_sizes {
    var teams = List.filled_by(size, at => "G{index}T{at}")
    rng.shuffle(edit teams)
    season.groups.push(RawGroup {
      line: 2 + index,
      name: "{index}",
      top: 1 + rng.below(size),
      teams,
    })

    for later in 0..size {
      for earlier in 0..later {
        season.play(teams[earlier], teams[later], any_outcome(edit rng))
      }
    }
  }

  season
}

// Returns the season and its champions.
fn hold_championship(format: Format, edit rng: random.Rng) -> (RawSeason, Text) {
  var season = play_groups(format, edit rng)
  put_out = teams_put_out(season).map(out => out.0)
  var left = season.groups.flat_map(group => group.teams).filter(team => not put_out.has(team))
  left += List.filled_by(format.exempt, at => "E{at}")
  rng.shuffle(edit left)
  while left.size > 1 {
    (winner, loser) = (left.remove(0), left.remove(0))
    five = Score { goals: 0, points: 5 }  // No group match has this score, so none is repeated.
    if rng.below(4) == 0 { season.play(loser, winner, :played(five, five)) }
    season.play(winner, loser, :played(Score { goals: 1, points: 5 }, five))
    left.push(winner)
  }

  (season, left[0])
}

test "a sound championship has the model's tables, its champions and no flag" (
  format: Format,
  seed: u32,
) {
  var rng = random.new(seed)
  (season, champions) = hold_championship(format, edit rng)
  text = season_report(season, as_list: true).text
  expect tables_in(text) == expected_tables(season)
  expect verdict_in(text) == ["Champions: {champions}"]
}

type Slip =
  | left_out
  | cut_short
  | repeated
  | moved
  | rescored
  | wrong_team
  | respelled
  | bye
  | shoot_out

type Slips = List<Slip> where it.size <= 4

fn RawSeason.miscopy(edit self, slip: Slip, edit rng: random.Rng) {
  if @matches.is_empty() { return }
  (at, other) = (rng.below(@matches.size), rng.below(@matches.size))
  match slip {
    :left_out => @matches.remove(at)
    :cut_short => @matches.truncate(at)
    :repeated => @matches.insert(other, @matches[at])
    :moved => @matches.swap(at, other)
    :rescored => @matches[at] = Match {
      ..@matches[at],
      outcome: any_outcome(edit rng),
      shoot_out: none,
    }
    :shoot_out => add_shoot_out(edit @matches[at], edit rng)
    :wrong_team => @matches[at].home = @matches[other].away
    :respelled => @matches[at].away = "{@matches[at].away.lower_ascii()}."
    :bye => @byes.push(Bye { line: 9 + 2 * at, team: @matches[other].home.lower_ascii() })
  }

  for index, edit game in @matches { game.line = 10 + 2 * index }
  @byes.sort_by(bye => bye.line)
}

test "with slips in copying, the tables, the title and the flags are the model's" (
  format: Format,
  slips: Slips,
  seed: u32,
) {
  var rng = random.new(seed)
  var season = hold_championship(format, edit rng).0
  for slip in slips { season.miscopy(slip, edit rng) }
  text = season_report(season, as_list: true).text
  expect tables_in(text) == expected_tables(season)
  expect verdict_in(text) == expected_verdict(season)

  // Each match has a sentence, or else a flag that says why not.
  mentions = [" beat ", " drew with ", " had a walkover ", " against itself"]
  expect mentions.sum(words => text.count(words)) == season.matches.size
}

fn turned_round(game: Match) -> Match {
  outcome: Outcome = match game.outcome {
    :played(home, away) => :played(away, home)
    :walkover(side) => :walkover(if side is :home { :away } else { :home })
  }

  Match { line: game.line, home: game.away, away: game.home, outcome }
}

test "no table depends on the order of the matches, or on who's written first" (
  format: Format,
  unplayed: Few,
  seed: u32,
) {
  var rng = random.new(seed)
  var season = play_groups(format, edit rng)
  for _ in 0..unplayed { season.miscopy(:left_out, edit rng) }
  before = tables_in(season_report(season, as_list: true).text)

  rng.shuffle(edit season.matches)
  for edit game in season.matches {
    if rng.below(2) == 0 { game = turned_round(game) }
  }

  expect tables_in(season_report(season, as_list: true).text) == before
}

test "shoot-outs in group matches change no table, and nothing about who goes on" (
  format: Format,
  seed: u32,
) {
  var rng = random.new(seed)
  var season = play_groups(format, edit rng)
  before = season_report(season, as_list: true).text
  for edit game in season.matches {
    if rng.below(2) == 0 { add_shoot_out(edit game, edit rng) }
  }

  var after = season_report(season, as_list: true).text
  expect after.count("(") == 2 * season.matches.count(game => game.shoot_out is not none)
  for penalties in 0..10 { after = after.replace(" ({penalties})", "") }

  // Each shoot-out after scores that aren't level adds its flag, and nothing else.
  for game in season.matches {
    if game.shoot_out is none or game.outcome.winning_side() is none { continue }
    flag = "FLAG line {game.line}: the scores aren't level, so the penalties don't count\n"
    expect after.count(flag) == 1
    after = after.replace(flag, "")
  }

  expect after == before
}
