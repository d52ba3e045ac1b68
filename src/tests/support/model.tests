// A slow, plain judge of a season, from the rules in README.md and NOTES.md. It calls none of the
// program's functions, so that a slip in one of them can't change it too.
import /src/results { Bye, Match, RawSeason, Score }
import ./group_model { knockout_matches, missing_match_flag, teams_put_out }

// `showings` has each team's name with its figures, and is empty for a walkover.
type Game {
  line: Int,
  teams: List<Text>,
  loser: Text?,
  has_needless_shoot_out: Bool,
  showings: Set<(Text, Score, Int?)>,
}

type Tie { games: List<Game>, is_main: Bool = true, round: Int = 0 }

type Model {
  season: RawSeason,
  byes: List<Text>,
  put_out: List<(Text, Text)>,
  with_group_games: List<Game>,
  games: List<Game> = [],
  ties: List<Tie> = [],
}

// The lines that give a report's champions and flags.
pub fn verdict_in(report: Str) -> List<Text> {
  report.lines()
    .filter(line => line.starts_with("Champions") or line.starts_with("FLAG"))
    .map(line => copy line)
}

// What those lines should be. The season's names have to be ASCII.
pub fn expected_verdict(typed: RawSeason) -> List<Text> {
  season = RawSeason { ..typed, matches: knockout_matches(typed) }
  with_group_games = typed.matches.map(game => game_of(season, game))
  listed = with_group_games.filter(game => season.matches.any(each => each.line == game.line))
  byes = timely_byes(season).map(team => first_spelling(season, team))
  var model = Model { season, byes, put_out: teams_put_out(typed), with_group_games }
  model.games = listed.filter(game => game.teams[0] != game.teams[1])
  model.join_replays()
  for index in 0..model.ties.size { model.place(index) }

  var flags = List<(Int, Text)>()
  for game in listed {
    for message in model.flags_at(game) { flags.push((game.line, message)) }
  }

  for game in with_group_games.filter(each => not listed.has(each)) {
    for message in model.playing_on_at(game) + model.slips_at(game) {
      flags.push((game.line, message))
    }
  }

  for group in season.groups {
    if missing_match_flag(typed, group) is some(message) { flags.push((group.line, message)) }
  }

  for bye in season.byes {
    line = lines_played_above(season, bye).min() else continue
    team = first_spelling(season, bye.team)
    flags.push((bye.line, "{team} has already played, at line {line}, so its bye is left out"))
  }

  model.heading_verdict(listed)
    + flags.sorted_by(flag => flag.0).map(((line, message)) => "FLAG line {line}: {message}")
}

fn lines_played_above(season: RawSeason, bye: Bye) -> List<Int> {
  season.matches
    .filter(game => is_same_team(game.home, bye.team) or is_same_team(game.away, bye.team))
    .map(game => game.line)
    .filter(line => line < bye.line)
}

fn timely_byes(season: RawSeason) -> List<Text> {
  season.byes.filter(bye => lines_played_above(season, bye).is_empty()).map(bye => bye.team)
}

fn letters_of(name: Str) -> List<u8> {
  name.lower_ascii().bytes.filter(byte => not " .-'".bytes.has(byte))
}

pub fn is_same_team(a: Str, b: Str) -> Bool { letters_of(a) == letters_of(b) }

fn first_spelling(season: RawSeason, name: Str) -> Text {
  grouped = season.groups.flat_map(group => group.teams)
  for other in grouped
      + timely_byes(season)
      + season.matches.flat_map(game => [game.home, game.away]) {
    if is_same_team(other, name) { return other }
  }

  panic("the season doesn't name this team")
}

fn game_of(season: RawSeason, game: Match) -> Game {
  teams = [game.home, game.away].map(name => first_spelling(season, name))
  var margin = match game.outcome {
    :played(home, away) => 3 * (home.goals - away.goals) + home.points - away.points
    :walkover(:home) => 1
    :walkover(:away) => -1
  }

  has_needless_shoot_out = margin != 0 and game.shoot_out is not none
  if margin == 0 and game.shoot_out is some(penalties) { margin = penalties.home - penalties.away }
  loser: Text? = if margin > 0 { teams[1] } else if margin < 0 { teams[0] } else { none }
  var showings = Set<(Text, Score, Int?)>()
  if game.outcome is :played(home, away) {
    showings.add((teams[0], home, game.shoot_out?.home))
    showings.add((teams[1], away, game.shoot_out?.away))
  }

  Game { line: game.line, teams, loser, has_needless_shoot_out, showings }
}

fn Tie.last(self) -> Game { @games[@games.size - 1] }

fn Tie.has(self, team: Str) -> Bool { @games[0].teams.has(team) }

fn Model.join_replays(edit self) {
  for game in @games {
    if @ties.find_where(tie => tie.last().loser is none and game.teams.all(team => tie.has(team)))
        is some(index) {
      @ties[index].games.push(game)
    } else {
      @ties.push(Tie { games: [game] })
    }
  }
}

fn Model.knockout_rounds(self) -> Int {
  var rounds = 0
  while 2.pow(rounds) < @season.team_count { rounds += 1 }
  rounds
}

fn Model.is_forgiving(self, tie: Tie) -> Bool { tie.is_main and tie.round <= @season.back_door }

fn Model.place(edit self, index: Size) {
  Game { line, teams, .. } = @ties[index].games[0]
  in_back_door = teams.count(team => {
    latest = @ties[..index].last_where(tie => tie.has(team)) else return false
    forgiven = @ties[..index].filter(tie => @is_forgiving(tie) and tie.last().loser == team)
    not latest.is_main or forgiven.any(tie => latest.games[0].line <= tie.last().line < line)
  })

  is_main = in_back_door < 2
  var gone = if in_back_door == 1 { min(@season.back_door, @knockout_rounds()) } else { 0 }
  if is_main and teams.any(team => @byes.has(team)) { gone = max(gone, 1) }
  for tie in @ties[..index] {
    if tie.is_main == is_main and teams.any(team => tie.has(team)) { gone = max(gone, tie.round) }
  }

  @ties[index].is_main = is_main
  @ties[index].round = gone + 1
}

// The line of the team's last permitted defeat.
fn Model.out_line(self, team: Str) -> Int? {
  defeats = @games.filter(game => game.loser == team)
  first = try defeats.first()
  is_forgiven = @ties.any(tie => tie.games.has(first) and @is_forgiving(tie))
  if is_forgiven { defeats.get(1)?.line } else { first.line }
}

fn Model.heading_verdict(self, listed: [Game]) -> List<Text> {
  var teams = @season.groups.flat_map(group => group.teams), lines = List<Text>()
  for team in @byes + (@games + listed).flat_map(game => game.teams) { teams.push_unique(team) }
  flag = "FLAG line {@season.line}:"
  if teams.size != @season.team_count {
    lines.push("{flag} the season states {@season.team_count} teams, but names {teams.size}")
  }

  no_champion = "{flag} there's no champion, since"
  left = teams.filter(team => @out_line(team) is none and @put_out.all(out => out.0 != team))
  match left {
    [] => lines.push("{no_champion} no team is left in")
    [team] if @ties.is_empty() or @won_in_last_round(team) => lines.insert(0, "Champions: {team}")
    [team] =>
      lines.push("{no_champion} {team} is the only team left in but didn't win in the last round")
    else => lines.push("{no_champion} these are still in: {left.join(", ")}")
  }

  main = @ties.filter(tie => tie.is_main)
  for round in 1..=@season.back_door {
    if main.any(tie => tie.round > round) and main.all(tie => tie.round != round) {
      lines.push(
        "{flag} the season gives a second chance in round {round}, but the draw skips that round"
      )
    }
  }

  lines
}

fn Model.won_in_last_round(self, team: Str) -> Bool {
  main = @ties.filter(tie => tie.is_main)
  won = main.filter(tie => tie.has(team) and tie.last().loser is some(loser) and loser != team)
  won.any(tie => main.all(other => other.round <= tie.round))
}

fn Model.playing_on_at(self, game: Game) -> List<Text> {
  var messages = List<Text>()
  for team in game.teams {
    if @out_line(team) is some(line) and line < game.line {
      messages.push("{team} plays on after its last permitted defeat, at line {line}")
    }
  }

  messages
}

fn Model.slips_at(self, game: Game) -> List<Text> {
  var messages = List<Text>()
  if game.has_needless_shoot_out {
    messages.push("the scores aren't level, so the penalties don't count")
  }

  for team in game.teams {
    first = @ties.first_where(tie => tie.has(team)) else continue
    if @season.back_door > 0
        and first.games[0] == game
        and first.round > 1
        and not @byes.has(team) {
      messages.push("{team} starts after round 1, but has no bye")
    }
  }

  if not game.showings.is_empty()
      and @with_group_games.first_where(each => each.showings == game.showings) is some(first)
      and first.line < game.line {
    messages.push("this repeats the result at line {first.line}")
  }

  messages
}

fn Model.flags_at(self, game: Game) -> List<Text> {
  (home, away) = (game.teams[0], game.teams[1])
  tie = @ties.first_where(each => each.games.has(game))
    else return ["{home} is listed against itself, so the match is left out"]

  var messages = @playing_on_at(game)
  for team in game.teams {
    last = @games.last_where(each => each.line < game.line and each.teams.has(team)) else continue
    if last.loser is none and not tie.games.has(last) {
      messages.push("{team} plays another team before replaying its draw at line {last.line}")
    }
  }

  if game.loser is none and game == tie.last() {
    messages.push("the draw between {home} and {away} is never replayed")
  }

  if game.loser is some(team) and @out_line(team) is none {
    if not @games.any(each => each.line > game.line and each.teams.has(team)) {
      messages.push("{team} has a second chance, but never plays again")
    }
  }

  most = @knockout_rounds() + @season.back_door
  if game == tie.games[0] and tie.is_main and tie.round > most {
    messages.push("this would be round {tie.round}, but the structure allows only {most}")
  }

  messages += @slips_at(game)
  for team in game.teams {
    if @put_out.first_where(out => out.0 == team) is some((_, group)) {
      messages.push("{team} didn't qualify from Group {group}")
    }
  }

  messages
}
