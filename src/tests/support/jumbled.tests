// Jumbled seasons, in which any team meets any other at any time. A test chooses the pools that its
// teams and results are generated from. The smaller they are, the more often things coincide.
import /src/results { Bye, Match, Number, Outcome, RawSeason, Score, ShootOut, Side }
import ./helpers { Ending, Result, match_of, season_with }

pub table Team     | typed: Str {
  ardmore          | "Ardmore"
  ballybeg         | "Ballybeg"
  glenroe          | "Glenroe"
  kilmore          | "Kilmore"
  rathduff         | "Rathduff"
  tully            | "Tully"
  ardmore_capitals | "ARDMORE"
  kilmore_b        | "Kilmore B"
  kilmore_b_spaced | "kilmore  b"
  kilmore_b_dotted | "Kilmore-'B'."
}

pub Team is Shown {
  fn text(self) -> Text { @typed }
}

// Each of these teams has one spelling, which is one word.
pub type OneOfFive = Team where it is :ardmore | :ballybeg | :glenroe | :kilmore | :rathduff
pub type OneOfSix = Team where it is :ardmore | :ballybeg | :glenroe | :kilmore | :rathduff | :tully

// Some of these have several.
pub type OneOfThreeMisspelled = Team
  where it is :ardmore | :glenroe | :kilmore_b | :kilmore_b_dotted

pub type OneOfFourMisspelled = Team where it is not :ballybeg | :rathduff | :tully

pub type InPlay = Ending where it is :home_win | :away_win | :drawn

table Tally    | score: Score {
  one_goal     | Score { goals: 1, points: 0 }
  three_points | Score { goals: 0, points: 3 }
  one_point    | Score { goals: 0, points: 1 }
}

type Finish = in_play | walkover | home_kicks | away_kicks | more_away_kicks

// Two of these are often the same, or nearly so.
pub type NearResult { home: Tally, away: Tally, finish: Finish }

pub NearResult is Result {
  fn outcome(self) -> Outcome {
    if @finish is :walkover { :walkover(:home) } else { :played(@home.score, @away.score) }
  }

  fn shoot_out(self) -> ShootOut? {
    match @finish {
      :in_play | :walkover => none
      :home_kicks => ShootOut { home: 1, away: 0 }
      :away_kicks => ShootOut { home: 0, away: 1 }
      :more_away_kicks => ShootOut { home: 0, away: 2 }
    }
  }
}

type Few = Int where 0 <= it <= 4

type AnyResult { figures: [Few; 4], penalties: ShootOut?, walkover: Side? }

AnyResult is Result {
  fn outcome(self) -> Outcome {
    if @walkover is some(side) { return :walkover(side) }
    :played(
      Score { goals: @figures[0], points: @figures[1] },
      Score { goals: @figures[2], points: @figures[3] },
    )
  }

  fn shoot_out(self) -> ShootOut? {
    if @walkover is none { @penalties } else { none }
  }
}

// The first match is on line 1.
pub fn jumbled_season<T: Shown, R: Result>(games: [(T, R, T)], back_door: Number) -> RawSeason {
  var matches = List<Match>()
  for at, (home, ended, away) in games { matches.push(match_of(at + 1, "{home}", ended, "{away}")) }

  season_with(matches, back_door)
}

// These make a whole archive, with byes among its matches.
type Entry {
  home: OneOfFourMisspelled,
  ended: AnyResult,
  away: OneOfFourMisspelled,
  bye_below: OneOfFourMisspelled?,
}

type Entries = List<Entry> where it.size <= 12
pub type Year { team_count: Few, back_door: Few, byes: List<OneOfFourMisspelled>, entries: Entries }
pub type Years = List<Year> where it.size <= 3

// Adds a season's lines to an archive's, and returns what they say.
pub fn write_season(year: Year, edit lines: List<Text>) -> RawSeason {
  Year { team_count, back_door, .. } = year
  structure: Text = if back_door == 0 { "knockout" } else { "back door {back_door}" }
  lines.push("SEASON | Senior | {team_count} teams | {structure}")
  var season = RawSeason { line: lines.size, title: "Senior", team_count, back_door }
  for team in year.byes { season.byes.push(write_bye(team, edit lines)) }

  for Entry { home, ended, away, bye_below } in year.entries {
    game = match_of(lines.size + 1, home.typed, ended, away.typed)
    lines.push(match_line(game))
    season.matches.push(game)
    if bye_below is some(team) { season.byes.push(write_bye(team, edit lines)) }
  }

  season
}

fn write_bye(team: Team, edit lines: List<Text>) -> Bye {
  lines.push("BYE | {team.typed}")
  Bye { line: lines.size, team: team.typed }
}

fn match_line(game: Match) -> Text {
  match game.outcome {
    :played(home, away) if game.shoot_out is some(kicks) =>
      "{game.home} | {home} ({kicks.home}) | {game.away} | {away} ({kicks.away})"
    :played(home, away) => "{game.home} | {home} | {game.away} | {away}"
    :walkover(:home) => "{game.home} | w/o | {game.away} | scr"
    :walkover(:away) => "{game.home} | scr | {game.away} | w/o"
  }
}
