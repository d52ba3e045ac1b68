import /src/draw { Draw }
import /src/results { Bye, Match, Number, Outcome, RawGroup, RawSeason, Score, ShootOut }
import /src/season { tidy }

// What a match's line gives besides its teams.
pub trait Result {
  outcome(self) -> Outcome
  shoot_out(self) -> ShootOut?
}

// `home` and `away` are each team's result as it's printed.
pub table Ending | sign: Str | home: Str   | away: Str {
  home_win       | ">"       | "1-00"      | "0-02"
  away_win       | "<"       | "1-00"      | "0-04"
  drawn          | "="       | "1-00"      | "0-03"
  home_kicks     | "+"       | "1-00 (10)" | "0-03 (9)"
  away_kicks     | "-"       | "1-00 (0)"  | "0-03 (3)"
  walkover       | "/"       | "w/o"       | "scr"
}

pub Ending is Result {
  fn outcome(self) -> Outcome {
    one_goal = Score { goals: 1, points: 0 }
    match self {
      :home_win => :played(one_goal, Score { goals: 0, points: 2 })
      :drawn | :home_kicks | :away_kicks => :played(one_goal, Score { goals: 0, points: 3 })
      :away_win => :played(one_goal, Score { goals: 0, points: 4 })
      :walkover => :walkover(:home)
    }
  }

  fn shoot_out(self) -> ShootOut? {
    match self {
      :home_kicks => ShootOut { home: 10, away: 9 }
      :away_kicks => ShootOut { home: 0, away: 3 }
      :home_win | :away_win | :drawn | :walkover => none
    }
  }
}

pub fn match_of(line: Int, home: Str, ended: any Result, away: Str) -> Match {
  Match { line, home, away, outcome: ended.outcome(), shoot_out: ended.shoot_out() }
}

// Makes matches from words such as "A>B", which have an Ending's sign between two teams. The first
// is on line 1.
pub fn matches_of(words: Str) -> List<Match> {
  var matches = List<Match>()
  for word in words.words() {
    ending = Ending.all.first_where(each => each.sign == word[1..2]) else panic("not a result")
    matches.push(match_of(matches.size + 1, word[..1], ending, word[2..]))
  }

  matches
}

// The season states as many teams as its matches name.
pub fn season_with(take matches: List<Match>, back_door: Number) -> RawSeason {
  team_count = Set.of(teams_in(matches)).size
  RawSeason { line: 0, title: "Senior", team_count, back_door, matches }
}

pub fn season_of(words: Str, back_door: Number = 0) -> RawSeason {
  season_with(matches_of(words), back_door)
}

fn teams_in(matches: [Match]) -> List<Text> { matches.flat_map(game => [game.home, game.away]) }

pub fn draw_of(season: RawSeason) -> Draw { Draw.rebuild(tidy(season)) }

// The byes are listed above every match.
pub fn byes_for(teams: List<Text>) -> List<Bye> { teams.map(team => Bye { line: 0, team }) }

// Makes groups from words such as "2ABC", for the top 2 of A, B and C. They're named from 1 up, and
// listed above every match.
pub fn grouped_season(groups: Str, words: Str) -> RawSeason {
  var season = season_of(words)
  for word in groups.words() {
    top = word[0].to_digit(10) else panic("not a group")
    teams = word[1..].chars.map(letter => "{letter}")
    season.groups.push(RawGroup { line: 0, name: "{season.groups.size + 1}", top, teams })
  }

  in_groups = season.groups.flat_map(group => group.teams)
  season.team_count = Set.of(in_groups + teams_in(season.matches)).size
  season
}
