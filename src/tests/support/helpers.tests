import /src/draw { Draw }
import /src/results { Bye, Match, Number, Outcome, RawGroup, RawSeason, Score, ShootOut }
import /src/season { tidy }

// Makes matches from words such as "A>B" for a home win, "A<B" for an away win, "A=B" for a draw
// and "A/B" for a walkover to A. "A+B" and "A-B" are level, and A scores more penalties or fewer.
// The first is on line 1.
pub fn matches_of(words: Str) -> List<Match> {
  var matches = List<Match>()
  one_goal = Score { goals: 1, points: 0 }
  for word in words.words() {
    outcome: Outcome = match word[1] {
      '>' => :played(one_goal, Score { goals: 0, points: 2 })
      '=' | '+' | '-' => :played(one_goal, Score { goals: 0, points: 3 })
      '<' => :played(one_goal, Score { goals: 0, points: 4 })
      '/' => :walkover(:home)
      else => panic("not a result")
    }

    shoot_out: ShootOut? = match word[1] {
      '+' => ShootOut { home: 10, away: 9 }
      '-' => ShootOut { home: 0, away: 3 }
      else => none
    }

    line = matches.size + 1
    matches.push(Match { line, home: word[..1], away: word[2..], outcome, shoot_out })
  }

  matches
}

// The season states as many teams as its matches name.
pub fn season_of(words: Str, back_door: Number = 0) -> RawSeason {
  matches = matches_of(words)
  team_count = Set.of(teams_in(matches)).size
  RawSeason { line: 0, title: "Senior", team_count, back_door, matches }
}

fn teams_in(matches: [Match]) -> List<Text> { matches.flat_map(game => [game.home, game.away]) }

pub fn draw_of(season: RawSeason) -> Draw { Draw.rebuild(tidy(season)) }

// The byes are listed above every match.
pub fn byes_for(teams: List<Text>) -> List<Bye> { teams.map(team => Bye { line: 0, team }) }

// Makes groups from words such as "2ABC", for the top 2 of A, B and C. They're named from 1 up, and
// listed above every match.
pub fn grouped_season(groups: Str, words: Str) -> RawSeason {
  var season = season_of(words)
  for word in groups.words() {
    top = word[0].to_digit(10) else panic("not a group")
    teams = word[1..].chars.map(letter => "{letter}")
    season.groups.push(RawGroup { line: 0, name: "{season.groups.size + 1}", top, teams })
  }

  in_groups = season.groups.flat_map(group => group.teams)
  season.team_count = Set.of(in_groups + teams_in(season.matches)).size
  season
}
