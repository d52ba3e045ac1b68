// What the archive records, and who won each match.

// Every number in the archive has at most four digits.
pub type Number = Int where 0 <= it <= 9999

pub data Score { goals: Number, points: Number }

pub type Side = home | away

// How a match stood when play ended, before any penalties.
pub type Outcome = played(home: Score, away: Score) | walkover(winner: Side)

// The penalties that each team scored.
pub data ShootOut { home: Number, away: Number } where home != away

// `line` is where the match is in the archive, counting from 1.
pub data Match { line: Int, home: Text, away: Text, outcome: Outcome, shoot_out: ShootOut? = none }

// The team starts in round 2.
pub data Bye { line: Int, team: Text }

// A GROUP line. The teams in positions 1 to `top` qualify for the knockout.
pub data RawGroup { line: Int, name: Text, top: Number, teams: List<Text> }

// A season just as it was read. Its teams may be in any spelling, and `matches` has every match,
// whether it's a group's, the knockout's or a team's against itself.
pub data RawSeason {
  line: Int,
  title: Text,
  team_count: Number,
  back_door: Number,  // The last round whose losers have a second chance, or 0 for a knockout.
  groups: List<RawGroup> = [],
  byes: List<Bye> = [],
  matches: List<Match> = [],
}

pub Score is Shown {
  fn text(self) -> Text { "{@goals}-{@points.zero_pad(2)}" }
}

pub fn Score.total(self) -> Int { @goals * 3 + @points }

// Returns none for level scores. This is all that counts in a group match.
pub fn Outcome.winning_side(self) -> Side? {
  match self {
    :walkover(side) => side
    :played(home, away) if home.total() > away.total() => :home
    :played(home, away) if home.total() < away.total() => :away
    :played(_, _) => none
  }
}

pub fn ShootOut.winning_side(self) -> Side {
  if @home > @away { :home } else { :away }
}

// Who won in the knockout, or none if it was drawn. Penalties never overturn a higher total.
pub fn Match.winning_side(self) -> Side? { @outcome.winning_side() else @shoot_out?.winning_side() }

pub fn Match.team(self, side: Side) -> Str {
  if side is :home { @home } else { @away }
}

pub fn Match.opponent(self, side: Side) -> Str {
  if side is :home { @away } else { @home }
}

// One side's result as the archive has it, such as "1-08", "0-15 (4)" or "w/o".
pub fn Match.score_text(self, side: Side) -> Text {
  score: Text = match @outcome {
    :played(home, away) => if side is :home { "{home}" } else { "{away}" }
    :walkover(winner) => if side == winner { "w/o" } else { "scr" }
  }

  penalties = @shoot_out else return score
  "{score} ({if side is :home { penalties.home } else { penalties.away }})"
}

pub fn Match.is_won_on_penalties(self) -> Bool {
  @shoot_out is not none and @outcome.winning_side() is none
}

pub fn Match.is_drawn(self) -> Bool { @winning_side() is none }

pub fn Match.winner(self) -> Str? { @team(try @winning_side()) }

pub fn Match.loser(self) -> Str? { @opponent(try @winning_side()) }

pub proof fn a_goal_is_three_points(game: Match) {
  claim if game.outcome is :played(home, away) {
    margin = 3 * (home.goals - away.goals) + (home.points - away.points)
    if margin > 0 {
      game.winner() == game.home and game.loser() == game.away and not game.is_drawn()
    } else if margin < 0 {
      game.winner() == game.away and game.loser() == game.home and not game.is_drawn()
    } else if game.shoot_out is none {
      game.winner() is none and game.loser() is none and game.is_drawn()
    }
  }
}

pub proof fn a_shoot_out_settles_level_scores(game: Match) {
  claim if game.outcome is :played(home, away)
      and 3 * home.goals + home.points == 3 * away.goals + away.points
      and game.shoot_out is some(penalties) {
    if penalties.home > penalties.away {
      game.winner() == game.home and game.loser() == game.away
    } else {
      game.winner() == game.away and game.loser() == game.home
    }
  }

  // Only a drawn match is replayed.
  claim if game.shoot_out is not none { not game.is_drawn() }
}

pub proof fn a_walkover_is_a_win_and_a_defeat(game: Match) {
  claim if game.outcome is :walkover(:home) {
    game.winner() == game.home and game.loser() == game.away and not game.is_drawn()
  }

  claim if game.outcome is :walkover(:away) {
    game.winner() == game.away and game.loser() == game.home and not game.is_drawn()
  }
}
