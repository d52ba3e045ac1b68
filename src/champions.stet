// Decides who's left in at the end of a season, and whether that makes them champions.
import ./defeats { Defeats, is_out, losing_on_penalties_is_a_defeat, lost_on_penalties }
import ./draw { Draw, is_in_last_round, won_at }
import ./qualifying { find_put_out, is_put_out }
import ./season { Season, is_named }

pub fn teams_left_in(season: Season, defeats: Defeats) -> List<Text> {
  claim every team: Text {
    result.has(team)
      == (is_named(season, team)
        and defeats.standing(team) is not :out(_)
        and not is_put_out(season, team))
  }

  claim every later in 0..result.size {
    every earlier in 0..later { result[earlier] != result[later] }
  }

  put_out = find_put_out(season)
  season.teams().filter(team => defeats.standing(team) is not :out(_) and not put_out.has(team))
}

// Being left in isn't enough, since a team that's out may have played on and beaten the rest.
pub fn find_champion(draw: Draw, defeats: Defeats) -> Text? {
  [team] = teams_left_in(draw.season, defeats) else return none
  if draw.places.is_empty() or draw.won_in_last_round(team) { team } else { none }
}

// The season names the team, which neither its group nor its last permitted defeat put out.
spec fn is_left_in(draw: Draw, team: Str) -> Bool {
  is_named(draw.season, team)
    and not is_put_out(draw.season, team)
    and not is_out(draw, team, draw.season.matches.size)
}

pub proof fn champions_are_left_in_alone_and_won_in_the_last_round(draw: Draw, team: Text) {
  spec is_alone = is_left_in(draw, team) and every other: Text {
    if other != team { not is_left_in(draw, other) }
  }

  spec won = any index in 0..draw.places.size {
    is_in_last_round(draw, index) and won_at(draw, team, index)
  }

  claim (find_champion(draw, Defeats.follow(draw)) == team)
    == (is_alone and (won or draw.places.is_empty()))

  prove every index, place in draw.places {
    (place.tie.winner() == team) == won_at(draw, team, index)
  }

  // No team is listed twice, so a longer list holds a rival.
  left = teams_left_in(draw.season, Defeats.follow(draw))
  prove if left.size >= 2 {
    left.has(left[0]) and left.has(left[1]) and left[0] != left[1]
  }
}

pub proof fn a_team_that_its_group_put_out_is_never_champions(draw: Draw, team: Text) {
  require is_put_out(draw.season, team)
  claim find_champion(draw, Defeats.follow(draw)) != team
}

pub proof fn a_team_that_lost_on_penalties_never_wins_a_knockout(draw: Draw, team: Text, at: Size) {
  require at < draw.season.matches.size and lost_on_penalties(draw.season.matches[at], team)
  claim if draw.season.back_door == 0 { find_champion(draw, Defeats.follow(draw)) != team }

  losing_on_penalties_is_a_defeat(draw, team, at)
}
