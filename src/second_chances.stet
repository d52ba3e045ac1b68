// What must never happen to a team, whatever the rules in placing.stet say. None of this is run.
part of defeats

import ./placing { is_in_back_door, plays_at, round_reached }
import ./season { has_bye }
import ./ties { has_begun }

// The rounds of the main draw that the team has been through before the place at `end`.
spec fn rounds_used(draw: Draw, team: Str, end: Int) -> Int {
  played = draw.places[..end].count(place => place.section == :main and plays_at(place, team))
  if has_bye(draw.season, team) { played + 1 } else { played }
}

// With `back door N`, a team that has already been through N main rounds is out if it loses.
pub proof fn the_back_door_never_stays_open_too_long(draw: Draw, team: Text, at: Size) {
  require at < draw.season.matches.size and draw.season.matches[at].loser() == team
  require rounds_used(draw, team, draw.place_of[at]) >= draw.season.back_door
  claim is_out(draw, team, at + 1)

  each_tie_uses_a_round(draw, team, draw.place_of[at])
}

proof fn each_tie_uses_a_round(draw: Draw, team: Text, end: Size) {
  require end <= draw.places.size
  claim rounds_used(draw, team, end) <= round_reached(draw.season, draw.places[..end], team, :main)

  if end > 0 { each_tie_uses_a_round(draw, team, end - 1) }
}

// The team had no bye, and any match that it played before the one at `at` is in the same tie.
spec fn is_starting(draw: Draw, team: Str, at: Int) -> Bool {
  not has_bye(draw.season, team) and every earlier in 0..at {
    game = draw.season.matches[earlier]
    if game.home == team or game.away == team { draw.place_of[earlier] == draw.place_of[at] }
  }
}

// With any back door, a tie between two teams that are just starting puts neither of them out.
pub proof fn an_opening_defeat_is_always_forgiven(draw: Draw, team: Text, at: Size) {
  require at < draw.season.matches.size and draw.season.back_door >= 1

  spec game = draw.season.matches[at]

  require is_starting(draw, game.home, at) and is_starting(draw, game.away, at)
  require game.loser() == team

  claim not is_out(draw, team, at + 1)

  index = draw.place_of[at]
  is_at_no_earlier_place(draw, game.home, at)
  is_at_no_earlier_place(draw, game.away, at)
  starts_afresh(draw, game.home, index)
  starts_afresh(draw, game.away, index)
  start = draw.place_of.find(index) else at
  the_back_door_is_entered_by_losing(draw, game.home, start, index)
  the_back_door_is_entered_by_losing(draw, game.away, start, index)
}

proof fn is_at_no_earlier_place(draw: Draw, team: Text, at: Size) {
  require at < draw.season.matches.size and is_starting(draw, team, at)
  claim every index in 0..draw.place_of[at] { not plays_at(draw.places[index], team) }

  prove every earlier in 0..at {
    draw.places[draw.place_of[earlier]].tie.matches.has(draw.season.matches[earlier])
  }
}

proof fn starts_afresh(draw: Draw, team: Text, end: Size) {
  require end <= draw.places.size and not has_bye(draw.season, team)
  require every index in 0..end { not plays_at(draw.places[index], team) }
  claim round_reached(draw.season, draw.places[..end], team, :main) == 0

  if end > 0 { starts_afresh(draw, team, end - 1) }
}

// The team lost a match in the back door's rounds, before the match at `end`.
spec fn lost_early(draw: Draw, team: Str, end: Int) -> Bool {
  any at in 0..end {
    place = draw.places[draw.place_of[at]]
    place.section == :main and place.round <= draw.season.back_door and lost(draw, team, at)
  }
}

pub proof fn only_early_losers_play_in_second_chance_rounds(draw: Draw, team: Text, at: Size) {
  require at < draw.season.matches.size
  require draw.season.matches[at].home == team or draw.season.matches[at].away == team
  claim if draw.places[draw.place_of[at]].section == :second_chance {
    draw.season.back_door >= 1 and lost_early(draw, team, at)
  }

  index = draw.place_of[at]
  prove draw.places[index].tie.matches.has(draw.season.matches[at])
  the_back_door_is_entered_by_losing(draw, team, draw.place_of.find(index) else at, index)
}

// `count` ties began before the match at `end`.
proof fn the_back_door_is_entered_by_losing(draw: Draw, team: Text, end: Size, count: Size) {
  require end <= draw.place_of.size and count <= draw.places.size
  require has_begun(draw.place_of[..end], count)
  claim if is_in_back_door(draw.season, draw.places[..count], draw.place_of[..end], team) {
    lost_early(draw, team, end)
  }

  if end > 0 {
    index = draw.place_of[end - 1]
    is_replay = draw.place_of[..end - 1].has(index)
    the_back_door_is_entered_by_losing(draw, team, end - 1, if is_replay { count } else { index })
  }
}
