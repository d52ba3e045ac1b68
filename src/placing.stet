// Says which section and round a tie belongs in, by looking back over what was played before it.
// This is what Draw.rebuild is proved against, so it mustn't share that code's helpers. None of it
// is run.
import ./draw { Place, Section }
import ./results { Match }
import ./season { Season, has_bye }

// `played` has an item for each match before the tie's first, which is its index in `earlier`.
pub spec fn is_rightly_placed(
  season: Season,
  earlier: [Place],
  played: [Size],
  place: Place,
) -> Bool {
  (home, away) = (place.tie.matches[0].home, place.tie.matches[0].away)
  is_home_behind = is_in_back_door(season, earlier, played, home)
  is_away_behind = is_in_back_door(season, earlier, played, away)
  reached = max(
    round_reached(season, earlier, home, place.section),
    round_reached(season, earlier, away, place.section),
  )

  // A team can't rejoin the main draw during the rounds that feed the back door.
  closed = if is_home_behind != is_away_behind {
    min(season.back_door, season.knockout_rounds())
  } else {
    0
  }

  (place.section == :second_chance) == (is_home_behind and is_away_behind)
    and place.round == max(reached, closed) + 1
    and place.home_previous == latest_place(earlier, home)
    and place.away_previous == latest_place(earlier, away)
}

pub spec fn plays_at(place: Place, team: Str) -> Bool {
  place.tie.matches[0].home == team or place.tie.matches[0].away == team
}

pub spec fn latest_place(places: [Place], team: Str) -> Int? {
  last = try places.last()
  if plays_at(last, team) { places.size - 1 } else { latest_place(places[..places.size - 1], team) }
}

// The round of the team's latest tie in this section. A bye counts as round 1 of the main draw.
pub spec fn round_reached(season: Season, places: [Place], team: Str, section: Section) -> Int {
  claim result >= 0

  last = places.last() else return if section == :main and has_bye(season, team) { 1 } else { 0 }
  if plays_at(last, team) and last.section == section { return last.round }
  round_reached(season, places[..places.size - 1], team, section)
}

spec fn loses_early(season: Season, place: Place, game: Match, team: Str) -> Bool {
  place.section == :main and place.round <= season.back_door and game.loser() == team
}

// The team's latest tie was in a second-chance round, or since that tie began, it has lost a match
// in the back door's rounds. A replay that's still to come doesn't count.
pub spec fn is_in_back_door(season: Season, places: [Place], played: [Size], team: Str) -> Bool {
  index = played.last() else return false
  place = places.get(index) else return false
  game = season.matches.get(played.size - 1) else return false
  if loses_early(season, place, game, team) { return true }

  before = played[..played.size - 1]
  is_replay = before.has(index)
  if is_replay { return is_in_back_door(season, places, before, team) }
  if plays_at(place, team) { return place.section == :second_chance }
  is_in_back_door(season, places[..index], before, team)
}
