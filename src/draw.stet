// Rebuilds a season's draw, by following each team from one tie to its next.
import ./placing { is_in_back_door, is_rightly_placed, latest_place, plays_at, round_reached }
import ./results { Season, Side }
import ./ties { Tie, group_replays, is_in_order_of_play, is_last_in, matches_in }

pub type Section = main | second_chance

// `round` is the earliest of its section that the tie can have been played in, counting from 1.
pub data Place {
  tie: Tie,
  section: Section,
  round: Int,
  home_previous: Size?,
  away_previous: Size?,
} where round >= 1

// The index of the place where this side's team last played, if it has played.
pub fn Place.previous(self, side: Side) -> Size? {
  if side is :home { @home_previous } else { @away_previous }
}

fn Place.main_round(self) -> Int? {
  if @section == :main { @round } else { none }
}

// Whether a team that was unbeaten can lose here and stay in.
pub fn Place.gives_second_chance(self, season: Season) -> Bool {
  @section == :main and @round <= season.back_door
}

// The places are in order of their first matches. `place_of` gives each match's index among them.
pub type Draw {
  pub readonly season: Season,
  pub readonly places: List<Place>,
  pub readonly place_of: List<Size>,
} where place_of.size == season.matches.size and place_of.all(index => index < places.size)
  claim every place in @places { comes_after_previous(@places, place) }
  claim every index, place in @places {
    place.tie.matches == matches_in(@season.matches, @place_of, index)
  }

  // Only a drawn match is followed by another at its place.
  claim every later in 0..@place_of.size {
    every earlier in 0..later {
      if @place_of[earlier] == @place_of[later] { @season.matches[earlier].is_drawn() }
    }
  }

  claim is_in_order_of_play(@place_of)
  claim every index, place in @places { is_rightly_placed(@season, @places[..index], place) }

// A place in the main draw is in a later round than any there that its teams have just come from.
spec fn comes_after_previous(places: [Place], place: Place) -> Bool {
  every side: Side {
    if place.previous(side) is some(index) {
      places.get(index) is some(previous)
        and (place.section != :main or previous.section != :main or previous.round < place.round)
    }
  }
}

pub fn Draw.rebuild(season: Season) -> Draw {
  // Each tie has one place, and each match is at its tie's.
  claim result.season == season
  claim result.places.map(place => place.tie) == group_replays(season.matches).ties
  claim result.place_of == group_replays(season.matches).tie_of

  grouping = group_replays(season.matches)
  Draw { season, places: place_ties(season, grouping.ties), place_of: grouping.tie_of }
}

// The team won one of the season's matches at this place.
pub spec fn won_at(draw: Draw, team: Str, index: Int) -> Bool {
  any at, game in draw.season.matches { draw.place_of[at] == index and game.winner() == team }
}

pub proof fn a_place_is_won_by_the_winner_of_its_last_match(draw: Draw, index: Size) {
  require index < draw.places.size

  spec tie = draw.places[index].tie
  claim every at, game in draw.season.matches {
    if is_last_in(draw.place_of, index, at) {
      tie.winner() == game.winner() and tie.loser() == game.loser()
    }
  }

  claim every team: Text { (tie.winner() == team) == won_at(draw, team, index) }
}

// The place at `index` is in the main draw, which has no later round.
pub spec fn is_in_last_round(draw: Draw, index: Int) -> Bool {
  place = draw.places[index]
  place.section == :main and every other in draw.places {
    if other.section == :main { other.round <= place.round }
  }
}

// Whether the team won a tie in the last round of the main draw.
pub fn Draw.won_in_last_round(self, team: Str) -> Bool {
  claim result
    == any index, place in @places { is_in_last_round(self, index) and place.tie.winner() == team }

  last = @places.filter_map(place => place.main_round()).max() else return false
  @places.any(place => place.main_round() == last and place.tie.winner() == team)
}

// The place that leads to this side in a bracket, which is one that its team won in the same
// section.
pub fn Draw.feeder(self, place: Place, side: Side) -> Size? {
  index = try place.previous(side)
  previous = @places[index]
  if previous.section == place.section and previous.tie.winner() == place.tie.team(side) {
    index
  } else {
    none
  }
}

fn place_ties(season: Season, all_ties: [Tie]) -> List<Place> {
  claim result.map(place => place.tie) == all_ties
  claim every place in result { comes_after_previous(result, place) }
  claim every index, place in result { is_rightly_placed(season, result[..index], place) }

  var places = List<Place>(), progress = Map<Text, Progress>()
  for at, team in season.byes {
    invariant every other: Text { progress.has(other) == season.byes[..at].has(other) }

    progress[team] = Progress { main_round: 1 }
  }

  for tie in all_ties {
    invariant every team: Text { sums_up(progress, season, places, team) }
    invariant every _, reached in progress {
      if reached.place is some(index) {
        index < places.size
          and (places[index].section != :main or places[index].round == reached.main_round)
      }
    }

    home = progress.get(tie.team(:home)) else Progress {}
    away = progress.get(tie.team(:away)) else Progress {}
    place = place_between(tie, home, away, season)
    prove sums_up(progress, season, places, tie.team(:home))
    prove sums_up(progress, season, places, tie.team(:away))
    prove is_rightly_placed(season, places, place)
    spec before = progress
    for side in Side.all {
      team = tie.team(side)
      drops = tie.loser() == team and place.gives_second_chance(season)
      progress.get_or_insert(team, Progress {}).pass_through(place, places.size, drops)
    }

    prove sums_up(progress, season, places + [place], tie.team(:home))
    prove sums_up(progress, season, places + [place], tie.team(:away))

    // Nothing changes for the teams that aren't in this tie.
    prove every team: Text {
      if not plays_at(place, team) {
        progress.get(team) == before.get(team) and sums_up(before, season, places + [place], team)
      }
    }

    places.push(place)
  }

  places
}

// A team's latest place, the section that it's in now, and the last round that it reached in each.
type Progress {
  place: Size? = none,
  section: Section = :main,
  main_round: Int = 0,
  second_chance_round: Int = 0,
}

// The team's entry says just what looking back over `places` would find.
spec fn sums_up(progress: Map<Text, Progress>, season: Season, places: [Place], team: Str) -> Bool {
  entry = progress.get(team) else Progress {}
  entry.place == latest_place(places, team)
    and (entry.section == :second_chance) == is_in_back_door(season, places, team)
    and entry.main_round == round_reached(season, places, team, :main)
    and entry.second_chance_round == round_reached(season, places, team, :second_chance)
}

// A beaten team comes back into the main draw when it meets a team that's still there. That's after
// the rounds that feed the back door, even if its opponent had a bye in the last of them.
fn place_between(tie: Tie, home: Progress, away: Progress, season: Season) -> Place {
  main_round = max(home.main_round, away.main_round)
  (section, last_round) = match (home.section, away.section) {
    (:main, :main) => (Section.main, main_round)
    (:second_chance, :second_chance) =>
      (Section.second_chance, max(home.second_chance_round, away.second_chance_round))
    else => (Section.main, max(main_round, min(season.back_door, season.knockout_rounds())))
  }

  Place {
    tie,
    section,
    round: last_round + 1,
    home_previous: home.place,
    away_previous: away.place,
  }
}

// `drops` says that the team lost there with a second chance.
fn Progress.pass_through(edit self, place: Place, index: Size, drops: Bool) {
  @place = index
  @section = if drops { :second_chance } else { place.section }
  match place.section {
    :main => @main_round = place.round
    :second_chance => @second_chance_round = place.round
  }
}
