// Rebuilds a season's draw, by following each team from one tie to its next.
import ./placing { is_in_back_door, is_rightly_placed, latest_place, plays_at, round_reached }
import ./results { Side }
import ./season { Season }
import ./ties { Tie, join_replays, has_begun, is_in_order_of_play, is_last_in, matches_in }

pub type Section = main | second_chance

// `round` is the earliest of its section that the tie can have been played in, counting from 1.
pub data Place {
  tie: Tie,
  section: Section,
  round: Int,
  home_previous: Size?,
  away_previous: Size?,
} where round >= 1

// The index of the place where this side's team last played, if it has played.
pub fn Place.previous(self, side: Side) -> Size? {
  if side is :home { @home_previous } else { @away_previous }
}

pub fn Place.main_round(self) -> Int? {
  if @section == :main { @round } else { none }
}

// Whether a team that was unbeaten can lose here and stay in.
pub fn Place.gives_second_chance(self, season: Season) -> Bool {
  @section == :main and @round <= season.back_door
}

// The places are in order of their first matches. `place_of` gives each match's index among them.
pub type Draw {
  pub readonly season: Season,
  pub readonly places: List<Place>,
  pub readonly place_of: List<Size>,
} where place_of.size == season.matches.size and place_of.all(index => index < places.size)
  claim every place in @places { comes_after_previous(@places, place) }
  claim every index, place in @places {
    place.tie.matches == matches_in(@season.matches, @place_of, index)
  }

  // Only a drawn match is followed by another at its place.
  claim every later in 0..@place_of.size {
    every earlier in 0..later {
      if @place_of[earlier] == @place_of[later] { @season.matches[earlier].is_drawn() }
    }
  }

  claim is_in_order_of_play(@place_of)
  claim are_rightly_placed(@season, @places, @place_of)

spec fn are_rightly_placed(season: Season, places: [Place], place_of: [Size]) -> Bool {
  every index, place in places {
    place_of.find(index) is some(start)
      and is_rightly_placed(season, places[..index], place_of[..start], place)
  }
}

// A place in the main draw is in a later round than any there that its teams have just come from.
spec fn comes_after_previous(places: [Place], place: Place) -> Bool {
  every side: Side {
    if place.previous(side) is some(index) {
      places.get(index) is some(previous)
        and (place.section != :main or previous.section != :main or previous.round < place.round)
    }
  }
}

pub fn Draw.rebuild(season: Season) -> Draw {
  // Each tie has one place, and each match is at its tie's.
  claim result.season == season
  claim result.places.map(place => place.tie) == join_replays(season.matches).ties
  claim result.place_of == join_replays(season.matches).tie_of

  joined = join_replays(season.matches)
  Draw { season, places: place_ties(season, joined.ties, joined.tie_of), place_of: joined.tie_of }
}

// The team won one of the season's matches at this place.
pub spec fn won_at(draw: Draw, team: Str, index: Int) -> Bool {
  any at, game in draw.season.matches { draw.place_of[at] == index and game.winner() == team }
}

pub proof fn a_place_is_won_by_the_winner_of_its_last_match(draw: Draw, index: Size) {
  require index < draw.places.size

  spec tie = draw.places[index].tie
  claim every at, game in draw.season.matches {
    if is_last_in(draw.place_of, index, at) {
      tie.winner() == game.winner() and tie.loser() == game.loser()
    }
  }

  claim every team: Text { (tie.winner() == team) == won_at(draw, team, index) }
}

// The place at `index` is in the main draw, which has no later round.
pub spec fn is_in_last_round(draw: Draw, index: Int) -> Bool {
  place = draw.places[index]
  place.section == :main and every other in draw.places {
    if other.section == :main { other.round <= place.round }
  }
}

// The main draw has a tie in a later round, but none in this one.
pub spec fn skips_round(draw: Draw, round: Int) -> Bool {
  (any place in draw.places { place.section == :main and place.round > round })
    and not any place in draw.places { place.section == :main and place.round == round }
}

// Whether the team won a tie in the last round of the main draw.
pub fn Draw.won_in_last_round(self, team: Str) -> Bool {
  claim result
    == any index, place in @places { is_in_last_round(self, index) and place.tie.winner() == team }

  last = @places.filter_map(place => place.main_round()).max() else return false
  @places.any(place => place.main_round() == last and place.tie.winner() == team)
}

// The place that leads to this side in a bracket, which is one that its team won in the same
// section.
pub fn Draw.feeder(self, place: Place, side: Side) -> Size? {
  index = try place.previous(side)
  previous = @places[index]
  if previous.section == place.section and previous.tie.winner() == place.tie.team(side) {
    index
  } else {
    none
  }
}

// Goes through the matches in order, so that a tie is placed by the results before it, and never by
// a replay that comes later.
fn place_ties(season: Season, all_ties: [Tie], tie_of: [Size]) -> List<Place> {
  proved require tie_of.size == season.matches.size
  proved require is_in_order_of_play(tie_of) and has_begun(tie_of, all_ties.size)
  claim result.map(place => place.tie) == all_ties
  claim every place in result { comes_after_previous(result, place) }
  claim are_rightly_placed(season, result, tie_of)

  var places = List<Place>(), progress = Map<Text, Progress>()
  for bye in season.byes { progress[bye.team] = Progress { main_round: 1 } }

  for at, index in tie_of {
    invariant places.size <= all_ties.size and has_begun(tie_of[..at], places.size)
    invariant every done, place in places { place.tie == all_ties[done] }

    // The places so far already meet this function's claims.
    invariant every place in places { comes_after_previous(places, place) }
    invariant are_rightly_placed(season, places, tie_of)
    invariant every team: Text { sums_up(progress, season, places, team) }
    invariant leads_to_main_rounds(progress, places)
    invariant every team: Text {
      is_behind(progress, team) == is_in_back_door(season, places, tie_of[..at], team)
    }

    if index == places.size {
      tie = all_ties[index]
      home = progress.get(tie.team(:home)) else Progress {}
      away = progress.get(tie.team(:away)) else Progress {}
      place = place_between(tie, home, away, season)
      prove tie_of.find(index) == at
      prove sums_up(progress, season, places, tie.team(:home))
      prove sums_up(progress, season, places, tie.team(:away))
      prove is_rightly_placed(season, places, tie_of[..at], place)
      add_place(season, place, edit places, edit progress)
    }

    if season.matches[at].loser() is some(team) and places[index].gives_second_chance(season) {
      progress[team].section = :second_chance
    }
  }

  places
}

fn add_place(
  season: Season,
  take place: Place,
  edit places: List<Place>,
  edit progress: Map<Text, Progress>,
) {
  proved require every team: Text { sums_up(progress, season, places, team) }
  proved require leads_to_main_rounds(progress, places)
  claim places == old places + [old place]
  claim every team: Text { sums_up(progress, season, places, team) }
  claim leads_to_main_rounds(progress, places)
  claim every team: Text {
    is_behind(progress, team)
      == if plays_at(old place, team) {
        old place.section == :second_chance
      } else {
        is_behind(old progress, team)
      }
  }

  spec before = progress
  for side in Side.all {
    progress.get_or_insert(place.tie.team(side), Progress {}).pass_through(place, places.size)
  }

  prove sums_up(progress, season, places + [place], place.tie.team(:home))
  prove sums_up(progress, season, places + [place], place.tie.team(:away))

  // Nothing changes for the teams that aren't in this tie.
  prove every team: Text {
    if not plays_at(place, team) {
      progress.get(team) == before.get(team) and sums_up(before, season, places + [place], team)
    }
  }

  places.push(place)
}

// A team's latest place, the section that it's in now, and the last round that it reached in each.
type Progress {
  place: Size? = none,
  section: Section = :main,
  main_round: Int = 0,
  second_chance_round: Int = 0,
}

// The team's entry says just what looking back over `places` would find.
spec fn sums_up(progress: Map<Text, Progress>, season: Season, places: [Place], team: Str) -> Bool {
  entry = progress.get(team) else Progress {}
  entry.place == latest_place(places, team)
    and entry.main_round == round_reached(season, places, team, :main)
    and entry.second_chance_round == round_reached(season, places, team, :second_chance)
}

spec fn is_behind(progress: Map<Text, Progress>, team: Str) -> Bool {
  progress.get(team) is some(entry) and entry.section == :second_chance
}

// A team that last played in the main draw has reached the round of that place.
spec fn leads_to_main_rounds(progress: Map<Text, Progress>, places: [Place]) -> Bool {
  every _, reached in progress {
    if reached.place is some(index) {
      index < places.size
        and (places[index].section != :main or places[index].round == reached.main_round)
    }
  }
}

// A beaten team comes back into the main draw when it meets a team that's still there. That's after
// the rounds that feed the back door, even if its opponent had a bye in the last of them.
fn place_between(tie: Tie, home: Progress, away: Progress, season: Season) -> Place {
  main_round = max(home.main_round, away.main_round)
  (section, last_round) = match (home.section, away.section) {
    (:main, :main) => (Section.main, main_round)
    (:second_chance, :second_chance) =>
      (Section.second_chance, max(home.second_chance_round, away.second_chance_round))
    else => (Section.main, max(main_round, min(season.back_door, season.knockout_rounds())))
  }

  Place {
    tie,
    section,
    round: last_round + 1,
    home_previous: home.place,
    away_previous: away.place,
  }
}

fn Progress.pass_through(edit self, place: Place, index: Size) {
  @place = index
  @section = place.section
  match place.section {
    :main => @main_round = place.round
    :second_chance => @second_chance_round = place.round
  }
}
