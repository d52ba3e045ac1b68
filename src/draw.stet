// Rebuilds a season's draw, by following each team from one tie to its next.
import ./results { Season }
import ./ties { Tie, group_replays }

pub type Section = main | second_chance

// `round` is the earliest of its section that the tie can have been played in, counting from 1.
pub data Place { tie: Tie, section: Section, round: Int } where round >= 1

// Whether a team that was unbeaten can lose here and stay in.
pub fn Place.gives_second_chance(self, season: Season) -> Bool {
  @section == :main and @round <= season.back_door
}

// The places are in order of their first matches. `place_of` gives each match's index among them.
pub data Draw { season: Season, places: List<Place>, place_of: List<Size> }
  where place_of.size == season.matches.size and place_of.all(index => index < places.size)

pub fn Draw.rebuild(season: Season) -> Draw {
  // Each tie has one place, and each match is at its tie's.
  claim result.season == season
  claim result.places.map(place => place.tie) == group_replays(season.matches).ties
  claim result.place_of == group_replays(season.matches).tie_of

  grouping = group_replays(season.matches)
  Draw { season, places: place_ties(season, grouping.ties), place_of: grouping.tie_of }
}

fn place_ties(season: Season, all_ties: [Tie]) -> List<Place> {
  claim result.map(place => place.tie) == all_ties

  var places = List<Place>(), progress = Map<Text, Progress>()
  for team in season.byes { progress[team] = Progress { main_round: 1 } }
  for tie in all_ties {
    home = progress.get(tie.team(:home)) else Progress {}
    away = progress.get(tie.team(:away)) else Progress {}
    place = place_between(tie, home, away)
    progress[tie.team(:home)] = home.after(place, tie.team(:home), season)
    progress[tie.team(:away)] = away.after(place, tie.team(:away), season)
    places.push(place)
  }

  places
}

// The section that a team is in, and the last round that it reached in each.
type Progress { section: Section = :main, main_round: Int = 0, second_chance_round: Int = 0 }

// A beaten team comes back into the main draw when it meets a team that's still there.
fn place_between(tie: Tie, home: Progress, away: Progress) -> Place {
  if home.section == :second_chance and away.section == :second_chance {
    round = max(home.second_chance_round, away.second_chance_round) + 1
    Place { tie, section: :second_chance, round }
  } else {
    Place { tie, section: :main, round: max(home.main_round, away.main_round) + 1 }
  }
}

fn Progress.after(self, place: Place, team: Str, season: Season) -> Progress {
  match place.section {
    :second_chance => Progress { ..self, second_chance_round: place.round }
    :main => {
      drops = place.tie.loser() == team and place.gives_second_chance(season)
      Progress {
        ..self,
        section: if drops { :second_chance } else { :main },
        main_round: place.round,
      }
    }
  }
}
