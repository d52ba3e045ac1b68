// Rebuilds a season's draw, by following each team from one tie to its next.
import ./results { Season }
import ./ties { Tie, group_replays }

// `round` is the earliest that the tie can have been played in, counting from 1.
pub data Place { tie: Tie, round: Int }

// The places are in order of their first matches. `place_of` gives each match's index among them.
pub data Draw { season: Season, places: List<Place>, place_of: List<Size> }
  where place_of.size == season.matches.size and place_of.all(index => index < places.size)

// How far a team has come.
type Progress { main_round: Int = 0 }

pub fn Draw.rebuild(season: Season) -> Draw {
  // Each tie has one place, and each match is at its tie's.
  claim result.season == season
  claim result.places.map(place => place.tie) == group_replays(season.matches).ties
  claim result.place_of == group_replays(season.matches).tie_of

  grouping = group_replays(season.matches)
  Draw { season, places: place_ties(season, grouping.ties), place_of: grouping.tie_of }
}

fn place_ties(season: Season, all_ties: [Tie]) -> List<Place> {
  claim result.map(place => place.tie) == all_ties

  var places = List<Place>(), progress = Map<Text, Progress>()
  for team in season.byes { progress[team] = Progress { main_round: 1 } }
  for tie in all_ties {
    home = progress.get(tie.team(:home)) else Progress {}
    away = progress.get(tie.team(:away)) else Progress {}
    place = Place { tie, round: max(home.main_round, away.main_round) + 1 }
    for side in results.Side.all {
      progress[tie.team(side)] = Progress { main_round: place.round }
    }

    places.push(place)
  }

  places
}
