// Decides which of a group's teams go on to the knockout.
import ./results { Group, Season }
import ./tables { Row, rank }

pub type Fate = undecided | qualified | put_out

pub data Entry { row: Row, fate: Fate }

// The entries are in the order of the group's line.
pub fn group_table(season: Season, group: Group) -> List<Entry> {
  is_decided = not season.matches.is_empty() or first_missing_match(group) is none
  rank(group).map(row => Entry {
    row,
    fate: if not is_decided {
      :undecided
    } else if row.position <= group.top {
      :qualified
    } else {
      :put_out
    },
  })
}

// Gives the name of its group for each team that one put out.
pub fn find_put_out(season: Season) -> Map<Text, Text> {
  var put_out = Map<Text, Text>()
  for group in season.groups {
    for entry in group_table(season, group) {
      if entry.fate is :put_out { put_out[entry.row.team] = group.name }
    }
  }

  put_out
}

// The first team in the group's line with a match missing, and its first missing opponent. Each
// pair that's passed over has a match, so even a huge group is quick to search.
pub fn first_missing_match(group: Group) -> (Text, Text)? {
  met = Set.of(group.matches.map(game => (game.home, game.away)))
  for at, team in group.teams {
    for opponent in group.teams[at + 1..] {
      if not met.has((team, opponent)) and not met.has((opponent, team)) { return (team, opponent) }
    }
  }

  none
}
