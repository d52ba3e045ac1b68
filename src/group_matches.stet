// Parts a season's group matches from its knockout.
import ./names { team_key }
import ./results { Group, Match, Season }

// Moves each group match to its group. Names may still be in any spelling.
pub fn with_group_matches_apart(take season: Season) -> Season {
  if season.groups.is_empty() { return season }

  group_of = assign_matches(season.groups, season.matches)
  listed = replace(edit season.matches, [])
  for at, game in take listed {
    if group_of[at] is some(index) {
      season.groups[index].matches.push(game)
    } else {
      season.matches.push(game)
    }
  }

  season
}

// Gives the index of each match's group, or none if it belongs to the knockout.
fn assign_matches(groups: [Group], matches: [Match]) -> List<Size?> {
  by_key = index_teams(groups)
  var group_of = List<Size?>(), met = Set<(Text, Text)>()
  for game in matches {
    (home, away) = (team_key(game.home), team_key(game.away))
    is_first_meeting = met.add(if home < away { (home, away) } else { (away, home) })
    group = by_key.get(home)
    is_group_match = is_first_meeting and home != away and by_key.get(away) == group
    group_of.push(if is_group_match { group } else { none })
  }

  group_of
}

// Gives the index of each team's group under its `team_key`.
fn index_teams(groups: [Group]) -> Map<Text, Size> {
  var by_key = Map<Text, Size>()
  for index, group in groups {
    for team in group.teams { _ = by_key.get_or_insert(team_key(team), index) }
  }

  by_key
}
