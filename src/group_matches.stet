// Parts a season's group matches from its knockout.
import ./names { team_key }
import ./results { Group, Match, Season }

spec fn lists(group: Group, key: Str) -> Bool {
  any team in group.teams { team_key(team) == key }
}

spec fn is_between(game: Match, a: Str, b: Str) -> Bool {
  (team_key(game.home) == a and team_key(game.away) == b)
    or (team_key(game.home) == b and team_key(game.away) == a)
}

// The index of the group whose two teams first meet in the match at `at`, or none for the knockout.
spec fn group_for(groups: [Group], matches: [Match], at: Int) -> Int? {
  game = try matches.get(at)
  (home, away) = (team_key(game.home), team_key(game.away))
  index = try groups.find_where(group => lists(group, home))
  have_met = any earlier in 0..at { is_between(matches[earlier], home, away) }
  is_one_group = groups.find_where(group => lists(group, away)) == index
  if is_one_group and home != away and not have_met { index } else { none }
}

// The matches before `end` that belong to this group, or for none to the knockout, in order.
spec fn matches_for(groups: [Group], matches: [Match], end: Int, index: Int?) -> [Match] {
  claim if groups.is_empty() and index is none and 0 <= end <= matches.size {
    result == matches[..end]
  }

  if not 0 < end <= matches.size { return [] }
  earlier = matches_for(groups, matches, end - 1, index)
  if group_for(groups, matches, end - 1) == index { earlier + [matches[end - 1]] } else { earlier }
}

// `season` is `typed` with just its matches before `end`, each in the one list that it belongs in.
spec fn is_parted(season: Season, typed: Season, end: Int) -> Bool {
  season == Season { ..typed, groups: season.groups, matches: season.matches }
    and season.matches == matches_for(typed.groups, typed.matches, end, none)
    and season.groups.size == typed.groups.size
    and every index, group in season.groups {
      group == Group { ..typed.groups[index], matches: group.matches }
        and group.matches
          == typed.groups[index].matches + matches_for(typed.groups, typed.matches, end, index)
    }
}

pub spec fn match_count(season: Season) -> Int {
  season.matches.size + season.groups.sum(group => group.matches.size)
}

// Moves each group match to its group. Names may still be in any spelling.
pub fn with_group_matches_apart(take season: Season) -> Season {
  spec typed = old season
  claim is_parted(result, typed, typed.matches.size)

  // No match is lost, or put in two lists.
  claim match_count(result) == match_count(typed)
  claim every game in typed.matches {
    result.matches.has(game) or any group in result.groups { group.matches.has(game) }
  }

  if season.groups.is_empty() { return season }

  group_of = assign_matches(season.groups, season.matches)
  listed = replace(edit season.matches, [])
  for at, game in take listed {
    invariant is_parted(season, typed, at)

    if group_of[at] is some(index) {
      season.groups[index].matches.push(game)
    } else {
      season.matches.push(game)
    }
  }

  season
}

// Gives the index of each match's group, or none if it belongs to the knockout.
fn assign_matches(groups: [Group], matches: [Match]) -> List<Size?> {
  claim result.size == matches.size
  claim every at, index in result { index == group_for(groups, matches, at) }

  by_key = index_teams(groups)
  var group_of = List<Size?>(), met = Set<(Text, Text)>()
  for at, game in matches {
    invariant group_of.size == at
    invariant every done, index in group_of { index == group_for(groups, matches, done) }
    invariant every a: Text {
      every b: Text {
        if a < b {
          met.has((a, b)) == any earlier in 0..at { is_between(matches[earlier], a, b) }
        }
      }
    }

    (home, away) = (team_key(game.home), team_key(game.away))
    is_first_meeting = met.add(if home < away { (home, away) } else { (away, home) })
    group = by_key.get(home)
    is_group_match = is_first_meeting and home != away and by_key.get(away) == group
    group_of.push(if is_group_match { group } else { none })
  }

  group_of
}

// Gives the index of each team's group under its `team_key`.
fn index_teams(groups: [Group]) -> Map<Text, Size> {
  claim every key: Text {
    result.get(key) == groups.find_where(group => lists(group, key))
  }

  var by_key = Map<Text, Size>()
  for index, group in groups {
    for team in group.teams { _ = by_key.get_or_insert(team_key(team), index) }
  }

  by_key
}
