// Parts a season's group matches from its knockout. Names may be in any spelling.
import ./names { team_key }
import ./results { Bye, Match, Number, RawGroup, RawSeason }

// The teams in positions 1 to `top` qualify for the knockout.
pub data Group { line: Int, name: Text, top: Number, teams: List<Text>, matches: List<Match> }

// `knockout` has every match that isn't a group's.
pub data Stages { groups: List<Group>, byes: List<Bye>, knockout: List<Match> }

spec fn lists(group: RawGroup, key: Str) -> Bool {
  any team in group.teams { team_key(team) == key }
}

spec fn is_between(game: Match, a: Str, b: Str) -> Bool {
  (team_key(game.home) == a and team_key(game.away) == b)
    or (team_key(game.home) == b and team_key(game.away) == a)
}

// The index of the group whose two teams first meet in the match at `at`, or none for the knockout.
spec fn group_for(groups: [RawGroup], matches: [Match], at: Int) -> Int? {
  game = try matches.get(at)
  (home, away) = (team_key(game.home), team_key(game.away))
  index = try groups.find_where(group => lists(group, home))
  have_met = any earlier in 0..at { is_between(matches[earlier], home, away) }
  is_one_group = groups.find_where(group => lists(group, away)) == index
  if is_one_group and home != away and not have_met { index } else { none }
}

// The matches before `end` that belong to this group, or for none to the knockout, in order.
spec fn matches_for(groups: [RawGroup], matches: [Match], end: Int, index: Int?) -> [Match] {
  claim if groups.is_empty() and index is none and 0 <= end <= matches.size {
    result == matches[..end]
  }

  if not 0 < end <= matches.size { return [] }
  earlier = matches_for(groups, matches, end - 1, index)
  if group_for(groups, matches, end - 1) == index { earlier + [matches[end - 1]] } else { earlier }
}

// `stages` is `raw` with just its matches before `end`, each in the one list that it belongs in.
spec fn is_parted(stages: Stages, raw: RawSeason, end: Int) -> Bool {
  stages.byes == raw.byes
    and stages.knockout == matches_for(raw.groups, raw.matches, end, none)
    and stages.groups.size == raw.groups.size
    and every index, group in stages.groups {
      RawGroup { line: group.line, name: group.name, top: group.top, teams: group.teams }
          == raw.groups[index]
        and group.matches == matches_for(raw.groups, raw.matches, end, index)
    }
}

pub spec fn Stages.match_count(self) -> Int {
  @knockout.size + @groups.sum(group => group.matches.size)
}

pub spec fn Stages.has_match(self, game: Match) -> Bool {
  @knockout.has(game) or any group in @groups { group.matches.has(game) }
}

// The name is in a group's line, a bye or a knockout match, in just this spelling.
pub spec fn Stages.has_name(self, name: Str) -> Bool {
  (any group in @groups { group.teams.has(name) })
    or (any bye in @byes { bye.team == name })
    or any game in @knockout { game.home == name or game.away == name }
}

pub fn split_stages(raw: RawSeason) -> Stages {
  claim is_parted(result, raw, raw.matches.size)

  // No match is lost, or put in two lists.
  claim result.match_count() == raw.matches.size
  claim every game in raw.matches { result.has_match(game) }

  if raw.groups.is_empty() {
    return Stages { groups: [], byes: raw.byes, knockout: raw.matches }
  }

  var stages = Stages { groups: raw.groups.map(without_matches), byes: raw.byes, knockout: [] }
  group_of = assign_matches(raw.groups, raw.matches)
  for at, game in raw.matches {
    invariant is_parted(stages, raw, at)

    if group_of[at] is some(index) {
      stages.groups[index].matches.push(game)
    } else {
      stages.knockout.push(game)
    }
  }

  stages
}

fn without_matches(raw: RawGroup) -> Group {
  Group { line: raw.line, name: raw.name, top: raw.top, teams: raw.teams, matches: [] }
}

// Gives the index of each match's group, or none if it belongs to the knockout.
fn assign_matches(groups: [RawGroup], matches: [Match]) -> List<Size?> {
  claim result.size == matches.size
  claim every at, index in result { index == group_for(groups, matches, at) }

  by_key = index_teams(groups)
  var group_of = List<Size?>(), met = Set<(Text, Text)>()
  for at, game in matches {
    invariant group_of.size == at
    invariant every done, index in group_of { index == group_for(groups, matches, done) }
    invariant every a: Text {
      every b: Text {
        if a < b {
          met.has((a, b)) == any earlier in 0..at { is_between(matches[earlier], a, b) }
        }
      }
    }

    (home, away) = (team_key(game.home), team_key(game.away))
    is_first_meeting = met.add(if home < away { (home, away) } else { (away, home) })
    group = by_key.get(home)
    is_group_match = is_first_meeting and home != away and by_key.get(away) == group
    group_of.push(if is_group_match { group } else { none })
  }

  group_of
}

// Gives the index of each team's group under its `team_key`.
fn index_teams(groups: [RawGroup]) -> Map<Text, Size> {
  claim every key: Text {
    result.get(key) == groups.find_where(group => lists(group, key))
  }

  var by_key = Map<Text, Size>()
  for index, group in groups {
    for team in group.teams { _ = by_key.get_or_insert(team_key(team), index) }
  }

  by_key
}
