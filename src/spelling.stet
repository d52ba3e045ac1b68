// Gives each team one spelling, so that a slip in typing can't bring a beaten team back as a new
// one.
import ./names { team_key }
import ./results { Match }
import ./stages { Group, Stages }

pub fn respelled(take stages: Stages) -> Stages {
  // Only names change, each to a spelling of the same team.
  spec typed = old stages
  claim result.byes.size == typed.byes.size and every at, bye in result.byes {
    bye.line == typed.byes[at].line and team_key(bye.team) == team_key(typed.byes[at].team)
  }

  claim are_same_matches(result.knockout, typed.knockout)
  claim result.groups.size == typed.groups.size
    and every at, group in result.groups { is_same_group(group, typed.groups[at]) }

  // So no match is lost or gained.
  claim result.match_count() == typed.match_count() and keeps_matches(result, typed)

  // No team is left with two spellings.
  claim every a: Text {
    every b: Text {
      if has_spelling(result, a) and has_spelling(result, b) and team_key(a) == team_key(b) {
        a == b
      }
    }
  }

  var spellings = Spellings { by_key: Map() }
  for at, edit group in stages.groups {
    invariant every done in 0..at { is_same_group(stages.groups[done], typed.groups[done]) }
    invariant every name: Text {
      every done in 0..at {
        if is_in(stages.groups[done], name) { spellings.keeps(name) }
      }
    }

    spellings.respell_group(edit group)
  }

  spec after_groups = spellings
  for at, edit bye in stages.byes {
    invariant spellings.extends(after_groups)
    invariant every done in 0..at {
      spellings.by_key.get(team_key(typed.byes[done].team)) == stages.byes[done].team
    }

    spellings.respell(edit bye.team)
  }

  spellings.respell_matches(edit stages.knockout)

  // Without this step, only the longer search proves that no team has two spellings.
  prove every name: Text {
    if has_spelling(stages, name) { spellings.keeps(name) }
  }

  proof respelling_keeps_matches(stages, typed)
  stages
}

// Each match is still there, as the same match between the same teams.
proof fn respelling_keeps_matches(stages: Stages, typed: Stages) {
  require are_same_matches(stages.knockout, typed.knockout)
  require stages.groups.size == typed.groups.size
    and every at, group in stages.groups { is_same_group(group, typed.groups[at]) }

  claim stages.match_count() == typed.match_count()
  claim keeps_matches(stages, typed)
}

pub spec fn has_respelled(stages: Stages, typed: Match) -> Bool {
  has_same_match(stages.knockout, typed)
    or any group in stages.groups { has_same_match(group.matches, typed) }
}

spec fn keeps_matches(stages: Stages, typed: Stages) -> Bool {
  every game: Match {
    if typed.has_match(game) { has_respelled(stages, game) }
  }
}

spec fn are_same_matches(matches: [Match], typed: [Match]) -> Bool {
  matches.size == typed.size and every at, game in matches { is_same_match(game, typed[at]) }
}

spec fn is_same_match(game: Match, typed: Match) -> Bool {
  game == Match { ..typed, home: game.home, away: game.away }
    and team_key(game.home) == team_key(typed.home)
    and team_key(game.away) == team_key(typed.away)
}

pub spec fn has_same_match(matches: [Match], typed: Match) -> Bool {
  any game in matches { is_same_match(game, typed) }
}

spec fn is_same_group(group: Group, typed: Group) -> Bool {
  group == Group { ..typed, teams: group.teams, matches: group.matches }
    and are_same_matches(group.matches, typed.matches)
    and group.teams.size == typed.teams.size
    and every at, team in group.teams { team_key(team) == team_key(typed.teams[at]) }
}

spec fn is_in(group: Group, name: Str) -> Bool {
  group.teams.has(name) or any game in group.matches { game.home == name or game.away == name }
}

spec fn has_spelling(stages: Stages, name: Str) -> Bool {
  stages.has_name(name) or any group in stages.groups { is_in(group, name) }
}

type Spellings { by_key: Map<Text, Text> }
  claim every key, spelling in @by_key { team_key(spelling) == key }

spec fn Spellings.keeps(self, name: Str) -> Bool {
  any _, spelling in @by_key { spelling == name }
}

spec fn Spellings.extends(self, earlier: Spellings) -> Bool {
  every key, spelling in earlier.by_key { @by_key.get(key) == spelling }
}

// The first spelling that's seen is the one that's kept.
fn Spellings.respell(edit self, edit team: Text) {
  team = @by_key.get_or_insert(team_key(team), team)
}

fn Spellings.respell_group(edit self, edit group: Group) {
  claim @extends(old self) and is_same_group(group, old group)
  claim every name: Text {
    if is_in(group, name) { @keeps(name) }
  }

  for at, edit team in group.teams {
    invariant every done in 0..at {
      @by_key.get(team_key((old group).teams[done])) == group.teams[done]
    }

    @respell(edit team)
  }

  @respell_matches(edit group.matches)
}

fn Spellings.respell_matches(edit self, edit matches: List<Match>) {
  claim @extends(old self) and are_same_matches(matches, old matches)
  claim every game in matches { @keeps(game.home) and @keeps(game.away) }

  for edit game in matches {
    @respell(edit game.home)
    @respell(edit game.away)
  }
}
