// Decides which of a group's teams go on to the knockout.
import ./ranking { position }
import ./season { Season }
import ./stages { Group }
import ./tables { Row, differ_only_in_penalties, penalties_never_change_a_table, rank }

pub type Fate = undecided | qualified | put_out

pub data Entry { row: Row, fate: Fate }

spec fn have_met(group: Group, a: Str, b: Str) -> Bool {
  any game in group.matches {
    (game.home == a and game.away == b) or (game.home == b and game.away == a)
  }
}

pub spec fn is_finished(group: Group) -> Bool {
  every first in 0..group.teams.size {
    every second in first + 1..group.teams.size {
      have_met(group, group.teams[first], group.teams[second])
    }
  }
}

spec fn is_decided(season: Season, group: Group) -> Bool {
  season.matches.size > 0 or is_finished(group)
}

pub spec fn puts_out(season: Season, group: Group, team: Str) -> Bool {
  group.teams.has(team) and is_decided(season, group) and position(group, team) > group.top
}

pub spec fn is_put_out(season: Season, team: Str) -> Bool {
  any group in season.groups { puts_out(season, group, team) }
}

// The entries are in the order of the group's line.
pub fn group_table(season: Season, group: Group) -> List<Entry> {
  claim result.map(entry => entry.row) == rank(group)
  claim every entry in result {
    (entry.fate is :put_out) == puts_out(season, group, entry.row.team)
      and (entry.fate is :undecided) == not is_decided(season, group)
  }

  is_waiting = season.matches.is_empty() and first_missing_match(group) is not none
  rank(group).map(row => Entry {
    row,
    fate: if is_waiting {
      :undecided
    } else if row.position <= group.top {
      :qualified
    } else {
      :put_out
    },
  })
}

pub proof fn penalties_never_change_who_qualifies(season: Season, a: Group, b: Group) {
  require a.teams == b.teams and a.top == b.top and differ_only_in_penalties(a.matches, b.matches)
  claim group_table(season, a) == group_table(season, b)

  penalties_never_change_a_table(a, b)
  prove is_finished(a) == is_finished(b)
}

// Gives the name of its group for each team that one put out.
pub fn find_put_out(season: Season) -> Map<Text, Text> {
  claim every team: Text { result.has(team) == is_put_out(season, team) }
  claim every team, name in result {
    any group in season.groups { group.name == name and puts_out(season, group, team) }
  }

  var put_out = Map<Text, Text>()
  for at, group in season.groups {
    invariant every team: Text {
      put_out.has(team) == any done in 0..at { puts_out(season, season.groups[done], team) }
    }

    for row, entry in group_table(season, group) {
      invariant every team: Text {
        put_out.has(team)
          == ((any done in 0..at { puts_out(season, season.groups[done], team) })
            or (group.teams[..row].has(team) and puts_out(season, group, team)))
      }

      if entry.fate is :put_out { put_out[entry.row.team] = group.name }
    }
  }

  put_out
}

// The first team in the group's line with a match missing, and its first missing opponent. Each
// pair that's passed over has a match, so even a huge group is quick to search.
pub fn first_missing_match(group: Group) -> (Text, Text)? {
  claim (result is none) == is_finished(group)

  met = Set.of(group.matches.map(game => (game.home, game.away)))
  for at, team in group.teams {
    for opponent in group.teams[at + 1..] {
      if not met.has((team, opponent)) and not met.has((opponent, team)) { return (team, opponent) }
    }
  }

  none
}
