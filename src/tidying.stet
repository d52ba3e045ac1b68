// Makes a season ready for its draw.
import ./group_matches { match_count, with_group_matches_apart }
import ./late_byes { first_line, is_late, take_late_byes }
import ./names { team_key }
import ./results { Group, LateBye, Match, Season, all_matches, has_group_bye_or_match, is_named }
import ./spelling { has_same_match, is_same_match, respelled }
import ./ties { group_replays }

// Leaves just the knockout's matches and byes for the draw. A group match is moved to its group, a
// team's match against itself to `self_matches`, and a bye for a team that has already played in
// the knockout to `late_byes`.
pub fn tidy(take typed: Season) -> Season {
  // Nothing else is set aside, and the rest stay in order. A late bye leaves no other trace.
  spec listed = with_group_matches_apart(old typed)
  spec timely = listed.byes.filter(bye => not is_late(listed.matches, bye))
  spec whole = respelled(Season { ..listed, byes: timely })
  claim result == Season {
    ..whole,
    matches: whole.matches.filter(game => game.home != game.away),
    self_matches: whole.matches.filter(game => game.home == game.away),
    late_byes: result.late_byes,
  }

  // No team is lost with a match that's set aside.
  claim every team: Text {
    is_named(result, team) == has_group_bye_or_match(whole, team)
  }

  // No bye that's listed below its team's first match gets into the draw.
  claim every bye in result.byes { not is_late(listed.matches, bye) }

  // Each such bye is recorded once, with that match's line.
  spec late = listed.byes.filter(bye => is_late(listed.matches, bye))
  claim result.late_byes.size == late.size and every at, bye in result.late_byes {
    bye.line == late[at].line
      and team_key(bye.team) == team_key(late[at].team)
      and first_line(listed.matches, bye.team) == bye.played_line
  }

  var season = with_group_matches_apart(typed)
  left_out = take_late_byes(edit season.byes, season.matches)
  season = respelled(season)
  prove season == whole
  season.late_byes = left_out.map(((bye, debut)) => LateBye {
    line: bye.line,
    team: season.matches[debut.at].team(debut.side),
    played_line: debut.line,
  })

  season.self_matches = season.matches.filter(game => game.home == game.away)
  season.matches.retain(game => game.home != game.away)
  season
}

// The groups and the ties hold as many matches as were listed, less those of a team against itself.
pub proof fn no_match_is_lost_or_counted_twice(typed: Season) {
  spec tidied = tidy(typed)
  spec in_groups = tidied.groups.sum(group => group.matches.size)
  spec in_ties = group_replays(tidied.matches).ties.sum(tie => tie.matches.size)
  claim in_groups + in_ties + tidied.self_matches.size == match_count(typed)

  listed = with_group_matches_apart(typed)
  whole = respelled(Season {
    ..listed,
    byes: listed.byes.filter(bye => not is_late(listed.matches, bye)),
  })

  as_many_group_matches(whole.groups, listed.groups)
  self_matches_and_the_rest(whole.matches)
}

// Wherever a match goes, nothing in it changes but the spelling of its teams.
pub proof fn every_match_is_kept(typed: Season, game: Match) {
  require typed.matches.has(game)

  spec tidied = tidy(typed)
  claim has_same_match(all_matches(tidied), game) or has_same_match(tidied.self_matches, game)

  listed = with_group_matches_apart(typed)
  whole = respelled(Season {
    ..listed,
    byes: listed.byes.filter(bye => not is_late(listed.matches, bye)),
  })

  if listed.matches.find(game) is some(at) {
    kept = whole.matches[at]
    prove is_same_match(kept, game)
    prove tidied.matches.has(kept) or tidied.self_matches.has(kept)
    prove all_matches(tidied).has(kept) or tidied.self_matches.has(kept)
  } else if listed.groups.find_where(group => group.matches.has(game)) is some(index)
      and listed.groups[index].matches.find(game) is some(at) {
    kept = whole.groups[index].matches[at]
    prove is_same_match(kept, game)
    prove all_matches(tidied).has(kept)
  }
}

proof fn as_many_group_matches(a: [Group], b: [Group]) {
  require a.size == b.size and every at, group in a { group.matches.size == b[at].matches.size }
  claim a.sum(group => group.matches.size) == b.sum(group => group.matches.size)
}

proof fn self_matches_and_the_rest(matches: [Match]) {
  claim matches.count(game => game.home == game.away)
      + matches.count(game => game.home != game.away)
    == matches.size
}
