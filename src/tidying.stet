// Makes a Season from one that's just as it was read.
part of season

import ./late_byes { first_line, is_late, take_late_byes }
import ./names { team_key }
import ./results { RawSeason }
import ./spelling { has_respelled, has_same_match, respelled }
import ./stages { Stages, split_stages }
import ./ties { join_replays }

// Leaves just the knockout's matches and byes for the draw. A group match goes to its group, a
// team's match against itself to `self_matches`, and a bye for a team that has already played in
// the knockout to `late_byes`.
pub fn tidy(raw: RawSeason) -> Season {
  claim (result.line, result.title, result.team_count, result.back_door)
    == (raw.line, raw.title, raw.team_count, raw.back_door)

  // Nothing else is set aside, and the rest stay in order. A late bye leaves no other trace.
  spec typed = split_stages(raw)
  spec timely = typed.byes.filter(bye => not is_late(typed.knockout, bye))
  spec whole = respelled(Stages { ..typed, byes: timely })
  claim result.groups == whole.groups and result.byes == whole.byes
  claim result.matches == whole.knockout.filter(game => game.home != game.away)
  claim result.self_matches == whole.knockout.filter(game => game.home == game.away)

  // No team is lost with a match that's set aside.
  claim every team: Text { is_named(result, team) == whole.has_name(team) }

  // No bye that's listed below its team's first match gets into the draw.
  claim every bye in result.byes { not is_late(typed.knockout, bye) }

  // Each such bye is recorded once, with that match's line.
  spec late = typed.byes.filter(bye => is_late(typed.knockout, bye))
  claim result.late_byes.size == late.size and every at, bye in result.late_byes {
    bye.line == late[at].line
      and team_key(bye.team) == team_key(late[at].team)
      and first_line(typed.knockout, bye.team) == bye.played_line
  }

  // No match is lost or counted twice, and nothing in one changes but the spelling of its teams.
  claim match_count(result) == raw.matches.size
  claim every game in raw.matches { keeps_match(result, game) } by {
    prove typed.has_match(game)
    no_match_is_dropped(result, whole, game)
  }

  var stages = split_stages(raw)
  left_out = take_late_byes(edit stages.byes, stages.knockout)
  stages = respelled(stages)
  prove stages == whole
  late_byes = left_out.map(((bye, debut)) => LateBye {
    line: bye.line,
    team: stages.knockout[debut.at].team(debut.side),
    played_line: debut.line,
  })

  prove left_out.size == late.size and every at, found in left_out { found.0 == late[at] }
  prove every at, bye in late_byes { team_key(bye.team) == team_key(left_out[at].0.team) }
  proof self_matches_and_the_rest(stages.knockout)
  self_matches = stages.knockout.filter(game => game.home == game.away)
  stages.knockout.retain(game => game.home != game.away)
  Season {
    line: raw.line,
    title: raw.title,
    team_count: raw.team_count,
    back_door: raw.back_door,
    groups: take stages.groups,
    byes: take stages.byes,
    matches: take stages.knockout,
    self_matches,
    late_byes,
  }
}

spec fn match_count(season: Season) -> Int {
  season.groups.sum(group => group.matches.size) + season.matches.size + season.self_matches.size
}

spec fn keeps_match(season: Season, typed: Match) -> Bool {
  has_same_match(all_matches(season), typed) or has_same_match(season.self_matches, typed)
}

// The groups and the ties hold as many matches as were listed, less those of a team against itself.
pub proof fn no_match_is_lost_or_counted_twice(raw: RawSeason) {
  claim if tidy(raw) returns season {
    in_groups = season.groups.sum(group => group.matches.size)
    in_ties = join_replays(season.matches).ties.sum(tie => tie.matches.size)
    in_groups + in_ties + season.self_matches.size == raw.matches.size
  }
}

proof fn no_match_is_dropped(season: Season, whole: Stages, typed: Match) {
  require season.groups == whole.groups
  require season.matches == whole.knockout.filter(game => game.home != game.away)
  require season.self_matches == whole.knockout.filter(game => game.home == game.away)
  claim if has_respelled(whole, typed) { keeps_match(season, typed) }
}

proof fn self_matches_and_the_rest(matches: [Match]) {
  claim matches.count(game => game.home == game.away)
      + matches.count(game => game.home != game.away)
    == matches.size
}
