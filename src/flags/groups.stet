// Flags a group with a match missing, and a team that's in the knockout though it didn't qualify.
part of flags

import /src/qualifying { find_put_out, first_missing_match, is_finished, is_put_out, puts_out }

spec fn flags_unfinished_groups(flags: [Flag], season: Season) -> Bool {
  every group in season.groups {
    is_finished(group) or any flag in flags {
      flag.line == group.line and flag.misfit is :missing_match(_, _, _, _, _)
    }
  }
}

fn unfinished_groups(season: Season) -> List<Flag> {
  claim every flag in result { flag.misfit is :missing_match(_, _, _, _, _) }
  claim flags_unfinished_groups(result, season)

  var flags = List<Flag>()
  for group in season.groups {
    (team, opponent) = first_missing_match(group) else continue
    due = group.teams.size * (group.teams.size - 1) / 2
    misfit = Misfit.missing_match(group.name, group.matches.size, due, team, opponent)
    flags.push(Flag { line: group.line, misfit })
  }

  flags
}

// A team that its group put out is flagged at each of its knockout matches.
spec fn flags_unqualified_teams(flags: [Flag], season: Season) -> Bool {
  every game in season.matches {
    every side: Side {
      if is_put_out(season, game.team(side)) {
        any flag in flags {
          flag.line == game.line
            and flag.misfit is :not_qualified(team, _)
            and team == game.team(side)
        }
      }
    }
  }
}

spec fn is_put_out_by(season: Season, team: Str, group_name: Str) -> Bool {
  any group in season.groups { group.name == group_name and puts_out(season, group, team) }
}

fn unqualified_teams(season: Season) -> List<Flag> {
  claim every flag in result {
    flag.misfit is :not_qualified(team, group) and is_put_out_by(season, team, group)
  }

  claim flags_unqualified_teams(result, season)

  var flags = List<Flag>()
  put_out = find_put_out(season)
  for game in season.matches {
    for side in Side.all {
      if put_out.get(game.team(side)) is some(group) {
        flags.push(Flag { line: game.line, misfit: :not_qualified(game.team(side), group) })
      }
    }
  }

  flags
}
