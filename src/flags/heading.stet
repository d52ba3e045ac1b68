// Flags a season that names the wrong number of teams, or has no champions.
part of flags

import /src/champions { teams_left_in }

fn wrong_team_count(season: Season) -> List<Flag> {
  claim every flag in result { flag.misfit is :wrong_team_count(_, _) }

  found = season.teams().size
  if found == season.team_count { return [] }
  [Flag { line: season.line, misfit: :wrong_team_count(season.team_count, found) }]
}

spec fn denies_title(flag: Flag) -> Bool { flag.misfit is :no_champion(_) | :title_withheld(_) }

fn missing_title(draw: Draw, defeats: Defeats) -> List<Flag> {
  claim every flag in result { denies_title(flag) }
  claim result.is_empty() == (find_champion(draw, defeats) is not none)

  if find_champion(draw, defeats) is not none { return [] }
  still_in = teams_left_in(draw.season, defeats)
  misfit: Misfit = if still_in is [team] { :title_withheld(team) } else { :no_champion(still_in) }
  [Flag { line: draw.season.line, misfit }]
}
