// Flags a shoot-out after scores that aren't level.
part of flags

import /src/results { RawSeason }
import /src/season { tidy }

pub spec fn has_needless_shoot_out(game: Match) -> Bool {
  is_level = game.outcome is :played(home, away)
    and 3 * home.goals + home.points == 3 * away.goals + away.points

  game.shoot_out is not none and not is_level
}

spec fn flags_needless_shoot_outs(flags: [Flag], matches: [Match]) -> Bool {
  every game in matches {
    if has_needless_shoot_out(game) {
      flags.has(Flag { line: game.line, misfit: :needless_shoot_out })
    }
  }
}

spec fn has_needless_shoot_out_at(matches: [Match], line: Int) -> Bool {
  any game in matches { game.line == line and has_needless_shoot_out(game) }
}

fn needless_shoot_outs(matches: [Match]) -> List<Flag> {
  claim flags_needless_shoot_outs(result, matches)
  claim every flag in result {
    flag.misfit is :needless_shoot_out and has_needless_shoot_out_at(matches, flag.line)
  }

  var flags = List<Flag>()
  for game in matches {
    if game.shoot_out is not none and not game.is_won_on_penalties() {
      flags.push(Flag { line: game.line, misfit: :needless_shoot_out })
    }
  }

  flags
}

// The match is as it was read, before `tidy` moved it.
pub proof fn a_needless_shoot_out_is_flagged(raw: RawSeason, flags: [Flag], game: Match) {
  spec season = tidy(raw)

  require flags_self_matches(flags, season)
    and flags_needless_shoot_outs(flags, all_matches(season))
  require raw.matches.has(game)

  claim if has_needless_shoot_out(game) { flags.size > 0 }
}
