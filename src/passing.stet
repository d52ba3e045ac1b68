// What's sure of a season that passes, which is one whose report has no flag. None of this is run.
part of report

import ./defeats { plays_on }
import ./draw { skips_round }
import ./flags { has_needless_shoot_out, has_same_result, starts_late }
import ./season { all_matches }

// These rules follow a team from one match to another, which can't be done until it has one
// spelling. So they're stated of the draw, and not of the season as it was read.
pub proof fn a_season_that_passes_has_a_sound_draw(raw: RawSeason, as_list: Bool) {
  require not season_report(raw, as_list).has_flags

  spec draw = Draw.rebuild(tidy(raw))

  // It has champions.
  claim find_champion(draw, Defeats.follow(draw)) is not none

  // No team plays on.
  claim every game in all_matches(draw.season) {
    every team: Text { not plays_on(draw, team, game) }
  }

  // No round that gives a second chance was left out.
  claim every round in 1..=raw.back_door { not skips_round(draw, round) }

  // With a back door, no team misses round 1 without a bye.
  claim every index in 0..draw.places.size {
    every team: Text { not starts_late(draw, team, index) }
  }

  // No result is typed twice.
  claim every game in all_matches(draw.season) {
    every earlier in all_matches(draw.season) {
      not (earlier.line < game.line and has_same_result(game, earlier))
    }
  }
}

// This rule is about one line, whoever played. So it's stated of the season as it was read, and
// holds wherever `tidy` puts the match.
pub proof fn a_season_that_passes_has_no_needless_shoot_out(raw: RawSeason, as_list: Bool) {
  require not season_report(raw, as_list).has_flags
  claim every game in raw.matches { not has_needless_shoot_out(game) }
}
