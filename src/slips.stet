// The slips in copying that can leave a season with a draw that looks sound.
part of flags

import ./results { Match }

pub spec fn has_needless_shoot_out(game: Match) -> Bool {
  game.shoot_out is not none
    and game.outcome is :played(home, away)
    and 3 * home.goals + home.points != 3 * away.goals + away.points
}
