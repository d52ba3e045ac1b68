// The slips in copying that can leave a season with a draw that looks sound.
part of flags

import ./names { every_match_is_kept, is_same_match, team_key, tidy }
import ./placing { plays_at }
import ./results { Match, has_bye }

pub spec fn has_needless_shoot_out(game: Match) -> Bool {
  is_level = game.outcome is :played(home, away)
    and 3 * home.goals + home.points == 3 * away.goals + away.points

  game.shoot_out is not none and not is_level
}

spec fn is_slip(flag: Flag) -> Bool { flag.misfit is :needless_shoot_out | :late_start(_) }

spec fn flags_needless_shoot_outs(flags: [Flag], matches: [Match]) -> Bool {
  every game in matches {
    if has_needless_shoot_out(game) {
      flags.has(Flag { line: game.line, misfit: :needless_shoot_out })
    }
  }
}

spec fn is_fair_to_shoot_outs(flag: Flag, matches: [Match]) -> Bool {
  if flag.misfit is :needless_shoot_out {
    any game in matches { game.line == flag.line and has_needless_shoot_out(game) }
  }
}

fn needless_shoot_outs(matches: [Match]) -> List<Flag> {
  claim flags_needless_shoot_outs(result, matches)
  claim every flag in result {
    flag.misfit is :needless_shoot_out and is_fair_to_shoot_outs(flag, matches)
  }

  var flags = List<Flag>()
  for game in matches {
    if game.shoot_out is not none and not game.is_won_on_penalties() {
      flags.push(Flag { line: game.line, misfit: :needless_shoot_out })
    }
  }

  flags
}

// The match is as it was read, before names.tidy moved it.
pub proof fn a_needless_shoot_out_is_flagged(typed: Season, flags: [Flag], game: Match) {
  spec tidied = tidy(typed)

  require flags_self_matches(flags, tidied)
    and flags_needless_shoot_outs(flags, all_matches(tidied))
  require typed.matches.has(game)

  claim if has_needless_shoot_out(game) { flags.size > 0 }

  every_match_is_kept(typed, game)
  if all_matches(tidied).first_where(each => is_same_match(each, game)) is some(kept) {
    prove has_needless_shoot_out(kept) == has_needless_shoot_out(game)
  }
}

// The season has a back door, and this is the first tie of a team with no bye, but not in round 1.
pub spec fn starts_late(draw: Draw, team: Str, index: Int) -> Bool {
  draw.season.back_door >= 1
    and not has_bye(draw.season, team)
    and draw.places.find_where(place => plays_at(place, team)) == index
    and draw.places[index].round > 1
}

spec fn flags_late_starts(flags: [Flag], draw: Draw) -> Bool {
  every index, place in draw.places {
    every team: Text {
      if starts_late(draw, team, index) {
        flags.has(Flag { line: place.tie.matches[0].line, misfit: :late_start(team) })
      }
    }
  }
}

spec fn is_fair_to_starters(flag: Flag, draw: Draw) -> Bool {
  if flag.misfit is :late_start(team) {
    any index, place in draw.places {
      place.tie.matches[0].line == flag.line and starts_late(draw, team, index)
    }
  }
}

fn late_starts(draw: Draw) -> List<Flag> {
  claim flags_late_starts(result, draw)
  claim every flag in result {
    flag.misfit is :late_start(_) and is_fair_to_starters(flag, draw)
  }

  if draw.season.back_door == 0 { return [] }

  var flags = List<Flag>(), started = Set.of(draw.season.byes.map(bye => bye.team))
  for index, place in draw.places {
    invariant every team: Text {
      started.has(team)
        == (has_bye(draw.season, team)
          or any earlier in 0..index { plays_at(draw.places[earlier], team) })
    }

    for side in Side.all {
      team = place.tie.team(side)
      if started.add(team) and place.round > 1 {
        flags.push(Flag { line: place.tie.matches[0].line, misfit: :late_start(team) })
      }
    }
  }

  flags
}

// Each side has the same goals, points and penalties in both matches, or else each has the other's.
spec fn has_same_figures(a: Match, b: Match, is_turned_round: Bool) -> Bool {
  :played(home, away) = b.outcome else return false
  if not is_turned_round { return a.outcome == b.outcome and a.shoot_out == b.shoot_out }
  a.outcome == :played(away, home)
    and a.shoot_out?.home == b.shoot_out?.away
    and a.shoot_out?.away == b.shoot_out?.home
}

// The matches are as they were read, so their teams may be in any spelling.
pub spec fn is_typed_again(game: Match, earlier: Match) -> Bool {
  teams = (team_key(game.home), team_key(game.away))
  (home, away) = (team_key(earlier.home), team_key(earlier.away))
  earlier.line < game.line
    and ((teams == (home, away) and has_same_figures(game, earlier, is_turned_round: false))
      or (teams == (away, home) and has_same_figures(game, earlier, is_turned_round: true)))
}
