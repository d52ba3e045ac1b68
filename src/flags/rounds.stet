// Flags a round that's skipped, a round too many, and a team that misses round 1.
part of flags

import /src/placing { plays_at }
import /src/season { has_bye }

spec fn flags_skipped_rounds(flags: [Flag], draw: Draw) -> Bool {
  every round in 1..=draw.season.back_door {
    if skips_round(draw, round) {
      any flag in flags { flag.misfit is :skipped_round(named) and named == round }
    }
  }
}

// A tie with a returning team is placed after the back door's rounds, and one with a team that had
// a bye is placed after round 1, whether or not those rounds were played.
fn skipped_rounds(draw: Draw) -> List<Flag> {
  claim every flag in result {
    flag.misfit is :skipped_round(round) and skips_round(draw, round)
  }

  claim flags_skipped_rounds(result, draw)

  var flags = List<Flag>()
  rounds = draw.places.filter_map(place => place.main_round())
  last = rounds.max() else return []
  played = Set.of(rounds)
  for round in 1..min(last, draw.season.back_door + 1) {
    if not played.has(round) {
      flags.push(Flag { line: draw.season.line, misfit: :skipped_round(round) })
    }
  }

  flags
}

fn extra_rounds(draw: Draw) -> List<Flag> {
  claim every flag in result { flag.misfit is :extra_round(_, _) }

  var flags = List<Flag>()

  // Every team may still be in when the back door closes.
  most = draw.season.back_door + draw.season.knockout_rounds()
  for place in draw.places {
    if place.section == :main and place.round > most {
      flags.push(Flag { line: place.tie.matches[0].line, misfit: :extra_round(place.round, most) })
    }
  }

  flags
}

// The season has a back door, and this is the first tie of a team with no bye, but not in round 1.
pub spec fn starts_late(draw: Draw, team: Str, index: Int) -> Bool {
  draw.season.back_door >= 1
    and not has_bye(draw.season, team)
    and draw.places.find_where(place => plays_at(place, team)) == index
    and draw.places[index].round > 1
}

spec fn flags_late_starts(flags: [Flag], draw: Draw) -> Bool {
  every index, place in draw.places {
    every team: Text {
      if starts_late(draw, team, index) {
        flags.has(Flag { line: place.tie.matches[0].line, misfit: :late_start(team) })
      }
    }
  }
}

spec fn starts_late_at(draw: Draw, team: Str, line: Int) -> Bool {
  any index, place in draw.places {
    place.tie.matches[0].line == line and starts_late(draw, team, index)
  }
}

fn late_starts(draw: Draw) -> List<Flag> {
  claim flags_late_starts(result, draw)
  claim every flag in result {
    flag.misfit is :late_start(team) and starts_late_at(draw, team, flag.line)
  }

  if draw.season.back_door == 0 { return [] }

  var flags = List<Flag>(), started = Set.of(draw.season.byes.map(bye => bye.team))
  for index, place in draw.places {
    invariant every team: Text {
      started.has(team)
        == (has_bye(draw.season, team)
          or any earlier in 0..index { plays_at(draw.places[earlier], team) })
    }

    for side in Side.all {
      team = place.tie.team(side)
      if started.add(team) and place.round > 1 {
        flags.push(Flag { line: place.tie.matches[0].line, misfit: :late_start(team) })
      }
    }
  }

  flags
}
