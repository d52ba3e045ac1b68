// Arranges a draw's places into named rounds, for printing.
import ./defeats { Defeats }
import ./draw { Draw, Section, is_in_last_round, won_at }
import ./results { Side }

// `places` holds indexes into the draw's places.
pub data Round { name: Text, places: List<Size> }

// Without a champion, the last round that was played may not be the final, so rounds are only
// numbered.
pub fn arrange(draw: Draw, section: Section, has_champion: Bool) -> List<Round> {
  // Only a season with champions has a final, and it's the whole of the main draw's last round.
  claim every round in result {
    if round.name == "Final" {
      has_champion and not draw.places.is_empty() and every index in 0..draw.places.size {
        if is_in_last_round(draw, index) { round.places == [index] }
      }
    }
  }

  var by_number = Map<Int, List<Size>>()
  numbers = round_numbers(draw)
  for index, number in numbers {
    invariant every at in 0..index {
      if draw.places[at].section == section {
        by_number.get(numbers[at]) is some(found) and found.has(at)
      }
    }

    invariant every key, _ in by_number {
      any at in 0..index { draw.places[at].section == section and numbers[at] == key }
    }

    if draw.places[index].section == section { by_number.get_or_insert(number, []).push(index) }
  }

  last = by_number.keys().max() else return []
  by_number.entry_list().sorted_by(entry => entry.key).map(entry => {
    (number, places) = (entry.key, entry.value)
    name = if section == :second_chance {
      "Second-chance round {number}"
    } else if has_champion and closing_name(draw, places, last - number) is some(closing) {
      copy closing
    } else {
      "Round {number}"
    }

    Round { name, places }
  })
}

// A knockout tie goes in the round just before its winner's next, which finds the byes that the
// archive doesn't list. One that gives a second chance stays in the round that gave it.
fn round_numbers(draw: Draw) -> List<Int> {
  claim result.size == draw.places.size

  // No tie moves into the last round, or out of it.
  claim every last, final in draw.places {
    every index, place in draw.places {
      if is_in_last_round(draw, last) and place.section == :main {
        result[index] <= final.round
          and (result[index] == final.round) == (place.round == final.round)
      }
    }
  }

  var numbers = draw.places.map(place => place.round)
  for index, place in reverse draw.places {
    for side in Side.all {
      feeder = draw.feeder(place, side) else continue
      if not draw.places[feeder].gives_second_chance(draw.season) {
        numbers[feeder] = numbers[index] - 1
      }
    }
  }

  numbers
}

fn closing_name(draw: Draw, places: [Size], rounds_left: Int) -> Str? {
  is_knockout = not places.any(index => draw.places[index].gives_second_chance(draw.season))
  match (rounds_left, places.size) {
    (0, 1) => "Final"
    (1, 1) if is_knockout => "Semi-final"
    (1, 2) if is_knockout => "Semi-finals"
    (2, 1) if is_knockout => "Quarter-final"
    (2, 2..=4) if is_knockout => "Quarter-finals"
    else => none
  }
}

pub proof fn the_champions_won_the_final(draw: Draw, section: Section) {
  spec champion = Defeats.follow(draw).champion(draw)
  claim every round in arrange(draw, section, has_champion: champion is not none) {
    if round.name == "Final" {
      champion is some(team) and every index in round.places { won_at(draw, team, index) }
    }
  }
}
