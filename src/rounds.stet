// Arranges a draw's places into named rounds, for printing.
import ./champions { find_champion }
import ./defeats { Defeats }
import ./draw { Draw, Place, Section, is_in_last_round, won_at }
import ./results { Side }

// `places` holds indexes into the draw's places.
pub data Round { name: Text, places: List<Size> }

// Without a champion, the last round that was played may not be the final, so rounds are only
// numbered.
pub fn arrange(draw: Draw, section: Section, has_champion: Bool) -> List<Round> {
  // Each of the section's places is in a round, and no other place is.
  claim every index, place in draw.places {
    (place.section == section) == any round in result { round.places.has(index) }
  }

  claim result.sum(round => round.places.size)
    == draw.places.count(place => place.section == section)

  // Only a season with champions has a final, and it's the whole of the main draw's last round.
  claim every round in result {
    if round.name == "Final" {
      has_champion and not draw.places.is_empty() and every index in 0..draw.places.size {
        if is_in_last_round(draw, index) { round.places == [index] }
      }
    }
  }

  by_number = places_by_round(draw, section, round_numbers(draw))
  last = by_number.keys().max() else return []
  prove draw.places[by_number[last][0]].section == section
    and round_numbers(draw)[by_number[last][0]] == last
  prove every index in 0..draw.places.size {
    if section == :main and is_in_last_round(draw, index) {
      round_numbers(draw)[index] == last and by_number[last].has(index)
    }
  }

  in_order = by_number.entry_list().sorted_by(entry => entry.key)
  prove by_number.entry_list().sum(entry => entry.value.size)
    == by_number.values().sum(indexes => indexes.size)
  prove in_order.sum(entry => entry.value.size)
    == draw.places.count(place => place.section == section)

  // Without these two steps, the search for the first claim's proof only sometimes succeeds.
  prove every number, indexes in by_number {
    any entry in in_order { entry.key == number and entry.value == indexes }
  }

  prove every index, place in draw.places {
    if place.section == section {
      any entry in in_order { entry.value.has(index) }
    }
  }

  in_order.map(entry => {
    (number, places) = (entry.key, entry.value)
    name = if section == :second_chance {
      "Second-chance round {number}"
    } else if has_champion and closing_name(draw, places, last - number) is some(closing) {
      copy closing
    } else {
      "Round {number}"
    }

    Round { name, places }
  })
}

// `numbers` has each place's round. The result has the indexes of the section's places in each.
fn places_by_round(draw: Draw, section: Section, numbers: [Int]) -> Map<Int, List<Size>> {
  require numbers.size == draw.places.size
  claim has_places_by_round(result, draw.places, section, numbers)

  var by_number = Map<Int, List<Size>>()
  for index, number in numbers {
    invariant has_places_by_round(by_number, draw.places[..index], section, numbers)

    if draw.places[index].section == section { by_number.get_or_insert(number, []).push(index) }
  }

  by_number
}

spec fn has_places_by_round(
  by_number: Map<Int, List<Size>>,
  places: [Place],
  section: Section,
  numbers: [Int],
) -> Bool {
  has_every_place = every at, place in places {
    if place.section == section {
      by_number.get(numbers[at]) is some(indexes) and indexes.has(at)
    }
  }

  has_no_other = every number, indexes in by_number {
    indexes.size > 0 and every at in indexes {
      at < places.size and places[at].section == section and numbers[at] == number
    }
  }

  has_every_place
    and has_no_other
    and by_number.values().sum(indexes => indexes.size)
      == places.count(place => place.section == section)
}

// A knockout tie goes in the round just before its winner's next, which finds the byes that the
// archive doesn't list. One that gives a second chance stays in the round that gave it.
fn round_numbers(draw: Draw) -> List<Int> {
  claim result.size == draw.places.size

  // No tie moves into the last round, or out of it.
  claim every last, final in draw.places {
    every index, place in draw.places {
      if is_in_last_round(draw, last) and place.section == :main {
        result[index] <= final.round
          and (result[index] == final.round) == (place.round == final.round)
      }
    }
  }

  var numbers = draw.places.map(place => place.round)
  for index, place in reverse draw.places {
    for side in Side.all {
      feeder = draw.feeder(place, side) else continue
      if not draw.places[feeder].gives_second_chance(draw.season) {
        numbers[feeder] = numbers[index] - 1
      }
    }
  }

  numbers
}

fn closing_name(draw: Draw, places: [Size], rounds_left: Int) -> Str? {
  is_knockout = not places.any(index => draw.places[index].gives_second_chance(draw.season))
  match (rounds_left, places.size) {
    (0, 1) => "Final"
    (1, 1) if is_knockout => "Semi-final"
    (1, 2) if is_knockout => "Semi-finals"
    (2, 1) if is_knockout => "Quarter-final"
    (2, 2..=4) if is_knockout => "Quarter-finals"
    else => none
  }
}

pub proof fn the_champions_won_the_final(draw: Draw, section: Section) {
  spec champion = find_champion(draw, Defeats.follow(draw))
  claim every round in arrange(draw, section, has_champion: champion is not none) {
    if round.name == "Final" {
      champion is some(team) and every index in round.places { won_at(draw, team, index) }
    }
  }
}
