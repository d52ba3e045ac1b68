// Arranges a draw's places into named rounds, for printing.
import ./draw { Draw, Section }
import ./results { Side }

// `places` holds indexes into the draw's places.
pub data Round { name: Text, places: List<Size> }

// Without a champion, the last round that was played may not be the final, so rounds are only
// numbered.
pub fn arrange(draw: Draw, section: Section, has_champion: Bool) -> List<Round> {
  var by_number = Map<Int, List<Size>>()
  for index, number in round_numbers(draw) {
    if draw.places[index].section == section { by_number.get_or_insert(number, []).push(index) }
  }

  last = by_number.keys().max() else return []
  by_number.entry_list().sorted_by(entry => entry.key).map(entry => {
    (number, places) = (entry.key, entry.value)
    name = if section == :second_chance {
      "Second-chance round {number}"
    } else if has_champion and closing_name(draw, places, last - number) is some(closing) {
      copy closing
    } else {
      "Round {number}"
    }

    Round { name, places }
  })
}

// A knockout tie goes in the round just before its winner's next, which finds the byes that the
// archive doesn't list. One that gives a second chance stays in the round that gave it.
fn round_numbers(draw: Draw) -> List<Int> {
  var numbers = draw.places.map(place => place.round)
  for index, place in reverse draw.places {
    for side in Side.all {
      feeder = draw.feeder(place, side) else continue
      if not draw.places[feeder].gives_second_chance(draw.season) {
        numbers[feeder] = numbers[index] - 1
      }
    }
  }

  numbers
}

fn closing_name(draw: Draw, places: [Size], rounds_left: Int) -> Str? {
  is_knockout = not places.any(index => draw.places[index].gives_second_chance(draw.season))
  match (rounds_left, places.size) {
    (0, 1) => "Final"
    (1, 1) if is_knockout => "Semi-final"
    (1, 2) if is_knockout => "Semi-finals"
    (2, 1) if is_knockout => "Quarter-final"
    (2, 2..=4) if is_knockout => "Quarter-finals"
    else => none
  }
}
