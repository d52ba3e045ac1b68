// Arranges a draw's places into named rounds, for printing.
import ./draw { Draw }

// `places` holds indexes into the draw's places.
pub data Round { name: Text, places: List<Size> }

pub fn arrange(draw: Draw) -> List<Round> {
  var by_number = Map<Int, List<Size>>()
  for index, place in draw.places { by_number.get_or_insert(place.round, []).push(index) }
  by_number.entry_list()
    .sorted_by(entry => entry.key)
    .map(entry => Round { name: "Round {entry.key}", places: entry.value })
}
