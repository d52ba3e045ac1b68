// Arranges a draw's places into named rounds, for printing.
import ./draw { Draw, Section }

// `places` holds indexes into the draw's places.
pub data Round { name: Text, places: List<Size> }

pub fn arrange(draw: Draw, section: Section) -> List<Round> {
  var by_number = Map<Int, List<Size>>()
  for index, place in draw.places {
    if place.section == section { by_number.get_or_insert(place.round, []).push(index) }
  }

  numbered = by_number.entry_list().sorted_by(entry => entry.key)
  numbered.map(entry => Round { name: "{round_title(section)} {entry.key}", places: entry.value })
}

table round_title(section: Section) -> Str {
  :main          => "Round"
  :second_chance => "Second-chance round"
}
