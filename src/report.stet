// Writes the lines that report on a floor. Scripts read them, so their counts are plain digits.
import ./floor { Floor }
import ./racks

// Returns the line for a floor that's been saved.
pub fn summary(floor: Floor) -> Text uses nothing {
  zones = counted(floor.zoning.zones.size(), "zone")
  stations = counted(floor.stations.size, "station")
  cleared = counted(floor.cleared.size, "rack")
  places = if floor.cleared.is_empty() {
    ""
  } else {
    " at {floor.cleared.map(cell => "{cell}").join(" ")}"
  }

  "{floor.name()}: {zones}, {stations}, {cleared} cleared{places}"
}

// Returns the line to warn with, if more than half of the aisle cells are sealed.
pub fn warning(floor: Floor) -> Text? uses nothing {
  // The sealed cells outnumber the rest.
  claim (result is not none)
    == (floor.sealed_cells().size > racks.aisles(floor.tiles).size - floor.sealed_cells().size)
  claim if result is some(line) {
    (sealed, aisles) = (floor.sealed_cells().size, racks.aisles(floor.tiles).size)
    line == "depot: warning: {floor.name()} has {sealed} of {aisles} aisle cells sealed"
  }

  (sealed, aisles) = (floor.sealed_cells().size, racks.aisles(floor.tiles).size)
  if 2 * sealed <= aisles { return none }
  "depot: warning: {floor.name()} has {sealed} of {aisles} aisle cells sealed"
}

// Unlike `with_noun`, this writes no commas, which would make a count look like a cell.
fn counted(count: Int, noun: Str) -> Text {
  if count == 1 { "1 {noun}" } else { "{count} {noun}s" }
}
