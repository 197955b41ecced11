// Writes a floor as text. Each line begins with a word that says what it holds.
import idmap { Id }
import ./floor { Floor }
import ./zoning { Zone, Zoning }

pub fn render(floor: Floor) -> Text uses nothing {
  recipe = floor.recipe
  var text = "floor seed {recipe.seed} width {recipe.width} height {recipe.height}"
  text.add(" density {recipe.density} capacity {recipe.capacity}")
  text.add(" picking {recipe.picking} charging {recipe.charging}")
  if recipe.rows is some(rows) {
    text.add(" row-length {rows.length} lane-width {rows.lane_width}")
  }

  if recipe.has_station_zones { text.add(" station-zones yes") }
  text.add("\n")
  for row in map_rows(floor) { text.add("row {row.utf8_lossy()}\n") }

  for station in floor.stations {
    text.add("station {station.name()} {station.kind.name} at {station.cell}\n")
  }

  for cell in floor.cleared { text.add("cleared {cell}\n") }

  for id in floor.zoning.zones.ids() { text.add(zone_line(floor.zoning, id)) }

  text
}

fn zone_line(zoning: Zoning, id: Id<Zone>) -> Text {
  zone = zoning.zones.at(id)
  var line = "zone {zone.number} capacity {zone.capacity} cells"
  for cell in zoning.cells_of(id) { line.add(" {cell}") }

  names = zoning.stations_of(id).map(station => station.name())
  if not names.is_empty() { line.add(" stations {names.join(" ")}") }
  if zone.is_sealed { line.add(" sealed") }
  if zone.is_narrow { line.add(" narrow") }
  line + "\n"
}

fn map_rows(floor: Floor) -> List<List<u8>> {
  var rows = floor.tiles.rows.map(row => row.map(tile => if tile == :rack { u8('#') } else { '.' }))
  for cell in floor.cleared { rows[cell.y][cell.x] = '+' }

  for station in floor.stations {
    rows[station.cell.y][station.cell.x] = station.kind.letter[0]
  }

  rows
}
