// Defines, for claims, the rules that a floor's zones keep, as they're listed and drawn.
import ./grid { Cell, Grid }
import ./layout { Rows }
import ./partition { Capacity }
import ./racks { Tile, is_aisle }
import ./routes { can_reach, is_connected }
import ./stations { Station }
import ./zoning { Zoning }

// True if every aisle cell is listed once, in exactly one zone, and no other cell is listed.
pub spec fn are_aisles_zoned(tiles: Grid<Tile>, zoning: Zoning) -> Bool {
  every cell: Cell {
    zoning.zones.ids().sum(id => zoning.cells_of(id).count_of(cell)) == Int(is_aisle(tiles, cell))
  }
}

// True if every zone has this capacity, is within it, and is connected.
pub spec fn are_zones_usable(zoning: Zoning, capacity: Capacity) -> Bool {
  every id in zoning.zones.ids() {
    cells = zoning.cells_of(id)
    zoning.zones.at(id).capacity == capacity and 1 <= cells.size <= capacity and is_connected(cells)
  }
}

// True if each zone lists the stations that are on its cells, once each, and no others.
pub spec fn are_stations_zoned(placed: [Station], zoning: Zoning) -> Bool {
  every id in zoning.zones.ids() {
    zoning.stations_of(id).all_distinct(station => station.cell) and every station: Station {
      zoning.stations_of(id).has(station)
        == (placed.has(station) and zoning.cells_of(id).has(station.cell))
    }
  }
}

// True if a zone that lists a station has no other cell.
pub spec fn are_stations_alone(zoning: Zoning) -> Bool {
  every id in zoning.zones.ids() {
    every station in zoning.stations_of(id) { zoning.cells_of(id) == [station.cell] }
  }
}

// True if a sealed zone has no cell that a station can reach, and any other zone can be reached
// all over by every station. With no stations, none is sealed.
pub spec fn are_pockets_sealed(tiles: Grid<Tile>, placed: [Station], zoning: Zoning) -> Bool {
  every id in zoning.zones.ids() {
    is_sealed = zoning.zones.at(id).is_sealed
    not (is_sealed and placed.is_empty()) and every station in placed {
      every cell in zoning.cells_of(id) { can_reach(tiles, station.cell, cell) != is_sealed }
    }
  }
}

// True if every cell is narrow just if its zone is marked so. Without rows, no zone is marked.
pub spec fn are_narrows_marked(tiles: Grid<Tile>, rows: Rows?, zoning: Zoning) -> Bool {
  every id in zoning.zones.ids() {
    every cell in zoning.cells_of(id) {
      zoning.zones.at(id).is_narrow == (rows is not none and is_single_file(tiles, cell))
    }
  }
}

// True if the cell has a rack or the outer wall both left and right, or both above and below.
spec fn is_single_file(tiles: Grid<Tile>, cell: Cell) -> Bool {
  if not tiles.has(cell) { return false }
  (x, y) = (cell.x, cell.y)
  left = x == 0 or tiles.rows[y][x - 1] == :rack
  right = x == tiles.width - 1 or tiles.rows[y][x + 1] == :rack
  above = y == 0 or tiles.rows[y - 1][x] == :rack
  below = y == tiles.height - 1 or tiles.rows[y + 1][x] == :rack
  left and right or above and below
}
