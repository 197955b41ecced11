// Carries what's proved of the areas over to the zones that are made of them.
part of linking

// True if each aisle cell is in one area, and each area is small enough, connected and of one kind.
pub spec fn are_fit_for_zones(
  tiles: Grid<Tile>,
  areas: [List<Cell>],
  capacity: Capacity,
  rows: Rows?,
) -> Bool {
  (every cell: Cell { times_listed(areas, cell) == Int(is_aisle(tiles, cell)) })
    and every area in areas {
      1 <= area.size <= capacity and is_connected(area) and every cell in area {
        partition.is_narrow(tiles, rows, cell) == partition.is_narrow(tiles, rows, area[0])
      }
    }
}

// True if each zone has the cells of the area with its number.
spec fn are_linked(zoning: Zoning, areas: [List<Cell>], capacity: Capacity) -> Bool {
  every id: Id<Zone> {
    if zoning.zones.get(id) is some(zone) {
      zone.capacity == capacity and 1 <= zone.number <= areas.size and every cell: Cell {
        (zoning.owner_of(cell) == id) == areas[zone.number - 1].has(cell)
      }
    }
  }
}

// True if each area has a zone, too.
pub spec fn are_zones_of(zoning: Zoning, areas: [List<Cell>], capacity: Capacity) -> Bool {
  are_linked(zoning, areas, capacity) and zoning.zones.size() == areas.size
}

proof fn linked_zones_are_usable(zoning: Zoning, areas: [List<Cell>], capacity: Capacity) {
  require are_linked(zoning, areas, capacity)
  require every area in areas { 1 <= area.size <= capacity and is_connected(area) }
  claim are_zones_usable(zoning, capacity)

  prove every id in zoning.zones.ids() {
    cells = zoning.cells_of(id)
    1 <= cells.size <= capacity and is_connected(cells)
  } by {
    area = areas[zoning.zones.at(id).number - 1]
    routes.same_cells_are_connected(area, zoning.cells_of(id))
    pigeonhole(zoning.cells_of(id), cell => cell, area)
  }
}

pub proof fn lone_areas_are_lone_zones(
  zoning: Zoning,
  areas: [List<Cell>],
  capacity: Capacity,
  placed: [Station],
) {
  require are_linked(zoning, areas, capacity), are_stations_zoned(placed, zoning)
  require every area in areas {
    every station in placed { area.size == 1 or not area.has(station.cell) }
  }

  claim are_stations_alone(zoning)

  prove every id in zoning.zones.ids() {
    every station in zoning.stations_of(id) { zoning.cells_of(id) == [station.cell] }
  } by {
    pigeonhole(zoning.cells_of(id), cell => cell, areas[zoning.zones.at(id).number - 1])
  }
}

// True if every aisle cell has a zone, and no other cell does.
pub spec fn are_just_aisles_owned(tiles: Grid<Tile>, zoning: Zoning) -> Bool {
  every cell: Cell { (zoning.owner_of(cell) is not none) == is_aisle(tiles, cell) }
}

proof fn listed_once(tiles: Grid<Tile>, zoning: Zoning) {
  require are_just_aisles_owned(tiles, zoning)
  claim are_aisles_zoned(tiles, zoning)
}

// Returns the first cell of the area that a zone was made of, which decides the zone's marks.
spec fn first_cell(areas: [List<Cell>], zone: Zone) -> Cell? {
  if areas.get(zone.number - 1) is some(area) and area.size > 0 { area[0] } else { none }
}

// True if each zone's sealed mark is right for the first cell of its area.
spec fn are_sealed_marks_set(
  zoning: Zoning,
  areas: [List<Cell>],
  placed: [Station],
  served: [Cell],
) -> Bool {
  every id: Id<Zone> {
    if zoning.zones.get(id) is some(zone) {
      first_cell(areas, zone) is some(cell)
        and zone.is_sealed == (not placed.is_empty() and not served.has(cell))
    }
  }
}

proof fn marked_zones_are_pockets(
  tiles: Grid<Tile>,
  zoning: Zoning,
  areas: [List<Cell>],
  capacity: Capacity,
  placed: [Station],
  served: [Cell],
) {
  require are_linked(zoning, areas, capacity), are_sealed_marks_set(zoning, areas, placed, served)
  require access.is_network_of(tiles, placed.map(station => station.cell), served)
  require every area in areas { is_connected(area) }
  require are_just_aisles_owned(tiles, zoning)
  claim are_pockets_sealed(tiles, placed, zoning)

  prove every id in zoning.zones.ids() {
    every cell in zoning.cells_of(id) {
      placed.is_empty() or served.has(cell) != zoning.zones.at(id).is_sealed
    }
  } by {
    routes.connected_aisles_are_on_one_side(tiles, served, areas[zoning.zones.at(id).number - 1])
  }
}

// True if each zone's narrow mark is right for the first cell of its area.
spec fn are_narrow_marks_set(
  zoning: Zoning,
  areas: [List<Cell>],
  tiles: Grid<Tile>,
  rows: Rows?,
) -> Bool {
  every id: Id<Zone> {
    if zoning.zones.get(id) is some(zone) {
      first_cell(areas, zone) is some(cell)
        and zone.is_narrow == partition.is_narrow(tiles, rows, cell)
    }
  }
}

proof fn no_zone_is_mixed(
  tiles: Grid<Tile>,
  rows: Rows?,
  zoning: Zoning,
  areas: [List<Cell>],
  capacity: Capacity,
) {
  require are_linked(zoning, areas, capacity), are_narrow_marks_set(zoning, areas, tiles, rows)
  require every area in areas {
    every cell in area {
      partition.is_narrow(tiles, rows, cell) == partition.is_narrow(tiles, rows, area[0])
    }
  }

  require are_just_aisles_owned(tiles, zoning)
  claim are_narrows_marked(tiles, rows, zoning)
}
