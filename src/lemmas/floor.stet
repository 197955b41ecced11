// Carries what's proved of the split's areas over to the zones that are made from them.
part of floor

// True if each zone has the cells of the area with its number.
spec fn are_linked(zoning: Zoning, areas: [List<Cell>], capacity: Capacity) -> Bool {
  every id: Id<Zone> {
    if zoning.zones.get(id) is some(zone) {
      zone.capacity == capacity and 1 <= zone.number <= areas.size and every cell: Cell {
        (zoning.owner_of(cell) == id) == areas[zone.number - 1].has(cell)
      }
    }
  }
}

proof fn linked_zones_are_usable(zoning: Zoning, areas: [List<Cell>], capacity: Capacity) {
  require are_linked(zoning, areas, capacity)
  require every area in areas { 1 <= area.size <= capacity and is_connected(area) }
  claim are_zones_usable(zoning, capacity)

  prove every id in zoning.zones.ids() {
    cells = zoning.cells_of(id)
    1 <= cells.size <= capacity and is_connected(cells)
  } by {
    area = areas[zoning.zones.at(id).number - 1]
    routes.same_cells_are_connected(area, zoning.cells_of(id))
    pigeonhole(zoning.cells_of(id), cell => cell, area)
    prove zoning.cells_of(id).has(area[0])
  }
}

proof fn listed_once(tiles: Grid<Tile>, zoning: Zoning) {
  require every cell: Cell { (zoning.owner_of(cell) is not none) == is_aisle(tiles, cell) }
  claim are_aisles_zoned(tiles, zoning)
}
