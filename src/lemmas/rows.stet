// Shows that a floor with rows keeps its lanes open, and so has nothing to clear or seal.
part of floor

// True if every rack and station is where one may stand.
spec fn are_on_sites(rows: Rows?, tiles: Grid<Tile>, placed: [Station]) -> Bool {
  (every station in placed {
    is_aisle(tiles, station.cell) and layout.is_site(rows, station.cell, tiles.height)
  })
    and every cell: Cell {
      if tiles.has(cell) and not is_aisle(tiles, cell) { layout.is_site(rows, cell, tiles.height) }
    }
}

proof fn rows_need_no_passage(rows: Rows?, tiles: Grid<Tile>, placed: [Station]) {
  require are_on_sites(rows, tiles, placed)
  claim if rows is not none {
    every station in placed { can_reach(tiles, placed[0].cell, station.cell) }
  }

  if rows is some(given) { lanes.clear_lanes_join_all(tiles, given, []) }
}

proof fn rows_stay_open(
  rows: Rows?,
  before: Grid<Tile>,
  tiles: Grid<Tile>,
  placed: [Station],
  zoning: Zoning,
  capacity: Capacity,
) {
  require are_on_sites(rows, before, placed),
    tiles.width == before.width,
    tiles.height == before.height
  require every cell: Cell {
    if is_aisle(before, cell) { is_aisle(tiles, cell) }
  }

  require are_zones_usable(zoning, capacity), are_pockets_sealed(tiles, placed, zoning)
  require are_just_aisles_owned(tiles, zoning)
  claim if rows is some(given) {
    stops = placed.map(station => station.cell)
    lanes.are_clear(tiles, given, stops)
      and lanes.is_all_served(tiles, stops)
      and every id in zoning.zones.ids() { not zoning.zones.at(id).is_sealed }
  }

  if rows is some(given) {
    stops = placed.map(station => station.cell)
    lanes.clear_lanes_serve_all(tiles, given, stops)
    lanes.clear_lanes_join_all(tiles, given, stops)
  }
}
