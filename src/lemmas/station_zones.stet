// Shows that `--station-zones` changes nothing but the zones that have stations.
part of floor

// Makes a floor without station zones and with them, so that a claim can compare the two. Only
// proofs use this.
pub fn compare_station_zones(recipe: Recipe) -> ProofOnly<Bool> {
  claim if succeeds { result }

  plain = generate(Recipe { ..recipe, has_station_zones: false })
  carved = generate(Recipe { ..recipe, has_station_zones: true })
  prove identical(carved.tiles, plain.tiles)
    and identical(carved.stations, plain.stations)
    and carved.cleared == plain.cleared
  spec areas = partition.split(plain.tiles, recipe.capacity, recipe.rows)
  spec pieces = areas_for(carved.recipe, carved.tiles, carved.stations)
  spec stops = Set.of(plain.stations.map(station => station.cell))
  prove partition.are_pieces_of(pieces, areas, stops)
  proof whole_areas_are_kept_zones(plain, carved, areas, pieces, stops, recipe.capacity)
  proof pieces_are_cut_zones(plain, carved, areas, pieces, stops, recipe.capacity)
  proof_only(
    carved.tiles == plain.tiles
      and carved.stations == plain.stations
      and carved.cleared == plain.cleared
      and are_other_zones_kept(plain.zoning, carved.zoning)
      and are_only_cut_at(plain.stations, plain.zoning, carved.zoning)
  )
}

// True if each zone that had no station is still there.
spec fn are_other_zones_kept(before: Zoning, after: Zoning) -> Bool {
  every id in before.zones.ids() {
    if before.stations_of(id).is_empty() {
      any kept in after.zones.ids() { is_same_zone(before, id, after, kept) }
    }
  }
}

// True if the two zones have the same cells and marks.
spec fn is_same_zone(before: Zoning, id: Id<Zone>, after: Zoning, kept: Id<Zone>) -> Bool {
  before.zones.get(id) is some(was)
    and after.zones.get(kept) is some(now)
    and now.is_sealed == was.is_sealed
    and now.is_narrow == was.is_narrow
    and every cell: Cell {
      after.cells_of(kept).has(cell) == before.cells_of(id).has(cell)
    }
}

// True if no cells are brought into one zone, and two that touch are only parted if one has a
// station. So a zone is split no further than it takes to keep its pieces connected.
spec fn are_only_cut_at(placed: [Station], before: Zoning, after: Zoning) -> Bool {
  every a: Cell {
    every b: Cell { is_only_cut_at(placed, before, after, a, b) }
  }
}

spec fn is_only_cut_at(placed: [Station], before: Zoning, after: Zoning, a: Cell, b: Cell) -> Bool {
  if share_zone(after, a, b) { return share_zone(before, a, b) }
  if share_zone(before, a, b) and touches(a, b) {
    any station in placed { station.cell == a or station.cell == b }
  }
}

spec fn share_zone(zoning: Zoning, a: Cell, b: Cell) -> Bool {
  zoning.owner_of(a) is not none and zoning.owner_of(a) == zoning.owner_of(b)
}

// True if the two floors differ only in their zones, which are these areas and their pieces.
spec fn is_carved(
  plain: Floor,
  carved: Floor,
  areas: [List<Cell>],
  pieces: [List<Cell>],
  stops: Set<Cell>,
  capacity: Capacity,
) -> Bool {
  identical(carved.tiles, plain.tiles)
    and identical(carved.stations, plain.stations)
    and carved.recipe.rows == plain.recipe.rows
    and are_zones_of(plain.zoning, areas, capacity)
    and are_zones_of(carved.zoning, pieces, capacity)
    and partition.are_pieces_of(pieces, areas, stops)
    and every cell: Cell {
      stops.has(cell) == any station in plain.stations { station.cell == cell }
    }
}

// Returns the zone that an area became.
spec fn zone_of(
  zoning: Zoning,
  areas: [List<Cell>],
  capacity: Capacity,
  area: List<Cell>,
) -> Id<Zone> {
  require are_zones_of(zoning, areas, capacity), areas.has(area)
  claim zoning.zones.has(result)
    and every cell: Cell { (zoning.owner_of(cell) == result) == area.has(cell) }

  zoning.zones.id_at(areas.find(area) else 0)
}

proof fn whole_areas_are_kept_zones(
  plain: Floor,
  carved: Floor,
  areas: [List<Cell>],
  pieces: [List<Cell>],
  stops: Set<Cell>,
  capacity: Capacity,
) {
  require is_carved(plain, carved, areas, pieces, stops, capacity)
  claim are_other_zones_kept(plain.zoning, carved.zoning)

  (before, after) = (plain.zoning, carved.zoning)
  prove every id in before.zones.ids() {
    if before.stations_of(id).is_empty() {
      any kept in after.zones.ids() { is_same_zone(before, id, after, kept) }
    }
  } by {
    area = areas[before.zones.at(id).number - 1]
    prove every station in plain.stations { not area.has(station.cell) }
    prove pieces.has(area)
    kept = zone_of(after, pieces, capacity, area)
    prove before.cells_of(id).has(area[0]) and after.cells_of(kept).has(area[0])
    prove after.zones.ids().has(kept)
    prove after.zones.at(kept).is_narrow == before.zones.at(id).is_narrow
    prove if plain.stations.first() is some(station) {
      can_reach(plain.tiles, station.cell, area[0]) != before.zones.at(id).is_sealed
        and can_reach(carved.tiles, station.cell, area[0]) != after.zones.at(kept).is_sealed
    }

    prove after.zones.at(kept).is_sealed == before.zones.at(id).is_sealed
    prove is_same_zone(before, id, after, kept)
  }
}

proof fn pieces_are_cut_zones(
  plain: Floor,
  carved: Floor,
  areas: [List<Cell>],
  pieces: [List<Cell>],
  stops: Set<Cell>,
  capacity: Capacity,
) {
  require is_carved(plain, carved, areas, pieces, stops, capacity)
  claim are_only_cut_at(plain.stations, plain.zoning, carved.zoning)

  (before, after) = (plain.zoning, carved.zoning)
  prove every a: Cell {
    every b: Cell { is_only_cut_at(plain.stations, before, after, a, b) }
  } by {
    prove (before.owner_of(a) is none) == (after.owner_of(a) is none)
    if after.owner_of(a) is some(id) {
      piece = pieces[after.zones.at(id).number - 1]
      area = areas.first_where(area => partition.is_piece_of(piece, area, stops)) else piece
      whole = zone_of(before, areas, capacity, area)
      prove before.owner_of(a) == whole
    }
  }
}
