// A floor, with the rules that it always keeps. Only `generate` can make one.
part lemmas/rows, lemmas/station_zones

import idmap { Id }
import ./access
import ./grid { Cell, Grid, touches }
import ./lanes
import ./layout { Rows }
import ./linking { are_fit_for_zones, are_just_aisles_owned, are_zones_of, link_zones }
import ./partition { Capacity }
import ./racks { Tile, is_aisle }
import ./recipe { Recipe, TooFewBays }
import ./routes { can_reach }
import ./stations { Station }
import ./zone_rules {
  are_aisles_zoned, are_narrows_marked, are_pockets_sealed, are_stations_alone, are_stations_zoned,
  are_zones_usable,
}
import ./zoning { Zone, Zoning }

pub type Floor {
  pub readonly recipe: Recipe,
  pub readonly tiles: Grid<Tile>,
  pub readonly stations: List<Station>,
  pub readonly cleared: List<Cell>,  // racks that were removed to reach a station
  pub readonly zoning: Zoning,
}
  claim @tiles.width == @recipe.width and @tiles.height == @recipe.height
  // No station is on a rack, and no two share a cell.
  claim every station in @stations { is_aisle(@tiles, station.cell) }
  claim @stations.all_distinct(station => station.cell)
  // Every station can reach every other.
  claim every from in @stations {
    every to in @stations { can_reach(@tiles, from.cell, to.cell) }
  }
  // No rack is cleared where a robot could never use the gap.
  claim every station in @stations {
    every cell in @cleared { can_reach(@tiles, station.cell, cell) }
  }
  // These are about the zones as they're listed and drawn.
  claim are_aisles_zoned(@tiles, @zoning)
  claim are_zones_usable(@zoning, @recipe.capacity)
  claim are_stations_zoned(@stations, @zoning)
  claim are_pockets_sealed(@tiles, @stations, @zoning)
  claim are_narrows_marked(@tiles, @recipe.rows, @zoning)
  claim if @recipe.has_station_zones { are_stations_alone(@zoning) }
  // With rows, no rack or station is on a lane, and nothing is cleared or sealed.
  claim if @recipe.rows is some(rows) {
    lanes.are_clear(@tiles, rows, @stations.map(station => station.cell))
      and @cleared.is_empty()
      and every id in @zoning.zones.ids() { not @zoning.zones.at(id).is_sealed }
  }
  // With rows, robots that are parked on all the stations keep no other from any rack or station.
  claim if @recipe.rows is not none {
    lanes.is_all_served(@tiles, @stations.map(station => station.cell))
  }
  // These read the rows that the text prints, so that they don't rest on `is_aisle` or `Grid.at`.
  claim every station in @stations { @tiles.rows[station.cell.y][station.cell.x] != :rack }
  claim every y, row in @tiles.rows {
    every x, tile in row { (@zoning.owner_of(Cell { x, y }) is none) == (tile == :rack) }
  }

// Returns what the floor's files and its reports call it.
pub fn Floor.name(self) -> Text { "floor-{@recipe.seed}" }

// Returns the cells of the sealed zones, which are the aisle cells that no station can reach.
pub fn Floor.sealed_cells(self) -> List<Cell> {
  claim every cell: Cell {
    result.has(cell) == (@zoning.owner_of(cell) is some(id) and @zoning.zones.at(id).is_sealed)
  }

  claim every station in @stations {
    every cell: Cell {
      result.has(cell) == (is_aisle(@tiles, cell) and not can_reach(@tiles, station.cell, cell))
    }
  }

  claim if @stations.is_empty() { result.is_empty() }
  claim result.all_distinct(cell => cell)

  racks.aisles(@tiles).filter(cell => @zoning.zone_at(cell) is some(zone) and zone.is_sealed)
}

// Fails if the racks and stations don't fit, which doesn't depend on the seed.
pub fn generate(recipe: Recipe) -> Floor uses nothing {
  claim if recipe.rows is none {
    fails == (recipe.picking + recipe.charging > racks.aisles(recipe.clustered()).size)
  } else {
    fails == (recipe.bays_needed(recipe.density) > recipe.bay_count())
  }

  claim if fails TooFewBays.for_racks(highest) {
    recipe.bays_needed(highest) <= recipe.bay_count() < recipe.bays_needed(highest + 1)
  }

  claim if recipe.rows is not none {
    (fails TooFewBays.for_racks(_))
      == (recipe.bays_needed(0) <= recipe.bay_count() < recipe.bays_needed(recipe.density))
  }

  claim if succeeds { result.recipe == recipe }
  claim if succeeds { result.stations.size == recipe.picking + recipe.charging }
  claim if succeeds {
    result.stations.count(station => station.kind == :picking) == recipe.picking
  }

  claim if succeeds {
    access.are_cleared(recipe.clustered(), result.tiles, result.cleared)
  }

  // Each station in turn is joined to the first by clearing the fewest racks, and no others go.
  claim if succeeds {
    access.are_joined_in_turn(
      recipe.clustered(),
      result.tiles,
      result.stations.map(station => station.cell),
    )
  }

  // Racks are cleared only if a station was cut off.
  claim if succeeds and not result.cleared.is_empty() {
    any station in result.stations {
      not can_reach(recipe.clustered(), result.stations[0].cell, station.cell)
    }
  }

  claim if succeeds {
    are_zones_of(result.zoning, areas_for(recipe, result.tiles, result.stations), recipe.capacity)
  }

  if recipe.rows is not none { recipe.check_bays() }
  var tiles = recipe.clustered()
  placed = stations.place(recipe.seed, tiles, recipe.picking, recipe.charging, recipe.rows)
  spec before = tiles
  opened = access.connect(edit tiles, placed.map(station => station.cell))
  areas = areas_for(recipe, tiles, placed)
  zoning = link_zones(tiles, areas, recipe.capacity, recipe.rows, placed, opened.network)
  proof rows_need_no_passage(recipe.rows, before, placed)
  proof rows_stay_open(recipe.rows, before, tiles, placed, zoning, recipe.capacity)
  proof if recipe.has_station_zones {
    linking.lone_areas_are_lone_zones(zoning, areas, recipe.capacity, placed)
  }

  Floor { recipe, tiles, stations: placed, cleared: opened.cleared, zoning }
}

// Returns the cells of each zone, in order.
fn areas_for(recipe: Recipe, tiles: Grid<Tile>, placed: [Station]) -> List<List<Cell>> {
  claim are_fit_for_zones(tiles, result, recipe.capacity, recipe.rows)
  claim if recipe.has_station_zones {
    every area in result {
      every station in placed { area.size == 1 or not area.has(station.cell) }
    }
  }

  claim if recipe.has_station_zones {
    partition.are_pieces_of(
      result,
      partition.split(tiles, recipe.capacity, recipe.rows),
      Set.of(placed.map(station => station.cell)),
    )
  } else {
    identical(result, partition.split(tiles, recipe.capacity, recipe.rows))
  }

  areas = partition.split(tiles, recipe.capacity, recipe.rows)
  if not recipe.has_station_zones { return areas }

  partition.isolate(tiles, areas, Set.of(placed.map(station => station.cell)))
}
