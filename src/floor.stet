// Generates a whole floor from a recipe.
import ./access
import ./grid { Cell, Grid }
import ./network { Network }
import ./partition { Capacity }
import ./racks { Percent, Tile, is_aisle }
import ./routes { can_reach }
import ./stations { Station }
import ./zoning { Zoning }

// An IdMap holds no more values than this, and every cell may be an aisle.
pub const max_cells = 4_294_967_295

pub type Side = Int where 1 <= it <= max_cells

// Everything that decides a floor.
pub data Recipe {
  seed: u64,
  width: Side,
  height: Side,
  density: Percent,
  capacity: Capacity,
  picking: Size,
  charging: Size,
}

pub type Floor {
  pub readonly recipe: Recipe,
  pub readonly tiles: Grid<Tile>,
  pub readonly stations: List<Station>,
  pub readonly cleared: List<Cell>,  // racks that were removed to reach a station
  pub readonly zoning: Zoning,
}
  // No station is on a rack, and no two share a cell.
  claim every station in @stations { is_aisle(@tiles, station.cell) }
  claim @stations.all_distinct(station => station.cell)
  // Every station can reach every other.
  claim every from in @stations {
    every to in @stations { can_reach(@tiles, from.cell, to.cell) }
  }

// Returns the racks before any are cleared.
fn Recipe.clustered(self) -> Grid<Tile> { racks.cluster(@seed, @width, @height, @density) }

// Fails if the stations don't fit, which doesn't depend on the seed.
pub fn generate(recipe: Recipe) -> Floor {
  claim fails == (recipe.picking + recipe.charging > racks.aisles(recipe.clustered()).size)
  claim if succeeds { result.stations.size == recipe.picking + recipe.charging }
  claim if succeeds {
    result.stations.count(station => station.kind == :picking) == recipe.picking
  }

  claim if succeeds {
    access.are_cleared(recipe.clustered(), result.tiles, result.cleared)
  }

  // Racks are cleared only if a station was cut off.
  claim if succeeds and not result.cleared.is_empty() {
    any station in result.stations {
      not can_reach(recipe.clustered(), result.stations[0].cell, station.cell)
    }
  }

  var tiles = recipe.clustered()
  placed = stations.place(recipe.seed, tiles, recipe.picking, recipe.charging)
  opened = access.connect(edit tiles, placed.map(station => station.cell))
  zoning = zone(tiles, recipe.capacity, placed, opened.network)
  Floor { recipe, tiles, stations: placed, cleared: opened.cleared, zoning }
}

// `served` is the aisles that the stations can reach.
fn zone(tiles: Grid<Tile>, capacity: Capacity, placed: [Station], served: Network) -> Zoning {
  var zoning = Zoning.new(tiles.width, tiles.height)
  for area in partition.split(tiles, capacity) {
    zoning.add_zone(area, capacity, is_sealed: not placed.is_empty() and not served.has(area[0]))
  }

  for station in placed { zoning.add_station(station) }

  zoning
}
