// Generates a whole floor from a recipe.
import ./access
import ./grid { Cell, Grid }
import ./racks { Percent, Tile, is_aisle }
import ./routes { can_reach }
import ./stations { Station }

// An IdMap holds no more values than this, and every cell may be an aisle.
pub const max_cells = 4_294_967_295

pub type Side = Int where 1 <= it <= max_cells

// Everything that decides a floor.
pub data Recipe {
  seed: u64,
  width: Side,
  height: Side,
  density: Percent,
  picking: Size,
  charging: Size,
}

pub type Floor {
  pub readonly recipe: Recipe,
  pub readonly tiles: Grid<Tile>,
  pub readonly stations: List<Station>,
  pub readonly cleared: List<Cell>,  // racks that were removed to reach a station
}
  // No station is on a rack, and no two share a cell.
  claim every station in @stations { is_aisle(@tiles, station.cell) }
  claim @stations.all_distinct(station => station.cell)
  // Every station can reach every other.
  claim every from in @stations {
    every to in @stations { can_reach(@tiles, from.cell, to.cell) }
  }

pub fn generate(recipe: Recipe) -> Floor {
  var tiles = racks.cluster(recipe.seed, recipe.width, recipe.height, recipe.density)
  placed = stations.place(recipe.seed, tiles, recipe.picking, recipe.charging)
  opened = access.connect(edit tiles, placed.map(station => station.cell))
  Floor { recipe, tiles, stations: placed, cleared: opened.cleared }
}
