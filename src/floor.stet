// Generates a whole floor from a recipe.
import ./grid { Grid }
import ./racks { Percent, Tile }

// An IdMap holds no more values than this, and every cell may be an aisle.
pub const max_cells = 4_294_967_295

pub type Side = Int where 1 <= it <= max_cells

// Everything that decides a floor.
pub data Recipe { seed: u64, width: Side, height: Side, density: Percent }

pub type Floor { pub readonly recipe: Recipe, pub readonly tiles: Grid<Tile> }

pub fn generate(recipe: Recipe) -> Floor {
  Floor { recipe, tiles: racks.cluster(recipe.seed, recipe.width, recipe.height, recipe.density) }
}
