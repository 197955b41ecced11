// Decides which cells hold racks.
import extra/perlin
import ./grid { Cell, Grid }
import ./layout { Rows }

pub type Tile = rack | aisle
pub type Percent = Int where 0 <= it <= 100

pub fn is_aisle(tiles: Grid<Tile>, cell: Cell) -> Bool {
  tiles.has(cell) and tiles.at(cell) == :aisle
}

// Returns the aisle cells in reading order.
pub fn aisles(tiles: Grid<Tile>) -> List<Cell> {
  claim every cell: Cell { result.has(cell) == is_aisle(tiles, cell) }
  claim result.all_distinct(cell => cell)

  tiles.cells().filter(cell => is_aisle(tiles, cell))
}

// This is about the distance in cells from one blob of racks to the next.
const blob_spacing = 11.0

// Returns `density` percent of the cells, to the nearest cell.
pub fn count_for(cells: Size, density: Percent) -> Size { (cells * density + 50) / 100 }

// Returns the highest density that puts no more than `room` racks on this many cells.
pub fn highest_density(cells: Size, room: Size) -> Percent {
  require room < cells

  (room * 100 + 49) / cells
}

// Puts racks on `density` percent of the cells. With rows, they only go in bays.
pub fn cluster(
  seed: u64,
  width: Size,
  height: Size,
  density: Percent,
  rows: Rows? = none,
) -> Grid<Tile> {
  proved require count_for(width * height, density) <= layout.sites(rows, width, height).size
  claim result.width == width and result.height == height

  // The racks go where the noise is highest. A fixed threshold would only give the right density
  // on average.
  noise = perlin.Noise { grid_spacing: blob_spacing, seed, octaves: 2, gain: 0.25 }
  var tiles = Grid.filled(width, height, Tile.aisle)
  var ranked =
    layout.sites(rows, width, height).map(cell => (noise.sample(F64(cell.x), F64(cell.y)), cell))
  ranked.sort_by(((level, _)) => -level)
  for (_, cell) in ranked[..count_for(width * height, density)] { tiles.set(cell, :rack) }

  tiles
}
