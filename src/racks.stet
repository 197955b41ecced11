// Decides which cells hold racks.
import extra/perlin
import ./grid { Cell, Grid }
import ./layout { Rows }

pub type Tile = rack | aisle
pub type Percent = Int where 0 <= it <= 100

pub fn is_aisle(tiles: Grid<Tile>, cell: Cell) -> Bool {
  tiles.has(cell) and tiles.at(cell) == :aisle
}

// Returns the aisle cells in reading order.
pub fn aisles(tiles: Grid<Tile>) -> List<Cell> {
  claim every cell: Cell { result.has(cell) == is_aisle(tiles, cell) }
  claim result.all_distinct(cell => cell)

  tiles.cells().filter(cell => is_aisle(tiles, cell))
}

// Returns the aisle cells that may get a station, in reading order. With rows, they're all bays.
pub fn vacancies(tiles: Grid<Tile>, rows: Rows?) -> List<Cell> {
  claim every cell: Cell {
    result.has(cell) == (is_aisle(tiles, cell) and layout.is_site(rows, cell, tiles.height))
  }

  claim result.all_distinct(cell => cell)
  claim if rows is none { result.size == aisles(tiles).size }

  var cells = aisles(tiles)
  cells.retain(cell => layout.is_site(rows, cell, tiles.height))
  cells
}

// This is about the distance in cells from one blob of racks to the next.
const blob_spacing = 11.0

// Returns `density` percent of the cells, to the nearest cell.
pub fn count_for(cells: Size, density: Percent) -> Size {
  claim -50 < result * 100 - cells * density <= 50

  (cells * density + 50) / 100
}

// Returns the highest density that puts no more than `room` racks on this many cells.
pub fn highest_density(cells: Size, room: Size) -> Percent {
  require room < cells
  claim every density: Percent { (count_for(cells, density) <= room) == (density <= result) }

  (room * 100 + 49) / cells
}

// Puts racks on `density` percent of the cells. With rows they only go in bays, and the caller has
// to check that there are enough.
pub fn cluster(seed: u64, width: Size, height: Size, density: Percent, rows: Rows?) -> Grid<Tile> {
  claim result.width == width and result.height == height
  claim every cell: Cell {
    if result.has(cell) and not is_aisle(result, cell) { layout.is_site(rows, cell, height) }
  }

  claim vacancies(result, rows).size
    == layout.sites(rows, width, height).size - count_for(width * height, density)

  // The racks go where the noise is highest. A fixed threshold would only give the right density
  // on average.
  noise = perlin.Noise { grid_spacing: blob_spacing, seed, octaves: 2, gain: 0.25 }
  var tiles = Grid.filled(width, height, Tile.aisle)
  var ranked =
    layout.sites(rows, width, height).map(cell => (noise.sample(F64(cell.x), F64(cell.y)), cell))
  spec unsorted = ranked
  ranked.sort_by(((level, _)) => -level)
  spec order = ranked.map(((_, cell)) => cell)
  proof permutation_map(ranked, unsorted, ((_, cell)) => cell)
  prove unsorted.map(((_, cell)) => cell) == layout.sites(rows, width, height)
  proof permutation_distinct(order, layout.sites(rows, width, height), cell => cell)
  count = count_for(width * height, density)
  for at, (_, cell) in ranked[..count] {
    invariant every other: Cell {
      is_aisle(tiles, other) == (tiles.has(other) and not order[..at].has(other))
    }

    tiles.set(cell, :rack)
  }

  proof pigeonhole(order[count..], cell => cell, vacancies(tiles, rows))
  proof pigeonhole(vacancies(tiles, rows), cell => cell, order[count..])
  tiles
}
