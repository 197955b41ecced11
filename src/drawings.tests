// Lets tests draw a floor by hand.
import ./grid { Cell, Grid }
import ./racks { Tile }

// In a drawing, | ends a row, # is a rack and anything else is an aisle.
pub fn tiles_of(drawing: Str) -> Grid<Tile> {
  rows = drawing.split('|').list()
  var tiles = Grid.filled(rows[0].size, rows.size, Tile.aisle)
  for y, row in rows {
    for x, mark in row.bytes {
      if mark == '#' { tiles.set(Cell { x, y }, :rack) }
    }
  }

  tiles
}
