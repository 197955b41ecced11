// Lets tests draw a floor by hand.
import ./grid { Cell, Grid }
import ./racks { Tile }

// In a drawing, | ends a row, # is a rack and anything else is an aisle.
pub fn tiles_of(drawing: Str) -> Grid<Tile> {
  rows = drawing.split('|').list()
  var tiles = Grid.filled(rows[0].size, rows.size, Tile.aisle)
  for cell in cells_marked(drawing, '#') { tiles.set(cell, :rack) }

  tiles
}

pub fn cells_marked(drawing: Str, wanted: u8) -> List<Cell> {
  var cells = List<Cell>()
  for y, row in drawing.split('|').list() {
    for x, mark in row.bytes {
      if mark == wanted { cells.push(Cell { x, y }) }
    }
  }

  cells
}
