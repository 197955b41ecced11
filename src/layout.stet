// Divides a floor with rows into lanes, which stay clear, and bays, where racks and stations stand.
import ./grid { Cell, Grid }

// A number of cells, which may be more than the floor has.
pub type Span = Int where it >= 1

pub data Rows { length: Span, lane_width: Span }

// The lines repeat as bays, lanes, bays, so that rows stand back to back. Bays that began a repeat
// on the bottom line would have no lane to face.
fn Rows.is_lane_line(self, y: Size, height: Size) -> Bool {
  offset = u64(y) % (u64(@lane_width) + 2)
  if offset == 0 { y == height - 1 } else { offset <= u64(@lane_width) }
}

// The columns repeat as lanes, bays. The sum of two spans may not fit in an Int.
fn Rows.is_lane_column(self, x: Size) -> Bool {
  u64(x) % (u64(@lane_width) + u64(@length)) < u64(@lane_width)
}

// True if a rack or a station may stand on the cell. That's a bay, or any cell if there are no
// rows.
pub fn is_site(rows: Rows?, cell: Cell, height: Size) -> Bool {
  given = rows else return true
  not given.is_lane_line(cell.y, height) and not given.is_lane_column(cell.x)
}

// Returns the cells where a rack or a station may stand, in reading order.
pub fn sites(rows: Rows?, width: Size, height: Size) -> List<Cell> {
  claim every cell: Cell {
    result.has(cell) == (cell.x < width and cell.y < height and is_site(rows, cell, height))
  }

  claim result.all_distinct(cell => cell) and result.size <= width * height
  claim if rows is none { result.size == width * height }

  var cells = Grid.filled(width, height, false).cells()
  cells.retain(cell => is_site(rows, cell, height))
  cells
}
