// Cells, and rectangles that hold a value for each one.

// x counts from the left and y from the top, both from 0.
pub data Cell { x: Size, y: Size }

pub Cell is Shown {
  fn text(self) -> Text { "{@x},{@y}" }
}

// Returns a key that sorts cells row by row, from the top left.
pub fn Cell.reading_order(self) -> (Size, Size) { (@y, @x) }

// True if a robot can move from one to the other in a step. It can't move diagonally.
pub spec fn touches(a: Cell, b: Cell) -> Bool { (a.x - b.x).abs() + (a.y - b.y).abs() == 1 }

pub type Grid<T> {
  pub readonly width: Size,
  pub readonly height: Size,
  pub readonly rows: List<List<T>>,
}
  claim @rows.size == @height
  claim every row in @rows { row.size == @width }

pub fn Grid.filled<T: Plain>(width: Size, height: Size, value: T) -> Grid<T> {
  Grid { width, height, rows: List.filled(height, List.filled(width, value)) }
}

pub fn Grid.has(self, cell: Cell) -> Bool { cell.x < @width and cell.y < @height }

pub fn Grid.at<T: Plain>(self, cell: Cell) -> T {
  require @has(cell)

  @rows[cell.y][cell.x]
}

pub fn Grid.set<T: Plain>(edit self, cell: Cell, value: T) {
  require @has(cell)

  @rows[cell.y][cell.x] = value
}

pub fn Grid.is_on_edge(self, cell: Cell) -> Bool {
  cell.x == 0 or cell.y == 0 or cell.x == @width - 1 or cell.y == @height - 1
}

pub fn Grid.neighbors(self, cell: Cell) -> List<Cell> {
  require @has(cell)
  claim every other: Cell { result.has(other) == (@has(other) and touches(cell, other)) }

  var neighbors = List<Cell>()
  if cell.y > 0 { neighbors.push(Cell { ..cell, y: cell.y - 1 }) }
  if cell.x > 0 { neighbors.push(Cell { ..cell, x: cell.x - 1 }) }
  if cell.x + 1 < @width { neighbors.push(Cell { ..cell, x: cell.x + 1 }) }
  if cell.y + 1 < @height { neighbors.push(Cell { ..cell, y: cell.y + 1 }) }

  neighbors
}

// Returns every cell in reading order.
pub fn Grid.cells(self) -> List<Cell> {
  claim every cell: Cell { result.has(cell) == @has(cell) }
  claim result.all_distinct(cell => cell)
  claim result.size == @width * @height

  var cells = List<Cell>()
  for y in 0..@height {
    for x in 0..@width {
      invariant every cell: Cell {
        cells.has(cell) == (cell.x < @width and cell.y < y or cell.x < x and cell.y == y)
      }

      cells.push(Cell { x, y })
    }
  }

  cells
}

test "cells are listed in reading order" {
  expect "{Grid.filled(3, 2, false).cells()}" == "[0,0, 1,0, 2,0, 0,1, 1,1, 2,1]"
}
