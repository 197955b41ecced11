// Defines, for claims, where the lanes are, and shows that clear lanes lead everywhere. A stop is
// a station's cell.
import ./grid { Cell, Grid, touches }
import ./layout { Rows }
import ./racks { Tile, is_aisle }
import ./routes { Route, can_reach, leads }

spec fn is_lane_line(rows: Rows, height: Int, y: Int) -> Bool {
  offset = y % (rows.lane_width + 2)
  1 <= offset <= rows.lane_width or offset == 0 and y == height - 1
}

pub spec fn is_lane(rows: Rows, height: Int, cell: Cell) -> Bool {
  is_lane_line(rows, height, cell.y) or cell.x % (rows.lane_width + rows.length) < rows.lane_width
}

// No bay is taken for a lane, so a floor is never refused for want of bays that it has.
pub proof fn sites_are_the_bays(rows: Rows, height: Size) {
  claim every cell: Cell {
    layout.is_site(rows, cell, height) == not is_lane(rows, height, cell)
  }
}

// True if a robot may be on this cell, while another is parked on every stop.
spec fn is_open(tiles: Grid<Tile>, stops: [Cell], cell: Cell) -> Bool {
  is_aisle(tiles, cell) and not stops.has(cell)
}

// True if no lane has a rack or a stop on it.
pub spec fn are_clear(tiles: Grid<Tile>, rows: Rows, stops: [Cell]) -> Bool {
  every cell: Cell {
    if tiles.has(cell) and is_lane(rows, tiles.height, cell) { is_open(tiles, stops, cell) }
  }
}

// True if a robot can drive from any open cell to one beside any rack or stop.
pub spec fn is_all_served(tiles: Grid<Tile>, stops: [Cell]) -> Bool {
  every from: Cell {
    every target: Cell {
      if is_open(tiles, stops, from) and tiles.has(target) and not is_open(tiles, stops, target) {
        can_pull_up(tiles, stops, from, target)
      }
    }
  }
}

spec fn can_pull_up(tiles: Grid<Tile>, stops: [Cell], from: Cell, target: Cell) -> Bool {
  any route: Route {
    route.cells.last() is some(end)
      and touches(end, target)
      and leads(route.cells, from, end)
      and every cell in route.cells { is_open(tiles, stops, cell) }
  }
}

// The lane lines hang off the first column, like the teeth of a comb.
spec fn is_on_comb(tiles: Grid<Tile>, rows: Rows, cell: Cell) -> Bool {
  tiles.has(cell) and (cell.x == 0 or is_lane_line(rows, tiles.height, cell.y))
}

// Returns a route that goes left to the first column, along that, and then right.
spec fn comb_route(tiles: Grid<Tile>, rows: Rows, from: Cell, to: Cell) -> [Cell] {
  require is_on_comb(tiles, rows, from), is_on_comb(tiles, rows, to)
  decreases from.x + to.x + (from.y - to.y).abs()
  claim leads(result, from, to)
  claim every cell in result { is_on_comb(tiles, rows, cell) }

  if from == to { return [from] }
  if to.x > 0 {
    return comb_route(tiles, rows, from, Cell { ..to, x: to.x - 1 }) + [to]
  }

  next = if from.x > 0 {
    Cell { ..from, x: from.x - 1 }
  } else {
    Cell { ..from, y: if from.y < to.y { from.y + 1 } else { from.y - 1 } }
  }

  [from] + comb_route(tiles, rows, next, to)
}

// Returns the cell if it's on a lane line, and otherwise the one that it faces on such a line.
spec fn front(tiles: Grid<Tile>, rows: Rows, cell: Cell) -> Cell {
  require tiles.has(cell)
  claim is_on_comb(tiles, rows, result) and (result == cell or touches(cell, result))

  if is_lane_line(rows, tiles.height, cell.y) { return cell }
  begins_repeat = cell.y % (rows.lane_width + 2) == 0
  Cell { ..cell, y: if begins_repeat { cell.y + 1 } else { cell.y - 1 } }
}

// Returns a route from any cell to the comb, that stays on lanes after its first cell.
spec fn lane_route(tiles: Grid<Tile>, rows: Rows, from: Cell, to: Cell) -> [Cell] {
  require tiles.has(from), is_on_comb(tiles, rows, to)
  claim leads(result, from, to)
  claim every cell in result {
    cell == from or tiles.has(cell) and is_lane(rows, tiles.height, cell)
  }

  start = front(tiles, rows, from)
  onward = comb_route(tiles, rows, start, to)
  if start == from { onward } else { [from] + onward }
}

pub proof fn clear_lanes_serve_all(tiles: Grid<Tile>, rows: Rows, stops: [Cell]) {
  require are_clear(tiles, rows, stops)
  claim is_all_served(tiles, stops)

  prove every from: Cell {
    every target: Cell {
      if is_open(tiles, stops, from) and tiles.has(target) and not is_open(tiles, stops, target) {
        can_pull_up(tiles, stops, from, target)
      }
    }
  } by {
    end = front(tiles, rows, target)
    route = Route { cells: lane_route(tiles, rows, from, end) }
    prove route.cells.last() == end and touches(end, target)
    prove every cell in route.cells { is_open(tiles, stops, cell) }
  }
}

pub proof fn clear_lanes_join_all(tiles: Grid<Tile>, rows: Rows, stops: [Cell]) {
  require are_clear(tiles, rows, stops)
  claim every from: Cell {
    every to: Cell {
      if is_aisle(tiles, from) and is_aisle(tiles, to) { can_reach(tiles, from, to) }
    }
  } by {
    end = front(tiles, rows, to)
    cells = lane_route(tiles, rows, from, end)
    route = Route { cells: if end == to { cells } else { cells + [to] } }
    prove leads(route.cells, from, to) and every cell in route.cells { is_aisle(tiles, cell) }
  }
}
