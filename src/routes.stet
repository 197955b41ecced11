// Defines, for claims, what it means for a robot to be able to get somewhere.
import ./grid { Cell, Grid, touches }
import ./racks { Tile, is_aisle }

pub spec data Route { cells: List<Cell> }

// True if these cells go from one to the other, a step at a time.
pub spec fn leads(cells: [Cell], from: Cell, to: Cell) -> Bool {
  cells.size > 0
    and cells[0] == from
    and cells[cells.size - 1] == to
    and every i in 1..cells.size { touches(cells[i - 1], cells[i]) }
}

// True if a robot can get from one cell to the other through aisles.
pub spec fn can_reach(tiles: Grid<Tile>, from: Cell, to: Cell) -> Bool {
  any route: Route {
    leads(route.cells, from, to) and every cell in route.cells { is_aisle(tiles, cell) }
  }
}

// True if a robot can get from any cell of the area to any other without leaving it.
pub spec fn is_connected(area: [Cell]) -> Bool {
  every from in area {
    every to in area { can_reach_within(area, from, to) }
  }
}

pub spec fn can_reach_within(area: [Cell], from: Cell, to: Cell) -> Bool {
  any route: Route {
    leads(route.cells, from, to) and every cell in route.cells { area.has(cell) }
  }
}

// True if each cell after the first touches an earlier one. That's easy for a loop to keep true,
// and the lemmas below show that it makes the area connected.
pub spec fn is_grown(area: [Cell]) -> Bool {
  every i in 1..area.size {
    any j in 0..i { touches(area[j], area[i]) }
  }
}

// Returns a route between two positions of a grown area, by stepping back from the later one.
spec fn route_between(area: [Cell], from: Int, to: Int) -> [Cell] {
  require is_grown(area), 0 <= from < area.size, 0 <= to < area.size
  decreases from + to
  claim leads(result, area[from], area[to])
  claim every cell in result { area.has(cell) }

  if from == to { return [area[from]] }
  later = max(from, to)
  earlier = area[..later].find_where(cell => touches(cell, area[later])) else 0
  if from > to {
    [area[from]] + route_between(area, earlier, to)
  } else {
    route_between(area, from, earlier) + [area[to]]
  }
}

pub proof fn grown_area_is_connected(area: [Cell]) {
  require is_grown(area)
  claim is_connected(area)

  prove every from in area {
    every to in area { can_reach_within(area, from, to) }
  } by {
    has_route_within(area, from, to)
  }
}

proof fn has_route_within(area: [Cell], from: Cell, to: Cell) {
  require is_grown(area), area.has(from), area.has(to)
  claim can_reach_within(area, from, to)

  route = Route { cells: route_between(area, area.find(from) else 0, area.find(to) else 0) }
  prove leads(route.cells, from, to) and every cell in route.cells { area.has(cell) }
}

pub proof fn same_cells_are_connected(area: [Cell], other: [Cell]) {
  require is_connected(area), every cell: Cell { other.has(cell) == area.has(cell) }
  claim is_connected(other)
}

pub proof fn grown_aisles_are_reachable(tiles: Grid<Tile>, area: [Cell], from: Cell, to: Cell) {
  require is_grown(area), area.has(from), area.has(to)
  require every cell in area { is_aisle(tiles, cell) }
  claim can_reach(tiles, from, to)

  route = Route { cells: route_between(area, area.find(from) else 0, area.find(to) else 0) }
  prove leads(route.cells, from, to) and every cell in route.cells { is_aisle(tiles, cell) }
}

// True if no aisle leads out of the area.
pub spec fn is_closed(tiles: Grid<Tile>, area: [Cell]) -> Bool {
  every cell in area {
    every next: Cell {
      if touches(cell, next) and is_aisle(tiles, next) { area.has(next) }
    }
  }
}

pub proof fn no_route_leaves_a_closed_area(tiles: Grid<Tile>, area: [Cell], from: Cell, to: Cell) {
  require is_closed(tiles, area), area.has(from)
  claim if can_reach(tiles, from, to) { area.has(to) }

  prove every route: Route {
    if leads(route.cells, from, to) and every cell in route.cells { is_aisle(tiles, cell) } {
      area.has(to)
    }
  } by {
    stays_inside(tiles, area, route.cells, route.cells.size - 1)
  }
}

// A grown area that no aisle leads out of is exactly what a robot in it can reach.
pub proof fn closed_area_is_what_is_reached(tiles: Grid<Tile>, area: [Cell], from: Cell) {
  require is_grown(area), is_closed(tiles, area), area.has(from)
  require every cell in area { is_aisle(tiles, cell) }
  claim every to: Cell { can_reach(tiles, from, to) == area.has(to) }

  prove every to: Cell { can_reach(tiles, from, to) == area.has(to) } by {
    no_route_leaves_a_closed_area(tiles, area, from, to)
    if area.has(to) { grown_aisles_are_reachable(tiles, area, from, to) }
  }
}

// Connected aisles are either all inside a closed area, or all outside it.
pub proof fn connected_aisles_are_on_one_side(tiles: Grid<Tile>, area: [Cell], aisles: [Cell]) {
  require is_closed(tiles, area), is_connected(aisles)
  require every cell in aisles { is_aisle(tiles, cell) }
  claim every from in aisles {
    every to in aisles { area.has(from) == area.has(to) }
  }

  prove every from in aisles {
    every to in aisles {
      if area.has(from) { area.has(to) }
    }
  } by {
    no_route_leaves_a_closed_area(tiles, area, from, to)
  }
}

proof fn stays_inside(tiles: Grid<Tile>, area: [Cell], cells: [Cell], at: Int) {
  require is_closed(tiles, area), 0 <= at < cells.size, area.has(cells[0])
  require every i in 1..cells.size {
    touches(cells[i - 1], cells[i]) and is_aisle(tiles, cells[i])
  }

  claim area.has(cells[at])

  if at > 0 { stays_inside(tiles, area, cells, at - 1) }
}
