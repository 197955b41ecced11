// Shows that the search in `cheapest_route` can't be beaten.
part of access

// Returns how many racks have to be cleared to step onto a cell.
spec fn price(tiles: Grid<Tile>, cell: Cell) -> Int { Int(not is_aisle(tiles, cell)) }

// True if each cell that's been found costs its own price more than the one that it was found from.
spec fn is_traced(
  tiles: Grid<Tile>,
  toward_stop: Map<Cell, Cell>,
  costs: SpecMap<Cell, Int>,
  stop: Cell,
) -> Bool {
  costs.get(stop) == 0
    and (every cell: Cell { costs.has(cell) == (cell == stop or toward_stop.has(cell)) })
    and (every cell: Cell { (costs.get(cell) else 0) <= toward_stop.size })
    and every from, to in toward_stop {
      touches(from, to)
        and costs.get(to) is some(cost)
        and costs.get(from) == cost + price(tiles, from)
    }
}

// True if the queue has cells that cost `level`, and then cells that cost one more.
spec fn is_queued(queue: [Cell], costs: SpecMap<Cell, Int>, level: Int) -> Bool {
  (every cell in queue { costs.get(cell) is some(cost) and level <= cost <= level + 1 })
    and every j in 0..queue.size {
      every i in 0..j { (costs.get(queue[i]) else 0) <= (costs.get(queue[j]) else 0) }
    }
}

// True if the cell is outside the network, and the search has tried every step from it.
spec fn is_done(tiles: Grid<Tile>, network: [Cell], costs: SpecMap<Cell, Int>, cell: Cell) -> Bool {
  not network.has(cell) and every next: Cell {
    if tiles.has(next) and touches(cell, next) {
      costs.get(next) is some(cost) and cost <= (costs.get(cell) else 0) + price(tiles, next)
    }
  }
}

// True if each cell that's been found is the current one, is waiting or is done.
spec fn is_explored(
  tiles: Grid<Tile>,
  network: [Cell],
  costs: SpecMap<Cell, Int>,
  level: Int,
  current: Cell,
  queue: [Cell],
) -> Bool {
  every cell: Cell {
    if costs.get(cell) is some(cost) {
      cost <= level + price(tiles, cell)
        and (cell == current or queue.has(cell) or is_done(tiles, network, costs, cell))
    }
  }
}

// Returns a cell's cost, or `level` if it's that or more.
spec fn capped(costs: SpecMap<Cell, Int>, level: Int, cell: Cell) -> Int {
  min(costs.get(cell) else level, level)
}

// The capped cost goes from 0 at the stop to `level` at the network, and only rises at a rack, by
// one. So any route has a different rack for each cost from 1 to `level`.
proof fn no_cheaper_route(
  tiles: Grid<Tile>,
  network: [Cell],
  costs: SpecMap<Cell, Int>,
  level: Int,
  stop: Cell,
) {
  require level >= 0, costs.get(stop) == 0
  require every cell: Cell {
    capped(costs, level, cell) == level or is_done(tiles, network, costs, cell)
  }

  claim every member in network { takes_at_least(tiles, stop, member, level) }

  prove every member in network {
    every opened: Grid<Tile> {
      every cleared: List<Cell> {
        every route: Route {
          if are_cleared(tiles, opened, cleared)
              and leads(route.cells, stop, member)
              and every cell in route.cells { is_aisle(opened, cell) } {
            cleared.size >= level
          }
        }
      }
    }
  } by {
    passed = cleared.map(cell => capped(costs, level, cell))
    prove every cost in 1..level + 1 { passed.has(cost) } by {
      passes_each_cost(
        tiles,
        network,
        costs,
        level,
        cleared,
        route.cells,
        route.cells.size - 1,
        cost,
      )
    }

    pigeonhole(range_list(1, level + 1), cost => cost, passed)
  }
}

proof fn passes_each_cost(
  tiles: Grid<Tile>,
  network: [Cell],
  costs: SpecMap<Cell, Int>,
  level: Int,
  cleared: [Cell],
  route: [Cell],
  at: Int,
  cost: Int,
) {
  require 0 <= at < route.size,
    capped(costs, level, route[0]) < cost <= capped(costs, level, route[at])
  require every cell: Cell {
    capped(costs, level, cell) == level or is_done(tiles, network, costs, cell)
  }

  require every i in 1..route.size { touches(route[i - 1], route[i]) }
  require every cell in route {
    tiles.has(cell) and (is_aisle(tiles, cell) or cleared.has(cell))
  }

  claim any cell in cleared { capped(costs, level, cell) == cost }

  if cost <= capped(costs, level, route[at - 1]) {
    passes_each_cost(tiles, network, costs, level, cleared, route, at - 1, cost)
  }
}
