// Clears racks until every station can reach the others. A stop is a station's cell.
part lemmas/access

import ./grid { Cell, Grid, touches }
import ./network { Network }
import ./racks { Tile, is_aisle }
import ./routes { Route, can_reach, is_closed, leads }

// `network` is the aisles that the stations can reach, and `cleared` is in reading order.
pub data Access { network: Network, cleared: List<Cell> }

// True if `after` differs from `before` just in that these racks have become aisles.
pub spec fn are_cleared(before: Grid<Tile>, after: Grid<Tile>, cleared: [Cell]) -> Bool {
  after.width == before.width
    and after.height == before.height
    and cleared.all_distinct(cell => cell)
    and (every cell in cleared { before.has(cell) and before.at(cell) == :rack })
    and every cell: Cell {
      is_aisle(after, cell) == (is_aisle(before, cell) or cleared.has(cell))
    }
}

// True if there's no way to let a robot through by clearing fewer racks than this.
spec fn takes_at_least(tiles: Grid<Tile>, from: Cell, to: Cell, count: Int) -> Bool {
  every opened: Grid<Tile> {
    every cleared: List<Cell> {
      if are_cleared(tiles, opened, cleared) and can_reach(opened, from, to) {
        cleared.size >= count
      }
    }
  }
}

// True if `after` is `before` with the fewest racks cleared that join two cells.
spec fn is_passage(before: Grid<Tile>, after: Grid<Tile>, from: Cell, to: Cell) -> Bool {
  can_reach(after, from, to) and any cleared: List<Cell> {
    are_cleared(before, after, cleared) and takes_at_least(before, from, to, cleared.size)
  }
}

spec data History { stages: List<Grid<Tile>> }

// True if all that turns `before` into `after` is a passage from each stop in turn to the first.
pub spec fn are_joined_in_turn(before: Grid<Tile>, after: Grid<Tile>, stops: [Cell]) -> Bool {
  any history: History {
    stages = history.stages
    stages.size == stops.size + 1
      and stages[0] == before
      and stages[stops.size] == after
      and every at, stop in stops { is_passage(stages[at], stages[at + 1], stop, stops[0]) }
  }
}

// True if these cells are just the ones that each stop can reach.
pub spec fn is_network_of(tiles: Grid<Tile>, stops: [Cell], cells: [Cell]) -> Bool {
  is_closed(tiles, cells) and every stop in stops {
    every cell: Cell { can_reach(tiles, stop, cell) == cells.has(cell) }
  }
}

// Joins each stop to the ones before it, by a route that clears as few racks as possible.
pub fn connect(edit tiles: Grid<Tile>, stops: [Cell]) -> Access {
  proved require every stop in stops { is_aisle(tiles, stop) }
  claim every from in stops {
    every to in stops { can_reach(tiles, from, to) }
  }

  claim is_network_of(tiles, stops, result.network.cells)
  claim are_cleared(old tiles, tiles, result.cleared)
  claim are_joined_in_turn(old tiles, tiles, stops)
  claim every cell in result.cleared { result.network.cells.has(cell) }
  claim if every stop in stops { can_reach(old tiles, stops[0], stop) } {
    result.cleared.is_empty()
  }

  var network = Network.new(tiles), cleared = List<Cell>()
  spec var history = History { stages: [tiles] }
  first = stops.first() else return Access { network, cleared }
  network.flood(tiles, first)

  spec were_joined = every stop in stops { can_reach(tiles, first, stop) }
  prove if were_joined {
    every stop in stops { network.cells.has(stop) }
  } by {
    prove every stop in stops { network.cells.has(stop) } by {
      routes.no_route_leaves_a_closed_area(tiles, network.cells, first, stop)
    }
  }

  for at, stop in stops {
    invariant network.cells.has(first) and every cell in stops[..at] { network.cells.has(cell) }
    invariant every cell in network.cells { is_aisle(tiles, cell) }
    invariant every cell in cleared { network.cells.has(cell) }
    invariant if were_joined {
      cleared.is_empty() and every cell in stops { network.cells.has(cell) }
    }

    invariant history.stages.size == at + 1
      and history.stages[0] == old tiles
      and history.stages[at] == tiles
    invariant every i in 0..at {
      is_passage(history.stages[i], history.stages[i + 1], stops[i], first)
    }

    invariant are_cleared(old tiles, tiles, cleared)
    invariant is_closed(tiles, network.cells)

    cleared += join(edit tiles, edit network, stop)
    spec history = History { stages: history.stages + [tiles] }
  }

  prove every stop in stops {
    every cell: Cell { can_reach(tiles, stop, cell) == network.cells.has(cell) }
  } by {
    routes.closed_area_is_what_is_reached(tiles, network.cells, stop)
  }

  Access { network, cleared: cleared.sorted_by(cell => cell.reading_order()) }
}

// Brings a stop into the network, and returns the racks that were cleared for it.
fn join(edit tiles: Grid<Tile>, edit network: Network, stop: Cell) -> List<Cell> {
  proved require is_aisle(tiles, stop) and is_closed(tiles, network.cells)
  proved require every cell in network.cells { is_aisle(tiles, cell) }
  claim are_cleared(old tiles, tiles, result)
  claim every member in old network.cells { is_passage(old tiles, tiles, stop, member) }
  claim if (old network.cells).has(stop) { result.is_empty() }
  claim is_closed(tiles, network.cells) and network.cells.has(stop)
  claim every cell in old network.cells + result { network.cells.has(cell) }
  claim every cell in network.cells { is_aisle(tiles, cell) }

  cleared = if network.has(stop) {
    List<Cell>()
  } else {
    open(edit tiles, edit network, cheapest_route(tiles, network, stop))
  }

  proof routes.closed_area_is_what_is_reached(tiles, network.cells, stop)
  cleared
}

spec fn racks_on(tiles: Grid<Tile>, route: [Cell]) -> Int {
  route.count(cell => not is_aisle(tiles, cell))
}

// Clears the racks on a route that starts in the network, and returns where they were.
fn open(edit tiles: Grid<Tile>, edit network: Network, route: [Cell]) -> List<Cell> {
  proved require route.size > 0 and network.cells.has(route[0])
  proved require every i in 1..route.size { touches(route[i - 1], route[i]) }
  proved require every cell in network.cells { is_aisle(tiles, cell) }
  proved require is_closed(tiles, network.cells)
  claim are_cleared(old tiles, tiles, result)
  claim is_closed(tiles, network.cells)
  claim result.size <= racks_on(old tiles, route)
  claim every cell in result { network.cells.has(cell) }
  claim network.cells.has(route[route.size - 1])
  claim every cell in old network.cells { network.cells.has(cell) }
  claim every cell in network.cells { is_aisle(tiles, cell) }

  var cleared = List<Cell>()
  for at in 1..route.size {
    // Flooding after each rack takes in any pocket that the rack opens.
    invariant is_closed(tiles, network.cells)

    cell = route[at]
    if tiles.at(cell) == :rack {
      tiles.set(cell, :aisle)
      cleared.push(cell)
    }

    network.flood(tiles, cell)
  }

  cleared
}

// Returns a route from the network to `stop` that crosses as few racks as possible.
fn cheapest_route(tiles: Grid<Tile>, network: Network, stop: Cell) -> List<Cell> {
  proved require is_aisle(tiles, stop)
  claim result.size > 0 and network.cells.has(result[0]) and leads(result, result[0], stop)
  claim every member in network.cells {
    takes_at_least(tiles, stop, member, racks_on(tiles, result))
  }

  // This is a 0-1 breadth-first search: aisles cost nothing, so they go to the front of the queue.
  // It starts from the stop, whose pocket is usually much smaller than the network.
  var toward_stop = Map<Cell, Cell>(), queue = Deque<Cell>(), cell = stop

  // A found cell costs as many racks as lie on its way from the stop. `level` is the cost of
  // `cell`.
  spec var costs = SpecMap<Cell, Int>().with_entry(stop, 0)
  spec var level = 0
  while not network.has(cell) {
    invariant level >= 0 and costs.get(cell) == level
    invariant is_traced(tiles, toward_stop, costs, stop)
    invariant is_queued(queue.items(), costs, level)
    invariant is_explored(tiles, network.cells, costs, level, cell, queue.items())

    neighbors = tiles.neighbors(cell)
    for at, next in neighbors {
      invariant costs.get(cell) == level
      invariant is_traced(tiles, toward_stop, costs, stop)
      invariant is_queued(queue.items(), costs, level)
      invariant is_explored(tiles, network.cells, costs, level, cell, queue.items())
      invariant every found in neighbors[..at] { costs.has(found) }

      if next == stop or toward_stop.has(next) { continue }
      toward_stop[next] = cell
      spec costs = costs.with_entry(next, level + price(tiles, next))
      if tiles.at(next) == :aisle { queue.push_front(next) } else { queue.push_back(next) }
    }

    cell = queue.pop_front() else panic("the search covers the floor, and the network is on it")
    spec level = costs.get(cell) else 0
  }

  proof no_cheaper_route(tiles, network.cells, costs, level, stop)

  var route: List<Cell> = [cell]
  while cell != stop {
    invariant route.size > 0 and network.cells.has(route[0]) and leads(route, route[0], cell)
    invariant costs.get(cell) == level - racks_on(tiles, route) + price(tiles, cell)

    cell = toward_stop[cell]
    route.push(cell)
  }

  route
}
