// Clears racks until every station can reach the others.
import ./grid { Cell, Grid, touches }
import ./network { Network }
import ./racks { Tile, is_aisle }
import ./routes { can_reach, is_closed, leads }

// `network` is the aisles that the stations can reach, and `cleared` is in reading order.
pub data Access { network: Network, cleared: List<Cell> }

// True if `after` differs from `before` just in that these racks have become aisles.
pub spec fn are_cleared(before: Grid<Tile>, after: Grid<Tile>, cleared: [Cell]) -> Bool {
  after.width == before.width
    and after.height == before.height
    and cleared.all_distinct(cell => cell)
    and (every cell in cleared { before.has(cell) and before.at(cell) == :rack })
    and every cell: Cell {
      is_aisle(after, cell) == (is_aisle(before, cell) or cleared.has(cell))
    }
}

// True if these cells are just the ones that each stop can reach.
pub spec fn is_network_of(tiles: Grid<Tile>, stops: [Cell], cells: [Cell]) -> Bool {
  is_closed(tiles, cells) and every stop in stops {
    every cell: Cell { can_reach(tiles, stop, cell) == cells.has(cell) }
  }
}

// Joins each stop to the ones before it, by a route that clears as few racks as possible.
pub fn connect(edit tiles: Grid<Tile>, stops: [Cell]) -> Access {
  proved require every stop in stops { is_aisle(tiles, stop) }
  claim every from in stops {
    every to in stops { can_reach(tiles, from, to) }
  }

  claim is_network_of(tiles, stops, result.network.cells)
  claim are_cleared(old tiles, tiles, result.cleared)
  claim if every stop in stops { can_reach(old tiles, stops[0], stop) } {
    result.cleared.is_empty()
  }

  var network = Network.new(tiles), cleared = List<Cell>()
  first = stops.first() else return Access { network, cleared }
  network.flood(tiles, first)

  spec were_joined = every stop in stops { can_reach(tiles, first, stop) }
  prove if were_joined {
    every stop in stops { network.cells.has(stop) }
  } by {
    prove every stop in stops { network.cells.has(stop) } by {
      routes.no_route_leaves_a_closed_area(tiles, network.cells, first, stop)
    }
  }

  for stop in stops {
    invariant are_cleared(old tiles, tiles, cleared)
    invariant is_closed(tiles, network.cells)

    if network.has(stop) { continue }
    cleared += open(edit tiles, edit network, cheapest_route(tiles, network, stop))
  }

  prove every stop in stops {
    every cell: Cell { can_reach(tiles, stop, cell) == network.cells.has(cell) }
  } by {
    routes.closed_area_is_what_is_reached(tiles, network.cells, stop)
  }

  Access { network, cleared: cleared.sorted_by(cell => cell.reading_order()) }
}

// Clears the racks on a route that starts in the network, and returns where they were.
fn open(edit tiles: Grid<Tile>, edit network: Network, route: [Cell]) -> List<Cell> {
  proved require route.size > 0 and network.cells.has(route[0])
  proved require every i in 1..route.size { touches(route[i - 1], route[i]) }
  proved require every cell in network.cells { is_aisle(tiles, cell) }
  proved require is_closed(tiles, network.cells)
  claim are_cleared(old tiles, tiles, result)
  claim is_closed(tiles, network.cells)
  claim network.cells.has(route[route.size - 1])
  claim every cell in old network.cells { network.cells.has(cell) }
  claim every cell in network.cells { is_aisle(tiles, cell) }

  var cleared = List<Cell>()
  for at in 1..route.size {
    invariant is_closed(tiles, network.cells)

    cell = route[at]
    if tiles.at(cell) == :rack {
      tiles.set(cell, :aisle)
      cleared.push(cell)
    }

    network.flood(tiles, cell)
  }

  cleared
}

// Returns a route from the network to `stop` that crosses as few racks as possible.
fn cheapest_route(tiles: Grid<Tile>, network: Network, stop: Cell) -> List<Cell> {
  claim result.size > 0 and network.cells.has(result[0]) and leads(result, result[0], stop)

  // This is a 0-1 breadth-first search: aisles cost nothing, so they go to the front of the queue.
  // It starts from the stop, whose pocket is usually much smaller than the network.
  var toward_stop = Map<Cell, Cell>(), queue = Deque<Cell>(), cell = stop
  while not network.has(cell) {
    invariant every from, to in toward_stop { touches(from, to) }

    for next in tiles.neighbors(cell) {
      if next == stop or toward_stop.has(next) { continue }
      toward_stop[next] = cell
      if tiles.at(next) == :aisle { queue.push_front(next) } else { queue.push_back(next) }
    }

    cell = queue.pop_front() else panic("the search covers the floor, and the network is on it")
  }

  var route: List<Cell> = [cell]
  while cell != stop {
    invariant route.size > 0 and network.cells.has(route[0]) and leads(route, route[0], cell)

    cell = toward_stop[cell]
    route.push(cell)
  }

  route
}
