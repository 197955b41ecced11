// Splits the aisles into small connected areas, one for each zone. A stop is a station's cell.
import ./grid { Cell, Grid, touches }
import ./layout { Rows }
import ./racks { Tile, is_aisle }
import ./routes { is_connected, is_grown }

// How many vehicles a zone may hold. A vehicle takes up one cell.
pub type Capacity = Int where it >= 1

// A cell that a growing area could take next.
data Candidate { cell: Cell, free_neighbors: Int, distance: Int }

// True if robots can't pass each other on this aisle cell. Only a floor with rows has narrow cells.
pub fn is_narrow(tiles: Grid<Tile>, rows: Rows?, cell: Cell) -> Bool {
  if rows is none { return false }
  is_blocked(tiles, cell.x - 1, cell.y) and is_blocked(tiles, cell.x + 1, cell.y)
    or is_blocked(tiles, cell.x, cell.y - 1) and is_blocked(tiles, cell.x, cell.y + 1)
}

// True for a rack or the outer wall.
fn is_blocked(tiles: Grid<Tile>, x: Int, y: Int) -> Bool {
  not (0 <= x < tiles.width and 0 <= y < tiles.height and is_aisle(tiles, Cell { x, y }))
}

// A cell is free while it's waiting for an area to take it.
fn is_free(free: Grid<Bool>, cell: Cell) -> Bool { free.has(cell) and free.at(cell) }

// Returns a grid of the floor's size, in which no cell is free.
fn none_free(tiles: Grid<Tile>) -> Grid<Bool> { Grid.filled(tiles.width, tiles.height, false) }

// Returns the areas in the reading order of their first cells. An area's cells are all narrow, or
// none is.
pub fn split(tiles: Grid<Tile>, capacity: Capacity, rows: Rows?) -> List<List<Cell>> {
  claim every cell: Cell { times_listed(result, cell) == Int(is_aisle(tiles, cell)) }
  claim every area in result { 1 <= area.size <= capacity and is_connected(area) }
  claim every area in result {
    every cell in area {
      is_narrow(tiles, rows, cell) == is_narrow(tiles, rows, area[0])
    }
  }

  // The free cells are kept apart by kind, so that an area only grows into its own.
  var wide = none_free(tiles), narrow = none_free(tiles)
  aisles = racks.aisles(tiles)
  for at, cell in aisles {
    invariant every other: Cell {
      is_free(narrow, other) == (aisles[..at].has(other) and is_narrow(tiles, rows, other))
        and is_free(wide, other) == (aisles[..at].has(other) and not is_narrow(tiles, rows, other))
    }

    if is_narrow(tiles, rows, cell) { narrow.set(cell, true) } else { wide.set(cell, true) }
  }

  var areas = List<List<Cell>>()
  for at, start in aisles {
    // Each aisle cell is either still free or in one area.
    invariant every cell: Cell {
      times_listed(areas, cell) + Int(is_free(wide, cell)) + Int(is_free(narrow, cell))
        == Int(is_aisle(tiles, cell))
    }

    invariant every cell: Cell {
      not is_free(if is_narrow(tiles, rows, cell) { wide } else { narrow }, cell)
    }

    invariant every cell in aisles[..at] { not is_free(wide, cell) and not is_free(narrow, cell) }

    edit free = if is_narrow(tiles, rows, start) { narrow } else { wide }
    if not is_free(free, start) { continue }
    area = grow(edit free, start, capacity)
    proof routes.grown_area_is_connected(area)
    areas.push(area)
  }

  areas
}

pub spec fn times_listed(areas: [List<Cell>], cell: Cell) -> Int {
  claim result >= 0

  areas.sum(area => area.count_of(cell))
}

// If no cell is listed twice, an area repeats none of its own, and none of an earlier area's.
pub proof fn area_is_new(areas: [List<Cell>], at: Int) {
  require 0 <= at < areas.size, every cell: Cell { times_listed(areas, cell) <= 1 }
  claim areas[at].all_distinct(cell => cell)
  claim every cell in areas[at] { times_listed(areas[..at], cell) == 0 }
  claim every cell: Cell {
    (times_listed(areas[..at + 1], cell) == 0)
      == (times_listed(areas[..at], cell) == 0 and not areas[at].has(cell))
  }
}

// True if the piece is one of the area's stops, or a connected part of its other cells that has
// every such cell beside it.
pub spec fn is_piece_of(piece: [Cell], area: [Cell], stops: Set<Cell>) -> Bool {
  1 <= piece.size <= area.size and is_connected(piece) and every cell in piece {
    area.has(cell)
      and if stops.has(cell) {
        piece.size == 1
      } else {
        every next in area {
          if touches(cell, next) and not stops.has(next) { piece.has(next) }
        }
      }
  }
}

// True if each piece comes from one area, and an area with no stop is left whole.
pub spec fn are_pieces_of(pieces: [List<Cell>], areas: [List<Cell>], stops: Set<Cell>) -> Bool {
  (every piece in pieces {
    any area in areas { is_piece_of(piece, area, stops) }
  }) and every area in areas { pieces.has(area) or area.any(cell => stops.has(cell)) }
}

// Gives each stop an area to itself. The areas stay in the reading order of their first cells.
pub fn isolate(tiles: Grid<Tile>, areas: [List<Cell>], stops: Set<Cell>) -> List<List<Cell>> {
  proved require every area in areas {
    area.size > 0 and area.all_distinct(cell => cell) and is_connected(area)
  }

  claim every cell: Cell { times_listed(result, cell) == times_listed(areas, cell) }
  claim are_pieces_of(result, areas, stops)

  var free = none_free(tiles), pieces = List<List<Cell>>()
  for at, area in areas {
    invariant every cell: Cell {
      times_listed(pieces, cell) == times_listed(areas[..at], cell)
    }

    if area.any(cell => stops.has(cell)) {
      pieces += carve(edit free, area, stops)
    } else {
      pieces.push(area)
    }
  }

  pieces.sort_by(piece => piece[0].reading_order())
  pieces
}

// Returns a piece for each stop in the area, and one for each connected part of the rest, since a
// stop may have been the only way between two parts. No cell is free before or after, and `free` is
// passed in so that it's only allocated once.
fn carve(edit free: Grid<Bool>, area: [Cell], stops: Set<Cell>) -> List<List<Cell>> {
  proved require area.all_distinct(cell => cell) and every cell: Cell { not is_free(free, cell) }
  claim every cell: Cell { not is_free(free, cell) }
  claim every cell: Cell { times_listed(result, cell) == area.count_of(cell) }
  claim every piece in result { is_piece_of(piece, area, stops) }

  for at, cell in area {
    invariant every other: Cell {
      is_free(free, other) == (area[..at].has(other) and not stops.has(other))
    }

    if not stops.has(cell) { free.set(cell, true) }
  }

  var pieces = List<List<Cell>>()
  starts = area.sorted_by(cell => cell.reading_order())
  proof permutation_distinct(starts, area, cell => cell)
  for at, start in starts {
    invariant every cell: Cell {
      times_listed(pieces, cell) + Int(is_free(free, cell))
        == Int(if stops.has(cell) { starts[..at].has(cell) } else { area.has(cell) })
    }

    invariant every cell: Cell {
      if is_free(free, cell) {
        area.has(cell) and not stops.has(cell) and not starts[..at].has(cell)
      }
    }

    // A part is always taken whole.
    invariant every cell: Cell {
      every next in area {
        if is_free(free, cell) and touches(cell, next) and not stops.has(next) {
          is_free(free, next)
        }
      }
    }

    if not stops.has(start) and not is_free(free, start) { continue }
    piece: List<Cell> = if stops.has(start) {
      [start]
    } else {
      grow(edit free, start, Int.max_value())
    }

    proof routes.grown_area_is_connected(piece)
    proof pigeonhole(piece, cell => cell, area)
    prove is_piece_of(piece, area, stops)
    pieces.push(piece)
  }

  pieces
}

// Takes free cells around `start`, until the area is full or none is left beside it.
fn grow(edit free: Grid<Bool>, start: Cell, capacity: Capacity) -> List<Cell> {
  proved require is_free(free, start)
  claim 1 <= result.size <= capacity and result[0] == start and is_grown(result)
  claim every cell: Cell {
    result.count_of(cell) + Int(is_free(free, cell)) == Int(is_free(old free, cell))
  }

  claim result.size == capacity or every cell in result {
    every next: Cell { not (touches(cell, next) and is_free(free, next)) }
  }

  var area = List<Cell>(), candidates = Heap<Candidate>()
  area.push(start)
  free.set(start, false)
  offer_neighbors(edit candidates, free, start, start)
  while area.size < capacity and candidates.pop(is_better) is some(Candidate { cell, .. }) {
    // The area is a valid one after every step.
    invariant 1 <= area.size <= capacity and area[0] == start and is_grown(area)

    // Every candidate touches the area, which is what keeps it connected.
    invariant every candidate in candidates.items() {
      any member in area { touches(member, candidate.cell) }
    }

    // Every free cell that touches the area is a candidate.
    invariant every member in area {
      every next: Cell {
        if touches(member, next) and is_free(free, next) { is_offered(candidates, next) }
      }
    }

    // A cell is offered again each time that a neighbor is taken, so it may have gone already.
    if not is_free(free, cell) { continue }
    area.push(cell)
    free.set(cell, false)
    offer_neighbors(edit candidates, free, cell, start)
  }

  area
}

spec fn is_offered(candidates: Heap<Candidate>, cell: Cell) -> Bool {
  any candidate in candidates.items() { candidate.cell == cell }
}

fn offer_neighbors(edit candidates: Heap<Candidate>, free: Grid<Bool>, taken: Cell, start: Cell) {
  claim every candidate in candidates.items() {
    (old candidates).items().has(candidate) or touches(taken, candidate.cell)
  }

  claim every candidate in (old candidates).items() { candidates.items().has(candidate) }
  claim every next: Cell {
    if touches(taken, next) and is_free(free, next) { is_offered(candidates, next) }
  }

  neighbors = free.neighbors(taken)
  for at, cell in neighbors {
    invariant every next in neighbors[..at] {
      is_offered(candidates, next) or not is_free(free, next)
    }

    if not is_free(free, cell) { continue }
    free_neighbors = free.neighbors(cell).count(next => is_free(free, next))
    distance = max((cell.x - start.x).abs(), (cell.y - start.y).abs())
    candidates.push(Candidate { cell, free_neighbors, distance }, is_better)
  }
}

// The lowest rank is taken first. Favoring near cells keeps zones compact, and favoring nooks keeps
// them from being left behind as tiny zones. The position settles ties, so that no floor depends on
// how Heap breaks them.
fn Candidate.rank(self) -> (Int, Int, (Size, Size)) {
  (@distance + 2 * @free_neighbors, @distance, @cell.reading_order())
}

fn is_better(a: Candidate, b: Candidate) -> Bool { a.rank() < b.rank() }
