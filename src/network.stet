// A connected stretch of aisles, which grows by flooding.
import ./grid { Cell, Grid, touches }
import ./racks { Tile, is_aisle }
import ./routes { is_grown }

pub type Network { pub readonly cells: List<Cell>, is_member: Grid<Bool> }
  claim is_grown(@cells)
  claim every cell: Cell {
    @cells.has(cell) == (@is_member.has(cell) and @is_member.at(cell))
  }

// Returns an empty network on this floor.
pub fn Network.new(tiles: Grid<Tile>) -> Network {
  claim result.cells.is_empty()

  Network { cells: [], is_member: Grid.filled(tiles.width, tiles.height, false) }
}

pub fn Network.has(self, cell: Cell) -> Bool {
  claim result == @cells.has(cell)

  @is_member.has(cell) and @is_member.at(cell)
}

fn Network.add(edit self, cell: Cell) {
  proved require @cells.is_empty() or any member in @cells { touches(member, cell) }
  claim @cells == old @cells + [cell]

  @cells.push(cell)
  @is_member.set(cell, true)
}

// Adds `start`, and all the aisles that it leads to.
pub fn Network.flood(edit self, tiles: Grid<Tile>, start: Cell) {
  proved require is_aisle(tiles, start)
  proved require @cells.is_empty() or any member in @cells { touches(member, start) }
  claim @cells.has(start) and every cell in old @cells { @cells.has(cell) }
  claim every cell in @cells { (old @cells).has(cell) or is_aisle(tiles, cell) }
  claim every cell in @cells { (old @cells).has(cell) or @has_aisles_around(tiles, cell) }
  claim if (old @cells).is_empty() { routes.is_closed(tiles, @cells) }

  if @has(start) { return }

  // The end of the list is the queue of cells whose neighbors are still to be tried.
  var done = @cells.size
  @add(start)
  while done < @cells.size {
    invariant every i in (old @cells).size..done { @has_aisles_around(tiles, @cells[i]) }

    @add_aisles_around(tiles, @cells[done])
    done += 1
  }
}

spec fn Network.has_aisles_around(self, tiles: Grid<Tile>, cell: Cell) -> Bool {
  every next: Cell {
    if touches(cell, next) and is_aisle(tiles, next) { @cells.has(next) }
  }
}

fn Network.add_aisles_around(edit self, tiles: Grid<Tile>, member: Cell) {
  proved require @cells.has(member)
  claim (old @cells).is_prefix_of(@cells) and @has_aisles_around(tiles, member)
  claim every cell in @cells { (old @cells).has(cell) or is_aisle(tiles, cell) }

  neighbors = tiles.neighbors(member)
  for at, next in neighbors {
    invariant every cell in neighbors[..at] { @cells.has(cell) or not is_aisle(tiles, cell) }

    if is_aisle(tiles, next) and not @has(next) { @add(next) }
  }
}
