// Chooses the aisle cells that get a station.
import random
import ./grid { Cell, Grid }
import ./layout { Rows }
import ./racks { Tile, is_aisle, vacancies }

pub table Kind | letter: Str {
  picking      | "P"
  charging     | "C"
}

// The stations of each kind are numbered from 1. A station's cell is called a stop, in the modules
// that need to know where the stations are and nothing else about them.
pub data Station { kind: Kind, number: Int, cell: Cell }

pub fn Station.name(self) -> Text { "{@kind.letter}{@number}" }

pub data TooFewAisles { aisles: Size }

TooFewAisles is Shown {
  fn text(self) -> LogLine {
    "too many stations: the floor's aisles have room for {@aisles}"
  }
}

// Returns the picking stations and then the charging stations. Chargers go along the outer wall and
// picking stations go beside a rack, until there's no such cell left.
pub fn place(
  seed: u64,
  tiles: Grid<Tile>,
  picking: Size,
  charging: Size,
  rows: Rows?,
) -> List<Station> {
  claim fails == (picking + charging > vacancies(tiles, rows).size)
  claim if succeeds { result.size == picking + charging }
  claim if succeeds { result.count(station => station.kind == :picking) == picking }
  claim if succeeds {
    every station in result {
      is_aisle(tiles, station.cell) and layout.is_site(rows, station.cell, tiles.height)
    }
  }

  claim if succeeds { result.all_distinct(station => station.cell) }

  vacant = vacancies(tiles, rows)
  if picking + charging > vacant.size { fail TooFewAisles { aisles: vacant.size } }

  var rng = random.new(seed)
  wall_first = ranked(edit rng, vacant, cell => tiles.is_on_edge(cell))
  racks_first = ranked(edit rng, wall_first[charging..], cell => is_beside_rack(tiles, cell))
  proof permutation_distinct(wall_first, vacant, cell => cell)
  proof permutation_distinct(racks_first, wall_first[charging..], cell => cell)
  prove every cell in racks_first { not wall_first[..charging].has(cell) }
  numbered(:picking, racks_first[..picking]) + numbered(:charging, wall_first[..charging])
}

// Returns the cells in a random order, except that those that suit come first.
fn ranked(edit rng: random.Rng, cells: [Cell], suits: fn(Cell) -> Bool) -> List<Cell> {
  claim is_permutation(result, cells)

  var order = copy cells
  rng.shuffle(edit order)
  order.sort_by(cell => not suits(cell))
  order
}

fn is_beside_rack(tiles: Grid<Tile>, cell: Cell) -> Bool {
  tiles.neighbors(cell).any(neighbor => tiles.at(neighbor) == :rack)
}

fn numbered(kind: Kind, cells: [Cell]) -> List<Station> {
  claim result.size == cells.size
  claim result.count(station => station.kind == :picking)
    == if kind == :picking { cells.size } else { 0 }
  claim every i in 0..cells.size { result[i].kind == kind and result[i].cell == cells[i] }

  List.filled_by(cells.size, i => Station { kind, number: i + 1, cell: cells[i] })
}
