import random
import ./drawings { cells_marked, tiles_of }
import ./racks { Percent }
import ./stations

// Returns the racks that are cleared to join the cells marked S.
fn cleared_in(drawing: Str) -> Text {
  var tiles = tiles_of(drawing)
  connect(edit tiles, cells_marked(drawing, 'S')).cleared.map(cell => "{cell}").join(" ")
}

test "nothing is cleared if there's a way round, or nothing to join" {
  expect cleared_in("S#S|.#.|...") == ""
  expect cleared_in("S#.|###|.#.") == ""
  expect cleared_in(".#.") == ""
}

test "a wall is opened where it's thinnest" {
  expect cleared_in("S###S|.###.|..#..|.###.") == "2,2"
}

test "an empty pocket on the way saves racks" { expect cleared_in("S####S|.#..#.") == "1,1 4,1" }

test "touching at a corner isn't enough" { expect cleared_in("S#|#S") is "1,0" | "0,1" }

test "a later station joins an earlier one's passage" {
  expect cleared_in("S###S|#####|##S##") == "1,0 2,0 3,0 2,1"
}

test "a rack stays cleared, even if a later passage makes a way round it" {
  var tiles = tiles_of("###.|.###|#.##")
  stops = [Cell { x: 0, y: 1 }, Cell { x: 3, y: 0 }, Cell { x: 1, y: 2 }]
  expect "{connect(edit tiles, stops).cleared}" == "[0,0, 1,0, 2,0, 1,1]"

  tiles.set(Cell { x: 0, y: 0 }, :rack)
  expect connect(edit tiles, stops).cleared.is_empty()
}

// Finds the fewest racks on a route between two cells, by trying every step until none helps.
fn fewest_racks(tiles: Grid<Tile>, from: Cell, to: Cell) -> Int {
  (width, height) = (tiles.width, tiles.height)
  var costs = List.filled(height, List.filled(width, width * height)), has_changed = true
  costs[from.y][from.x] = 0
  while has_changed {
    has_changed = false
    for y in 0..height {
      for x in 0..width {
        for (from_x, from_y) in [(x - 1, y), (x + 1, y), (x, y - 1), (x, y + 1)] {
          if not (0 <= from_x < width and 0 <= from_y < height) { continue }
          cost = costs[from_y][from_x] + Int(tiles.rows[y][x] == :rack)
          if cost < costs[y][x] { (costs[y][x], has_changed) = (cost, true) }
        }
      }
    }
  }

  costs[to.y][to.x]
}

test "two stations are joined by clearing the fewest racks" (drawn: [[Bool; 5]; 5]) {
  var is_rack = drawn
  is_rack[0][0] = false
  is_rack[4][4] = false
  var tiles =
    tiles_of(is_rack.map(row => row.map(rack => if rack { "#" } else { "." }).join("")).join("|"))
  (from, to) = (Cell { x: 0, y: 0 }, Cell { x: 4, y: 4 })
  fewest = fewest_racks(tiles, from, to)
  expect connect(edit tiles, [from, to]).cleared.size == fewest
}

// Adds the stops one at a time. Each has to keep the earlier passages, and be joined by the fewest
// further racks.
fn check_passages(tiles: Grid<Tile>, stops: [Cell]) {
  var before = copy tiles, earlier = List<Cell>()
  for at, stop in stops {
    var after = copy tiles
    cleared = connect(edit after, stops[..at + 1]).cleared
    expect earlier.all(cell => cleared.has(cell))
    expect cleared.size - earlier.size == fewest_racks(before, stops[0], stop)
    expect fewest_racks(after, stops[0], stop) == 0
    (before, earlier) = (after, cleared)
  }
}

type OneTo14 = Int where 1 <= it <= 14

test "among scattered racks, each of many stations clears the fewest racks" (
  seed: u64,
  width: OneTo14,
  height: OneTo14,
  density: Percent,
  count: OneTo14,
) {
  var rng = random.new(seed), tiles = Grid.filled(width, height, Tile.aisle)
  for cell in tiles.cells() {
    if rng.below(100) < density { tiles.set(cell, :rack) }
  }

  stops = List.filled_by(count, _ => Cell { x: rng.below(width), y: rng.below(height) })
  for stop in stops { tiles.set(stop, :aisle) }

  check_passages(tiles, stops)
}

test "among blobs of racks, each of many stations clears the fewest racks" {
  seed: u64 = each(1, 2, 3)
  tiles = racks.cluster(seed, 48, 32, each(65, 90), rows: none)
  check_passages(tiles, stations.place(seed, tiles, 8, 4, rows: none).map(station => station.cell))
}
