import ./drawings { cells_marked, tiles_of }

// Returns the racks that are cleared to join the cells marked S.
fn cleared_in(drawing: Str) -> Text {
  var tiles = tiles_of(drawing)
  connect(edit tiles, cells_marked(drawing, 'S')).cleared.map(cell => "{cell}").join(" ")
}

test "nothing is cleared if there's a way round, or nothing to join" {
  expect cleared_in("S#S|.#.|...") == ""
  expect cleared_in("S#.|###|.#.") == ""
  expect cleared_in(".#.") == ""
}

test "a wall is opened where it's thinnest" {
  expect cleared_in("S###S|.###.|..#..|.###.") == "2,2"
}

test "an empty pocket on the way saves racks" { expect cleared_in("S####S|.#..#.") == "1,1 4,1" }

test "touching at a corner isn't enough" { expect cleared_in("S#|#S") is "1,0" | "0,1" }

test "a later station joins an earlier one's passage" {
  expect cleared_in("S###S|#####|##S##") == "1,0 2,0 3,0 2,1"
}

// Finds the fewest racks on a route between opposite corners, by trying every step repeatedly.
fn fewest_racks(is_rack: [[Bool; 5]; 5]) -> Int {
  var costs = [[99; 5]; 5]
  costs[0][0] = 0
  for _ in 0..25 {
    for y in 0..5 {
      for x in 0..5 {
        for (from_x, from_y) in [(x - 1, y), (x + 1, y), (x, y - 1), (x, y + 1)] {
          if 0 <= from_x < 5 and 0 <= from_y < 5 {
            costs[y][x] = min(costs[y][x], costs[from_y][from_x] + Int(is_rack[y][x]))
          }
        }
      }
    }
  }

  costs[4][4]
}

test "two stations are joined by clearing the fewest racks" (drawn: [[Bool; 5]; 5]) {
  var is_rack = drawn
  is_rack[0][0] = false
  is_rack[4][4] = false
  var tiles =
    tiles_of(is_rack.map(row => row.map(rack => if rack { "#" } else { "." }).join("")).join("|"))
  access = connect(edit tiles, [Cell { x: 0, y: 0 }, Cell { x: 4, y: 4 }])
  expect access.cleared.size == fewest_racks(is_rack)
}
