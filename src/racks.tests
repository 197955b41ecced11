type OneTo30 = Int where 1 <= it <= 30

fn rack_count(tiles: Grid<Tile>) -> Int { tiles.rows.sum(row => row.count(tile => tile == :rack)) }

test "the density is met to the nearest cell" (
  seed: u64,
  width: OneTo30,
  height: OneTo30,
  density: Percent,
) {
  racks = rack_count(cluster(seed, width, height, density, rows: none))
  expect (racks * 100 - width * height * density).abs() <= 50
}

test "racks come in blobs" (seed: u64) {
  // If racks were scattered, half of the side-by-side pairs would differ.
  tiles = cluster(seed, 40, 40, 50, rows: none)
  var changes = 0
  for y in 0..40 {
    for x in 1..40 { changes += Int(tiles.rows[y][x] != tiles.rows[y][x - 1]) }
  }

  expect changes < 40 * 39 / 4
}

test "each seed has its own racks" {
  expect cluster(1, 20, 20, 40, rows: none) == cluster(1, 20, 20, 40, rows: none)
  expect cluster(1, 20, 20, 40, rows: none) != cluster(2, 20, 20, 40, rows: none)
}

test "with rows, racks take the bays that would be filled first without them" (seed: u64) {
  // On 100 cells, each percent is one more rack, which shows the order that cells are filled in.
  rows = Rows { length: 4, lane_width: 1 }
  bays = layout.sites(rows, 10, 10)
  for density in 0..=100 {
    plain = cluster(seed, 10, 10, density, rows: none)
    filled = bays.filter(cell => plain.at(cell) == :rack)
    tiles = cluster(seed, 10, 10, filled.size, rows)
    expect tiles.cells().filter(cell => tiles.at(cell) == :rack) == filled
  }
}
