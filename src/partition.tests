import ./drawings { tiles_of }

// Returns the drawing with each area's letter on its cells.
fn lettered(drawing: Str, capacity: Capacity, rows: Rows? = none) -> Text {
  var lines = drawing.split('|').map(row => copy row.bytes)
  for index, area in split(tiles_of(drawing), capacity, rows) {
    for cell in area { lines[cell.y][cell.x] = 'a' + u8(index) }
  }

  lines.map(row => row.utf8_lossy()).join("|")
}

test "an open floor is split into squares" {
  expect lettered("....|....|....|....", 4) == "aabb|aabb|ccdd|ccdd"
}

test "a corridor is split along its length" {
  expect lettered(".....|####.|.....", 4) == "aaaab|####b|cccbb"
}

test "an area doesn't cross a rack or a corner, whatever its capacity" {
  expect lettered("..#.|##.#", Int.max_value()) == "aa#b|##c#"
}

test "with rows, a narrow stretch doesn't take the junction at its end" {
  drawing = ".###.|.....|.###."
  expect lettered(drawing, 12) == "a###a|aaaaa|a###a"
  expect lettered(drawing, 12, Rows { length: 3, lane_width: 1 }) == "a###b|cddde|f###g"
}

test "a capacity of 1 gives each cell its own area" { expect lettered("..|#.", 1) == "ab|#c" }

test "a floor with no aisles has no areas" { expect split(tiles_of("##"), 3).is_empty() }

fn width_of(area: [Cell]) -> Int { Set.of(area.map(cell => cell.x)).size }

test "few areas are slivers or long strips" {
  areas = split(racks.cluster(1, 100, 100, 40), 12)
  expect areas.count(area => area.size <= 2) * 10 < areas.size
  expect areas.count(area => width_of(area) >= 8) * 15 < areas.size
}
