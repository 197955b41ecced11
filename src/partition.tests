import ./drawings { cells_marked, tiles_of }

// Returns the drawing with each area's letter on its cells.
fn with_letters(drawing: Str, areas: [List<Cell>]) -> Text {
  var lines = drawing.split('|').map(row => copy row.bytes)
  for index, area in areas {
    for cell in area { lines[cell.y][cell.x] = 'a' + u8(index) }
  }

  lines.map(row => row.utf8_lossy()).join("|")
}

fn lettered(drawing: Str, capacity: Capacity, rows: Rows? = none) -> Text {
  with_letters(drawing, split(tiles_of(drawing), capacity, rows))
}

test "an open floor is split into squares" {
  expect lettered("....|....|....|....", 4) == "aabb|aabb|ccdd|ccdd"
}

test "a corridor is split along its length" {
  expect lettered(".....|####.|.....", 4) == "aaaab|####b|cccbb"
}

test "an area doesn't cross a rack or a corner, whatever its capacity" {
  expect lettered("..#.|##.#", Int.max_value()) == "aa#b|##c#"
}

test "with rows, a narrow stretch doesn't take the junction at its end" {
  drawing = ".###.|.....|.###."
  expect lettered(drawing, 12) == "a###a|aaaaa|a###a"
  expect lettered(drawing, 12, Rows { length: 3, lane_width: 1 }) == "a###b|cddde|f###g"
}

test "a capacity of 1 gives each cell its own area" { expect lettered("..|#.", 1) == "ab|#c" }

test "a floor with no aisles has no areas" {
  expect split(tiles_of("##"), 3, rows: none).is_empty()
}

fn width_of(area: [Cell]) -> Int { Set.of(area.map(cell => cell.x)).size }

test "few areas are slivers or long strips" {
  areas = split(racks.cluster(1, 100, 100, 40, rows: none), 12, rows: none)
  expect areas.count(area => area.size <= 2) * 10 < areas.size
  expect areas.count(area => width_of(area) >= 8) * 15 < areas.size
}

// Like `lettered`, but then gives each S an area to itself.
fn isolated(drawing: Str, capacity: Capacity) -> Text {
  (tiles, stops) = (tiles_of(drawing), Set.of(cells_marked(drawing, 'S')))
  with_letters(drawing, isolate(tiles, split(tiles, capacity, rows: none), stops))
}

test "an area keeps its other cells if there's a way round its stop" {
  expect isolated("...|.S.|...", 9) == "aaa|aba|aaa"
}

test "an area that its stops cut apart becomes one for each piece" {
  expect isolated("..S..", 5) == "aabcc"
  expect isolated("#.#|.S.|#.#", 5) == "#a#|bcd|#e#"
  expect isolated(".S.|S..", 6) == "abc|dcc"
}

test "an area that has only stops goes" { expect isolated("SS..", 2) == "abcc" }

test "pieces aren't joined to the areas beside them, even if they'd fit" {
  expect isolated("S....S", 3) == "abbccd"
}

test "areas are put back in the reading order of their first cells" {
  expect isolated("SS..|....", 4) == "abcc|ddcc"
}

test "with no stops, the areas stay as they are" { expect isolated("....|....", 4) == "aabb|aabb" }
