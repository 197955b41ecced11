// In the drawing, | ends a line and b is a bay.
fn drawn(width: Size, height: Size, length: Span, lane_width: Span) -> Text {
  var lines = List.filled(height, List.filled(width, u8('.')))
  for cell in sites(Rows { length, lane_width }, width, height) { lines[cell.y][cell.x] = 'b' }

  lines.map(line => line.utf8_lossy()).join("|")
}

test "bays stand back to back, with lanes between them" {
  expect drawn(7, 6, 2, 1) == ".bb.bb.|.......|.bb.bb.|.bb.bb.|.......|.bb.bb."
  expect drawn(8, 6, 3, 2) == "..bbb..b|........|........|..bbb..b|..bbb..b|........"
}

test "a bottom line that would begin a repeat is lane" {
  expect drawn(3, 4, 2, 1) == ".bb|...|.bb|..."
  expect drawn(3, 1, 2, 1) == "..."
}

test "a row or a lane may be larger than the floor" {
  expect drawn(4, 3, each(4, Int.max_value()), 1) == ".bbb|....|.bbb"
  expect drawn(4, 3, each(1, Int.max_value()), each(4, Int.max_value())) == "....|....|...."
  expect drawn(5, 3, 1, 4) == "....b|.....|....."
}

test "without rows, every cell is a site" { expect sites(none, 4, 3).size == 12 }
