import ./drawings { tiles_of }

fn spots(stations: [Station], kind: Kind) -> Set<Text> {
  Set.of(stations.filter(station => station.kind == kind).map(station => "{station.cell}"))
}

test "chargers go on the wall, and picking stations beside a rack" (seed: u64) {
  stations = place(seed, tiles_of(".....|.....|..#..|.....|....."), 4, 3, rows: none)
  expect spots(stations, :picking) == Set.of<Text>(["2,1", "1,2", "3,2", "2,3"])
  for station in stations[4..] { expect station.cell.x is 0 | 4 or station.cell.y is 0 | 4 }

  expect stations.map(station => station.name()).join(" ") == "P1 P2 P3 P4 C1 C2 C3"
}

test "picking stations aren't drawn to the wall as chargers are" {
  // Five cells are beside this rack, and two of them are on the wall.
  tiles = tiles_of("..#..|..#..|.....|.....")
  chosen = Set.of(List.filled_by(100, seed => place(u64(seed), tiles, 1, 0, rows: none)[0].cell))
  expect chosen.size == 5
}

test "other aisle cells are used when the best ones run out" (seed: u64) {
  stations = place(seed, tiles_of("#####|#...#|#...#|#...#|#####"), 7, 2, rows: none)
  expect spots(stations, :picking).union(spots(stations, :charging)).size == 9
}

test "stations that don't fit are refused" {
  expect place(1, tiles_of("#.|.#"), 2, 1, rows: none) fails TooFewAisles { aisles: 2 }
  expect place(1, tiles_of("#"), 0, 0, rows: none).is_empty()
}

const long_rows = Rows { length: 9, lane_width: 1 }

test "with rows, the same preferences hold among the free bays" (seed: u64) {
  // Lane cells on the wall and beside the racks are passed over.
  tiles = tiles_of(".####.|......|.#...#|.#...#|......|.#####")
  stations = place(seed, tiles, 4, 1, long_rows)
  expect spots(stations, :charging) == Set.of<Text>(["5,0"])
  expect spots(stations, :picking) == Set.of<Text>(["2,2", "4,2", "2,3", "4,3"])
}

test "with rows, any free bay is used when the best ones run out" (seed: u64) {
  stations = place(seed, tiles_of(".###|....|...#|...#|....|.###"), 2, 2, long_rows)
  expect spots(stations, :picking).union(spots(stations, :charging))
    == Set.of<Text>(["1,2", "2,2", "1,3", "2,3"])
}
