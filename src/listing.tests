// The exact text that the command prints for small floors.
import server/scenarios
import ./command { expect_prints }

test "prints a floor" with scenarios {
  arguments = "--width 3 --height 2 --density 0 --capacity 4 --picking 1 --charging 1"
  expected = """
    floor seed 1 width 3 height 2 density 0 capacity 4 picking 1 charging 1
    row C.P
    row ...
    station P1 picking at 2,0
    station C1 charging at 0,0
    zone 1 capacity 4 cells 0,0 1,0 0,1 1,1 stations C1
    zone 2 capacity 4 cells 2,0 2,1 stations P1
    """
  expect_prints(arguments, expected)
}

// This pins the noise, the shuffles and the tie-breaks, so that a seed keeps its floor.
test "prints the floor that README.md shows" with scenarios {
  arguments = "--seed 3 --width 16 --height 6 --density 55 --picking 1 --charging 1"
  expected = """
    floor seed 3 width 16 height 6 density 55 capacity 12 picking 1 charging 1
    row ##P...########.C
    row ##....########..
    row ##...########...
    row ...#########....
    row ...########.....
    row ...++++++.......
    station P1 picking at 2,0
    station C1 charging at 15,0
    cleared 3,5
    cleared 4,5
    cleared 5,5
    cleared 6,5
    cleared 7,5
    cleared 8,5
    zone 1 capacity 12 cells 2,0 3,0 4,0 5,0 2,1 3,1 4,1 5,1 2,2 3,2 4,2 2,3 stations P1
    zone 2 capacity 12 cells 14,0 15,0 14,1 15,1 13,2 14,2 15,2 12,3 13,3 14,3 15,3 15,4 stations C1
    zone 3 capacity 12 cells 0,3 1,3 0,4 1,4 2,4 0,5 1,5 2,5 3,5 4,5 5,5 6,5
    zone 4 capacity 12 cells 11,4 12,4 13,4 14,4 7,5 8,5 9,5 10,5 11,5 12,5 13,5 14,5
    zone 5 capacity 12 cells 15,5
    """
  expect_prints(arguments, expected)
}

test "prints a batch that ends at the largest seed" with scenarios {
  arguments = "--seed 18446744073709551614 --width 3 --height 2 --density 0 --capacity 4"
    + " --picking 0 --charging 0 --count 2"
  expected = """
    floor seed 18446744073709551614 width 3 height 2 density 0 capacity 4 picking 0 charging 0
    row ...
    row ...
    zone 1 capacity 4 cells 0,0 1,0 0,1 1,1
    zone 2 capacity 4 cells 2,0 2,1
    floor seed 18446744073709551615 width 3 height 2 density 0 capacity 4 picking 0 charging 0
    row ...
    row ...
    zone 1 capacity 4 cells 0,0 1,0 0,1 1,1
    zone 2 capacity 4 cells 2,0 2,1
    """
  expect_prints(arguments, expected)
}

test "prints a floor that's all racks, and so has no zones" with scenarios {
  arguments = "--width 3 --height 2 --density 100 --picking 0 --charging 0"
  expected = """
    floor seed 1 width 3 height 2 density 100 capacity 12 picking 0 charging 0
    row ###
    row ###
    """
  expect_prints(arguments, expected)
}

test "prints a zone for each cell at a capacity of 1" with scenarios {
  arguments = "--seed 4 --width 5 --height 2 --density 25 --capacity 1 --picking 1 --charging 1"
  expected = """
    floor seed 4 width 5 height 2 density 25 capacity 1 picking 1 charging 1
    row ...#.
    row C.P##
    station P1 picking at 2,1
    station C1 charging at 0,1
    zone 1 capacity 1 cells 0,0
    zone 2 capacity 1 cells 1,0
    zone 3 capacity 1 cells 2,0
    zone 4 capacity 1 cells 4,0 sealed
    zone 5 capacity 1 cells 0,1 stations C1
    zone 6 capacity 1 cells 1,1
    zone 7 capacity 1 cells 2,1 stations P1
    """
  expect_prints(arguments, expected)
}

test "prints rows of racks, with a zone for each junction and each narrow stretch" with scenarios {
  arguments = "--width 9 --height 6 --density 44 --picking 0 --charging 0 --row-length 3"
  expected = """
    floor seed 1 width 9 height 6 density 44 capacity 12 picking 0 charging 0 row-length 3 lane-width 1
    row .###.###.
    row .........
    row .###.###.
    row .###.###.
    row .........
    row .###.###.
    zone 1 capacity 12 cells 0,0 narrow
    zone 2 capacity 12 cells 4,0 narrow
    zone 3 capacity 12 cells 8,0 narrow
    zone 4 capacity 12 cells 0,1
    zone 5 capacity 12 cells 1,1 2,1 3,1 narrow
    zone 6 capacity 12 cells 4,1
    zone 7 capacity 12 cells 5,1 6,1 7,1 narrow
    zone 8 capacity 12 cells 8,1
    zone 9 capacity 12 cells 0,2 0,3 narrow
    zone 10 capacity 12 cells 4,2 4,3 narrow
    zone 11 capacity 12 cells 8,2 8,3 narrow
    zone 12 capacity 12 cells 0,4
    zone 13 capacity 12 cells 1,4 2,4 3,4 narrow
    zone 14 capacity 12 cells 4,4
    zone 15 capacity 12 cells 5,4 6,4 7,4 narrow
    zone 16 capacity 12 cells 8,4
    zone 17 capacity 12 cells 0,5 narrow
    zone 18 capacity 12 cells 4,5 narrow
    zone 19 capacity 12 cells 8,5 narrow
    """
  expect_prints(arguments, expected)
}

test "prints rows longer than the floor, and splits their lanes by capacity" with scenarios {
  arguments =
    "--width 5 --height 4 --density 40 --capacity 3 --picking 0 --charging 0 --row-length 100"
  expected = """
    floor seed 1 width 5 height 4 density 40 capacity 3 picking 0 charging 0 row-length 100 lane-width 1
    row .####
    row .....
    row .####
    row .....
    zone 1 capacity 3 cells 0,0 narrow
    zone 2 capacity 3 cells 0,1
    zone 3 capacity 3 cells 1,1 2,1 3,1 narrow
    zone 4 capacity 3 cells 4,1 narrow
    zone 5 capacity 3 cells 0,2 narrow
    zone 6 capacity 3 cells 0,3
    zone 7 capacity 3 cells 1,3 2,3 3,3 narrow
    zone 8 capacity 3 cells 4,3 narrow
    """
  expect_prints(arguments, expected)
}

test "prints lanes two wide, where no zone is narrow" with scenarios {
  arguments = "--width 10 --height 8 --density 30 --capacity 100"
    + " --picking 0 --charging 0 --row-length 3 --lane-width 2"
  expected = """
    floor seed 1 width 10 height 8 density 30 capacity 100 picking 0 charging 0 row-length 3 lane-width 2
    row ..###..###
    row ..........
    row ..........
    row ..###..###
    row ..###..###
    row ..........
    row ..........
    row ..###..###
    zone 1 capacity 100 cells 0,0 1,0 5,0 6,0 0,1 1,1 2,1 3,1 4,1 5,1 6,1 7,1 8,1 9,1 0,2 1,2 2,2 3,2 4,2 5,2 6,2 7,2 8,2 9,2 0,3 1,3 5,3 6,3 0,4 1,4 5,4 6,4 0,5 1,5 2,5 3,5 4,5 5,5 6,5 7,5 8,5 9,5 0,6 1,6 2,6 3,6 4,6 5,6 6,6 7,6 8,6 9,6 0,7 1,7 5,7 6,7
    """
  expect_prints(arguments, expected)
}

test "prints rows with empty bays, whose racks still gather in blobs" with scenarios {
  arguments = "--seed 3 --width 14 --height 7 --density 28 --capacity 100"
    + " --picking 0 --charging 0 --row-length 6"
  expected = """
    floor seed 3 width 14 height 7 density 28 capacity 100 picking 0 charging 0 row-length 6 lane-width 1
    row .#....#.#####.
    row ..............
    row .#...##.#####.
    row ....###.####..
    row ..............
    row ...####.#.....
    row ..............
    zone 1 capacity 100 cells 0,0 narrow
    zone 2 capacity 100 cells 2,0 3,0 4,0 5,0 2,1 3,1 4,1 5,1 2,2 3,2 4,2 0,3 1,3 2,3 3,3 0,4 1,4 2,4 3,4 0,5 1,5 2,5 0,6 1,6 2,6
    zone 3 capacity 100 cells 7,0 narrow
    zone 4 capacity 100 cells 13,0 narrow
    zone 5 capacity 100 cells 0,1
    zone 6 capacity 100 cells 1,1 narrow
    zone 7 capacity 100 cells 6,1 narrow
    zone 8 capacity 100 cells 7,1
    zone 9 capacity 100 cells 8,1 9,1 10,1 11,1 12,1 narrow
    zone 10 capacity 100 cells 13,1
    zone 11 capacity 100 cells 0,2 narrow
    zone 12 capacity 100 cells 7,2 7,3 narrow
    zone 13 capacity 100 cells 13,2 narrow
    zone 14 capacity 100 cells 12,3 13,3 9,4 10,4 11,4 12,4 13,4 9,5 10,5 11,5 12,5 13,5 9,6 10,6 11,6 12,6 13,6
    zone 15 capacity 100 cells 4,4 5,4 6,4 narrow
    zone 16 capacity 100 cells 7,4
    zone 17 capacity 100 cells 8,4 narrow
    zone 18 capacity 100 cells 7,5 narrow
    zone 19 capacity 100 cells 3,6 4,6 5,6 6,6 narrow
    zone 20 capacity 100 cells 7,6
    zone 21 capacity 100 cells 8,6 narrow
    """
  expect_prints(arguments, expected)
}

test "prints stations in the last free bays" with scenarios {
  arguments = "--seed 7 --width 9 --height 6 --density 41 --picking 1 --charging 1 --row-length 3"
  expected = """
    floor seed 7 width 9 height 6 density 41 capacity 12 picking 1 charging 1 row-length 3 lane-width 1
    row .###.###.
    row .........
    row .###.###.
    row .###.#P#.
    row .........
    row .###.#C#.
    station P1 picking at 6,3
    station C1 charging at 6,5
    zone 1 capacity 12 cells 0,0 narrow
    zone 2 capacity 12 cells 4,0 narrow
    zone 3 capacity 12 cells 8,0 narrow
    zone 4 capacity 12 cells 0,1
    zone 5 capacity 12 cells 1,1 2,1 3,1 narrow
    zone 6 capacity 12 cells 4,1
    zone 7 capacity 12 cells 5,1 6,1 7,1 narrow
    zone 8 capacity 12 cells 8,1
    zone 9 capacity 12 cells 0,2 0,3 narrow
    zone 10 capacity 12 cells 4,2 4,3 narrow
    zone 11 capacity 12 cells 8,2 8,3 narrow
    zone 12 capacity 12 cells 6,3 stations P1 narrow
    zone 13 capacity 12 cells 0,4
    zone 14 capacity 12 cells 1,4 2,4 3,4 narrow
    zone 15 capacity 12 cells 4,4
    zone 16 capacity 12 cells 5,4 narrow
    zone 17 capacity 12 cells 6,4
    zone 18 capacity 12 cells 7,4 narrow
    zone 19 capacity 12 cells 8,4
    zone 20 capacity 12 cells 0,5 narrow
    zone 21 capacity 12 cells 4,5 narrow
    zone 22 capacity 12 cells 6,5 stations C1 narrow
    zone 23 capacity 12 cells 8,5 narrow
    """
  expect_prints(arguments, expected)
}

test "gives each station a zone to itself, and numbers the zones afresh" with scenarios {
  arguments = "--seed 3 --width 16 --height 6 --density 55 --picking 1 --charging 1"
  expected = """
    floor seed 3 width 16 height 6 density 55 capacity 12 picking 1 charging 1 station-zones yes
    row ##P...########.C
    row ##....########..
    row ##...########...
    row ...#########....
    row ...########.....
    row ...++++++.......
    station P1 picking at 2,0
    station C1 charging at 15,0
    cleared 3,5
    cleared 4,5
    cleared 5,5
    cleared 6,5
    cleared 7,5
    cleared 8,5
    zone 1 capacity 12 cells 2,0 stations P1
    zone 2 capacity 12 cells 3,0 4,0 5,0 2,1 3,1 4,1 5,1 2,2 3,2 4,2 2,3
    zone 3 capacity 12 cells 14,0 14,1 15,1 13,2 14,2 15,2 12,3 13,3 14,3 15,3 15,4
    zone 4 capacity 12 cells 15,0 stations C1
    zone 5 capacity 12 cells 0,3 1,3 0,4 1,4 2,4 0,5 1,5 2,5 3,5 4,5 5,5 6,5
    zone 6 capacity 12 cells 11,4 12,4 13,4 14,4 7,5 8,5 9,5 10,5 11,5 12,5 13,5 14,5
    zone 7 capacity 12 cells 15,5
    """
  expect_prints("{arguments} --station-zones", expected)
}

test "takes two stations out of one zone, and merges nothing" with scenarios {
  arguments = "--seed 1 --width 6 --height 3 --density 20 --picking 1 --charging 2"
  expected = """
    floor seed 1 width 6 height 3 density 20 capacity 12 picking 1 charging 2 station-zones yes
    row ....##
    row ....##
    row C.C.P.
    station P1 picking at 4,2
    station C1 charging at 0,2
    station C2 charging at 2,2
    zone 1 capacity 12 cells 0,0 1,0 2,0 3,0 0,1 1,1 2,1 3,1 1,2 3,2
    zone 2 capacity 12 cells 0,2 stations C1
    zone 3 capacity 12 cells 2,2 stations C2
    zone 4 capacity 12 cells 4,2 stations P1
    zone 5 capacity 12 cells 5,2
    """
  expect_prints("{arguments} --station-zones", expected)
}

test "station zones leave the sealed zones as they were" with scenarios {
  arguments = "--seed 11 --width 14 --height 5 --density 65 --capacity 6 --picking 1 --charging 1"
  expected = """
    floor seed 11 width 14 height 5 density 65 capacity 6 picking 1 charging 1 station-zones yes
    row ####P....+####
    row ######.##+####
    row #.#######+##..
    row ...######+....
    row ...######...C.
    station P1 picking at 4,0
    station C1 charging at 12,4
    cleared 9,0
    cleared 9,1
    cleared 9,2
    cleared 9,3
    zone 1 capacity 6 cells 4,0 stations P1
    zone 2 capacity 6 cells 5,0 6,0 7,0 8,0 6,1
    zone 3 capacity 6 cells 9,0 9,1 9,2 9,3 10,3 9,4
    zone 4 capacity 6 cells 1,2 0,3 1,3 2,3 0,4 1,4 sealed
    zone 5 capacity 6 cells 12,2 13,2 11,3 12,3 13,3 13,4
    zone 6 capacity 6 cells 2,4 sealed
    zone 7 capacity 6 cells 10,4 11,4
    zone 8 capacity 6 cells 12,4 stations C1
    """
  expect_prints("{arguments} --station-zones", expected)
}

test "a station's own zone is narrow if its cell is" with scenarios {
  arguments = "--seed 2 --width 7 --height 3 --density 35 --picking 1 --charging 1 --row-length 5"
  expected = """
    floor seed 2 width 7 height 3 density 35 capacity 12 picking 1 charging 1 row-length 5 lane-width 1 station-zones yes
    row .##P.#.
    row .......
    row .##C##.
    station P1 picking at 3,0
    station C1 charging at 3,2
    zone 1 capacity 12 cells 0,0 narrow
    zone 2 capacity 12 cells 3,0 stations P1
    zone 3 capacity 12 cells 4,0 3,1 4,1
    zone 4 capacity 12 cells 6,0 narrow
    zone 5 capacity 12 cells 0,1
    zone 6 capacity 12 cells 1,1 2,1 narrow
    zone 7 capacity 12 cells 5,1 narrow
    zone 8 capacity 12 cells 6,1
    zone 9 capacity 12 cells 0,2 narrow
    zone 10 capacity 12 cells 3,2 stations C1 narrow
    zone 11 capacity 12 cells 6,2 narrow
    """
  expect_prints("{arguments} --station-zones", expected)
}

test "prints station zones among rows with wide lanes" with scenarios {
  arguments = "--seed 5 --width 10 --height 5 --density 14 --capacity 8"
    + " --picking 2 --charging 1 --row-length 3 --lane-width 2 --station-zones"
  expected = """
    floor seed 5 width 10 height 5 density 14 capacity 8 picking 2 charging 1 row-length 3 lane-width 2 station-zones yes
    row ..#CP..###
    row ..........
    row ..........
    row ...P...###
    row ..........
    station P1 picking at 4,0
    station P2 picking at 3,3
    station C1 charging at 3,0
    zone 1 capacity 8 cells 0,0 1,0 0,1 1,1 2,1 0,2 1,2 2,2
    zone 2 capacity 8 cells 3,0 stations C1
    zone 3 capacity 8 cells 4,0 stations P1
    zone 4 capacity 8 cells 5,0 6,0 3,1 4,1 5,1 3,2
    zone 5 capacity 8 cells 6,1 7,1 8,1 4,2 5,2 6,2 7,2 8,2
    zone 6 capacity 8 cells 9,1 9,2
    zone 7 capacity 8 cells 0,3 1,3 2,3 0,4 1,4 2,4 3,4
    zone 8 capacity 8 cells 3,3 stations P2
    zone 9 capacity 8 cells 4,3 5,3 6,3 4,4 5,4 6,4
    zone 10 capacity 8 cells 7,4 8,4 9,4 narrow
    """
  expect_prints(arguments, expected)
}

test "a zone that had only stations goes" with scenarios {
  arguments = "--width 3 --height 1 --density 0 --picking 1 --charging 2"
  expected = """
    floor seed 1 width 3 height 1 density 0 capacity 12 picking 1 charging 2 station-zones yes
    row CCP
    station P1 picking at 2,0
    station C1 charging at 0,0
    station C2 charging at 1,0
    zone 1 capacity 12 cells 0,0 stations C1
    zone 2 capacity 12 cells 1,0 stations C2
    zone 3 capacity 12 cells 2,0 stations P1
    """
  expect_prints("{arguments} --station-zones", expected)
}

test "the first line names station zones even with no stations" with scenarios {
  arguments = "--width 3 --height 2 --density 0 --capacity 4 --picking 0 --charging 0"
  expected = """
    floor seed 1 width 3 height 2 density 0 capacity 4 picking 0 charging 0 station-zones yes
    row ...
    row ...
    zone 1 capacity 4 cells 0,0 1,0 0,1 1,1
    zone 2 capacity 4 cells 2,0 2,1
    """
  expect_prints("{arguments} --station-zones", expected)
}

test "a zone that a station cuts in two becomes two zones" with scenarios {
  arguments = "--seed 6 --width 5 --height 1 --density 0 --picking 1 --charging 0"
  expected = """
    floor seed 6 width 5 height 1 density 0 capacity 12 picking 1 charging 0 station-zones yes
    row ..P..
    station P1 picking at 2,0
    zone 1 capacity 12 cells 0,0 1,0
    zone 2 capacity 12 cells 2,0 stations P1
    zone 3 capacity 12 cells 3,0 4,0
    """
  expect_prints("{arguments} --station-zones", expected)
}
