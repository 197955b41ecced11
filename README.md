# Synthetic Depot Floors

`depot` generates warehouse floors for testing robot traffic control. It clusters racks in smooth
blobs, puts picking and charging stations in the aisles, clears any racks that cut a station off,
and splits the aisles into reservation zones.

## Running it
Build it with `stet release -o out/depot`. Then:

    out/depot --seed 7 --out floors        # saves floors/floor-7.txt and floors/floor-7.svg
    out/depot --count 100 --out floors     # saves the floors of seeds 1 to 100
    out/depot --width 120 --height 80      # prints the text, and saves nothing

| Option | Default | Meaning |
|-|-|-|
| `--seed` | 1 | The same seed and options give the same floor |
| `--width`, `--height` | 48, 32 | The size in cells |
| `--density` | 40 | The whole percent of cells that get a rack, before any are cleared |
| `--capacity` | 12 | How many vehicles a zone may hold, at one to a cell |
| `--picking`, `--charging` | 6, 3 | How many stations of each kind |
| `--count` | 1 | How many floors, with seeds that go up from `--seed` |
| `--out` | | The folder to save in. It prints a line for each floor, with the racks that it cleared |

It exits with 2 for a wrong option, and with 1 if the stations don't fit or a file can't be saved.
Saving a floor of 1,000 by 1,000 takes about a second and 200 MB.

## The text
`out/depot --seed 3 --width 16 --height 6 --density 55 --picking 1 --charging 1` prints:

    floor seed 3 width 16 height 6 density 55 capacity 12 picking 1 charging 1
    row ##P...########.C
    row ##....########..
    row ##...########...
    row ...#########....
    row ...########.....
    row ...++++++.......
    station P1 picking at 2,0
    station C1 charging at 15,0
    cleared 3,5
    cleared 4,5
    cleared 5,5
    cleared 6,5
    cleared 7,5
    cleared 8,5
    zone 1 capacity 12 cells 2,0 3,0 4,0 5,0 2,1 3,1 4,1 5,1 2,2 3,2 4,2 2,3 stations P1
    zone 2 capacity 12 cells 14,0 15,0 14,1 15,1 13,2 14,2 15,2 12,3 13,3 14,3 15,3 15,4 stations C1
    zone 3 capacity 12 cells 0,3 1,3 0,4 1,4 2,4 0,5 1,5 2,5 3,5 4,5 5,5 6,5
    zone 4 capacity 12 cells 11,4 12,4 13,4 14,4 7,5 8,5 9,5 10,5 11,5 12,5 13,5 14,5
    zone 5 capacity 12 cells 15,5

In a row, `#` is a rack, `.` an aisle, `+` a rack that was cleared, and `P` and `C` are stations. All
but `#` count as aisle cells. A cell is `x,y`, from `0,0` at the top left, and robots don't move
diagonally. A zone's line ends with `sealed` if it's in a pocket that no station can reach.

## What's proved
For every seed, size and density:
- The split puts every aisle cell in exactly one zone, and no rack in any.
- Each zone of the split is connected, and has from one cell up to its capacity.
- Every station can reach every other through aisles.
- A floor has the stations that were asked for, none on a rack and no two on one cell. It's refused
  only if there are more stations than aisle cells.
- The cleared racks are exactly the cells that differ from the clustered floor, and none is cleared
  if the stations could already reach each other.

The proofs are about runs that finish, and don't rule out a crash or running out of memory.

## What's only tested
- Linking the split's zones to their cells and stations, marking them sealed, and writing the text.
  A separate reader checks all the rules above on the text of generated floors.
- The SVG, the command line and saving.
- That the density is met to the nearest cell, racks form blobs and a seed repeats its floor.
- Where stations go, and that a passage clears the fewest racks.
- That zones are compact, and no two that touch would have fit in one.
