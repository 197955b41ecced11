# Synthetic Depot Floors

`depot` generates warehouse floors for testing robot traffic control. It clusters racks in smooth
blobs, puts picking and charging stations in the aisles, clears any racks that cut a station off,
and splits the aisles into reservation zones. It can also stand the racks in rows, with lanes between.

## Running it
Build it with `stet release -o out/depot`. Then:

    out/depot --seed 7 --out floors        # saves floors/floor-7.txt and floors/floor-7.svg
    out/depot --count 100 --out floors     # saves the floors of seeds 1 to 100
    out/depot --width 120 --height 80      # prints the text, and saves nothing
    out/depot --row-length 8 --out floors  # stands the racks in rows

| Option | Default | Meaning |
|-|-|-|
| `--seed` | 1 | The same seed and options give the same floor |
| `--width`, `--height` | 48, 32 | The size in cells |
| `--density` | 40 | The whole percent of cells that get a rack, before any are cleared |
| `--capacity` | 12 | How many vehicles a zone may hold, at one to a cell |
| `--picking`, `--charging` | 6, 3 | How many stations of each kind |
| `--row-length` | | Stands the racks in rows this long. See [Rows](#rows) |
| `--lane-width` | 1 | How wide the lanes between rows are. It needs `--row-length` |
| `--station-zones` | | Gives each station a zone to itself. See [Station zones](#station-zones) |
| `--count` | 1 | How many floors, with seeds that go up from `--seed` |
| `--out` | | The folder to save in. It prints a line for each floor, with the racks that it cleared |

A file's name has only the seed, so saving replaces that seed's files whatever their options. Use
another folder for other options. A stopped batch can leave hidden files in the folder, until those
floors are saved again.

It exits with 2 for a wrong option, and with 1 if the racks and stations don't fit or a save fails.
If standard output can't be written, it exits with 1, or under `--out` saves the rest of the batch and
exits with 101. A closed pipe, as after `| head`, ends it with 141, and may cut a batch short.

Saving a floor of 1,000 by 1,000 takes about a second and 200 MB, or up to 1.3 GB with `--capacity 1`.
Rows make more zones, so that's 270 MB with rows of 8, and 700 MB with rows of 1.
A zone is one path in the SVG, so one of some 400,000 cells is more than libxml2 reads by default.

## What it reports
With `--out`, each floor gets a line on standard output once it's saved:

    floor-SEED: N zones, N stations, N racks cleared at X,Y X,Y …
    floor-1: 1176 zones, 9 stations, 4 racks cleared at 0,112 0,113 137,132 137,133

Every count is plain digits. A count of 1 has `zone`, `station` or `rack`, and if no rack was
cleared, the line ends at `cleared`.

If more than half of a floor's aisle cells are in sealed zones, which no station can reach, it gets a
line on standard error once it's printed or saved. The batch goes on, with the same exit code.

    depot: warning: floor-SEED has N of N aisle cells sealed
    depot: warning: floor-3 has 2617 of 2880 aisle cells sealed

Stations and cleared racks count as aisle cells, and these counts are plain digits too.

## The text
`out/depot --seed 3 --width 16 --height 6 --density 55 --picking 1 --charging 1` prints:

    floor seed 3 width 16 height 6 density 55 capacity 12 picking 1 charging 1
    row ##P...########.C
    row ##....########..
    row ##...########...
    row ...#########....
    row ...########.....
    row ...++++++.......
    station P1 picking at 2,0
    station C1 charging at 15,0
    cleared 3,5
    cleared 4,5
    cleared 5,5
    cleared 6,5
    cleared 7,5
    cleared 8,5
    zone 1 capacity 12 cells 2,0 3,0 4,0 5,0 2,1 3,1 4,1 5,1 2,2 3,2 4,2 2,3 stations P1
    zone 2 capacity 12 cells 14,0 15,0 14,1 15,1 13,2 14,2 15,2 12,3 13,3 14,3 15,3 15,4 stations C1
    zone 3 capacity 12 cells 0,3 1,3 0,4 1,4 2,4 0,5 1,5 2,5 3,5 4,5 5,5 6,5
    zone 4 capacity 12 cells 11,4 12,4 13,4 14,4 7,5 8,5 9,5 10,5 11,5 12,5 13,5 14,5
    zone 5 capacity 12 cells 15,5

In a row, `#` is a rack, `.` an aisle, `+` a rack that was cleared, and `P` and `C` are stations. All
but `#` count as aisle cells. A cell is `x,y`, from `0,0` at the top left, and robots don't move
diagonally. A zone's line ends with `sealed` if it's in a pocket that no station can reach.

## Rows
With `--row-length N` and `--lane-width W`, the lines repeat from the top: one of bays, W of lane, one
of bays. A bottom line that would begin a repeat is lane. The columns repeat from the left: W of lane,
N of bays. A cell is lane if its line or its column is. Racks and stations stand only in bays, and the
racks still gather in blobs. Density is still a percent of the whole floor, so if there are too few
bays, the error gives the highest density that fits, or says `too many stations` if none does.

`out/depot --seed 2 --width 9 --height 4 --density 25 --picking 1 --charging 1 --row-length 3` begins:

    floor seed 2 width 9 height 4 density 25 capacity 12 picking 1 charging 1 row-length 3 lane-width 1
    row .##C.###.
    row .........
    row .#P..###.
    row .........
    station P1 picking at 2,2
    station C1 charging at 3,0
    zone 1 capacity 12 cells 0,0 narrow
    zone 2 capacity 12 cells 3,0 4,0 2,1 3,1 4,1 2,2 3,2 4,2 2,3 3,3 4,3 stations P1 C1

An aisle cell is narrow if it has a rack or the outer wall both left and right, or both above and
below, so that robots can't pass there. Such cells get zones of their own, whose lines end with
`narrow`. The picture stripes those zones, and draws their stations smaller so that the stripes show.

## Station zones
With `--station-zones`, the floor and its zones are made as usual, with rows or without. Then each
station's cell is taken out of its zone, and becomes a zone of one cell. The old zone keeps its other
cells, and goes if it has none. If they're no longer connected, each piece becomes a zone, so one
station can add several. Nothing is regrown or merged, and all the zones are numbered afresh.

`out/depot --seed 6 --width 5 --height 1 --density 0 --picking 1 --charging 0 --station-zones` prints:

    floor seed 6 width 5 height 1 density 0 capacity 12 picking 1 charging 0 station-zones yes
    row ..P..
    station P1 picking at 2,0
    zone 1 capacity 12 cells 0,0 1,0
    zone 2 capacity 12 cells 2,0 stations P1
    zone 3 capacity 12 cells 3,0 4,0

In the picture, a station's zone has a border, but shows the station's name and not its own number.

## What's proved
For every choice of options, these hold of the floor that's handed over to be listed and drawn:
- Every aisle cell is in exactly one zone, once, and no rack is in any.
- Each zone is connected, has the capacity that was asked for, and has from one cell up to that many.
- Each zone has just the stations that are on its cells, once each.
- No station can reach any cell of a sealed zone, and every station can reach every cell of the
  others. With no stations, no zone is sealed.
- Every station can reach every other through aisles. The route may cross another station's cell, so
  without rows, a robot that's parked on one station can cut others off.
- A floor has the size and the stations that were asked for, with none on a rack and no two on one
  cell. Without rows, it's refused just if there are more stations than aisle cells, counted before
  any rack is cleared.
- The racks that are reported as cleared are exactly the ones that were removed. None is cleared if
  the stations could already reach each other.
- Each station in turn is joined to the first by clearing the fewest racks that could do it, given
  the earlier passages. No other rack is cleared, and every station can reach every cleared cell.
  That may not be the fewest for the whole floor: a later passage can make an earlier rack needless.
- Without rows, no zone is marked narrow.

With rows, all of the above holds, and so do these:
- No rack or station is on a lane, no rack is cleared and no zone is sealed.
- Even with a robot parked on every station, a robot can drive from any other aisle cell to a cell
  beside any rack or station.
- A zone that's marked narrow has only narrow cells, and any other zone has none.
- A floor is refused just if its racks and stations outnumber the bays. The refusal carries the
  highest density that fits, if any does. Its wording is only tested.

With `--station-zones`, all of the above holds, with rows and without, and so do these:
- The zone that has a station has no other cell.
- The racks, the stations and the cleared racks are the same as without the option, and a zone that
  had no station has the same cells and marks.
- No zones are merged, and a zone's other cells are split up only where its stations cut them apart.

When floors are saved:
- Each file is saved whole or not at all.
- A floor's folder is opened once, and no file in it is reached by a path.
- Neither of a floor's old files is removed or replaced until both new ones are written and synced.
- Only a file that's about to be saved again is removed. That it's the picture is only tested. If the
  save then fails, the floor is left with its text and no picture.
- A floor's line is printed only after both of its files are saved.
- After a save fails, no other begins, and the exit code isn't 0.

A floor that's been printed or saved gets one warning if more than half of its aisle cells are sealed.
No other floor gets any. The counts are of all its aisle cells, and of those that no station can
reach. That they reach standard error in the line that's shown above is only tested.

The compiler also checks that generating, listing and drawing can't use the clock, the system's
randomness or any other input.

The proofs of a floor begin once the options are read, and stop at the floor in memory. Reading the
command line, writing the text and the SVG, and naming their files are only tested. The proofs don't
say which cells the noise picks for racks, and they rely on the claims of Stet's libraries. They're
about runs that finish, and don't rule out a crash or running out of memory.

## What's only tested
- Writing the text. A separate reader checks the text of generated floors for the rules above and
  for the order of its lines and cells. The fewest racks aren't checked there, but against a plain
  search, with up to 14 stations.
- The SVG. It's parsed as XML, and its zones, borders, numbers, sealed color, stripes, stations,
  cleared racks, caption and size are compared with the text. No test renders it, so how its styles
  look is unchecked, and that its caption fits is judged from the widths of one font's letters.
- What's on the disk after saving, and the exit code. A batch is run on a simulated machine with a
  folder in each file's way, a disk that fills up, disk errors, kills and power cuts, and beside
  other runs. Its folder is also moved or replaced before each file operation. That includes the
  checks that a picture shows the floor in the text beside it, and that hidden files are cleared away.
- A saved floor's line, and that its counts are plain digits.
- That the command line's options reach the floor, and that wrong ones are refused.
- That the density is met to the nearest cell, racks form blobs and a seed repeats its floor.
- That with rows, racks take the bays that would be filled first without them.
- That floors without rows are saved as they were before rows were added, by a checksum of five.
- That chargers go on the wall and picking stations beside a rack, and how they're named.
- That zones are compact, and no two that touch would have fit in one, unless just one is narrow.
  That's without `--station-zones`.
- That station zones are numbered in reading order. Their text is compared with a plain model's.

## What's checked at run time
The options' ranges are checked as they're read. An index or a sum that the compiler couldn't prove
safe is checked where it's used, and would stop the program with exit code 101.
