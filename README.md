# Synthetic Depot Floors

`depot` makes up warehouse floors, for teams who write traffic control for robots and need many
realistic layouts to test it on. It clusters racks in smooth blobs, puts picking and charging stations
in the aisles, and clears any racks that cut a station off. Then it splits the aisles into reservation
zones, which robots claim one at a time. It gives each floor as text and as an SVG picture.

## Saving a batch of floors
Build the program, and save three floors:

    stet release -o out/depot
    out/depot --count 3 --out floors

The second command prints a line for each floor, with the racks that it cleared:

    floor-1: 86 zones, 9 stations, 1 rack cleared at 30,29
    floor-2: 84 zones, 9 stations, 1 rack cleared at 23,11
    floor-3: 83 zones, 9 stations, 5 racks cleared at 26,4 27,4 27,5 37,27 38,27

The folder `floors` now has `floor-1.txt` and `floor-1.svg`, and the same two files for seeds 2 and 3.
Without `--out`, the program prints each floor's text and saves nothing.

A file's name has only the seed, so saving replaces that seed's files whatever their options. Use
another folder for other options. A batch that's stopped can leave hidden files in the folder, until
those floors are saved again.

## Options
| Option | Default | Meaning |
|-|-|-|
| `--seed` | 1 | The same seed and options give the same floor |
| `--width`, `--height` | 48, 32 | The size in cells |
| `--density` | 40 | The whole percent of cells that get a rack, before any are cleared |
| `--capacity` | 12 | How many vehicles a zone may hold, at one to a cell |
| `--picking`, `--charging` | 6, 3 | How many stations of each kind |
| `--row-length` | | Stands the racks in rows this long. See [Rows](#rows) |
| `--lane-width` | 1 | How wide the lanes between rows are. It needs `--row-length` |
| `--station-zones` | | Gives each station a zone to itself. See [Station zones](#station-zones) |
| `--count` | 1 | How many floors, with seeds that go up from `--seed` |
| `--out` | | The folder to save in, which is made if it's missing |

Changing `--charging` can move the picking stations too, so keep it fixed when you compare floors.

Saving a floor of 1,000 by 1,000 takes about a second and 200 MB, or up to 1.3 GB with `--capacity 1`.
Rows make more zones, so that's 270 MB with rows of 8, and 700 MB with rows of 1. A zone is one path
in the SVG, so one of some 400,000 cells is more than libxml2 reads by default.

## What it reports
With `--out`, each floor gets a line of this form on standard output once it's saved:

    floor-SEED: N zones, N stations, N racks cleared at X,Y X,Y …

A count of 1 has `zone`, `station` or `rack`, and if no rack was cleared, the line ends at `cleared`.

A zone is sealed if it's in a pocket that no station can reach. If more than half of a floor's aisle
cells are in sealed zones, the floor gets this line on standard error once it's printed or saved:

    depot: warning: floor-SEED has N of N aisle cells sealed

The batch goes on, with the same exit code. Stations and cleared racks count as aisle cells. In both
lines, every count is plain digits, as in `1176 zones`.

| Exit code | Meaning |
|-|-|
| 0 | Every floor was printed or saved |
| 1 | The racks and stations don't fit, a save failed, or a floor's text couldn't be printed |
| 2 | An option is wrong |
| 101 | With `--out`, standard output couldn't be written, though the rest of the batch was saved. A bug that's caught at run time also gives this code |
| 102 | The program ran out of memory |
| 141 | A pipe was closed, as after `\| head`, which may have cut the batch short |

## The text
`out/depot --seed 3 --width 16 --height 6 --density 55 --picking 1 --charging 1` prints:

    floor seed 3 width 16 height 6 density 55 capacity 12 picking 1 charging 1
    row ##P...########.C
    row ##....########..
    row ##...########...
    row ...#########....
    row ...########.....
    row ...++++++.......
    station P1 picking at 2,0
    station C1 charging at 15,0
    cleared 3,5
    cleared 4,5
    cleared 5,5
    cleared 6,5
    cleared 7,5
    cleared 8,5
    zone 1 capacity 12 cells 2,0 3,0 4,0 5,0 2,1 3,1 4,1 5,1 2,2 3,2 4,2 2,3 stations P1
    zone 2 capacity 12 cells 14,0 15,0 14,1 15,1 13,2 14,2 15,2 12,3 13,3 14,3 15,3 15,4 stations C1
    zone 3 capacity 12 cells 0,3 1,3 0,4 1,4 2,4 0,5 1,5 2,5 3,5 4,5 5,5 6,5
    zone 4 capacity 12 cells 11,4 12,4 13,4 14,4 7,5 8,5 9,5 10,5 11,5 12,5 13,5 14,5
    zone 5 capacity 12 cells 15,5

In a row, `#` is a rack, `.` an aisle, `+` a rack that was cleared, and `P` and `C` are stations. All
but `#` count as aisle cells. A cell is `x,y`, from `0,0` at the top left, and robots don't move
diagonally. A sealed zone's line ends with `sealed`.

## Rows
With `--row-length N` and `--lane-width W`, the lines repeat from the top: one of bays, W of lane, one
of bays. A bottom line that would begin a repeat is lane. The columns repeat from the left: W of lane,
N of bays. A cell is lane if its line or its column is. Racks and stations stand only in bays, and the
racks still gather in blobs. Density is still a percent of the whole floor, so if there are too few
bays, the error gives the highest density that fits, or says `too many stations` if none does.

`out/depot --seed 2 --width 9 --height 4 --density 25 --picking 1 --charging 1 --row-length 3` begins:

    floor seed 2 width 9 height 4 density 25 capacity 12 picking 1 charging 1 row-length 3 lane-width 1
    row .##C.###.
    row .........
    row .#P..###.
    row .........
    station P1 picking at 2,2
    station C1 charging at 3,0
    zone 1 capacity 12 cells 0,0 narrow
    zone 2 capacity 12 cells 3,0 4,0 2,1 3,1 4,1 2,2 3,2 4,2 2,3 3,3 4,3 stations P1 C1

An aisle cell is narrow if it has a rack or the outer wall both left and right, or both above and
below, so that robots can't pass there. Such cells get zones of their own, whose lines end with
`narrow`. The picture stripes those zones, and draws their stations smaller so that the stripes show.

## Station zones
With `--station-zones`, the floor and its zones are made as usual, with rows or without. Then each
station's cell is taken out of its zone, and becomes a zone of one cell. The old zone keeps its other
cells, and goes if it has none. If they're no longer connected, each piece becomes a zone, so one
station can add several. Nothing is regrown or merged, and all the zones are numbered afresh.

`out/depot --seed 6 --width 5 --height 1 --density 0 --picking 1 --charging 0 --station-zones` prints:

    floor seed 6 width 5 height 1 density 0 capacity 12 picking 1 charging 0 station-zones yes
    row ..P..
    station P1 picking at 2,0
    zone 1 capacity 12 cells 0,0 1,0
    zone 2 capacity 12 cells 2,0 stations P1
    zone 3 capacity 12 cells 3,0 4,0

In the picture, a station's zone has a border, but shows the station's name and not its own number.

## What's proved
The compiler proves these rules for every choice of options. The rules about a floor hold of the one
in memory, which is what's handed over to be listed and drawn.

**Zones**
- Every aisle cell is in exactly one zone, once, and no rack is in any.
- Each zone is connected, has the capacity that was asked for, and has from one cell up to that many.
- Each zone has just the stations that are on its cells, once each. With `--station-zones`, a zone
  that has a station has no other cell.
- No station can reach any cell of a sealed zone, and every station can reach every cell of the
  others. With no stations, or with rows, no zone is sealed.
- With rows, a zone that's marked narrow has only narrow cells, and any other zone has none. Without
  rows, no zone is marked narrow.
- `--station-zones` changes no rack, station or cleared rack, and a zone that has no station keeps its
  cells and marks. It merges no zones, and splits a zone's other cells only where its stations cut
  them apart.

**Stations and racks**
- A floor has the size and the stations that were asked for, with none on a rack and no two on one
  cell. With rows, no rack or station is on a lane.
- Every station can reach every other through aisles. The route may cross another station's cell, so
  without rows, a robot that's parked on one station can cut others off. With rows, even with a robot
  parked on every station, a robot can drive from any other aisle cell to a cell beside any rack or
  station.
- The racks that the floor lists as cleared are exactly the ones that were removed. None is cleared if
  the stations could already reach each other, or if there are rows.
- Each station in turn is joined to the first by clearing the fewest racks that could do it, given
  the earlier passages. No other rack is cleared, and every station can reach every cleared cell.
  That may not be the fewest for the whole floor, since a later passage can make an earlier rack
  needless.
- Without rows, a floor is refused just if it has more stations than aisle cells, counted before any
  rack is cleared. With rows, it's refused just if its racks and stations outnumber the bays, and the
  refusal carries the highest density that fits, if any does.

**Saving and reporting**
- Each file is saved whole or not at all.
- A floor's folder is opened once, and no file in it is reached by a path.
- Neither of a floor's old files is removed or replaced until both new ones are written and synced.
- Of a floor's old files, only one that's about to be saved again is removed.
- A floor's line is printed only after both of its files are saved.
- After a save fails, no other begins, and the exit code isn't 0.
- A floor that's been printed or saved gets one warning if more than half of its aisle cells are
  sealed, and no other floor gets any. The warning that's made for it counts all its aisle cells, and
  those that no station can reach.

The compiler also checks that generating, listing and drawing can't use the clock, the system's
randomness or any other input.

The proofs rely on the claims of Stet's libraries. They're about runs that finish, and don't rule out
a crash or running out of memory. An index or a sum that the compiler couldn't prove safe is checked
where it's used, and the options' ranges are checked as they're read.

## What's only tested
**The command line.** Tests check that each option reaches the floor, that wrong ones are refused, and
how a refusal is worded.

**The shape of a floor.** Tests check that the density is met to the nearest cell, that racks form
blobs, and that with rows they take the bays that would be filled first without them. They check that
chargers go on the wall and picking stations beside a rack, and how stations are named. They check
that zones are compact and numbered in reading order. Without `--station-zones`, no two zones that
touch would have fit in one, unless just one is narrow. With it, the zones are compared with a plain
model's. A seed is tested to keep its floor, by exact texts and by checksums of saved files.

**The text.** A separate reader checks the text of generated floors for the rules above, and for the
order of its lines and cells. That the fewest racks are cleared isn't checked there, but against a
plain search, with up to 14 stations.

**The picture.** It's parsed as XML, and its zones, borders, numbers, sealed color, stripes, stations,
cleared racks, caption and size are compared with the text. No test renders it, so how its styles look
is unchecked, and that its caption fits is judged from the widths of one font's letters.

**What's on the disk after a save.** A batch is run on a simulated machine with a folder in each
file's way, a disk that fills up, disk errors, kills and power cuts, and beside other runs. Its folder
is also moved or replaced before each file operation. These tests check the files' names and the exit
code, that a picture shows the floor in the text beside it, and that hidden files are cleared away.
They also check that the old file that's removed is the picture, so that a save that fails after that
leaves a text with no picture.

**The reports.** Tests check a saved floor's line, that the warning reaches standard error as it's
shown above, and that the counts in both are plain digits.
