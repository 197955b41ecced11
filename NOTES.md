# Notes

## Open questions
None.

## Rules that must always hold
Each rule holds whatever the other options are.
1. Every aisle cell is in exactly one zone, and no rack is in any.
2. A robot can get from any cell of a zone to any other without leaving the zone.
3. No zone has more cells than its capacity.
4. A robot can get from any station to any other through aisles.
5. I get the stations that I asked for, none on a rack and no two on one cell.
6. Racks are cleared only when a station is cut off, and I'm told exactly which ones.
7. The same options always give me the same floor.
8. A saved picture shows the floor in the text beside it, even if the folder is moved or replaced
   during a save.
9. A save that can't write both new files in full leaves the old ones as they were.
10. I'm warned exactly when more than half of a floor's aisle cells are sealed, with the right counts.
11. With rows, no rack or station is on a lane. Even with a robot parked on every station, a robot can
    drive from any other aisle cell to a cell beside any rack or station.
12. With rows, a zone is marked narrow exactly when its cells are narrow, and no zone is mixed.
13. With `--station-zones`, the zone that has a station has no other cell. The option changes no rack,
    station or cleared rack, and a zone that had no station keeps exactly its cells and its marks.

## Other rules
### Options
- A floor has at most 4,294,967,295 cells, which is all that the zones can link to. Memory usually
  runs out well before that.
- `--row-length` and `--lane-width` are from 1 to 9,223,372,036,854,775,807, whatever the floor's
  size. `--lane-width` alone exits with 2, even if it's 1.
- If the racks and stations don't fit, no floor is printed or saved, and no folder is made.

### Stations and zones
- Chargers go on the outer wall and picking stations beside a rack. When those cells run out, they go
  on any aisle cell. With rows, the same preferences hold among the bays that have no rack.
- Stations are joined in the order that they're listed. A passage may clear a picking station's only
  rack, and a rack stays cleared even if a later passage makes it needless.
- A station's cell is an aisle cell like any other. It counts toward its zone's capacity, it may be
  narrow, and it doesn't make the cells beside it narrow.
- A zone grows until it's full or has no free aisle beside it, so a few zones have only a cell or two.
  With rows, only cells of its own kind, narrow or not, count as free.
- A zone that `--station-zones` makes has the capacity and the marks of the one that it came from.

### The text and the picture
- Zones are numbered in the reading order of their first cells. Their cells and the cleared racks are
  listed in reading order.
- The first line and the caption name the row length and the lane width just if the floor has rows.
  They end with `station-zones yes` and `station zones` just if that option is given, even if the
  floor has no stations.
- The legend always shows sealed zones and cleared racks, and shows narrow zones just if there are rows.

### Saving
- If either of a floor's files is read-only, a link or a folder, the save fails and neither is touched.
  But root can replace a read-only file.
- Saving needs room for both new files beside the old ones.
- A failed save leaves the other floors' files as they are. A kill, or a failure after both new files
  are written and synced, can leave one text, old or new, with no picture.
- A floor's save begins once the floor is made, before any wait for the lock. Both files go in the
  folder that has the name then, wherever it's moved. The next floor looks the name up again, and
  exits with 1 if nothing has it.
- Runs that share a folder take turns to save each floor, by locking the folder, so `depot` also waits
  for any other program's lock on it. On a disk with no locks, rule 8 needs one run at a time, and
  the hidden files of a stopped run aren't cleared away.
- A saved floor's warning follows its line, so a closed pipe that ends the run there loses both.
