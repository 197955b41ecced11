# Notes

## Open questions
None.

## Rules that must always hold
1. Every aisle cell is in exactly one zone, and no rack is in any.
2. A robot can get from any cell of a zone to any other without leaving the zone.
3. No zone has more cells than its capacity.
4. A robot can get from any station to any other through aisles.
5. I get the stations that I asked for, none on a rack and no two on one cell.
6. Racks are cleared only when a station is cut off, and I'm told exactly which ones.
7. The same options always give me the same floor.
8. A saved picture shows the floor in the text beside it, even if the folder is moved or replaced
   during a save.
9. On a floor with rows, even with a robot parked on every station, a robot can drive from any other
   aisle cell to a cell beside any rack or station.
10. On a floor with rows, no rack or station is on a lane.
11. On a floor with rows, a zone is marked narrow exactly when its cells are narrow, and no zone is
    mixed.
12. With `--station-zones`, the zone that has a station has no other cell.
13. `--station-zones` changes no rack, station or cleared rack, and a zone that had no station keeps
    exactly its cells and its marks.
14. A save that can't write both new files in full leaves the old ones as they were.
15. I'm warned exactly when more than half of a floor's aisle cells are sealed, with the right counts.

Rules 9 to 11 are for floors with rows, and 12 and 13 for `--station-zones`. Each rule holds whatever
the other options are.

## Other rules
- A vehicle takes one cell, so a zone of capacity 12 has at most 12 cells, and may have exactly 12.
  Every zone is listed with the capacity that was asked for, even one that has fewer cells.
- A walled-in aisle with no station stays. It gets zones like any other aisle, marked as sealed.
- A rack that a later passage makes needless stays cleared.
- A passage may clear a picking station's only rack.
- Chargers go on the outer wall and picking stations beside a rack. When those cells run out, they go
  on any aisle cell. With rows, they only go in bays with no rack, with the same preferences.
- A station doesn't block its cell, which belongs to a zone and counts toward its capacity.
- Stations are joined in the order that they're listed. Each passage clears the fewest racks that
  join its station to the earlier ones, which may not be the fewest for the whole floor.
- A zone grows until it's full or has no free aisle beside it, so a few zones have only a cell or two.
  With rows, only cells of its own kind, narrow or not, count as free. So two zones that touch and
  are of one kind would never have fit in one, except with `--station-zones`.
- `--station-zones` takes each station's cell out of its finished zone. What's left stays one zone if
  it's connected, becomes a zone for each piece if it isn't, and goes if it's empty. Nothing is regrown
  or merged. Each new zone has the capacity and the marks of the one that it came from.
- Only with `--station-zones` does the first line end with `station-zones yes`, and the caption with
  `station zones`. They do even if the floor has no stations.
- Zones are numbered in the reading order of their first cells. Their cells and the cleared racks are
  listed in reading order.
- A floor with no stations has nothing cleared, and no zone marked as sealed, so it has no warning.
- A saved floor's warning follows its line, so a closed pipe that ends the run there loses both.
- A floor has at most 4,294,967,295 cells, which is all that the zones can link to. Memory usually
  runs out well before that.
- File names have only the seed, so saving replaces that seed's earlier files, whatever their options.
  Each file is saved whole. If either is read-only, a link or a folder, neither is touched.
- A failure to save ends the batch, and leaves the other floors' files as they are. A kill, or a
  failure after both new files are written and synced, can leave one text, old or new, with no
  picture. A floor's line is printed only once both are saved.
- Saving needs room for the new files beside the old ones. They're written under hidden names, which
  a stopped run may leave. Saving that floor again clears those away, if the disk has locks.
- A floor's save begins once the floor is made, before any wait for the lock. Both files go in the
  folder that has the name then, wherever it's moved. The next floor looks the name up again, and
  exits with 1 if nothing has it.
- Runs that share a folder take turns to save each floor, by locking the folder, so `depot` also waits
  for any other program's lock on it. On a disk with no locks, rule 8 needs one run at a time.
- `--row-length` and `--lane-width` are from 1 to 9,223,372,036,854,775,807, whatever the floor's
  size. `--lane-width` alone exits with 2, even if it's 1.
- If racks and stations outnumber the bays, no floor is printed or saved, and no folder is made.
- A station doesn't make the cells beside it narrow, but its own cell may be narrow.
- Only a floor with rows has the two options in its first line and caption, or narrow zones in its
  legend. That legend still shows sealed zones and cleared racks, though the floor has none.
