# Notes

## Open questions
- **How many cells does a vehicle capacity allow?** SPEC.md gives no ratio. Here a vehicle takes up
  one cell, so a zone of capacity 12 has at most 12 cells, and may have exactly 12. Every zone is
  listed with the capacity that was asked for, even one that has fewer cells.
- **What about a walled-in aisle that has no station?** SPEC.md only clears racks for a station, so
  such a pocket stays as it is. It gets zones like any other aisle, and they're marked as sealed.
- **Should a rack be put back if a later passage makes a way round it?** SPEC.md doesn't ask for the
  fewest racks, so here it stays cleared. It's rare: at density 90, it's one of the 18,144 racks
  that seeds 1 to 300 clear (35,12 of seed 104). Putting it back would change that seed's floor.
- **Must a picking station keep a rack beside it?** SPEC.md only puts stations along the aisles, so
  here a passage may clear a station's only rack. That leaves 3 in 1,000 picking stations with none
  at the default density, and 12 at density 60. Sparing those racks would clear more of the others.

## Rules that must always hold
1. Every aisle cell is in exactly one zone, and no rack is in any.
2. A robot can get from any cell of a zone to any other without leaving the zone.
3. No zone has more cells than its capacity.
4. A robot can get from any station to any other through aisles.
5. I get the stations that I asked for, none on a rack and no two on one cell.
6. Racks are cleared only when a station is cut off, and I'm told exactly which ones.
7. The same options always give me the same floor.
8. A saved picture shows the floor in the text beside it.

## Other rules
- Chargers go on the outer wall and picking stations beside a rack. When those cells run out, they go
  on any aisle cell. They're placed before racks are cleared, so a station's rack may be cleared.
- A station doesn't block its cell, which belongs to a zone and counts toward its capacity.
- Stations are joined in the order that they're listed. Each passage clears the fewest racks that
  join its station to the earlier ones, which may not be the fewest for the whole floor.
- A zone grows until it's full or has no free aisle beside it, so a few zones have only a cell or two.
- Zones are numbered in the reading order of their first cells. Their cells and the cleared racks are
  listed in reading order.
- A floor with no stations has nothing cleared, and no zone marked as sealed.
- A floor has at most 4,294,967,295 cells, which is all that the zones can link to. Memory usually
  runs out well before that.
- File names have only the seed, so saving replaces that seed's earlier files, whatever their options.
  Each file is saved whole. If either is read-only, a link or a folder, neither is touched.
- A failure to save ends the batch, and leaves the other floors' files as they are. It or a kill can
  leave one text, old or new, with no picture. A floor's line is printed only once both are saved.
- Runs that share a folder take turns to save each floor, by locking the folder, so `depot` also waits
  for any other program's lock on it. On a disk with no locks, rule 8 needs one run at a time.
