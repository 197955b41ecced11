# Notes

## Open questions
- **How many cells does a vehicle capacity allow?** SPEC.md gives no ratio. Here a vehicle takes up
  one cell, so a zone of capacity 12 has at most 12 cells, and may have exactly 12. Every zone is
  listed with the capacity that was asked for, even one that has fewer cells.
- **What about a walled-in aisle that has no station?** SPEC.md only clears racks for a station, so
  such a pocket stays as it is. It gets zones like any other aisle, and they're marked as sealed.

## Rules that must always hold
1. Every aisle cell is in exactly one zone, and no rack is in any.
2. A robot can get from any cell of a zone to any other without leaving the zone.
3. No zone has more cells than its capacity.
4. A robot can get from any station to any other through aisles.
5. I get the stations that I asked for, none on a rack and no two on one cell.
6. Racks are cleared only when a station is cut off, and I'm told exactly which ones.
7. The same options always give me the same floor.
