// Turns areas into zones, which are marked and linked to their cells and stations.
part lemmas/linking

import idmap { Id }
import ./access
import ./grid { Cell, Grid }
import ./layout { Rows }
import ./network { Network }
import ./partition { Capacity, times_listed }
import ./racks { Tile, is_aisle }
import ./routes { is_connected }
import ./stations { Station }
import ./zone_rules {
  are_aisles_zoned, are_narrows_marked, are_pockets_sealed, are_stations_alone, are_stations_zoned,
  are_zones_usable,
}
import ./zoning { Zone, Zoning }

// Makes a zone of each area, in order. `served` is the aisles that the stations can reach.
pub fn link_zones(
  tiles: Grid<Tile>,
  areas: [List<Cell>],
  capacity: Capacity,
  rows: Rows?,
  placed: [Station],
  served: Network,
) -> Zoning {
  proved require every station in placed { is_aisle(tiles, station.cell) }
  proved require placed.all_distinct(station => station.cell)
  proved require are_fit_for_zones(tiles, areas, capacity, rows)
  proved require access.is_network_of(tiles, placed.map(station => station.cell), served.cells)
  claim are_aisles_zoned(tiles, result) and are_zones_usable(result, capacity)
  claim are_stations_zoned(placed, result) and are_pockets_sealed(tiles, placed, result)
  claim are_narrows_marked(tiles, rows, result)
  claim are_zones_of(result, areas, capacity)

  var zoning = Zoning.new(tiles.width, tiles.height)
  for at, area in areas {
    invariant zoning.zones.size() == at
    invariant every cell: Cell {
      (zoning.owner_of(cell) is none) == (times_listed(areas[..at], cell) == 0)
    }

    invariant are_linked(zoning, areas, capacity)
    invariant are_sealed_marks_set(zoning, areas, placed, served.cells)
    invariant are_narrow_marks_set(zoning, areas, tiles, rows)

    proof partition.area_is_new(areas, at)
    zoning.add_zone(
      area,
      capacity,
      is_sealed: not placed.is_empty() and not served.has(area[0]),
      is_narrow: partition.is_narrow(tiles, rows, area[0]),
    )
  }

  for at, station in placed {
    invariant zoning.stations.values == placed[..at]
    invariant every cell: Cell {
      (zoning.owner_of(cell) is none) == (times_listed(areas, cell) == 0)
    }

    invariant are_linked(zoning, areas, capacity)
    invariant are_sealed_marks_set(zoning, areas, placed, served.cells)
    invariant are_narrow_marks_set(zoning, areas, tiles, rows)

    zoning.add_station(station)
  }

  proof linked_zones_are_usable(zoning, areas, capacity)
  proof marked_zones_are_pockets(tiles, zoning, areas, capacity, placed, served.cells)
  proof no_zone_is_mixed(tiles, rows, zoning, areas, capacity)
  proof listed_once(tiles, zoning)
  zoning
}
