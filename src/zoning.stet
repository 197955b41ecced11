// A floor's zones, each linked to its aisle cells and its stations.
import idmap { Groups, Id, IdMap }
import ./grid { Cell, Grid }
import ./partition { Capacity }
import ./stations { Station }

// Zones are numbered from 1. A zone is sealed if it's cut off from the floor's stations, and
// narrow if its cells are.
pub data Zone { number: Int, capacity: Capacity, is_sealed: Bool, is_narrow: Bool }

pub type Zoning {
  pub readonly zones: IdMap<Zone> = IdMap.new(),
  aisles: IdMap<Cell> = IdMap.new(),
  pub readonly stations: IdMap<Station> = IdMap.new(),
  zone_aisles: Groups<Zone, Cell> = Groups.new(),
  zone_stations: Groups<Zone, Station> = Groups.new(),
  aisle_ids: Grid<Id<Cell>?>,
}
  claim @zone_aisles.joins(@zones, @aisles)
  claim @zone_stations.joins(@zones, @stations)
  // The grid is an exact index of the aisles, and each of them has a zone.
  claim every aisle: Id<Cell> {
    if @aisles.get(aisle) is some(cell) {
      @aisle_ids.has(cell)
        and @aisle_ids.at(cell) == aisle
        and @zone_aisles.owner_of(aisle) is not none
    }
  }
  claim every cell: Cell {
    if @aisle_ids.has(cell) and @aisle_ids.at(cell) is some(aisle) { @aisles.get(aisle) == cell }
  }
  // Each station is there once, and is linked to the zone that has its cell.
  claim @stations.values.all_distinct(station => station.cell)
  claim every id: Id<Station> {
    if @stations.get(id) is some(station) {
      @aisle_ids.has(station.cell)
        and @aisle_ids.at(station.cell) is some(aisle)
        and @zone_stations.owner_of(id) == @zone_aisles.owner_of(aisle)
    }
  }
  // Zones are numbered in the order that they're listed.
  claim every index, zone in @zones.values { zone.number == index + 1 }

// Returns the zone that a cell is in, if any.
pub spec fn Zoning.owner_of(self, cell: Cell) -> Id<Zone>? {
  if @aisle_ids.has(cell) and @aisle_ids.at(cell) is some(aisle) {
    @zone_aisles.owner_of(aisle)
  } else {
    none
  }
}

// Returns a floor of this size with no zones yet.
pub fn Zoning.new(width: Size, height: Size) -> Zoning {
  claim result.zones.values.is_empty() and result.stations.values.is_empty()
  claim every cell: Cell { result.owner_of(cell) is none }

  Zoning { aisle_ids: Grid.filled<Id<Cell>?>(width, height, none) }
}

pub fn Zoning.add_zone(
  edit self,
  cells: [Cell],
  capacity: Capacity,
  is_sealed: Bool,
  is_narrow: Bool,
) -> ignorable Id<Zone> {
  proved require cells.size <= capacity and cells.all_distinct(cell => cell)
  proved require every cell in cells { @owner_of(cell) is none }
  claim not (old @zones).has(result) and @zones.size() == (old @zones).size() + 1
  claim every id: Id<Zone> {
    @zones.get(id)
      == if id == result {
        some(Zone { number: @zones.size(), capacity, is_sealed, is_narrow })
      } else {
        (old @zones).get(id)
      }
  }

  claim every cell: Cell {
    @owner_of(cell) == if cells.has(cell) { some(result) } else { (old self).owner_of(cell) }
  }

  zone = @zones.add(Zone { number: @zones.size() + 1, capacity, is_sealed, is_narrow })
  sorted = cells.sorted_by(cell => cell.reading_order())
  for at, cell in sorted {
    invariant every other: Cell {
      @owner_of(other)
        == if sorted[..at].has(other) { some(zone) } else { (old self).owner_of(other) }
    }

    @add_aisle(zone, cell)
  }

  zone
}

fn Zoning.add_aisle(edit self, zone: Id<Zone>, cell: Cell) {
  proved require @zones.has(zone) and @owner_of(cell) is none
  claim every other: Cell {
    @owner_of(other) == if other == cell { some(zone) } else { (old self).owner_of(other) }
  }

  aisle = @aisles.add(cell)
  @zone_aisles.put(zone, aisle)
  @aisle_ids.set(cell, aisle)
}

// Links a station to the zone that has its cell.
pub fn Zoning.add_station(edit self, station: Station) {
  proved require @owner_of(station.cell) is not none
  proved require every other in @stations.values { other.cell != station.cell }
  claim @stations.values == old @stations.values + [station]
  claim every cell: Cell { @owner_of(cell) == (old self).owner_of(cell) }

  zone = @id_at(station.cell) else panic("a station is on an aisle, and every aisle has a zone")
  @zone_stations.put(zone, @stations.add(station))
}

fn Zoning.id_at(self, cell: Cell) -> Id<Zone>? { @zone_aisles.owner_of(try @aisle_ids.at(cell)) }

// Returns none for a rack.
pub fn Zoning.zone_at(self, cell: Cell) -> Zone? {
  claim result == if @owner_of(cell) is some(id) { @zones.get(id) } else { none }

  @zones.at(try @id_at(cell))
}

// Returns a zone's cells in reading order.
pub fn Zoning.cells_of(self, zone: Id<Zone>) -> List<Cell> {
  claim every cell: Cell { result.has(cell) == (@owner_of(cell) == zone) }
  claim result.all_distinct(cell => cell)

  @zone_aisles.members_of(zone).map(aisle => @aisles.at(aisle))
}

pub fn Zoning.stations_of(self, zone: Id<Zone>) -> List<Station> {
  claim every station: Station {
    result.has(station) == (@stations.values.has(station) and @owner_of(station.cell) == zone)
  }

  claim result.all_distinct(station => station.cell)

  prove every at, station in @stations.values { @stations.get(@stations.id_at(at)) == station }
  @zone_stations.members_of(zone).map(station => @stations.at(station))
}

test "a zone finds its cells and stations, and a cell finds its zone" {
  (left, middle, right) = (Cell { x: 0, y: 0 }, Cell { x: 1, y: 0 }, Cell { x: 3, y: 0 })
  station = Station { kind: :picking, number: 1, cell: middle }
  var zoning = Zoning.new(4, 1)
  zoning.add_zone([middle, left], 2, is_sealed: false, is_narrow: true)
  zoning.add_zone([right], 2, is_sealed: true, is_narrow: false)
  zoning.add_station(station)

  [first, second] = zoning.zones.ids() else panic("two zones were added")
  expect zoning.cells_of(first) == [left, middle] and zoning.cells_of(second) == [right]
  expect zoning.stations_of(first) == [station] and zoning.stations_of(second).is_empty()
  expect zoning.zone_at(right) == Zone { number: 2, capacity: 2, is_sealed: true, is_narrow: false }
  expect zoning.zone_at(Cell { x: 2, y: 0 }) is none
}
