// A floor's zones, each linked to its aisle cells and its stations.
import idmap { Groups, Id, IdMap }
import ./grid { Cell, Grid }
import ./partition { Capacity }
import ./stations { Station }

// Zones are numbered from 1. A zone is sealed if it's cut off from the floor's stations.
pub data Zone { number: Int, capacity: Capacity, is_sealed: Bool }

pub type Zoning {
  pub readonly zones: IdMap<Zone> = IdMap.new(),
  aisles: IdMap<Cell> = IdMap.new(),
  stations: IdMap<Station> = IdMap.new(),
  zone_aisles: Groups<Zone, Cell> = Groups.new(),
  zone_stations: Groups<Zone, Station> = Groups.new(),
  aisle_ids: Grid<Id<Cell>?>,
}
  claim @zone_aisles.joins(@zones, @aisles)
  claim @zone_stations.joins(@zones, @stations)

// Returns a floor of this size with no zones yet.
pub fn Zoning.new(width: Size, height: Size) -> Zoning {
  Zoning { aisle_ids: Grid.filled<Id<Cell>?>(width, height, none) }
}

pub fn Zoning.add_zone(edit self, cells: [Cell], capacity: Capacity, is_sealed: Bool) {
  proved require cells.size <= capacity

  zone = @zones.add(Zone { number: @zones.size() + 1, capacity, is_sealed })
  for cell in cells.sorted_by(cell => cell.reading_order()) {
    aisle = @aisles.add(cell)
    @zone_aisles.put(zone, aisle)
    @aisle_ids.set(cell, aisle)
  }
}

// Links a station to the zone that has its cell.
pub fn Zoning.add_station(edit self, station: Station) {
  zone = @id_at(station.cell) else panic("a station is on an aisle, and every aisle has a zone")
  @zone_stations.put(zone, @stations.add(station))
}

fn Zoning.id_at(self, cell: Cell) -> Id<Zone>? { @zone_aisles.owner_of(try @aisle_ids.at(cell)) }

// Returns none for a rack.
pub fn Zoning.zone_at(self, cell: Cell) -> Zone? { @zones.at(try @id_at(cell)) }

// Returns a zone's cells in reading order.
pub fn Zoning.cells_of(self, zone: Id<Zone>) -> List<Cell> {
  @zone_aisles.members_of(zone).map(aisle => @aisles.at(aisle))
}

pub fn Zoning.stations_of(self, zone: Id<Zone>) -> List<Station> {
  @zone_stations.members_of(zone).map(station => @stations.at(station))
}

test "a zone finds its cells and stations, and a cell finds its zone" {
  (left, middle, right) = (Cell { x: 0, y: 0 }, Cell { x: 1, y: 0 }, Cell { x: 3, y: 0 })
  station = Station { kind: :picking, number: 1, cell: middle }
  var zoning = Zoning.new(4, 1)
  zoning.add_zone([middle, left], 2, false)
  zoning.add_zone([right], 2, true)
  zoning.add_station(station)

  [first, second] = zoning.zones.ids() else panic("two zones were added")
  expect zoning.cells_of(first) == [left, middle] and zoning.cells_of(second) == [right]
  expect zoning.stations_of(first) == [station] and zoning.stations_of(second).is_empty()
  expect zoning.zone_at(right) == Zone { number: 2, capacity: 2, is_sealed: true }
  expect zoning.zone_at(Cell { x: 2, y: 0 }) is none
}
