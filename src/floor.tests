// Checks the generator against the rules in SPEC.md, README.md and NOTES.md, by reading its floors'
// text. The checks share no code with the generator.
import ./listing
import ./racks { Percent }
import ./stations { TooFewAisles }
import ./text_reader { Listed, ListedZone, Spot, around, read_back }

fn listed_floor(recipe: Recipe) -> Listed { read_back(listing.render(generate(recipe))) }

fn reached(start: Spot, open: Set<Spot>) -> Set<Spot> {
  var seen = Set.of([start]), waiting: List<Spot> = [start]
  while waiting.pop() is some(spot) {
    for next in around(spot) {
      if open.has(next) and seen.add(next) { waiting.push(next) }
    }
  }

  seen
}

fn check_zones(listed: Listed, capacity: Int) {
  aisles = listed.marked(".+PC")
  var owners = Map<Spot, Int>()
  for index, zone in listed.zones {
    expect zone.capacity == capacity and 1 <= zone.cells.size <= capacity
    expect reached(zone.cells[0], Set.of(zone.cells)).size == zone.cells.size
    expect zone.stations
      == listed.stations.keys().filter(name => zone.cells.has(listed.stations[name]))
    for cell in zone.cells {
      expect not owners.has(cell)
      owners[cell] = index
    }
  }

  expect Set.of(owners.keys()) == aisles
  if listed.options.has("station-zones") { return }

  // No two zones of a kind that touch would have fit in one. Station zones merge nothing.
  for cell, owner in owners {
    for other in around(cell).filter_map(next => owners.get(next)) {
      expect other == owner
        or listed.zones[owner].is_narrow != listed.zones[other].is_narrow
        or listed.zones[owner].cells.size + listed.zones[other].cells.size > capacity
    }
  }
}

fn check_narrow(listed: Listed, has_rows: Bool) {
  aisles = listed.marked(".+PC")
  for zone in listed.zones {
    for cell in zone.cells {
      exits = around(cell).filter(next => aisles.has(next))
      is_narrow = exits.all(next => next.x == cell.x) or exits.all(next => next.y == cell.y)
      expect zone.is_narrow == (has_rows and is_narrow)
    }
  }
}

fn check_stations(listed: Listed, recipe: Recipe) {
  expect listed.marked("P").size == recipe.picking and listed.marked("C").size == recipe.charging
  expect listed.stations.size == recipe.picking + recipe.charging
  for name, cell in listed.stations { expect listed.marks[cell] == name[0] }

  stops = listed.stations.values()
  if stops.is_empty() {
    expect listed.cleared.is_empty() and not listed.zones.any(zone => zone.is_sealed)
    return
  }

  served = reached(stops[0], listed.marked(".+PC"))
  expect served.has_all(Set.of(stops))
  for zone in listed.zones { expect zone.is_sealed == not served.has(zone.cells[0]) }

  were_joined = reached(stops[0], listed.marked(".PC")).has_all(Set.of(stops))
  expect listed.cleared.is_empty() == were_joined
}

fn check_racks(listed: Listed, recipe: Recipe) {
  cells = recipe.width * recipe.height
  expect listed.marks.size == cells
  expect (listed.marked("#+").size * 100 - cells * recipe.density).abs() <= 50
  expect Set.of(listed.cleared) == listed.marked("+")
    and listed.cleared.size == listed.marked("+").size

  // With no stations nothing is cleared, so this shows where the racks were.
  untouched = listed_floor(Recipe { ..recipe, picking: 0, charging: 0 })
  expect untouched.marked("#") == listed.marked("#+")
}

fn is_in_reading_order(spots: [Spot]) -> Bool { spots.map(spot => (spot.y, spot.x)).is_sorted() }

fn check_order(listed: Listed, recipe: Recipe) {
  expect is_in_reading_order(listed.cleared)
  expect is_in_reading_order(listed.zones.map(zone => zone.cells[0]))
  expect listed.zones.all(zone => is_in_reading_order(zone.cells))
  expect listed.stations.keys()
    == List.filled_by(recipe.picking, i => "P{i + 1}")
      + List.filled_by(recipe.charging, i => "C{i + 1}")
}

// Returns the bays, by writing out the repeats of lines and of columns.
fn bays_of(recipe: Recipe, rows: Rows) -> Set<Spot> {
  var lines = "", columns = ""
  while lines.size < recipe.height {
    is_bottom = lines.size == recipe.height - 1
    lines.add(if is_bottom { "." } else { "b" + ".".repeat(rows.lane_width) + "b" })
  }

  while columns.size < recipe.width {
    columns.add(".".repeat(rows.lane_width) + "b".repeat(rows.length))
  }

  var bays = Set<Spot>()
  for y in 0..recipe.height {
    for x in 0..recipe.width {
      if lines[y] == 'b' and columns[x] == 'b' { bays.add(Spot { x, y }) }
    }
  }

  bays
}

fn check_lanes(listed: Listed, bays: Set<Spot>) {
  expect bays.has_all(listed.marked("#PC"))
  expect listed.cleared.is_empty() and not listed.zones.any(zone => zone.is_sealed)

  // With a robot parked on every station, the other aisles are joined, and pass everything.
  open = listed.marked(".")
  expect reached(open.keys()[0], open) == open
  expect listed.marked("#PC").all(spot => around(spot).any(next => open.has(next)))
}

// A station is only away from the wall, or from the racks, if no such cell was left for it.
fn check_placing(listed: Listed, recipe: Recipe, sites: Set<Spot>) {
  racks = listed.marked("#+")
  walls = listed.marked(".PC").intersection(sites).filter(spot => {
    spot.x == 0 or spot.y == 0 or spot.x == recipe.width - 1 or spot.y == recipe.height - 1
  })

  fronts = listed.marked(".P")
    .intersection(sites)
    .filter(spot => around(spot).any(next => racks.has(next)))
  expect walls.count(spot => listed.marks[spot] == 'C') == min(recipe.charging, walls.size)
  expect fronts.count(spot => listed.marks[spot] == 'P') == min(recipe.picking, fronts.size)
}

// Returns the zones that `--station-zones` should make of these.
fn with_stations_taken_out(plain: Listed) -> List<ListedZone> {
  var zones = List<ListedZone>()
  for zone in plain.zones {
    for name in zone.stations {
      zones.push(ListedZone { ..zone, cells: [plain.stations[name]], stations: [name] })
    }

    var left = zone.cells.filter(cell => plain.marks[cell] is '.' | '+')
    while left.first() is some(start) {
      piece = reached(start, Set.of(left))
      zones.push(ListedZone { ..zone, cells: left.filter(cell => piece.has(cell)), stations: [] })
      left.retain(cell => not piece.has(cell))
    }
  }

  zones.sorted_by(zone => (zone.cells[0].y, zone.cells[0].x))
}

// `plain` is the recipe's floor without station zones.
fn check_station_zones(plain: Listed, recipe: Recipe) {
  listed = listed_floor(Recipe { ..recipe, has_station_zones: true })
  expect listed.options.keys() == plain.options.keys() + ["station-zones"]
  expect listed.options.values() == plain.options.values() + ["yes"]
  expect listed.zones == with_stations_taken_out(plain)

  // These don't rest on the model.
  expect listed.zones.all(zone => zone.stations.is_empty() or zone.cells.size == 1)
  expect listed.marks == plain.marks
    and listed.stations == plain.stations
    and listed.cleared == plain.cleared
  expect plain.zones.all(zone => not zone.stations.is_empty() or listed.zones.has(zone))
  check_stations(listed, recipe)
  check_zones(listed, recipe.capacity)
  check_narrow(listed, has_rows: recipe.rows is not none)
  check_order(listed, recipe)
}

fn check(recipe: Recipe) -> Listed {
  listed = listed_floor(recipe)
  var names: List<Text> = ["seed", "width", "height", "density", "capacity", "picking", "charging"]
  var values: List<Text> = [
    "{recipe.seed}",
    "{recipe.width}",
    "{recipe.height}",
    "{recipe.density}",
    "{recipe.capacity}",
    "{recipe.picking}",
    "{recipe.charging}",
  ]
  var sites = Set.of(listed.marks.keys())
  if recipe.rows is some(rows) {
    names += ["row-length", "lane-width"]
    values += ["{rows.length}", "{rows.lane_width}"]
    sites = bays_of(recipe, rows)
    check_lanes(listed, sites)
  }

  expect listed.options.keys() == names and listed.options.values() == values
  check_racks(listed, recipe)
  check_stations(listed, recipe)
  check_placing(listed, recipe, sites)
  check_zones(listed, recipe.capacity)
  check_narrow(listed, has_rows: recipe.rows is not none)
  check_order(listed, recipe)
  check_station_zones(listed, recipe)
  listed
}

type OneTo24 = Int where 1 <= it <= 24
type ZeroTo8 = Int where 0 <= it <= 8

test "any floor keeps the rules, unless its stations don't fit" (
  seed: u64,
  width: OneTo24,
  height: OneTo24,
  density: Percent,
  capacity: OneTo24,
  picking: ZeroTo8,
  charging: ZeroTo8,
) {
  recipe = Recipe { seed, width, height, density, capacity, picking, charging }
  _ = check(recipe) catch TooFewAisles { aisles } {
    expect aisles < picking + charging
    expect (aisles * 100 - width * height * (100 - density)).abs() <= 50
    return
  }
}

type OneTo5 = Int where 1 <= it <= 5

test "any floor with rows keeps the rules, or is refused with the highest density that fits" (
  seed: u64,
  width: OneTo24,
  height: OneTo24,
  density: Percent,
  capacity: OneTo24,
  picking: ZeroTo8,
  charging: ZeroTo8,
  length: OneTo24,
  lane_width: OneTo5,
) {
  rows = Rows { length, lane_width }
  recipe = Recipe { seed, width, height, density, capacity, picking, charging, rows }
  bays = bays_of(recipe, rows).size
  fitting = List.filled_by(101, percent => percent).filter(percent => {
    F64(picking + charging) + (F64(width * height * percent) / 100.0).round() <= F64(bays)
  })

  highest = fitting.last() else {
    expect generate(recipe) fails TooFewBays.for_stations(bays)
    return
  }

  if density > highest { expect generate(recipe) fails TooFewBays.for_racks(highest) }
  _ = check(Recipe { ..recipe, density: min(density, highest) })
}

test "dense floors keep the rules, with racks cleared and zones sealed" {
  recipe = Recipe {
    seed: each(1, 2, 3),
    width: 60,
    height: 40,
    density: each(70, 90),
    capacity: each(1, 12, 5000),
    picking: 6,
    charging: 3,
  }

  listed = check(recipe)
  expect not listed.cleared.is_empty() and listed.zones.any(zone => zone.is_sealed)
}

test "every aisle cell can have a station" {
  _ = check(Recipe {
    seed: 5,
    width: 20,
    height: 20,
    density: 80,
    capacity: 4,
    picking: 50,
    charging: 30,
  })
}
