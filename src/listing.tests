// Reads a floor's text back as a user would, and checks SPEC.md's rules on it. The reader and the
// checks share no code with the generator.
import ./floor { Recipe, generate }
import ./racks { Percent }
import ./stations { TooFewAisles }

data Spot { x: Int, y: Int }
data ListedZone { capacity: Int, cells: List<Spot>, stations: List<Text>, is_sealed: Bool }

data Listed {
  marks: Map<Spot, u8> = Map(),
  stations: Map<Text, Spot> = Map(),
  cleared: List<Spot> = [],
  zones: List<ListedZone> = [],
}

fn number_in(word: Str) -> Int { word.to_int() else panic("not a number: {word}") }

fn spot_in(word: Str) -> Spot {
  (x, some(y)) = word.cut(',') else panic("not a cell: {word}")
  Spot { x: number_in(x), y: number_in(y) }
}

fn read_back(text: Str) -> Listed {
  var listed = Listed {}
  for y, line in text.lines()[1..] {
    words = line.words().list()
    match words {
      ["row", marks] => for x, mark in marks.bytes { listed.marks[Spot { x, y }] = mark }
      ["station", name, _, "at", cell] => listed.stations[name] = spot_in(cell)
      ["cleared", cell] => listed.cleared.push(spot_in(cell))
      ["zone", number, "capacity", capacity, "cells", ..] => {
        if number_in(number) != listed.zones.size + 1 { panic("out of order: {line}") }
        listed.zones.push(ListedZone {
          capacity: number_in(capacity),
          cells: words.filter(word => word.has(',')).map(word => spot_in(word)),
          stations: words.filter(word => word[0] is 'P' | 'C').map(word => "{word}"),
          is_sealed: words.has("sealed"),
        })
      }
      else => panic("unknown line: {line}")
    }
  }

  listed
}

fn Listed.marked(self, wanted: Str) -> Set<Spot> {
  Set.of(@marks.keys().filter(spot => wanted.has(@marks[spot])))
}

fn around(spot: Spot) -> List<Spot> {
  [(1, 0), (-1, 0), (0, 1), (0, -1)].map(((x, y)) => Spot { x: spot.x + x, y: spot.y + y })
}

fn reached(start: Spot, open: Set<Spot>) -> Set<Spot> {
  var seen = Set.of([start]), waiting: List<Spot> = [start]
  while waiting.pop() is some(spot) {
    for next in around(spot) {
      if open.has(next) and seen.add(next) { waiting.push(next) }
    }
  }

  seen
}

fn check_zones(listed: Listed, capacity: Int) {
  aisles = listed.marked(".+PC")
  var owners = Map<Spot, Int>()
  for index, zone in listed.zones {
    expect zone.capacity == capacity and 1 <= zone.cells.size <= capacity
    expect reached(zone.cells[0], Set.of(zone.cells)).size == zone.cells.size
    expect zone.stations
      == listed.stations.keys().filter(name => zone.cells.has(listed.stations[name]))
    for cell in zone.cells {
      expect not owners.has(cell)
      owners[cell] = index
    }
  }

  expect Set.of(owners.keys()) == aisles

  // No two zones that touch would have fit in one.
  for cell, owner in owners {
    for other in around(cell).filter_map(next => owners.get(next)) {
      expect other == owner
        or listed.zones[owner].cells.size + listed.zones[other].cells.size > capacity
    }
  }
}

fn check_stations(listed: Listed, recipe: Recipe) {
  expect listed.marked("P").size == recipe.picking and listed.marked("C").size == recipe.charging
  expect listed.stations.size == recipe.picking + recipe.charging
  for name, cell in listed.stations { expect listed.marks[cell] == name[0] }

  stops = listed.stations.values()
  if stops.is_empty() {
    expect listed.cleared.is_empty() and not listed.zones.any(zone => zone.is_sealed)
    return
  }

  served = reached(stops[0], listed.marked(".+PC"))
  expect served.has_all(Set.of(stops))
  for zone in listed.zones { expect zone.is_sealed == not served.has(zone.cells[0]) }

  were_joined = reached(stops[0], listed.marked(".PC")).has_all(Set.of(stops))
  expect listed.cleared.is_empty() == were_joined
}

fn check_racks(listed: Listed, recipe: Recipe) {
  cells = recipe.width * recipe.height
  expect listed.marks.size == cells
  expect (listed.marked("#+").size * 100 - cells * recipe.density).abs() <= 50
  expect Set.of(listed.cleared) == listed.marked("+")
    and listed.cleared.size == listed.marked("+").size

  // With no stations nothing is cleared, so this shows where the racks were.
  untouched = read_back(render(generate(Recipe { ..recipe, picking: 0, charging: 0 })))
  expect untouched.marked("#") == listed.marked("#+")
}

fn check(recipe: Recipe) -> Listed {
  listed = read_back(render(generate(recipe)))
  check_racks(listed, recipe)
  check_stations(listed, recipe)
  check_zones(listed, recipe.capacity)
  listed
}

type Small = Int where 1 <= it <= 24
type Few = Int where 0 <= it <= 8

test "any floor keeps the rules, unless its stations don't fit" (
  seed: u64,
  width: Small,
  height: Small,
  density: Percent,
  capacity: Small,
  picking: Few,
  charging: Few,
) {
  recipe = Recipe { seed, width, height, density, capacity, picking, charging }
  _ = check(recipe) catch TooFewAisles { aisles } {
    expect aisles < picking + charging
    expect (aisles * 100 - width * height * (100 - density)).abs() <= 50
    return
  }
}

test "dense floors keep the rules, with racks cleared and zones sealed" {
  recipe = Recipe {
    seed: each(1, 2, 3),
    width: 60,
    height: 40,
    density: each(70, 90),
    capacity: each(1, 12, 5000),
    picking: 6,
    charging: 3,
  }

  listed = check(recipe)
  expect not listed.cleared.is_empty() and listed.zones.any(zone => zone.is_sealed)
}

test "every aisle cell can have a station" {
  _ = check(Recipe {
    seed: 5,
    width: 20,
    height: 20,
    density: 80,
    capacity: 4,
    picking: 50,
    charging: 30,
  })
}
