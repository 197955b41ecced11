import ./element_reader { parse }
import ./floor { generate }
import ./layout { Rows }
import ./listing
import ./picture_reader { check_picture }
import ./racks { Percent }
import ./recipe { Recipe, TooFewBays }
import ./stations { TooFewAisles }
import ./text_reader { number_in }

fn sample(seed: u64) -> Floor {
  generate(Recipe {
    seed,
    width: 30,
    height: 20,
    density: 65,
    capacity: 8,
    picking: 4,
    charging: 2,
  })
}

test "a zone is drawn on its cells, with a border toward the next zone" {
  made = generate(Recipe {
    seed: 1,
    width: 3,
    height: 1,
    density: 0,
    capacity: 2,
    picking: 0,
    charging: 0,
  })

  svg = render(made)
  expect svg.contains(`d="M0 0h20v20h-20zM20 0h20v20h-20z"/><path class="border" d="M40 0v20"/>`)
  expect svg.contains("<title>Zone 2: 1 cell, capacity 2</title>")
  expect svg.contains(`<text class="number" x="50" y="10" font-size="9">2</text>`)
}

test "every aisle, station and cleared rack is drawn" {
  made = sample(each(1, 2, 3))
  (_, some(map)) = render(made).cut_text(`<g class="zone">`) else panic("no zone was drawn")
  expect map.count("h20v20h-20z") == 210 + made.cleared.size
  expect map.count("#cleared") == made.cleared.size
  for cell in made.cleared {
    expect map.contains("#cleared' x='{cell.x * 20}' y='{cell.y * 20}'")
  }

  for station in made.stations {
    expect map.contains("#{station.kind.name}' x='{station.cell.x * 20}' y='{station.cell.y * 20}'")
    expect map.contains(">{station.name()}</text>")
  }
}

test "sealed zones are gray, and other zones that touch differ in color" {
  made = sample(each(1, 2, 3))
  colors = choose_colors(made)
  for cell in made.tiles.cells() {
    zone = made.zoning.zone_at(cell) else continue
    expect (colors[zone.number - 1] == sealed_fill) == zone.is_sealed
    for other in made.tiles.neighbors(cell).filter_map(next => made.zoning.zone_at(next)) {
      expect other == zone or zone.is_sealed or colors[other.number - 1] != colors[zone.number - 1]
    }
  }
}

fn check_with_station_zones(recipe: Recipe) {
  made = generate(Recipe { ..recipe, has_station_zones: true })
  expect caption(made).ends_with(" · station zones")
  check_picture(render(made), listing.render(made))
}

type Small = Int where 1 <= it <= 16
type Few = Int where 0 <= it <= 12

test "any picture is well formed, and shows the floor that its text lists" (
  seed: u64,
  width: Small,
  height: Small,
  density: Percent,
  capacity: Small,
  picking: Few,
  charging: Few,
) {
  recipe = Recipe { seed, width, height, density, capacity, picking, charging }
  made = generate(recipe) catch TooFewAisles { .. } { return }
  check_picture(render(made), listing.render(made))
  check_with_station_zones(recipe)
}

type Short = Int where 1 <= it <= 3

test "any picture with rows shows the floor that its text lists, with narrow zones striped" (
  seed: u64,
  width: Small,
  height: Small,
  density: Percent,
  capacity: Small,
  picking: Short,
  length: Small,
  lane_width: Short,
) {
  rows = Rows { length, lane_width }
  recipe = Recipe { seed, width, height, density, capacity, picking, charging: 1, rows }
  made = generate(recipe) catch TooFewBays(reason) {
    :for_racks(highest) = reason else return
    generate(Recipe { ..recipe, density: highest })
  }

  check_picture(render(made), listing.render(made))
  check_with_station_zones(made.recipe)
}

test "a station leaves the stripes of its narrow zone showing" {
  made = generate(Recipe {
    seed: 7,
    width: 9,
    height: 6,
    density: 41,
    capacity: 12,
    picking: 1,
    charging: 1,
    rows: Rows { length: 3, lane_width: 1 },
  })

  expect render(made).count("class='inset'") == 2
  check_picture(render(made), listing.render(made))
}

test "the page has room for the longest caption of a floor with rows" {
  made = generate(Recipe {
    seed: u64.max_value(),
    width: 4,
    height: 3,
    density: 0,
    capacity: Int.max_value(),
    picking: 0,
    charging: 0,
    rows: Rows { length: Int.max_value(), lane_width: Int.max_value() },
  })

  check_picture(render(made), listing.render(made))
  check_with_station_zones(made.recipe)
}

test "a narrow floor's page has room for a long caption" {
  made = generate(Recipe {
    seed: u64.max_value(),
    width: 16,
    height: 8,
    density: 40,
    capacity: Int.max_value(),
    picking: 6,
    charging: 3,
  })

  // In DejaVu Sans, the usual sans-serif on Linux, this caption ends 823 pixels from the left.
  expect number_in(parse(render(made)).get("width")) >= 823
}
