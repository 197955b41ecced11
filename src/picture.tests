import ./element_reader { parse }
import ./floor { generate }
import ./layout { Rows }
import ./listing
import ./picture_checks { check_picture }
import ./racks { Percent }
import ./recipe { Recipe, TooFewBays }
import ./stations { TooFewAisles }
import ./text_reader { number_in }

// The tests below change what they need of these two.
const corridor = Recipe {
  seed: 1,
  width: 3,
  height: 1,
  density: 0,
  capacity: 12,
  picking: 0,
  charging: 0,
}

const dense = Recipe {
  seed: 1,
  width: 30,
  height: 20,
  density: 65,
  capacity: 8,
  picking: 4,
  charging: 2,
}

fn check_drawn(made: Floor) { check_picture(render(made), listing.render(made)) }

test "a zone is drawn on its cells, with a border toward the next zone" {
  svg = render(generate(Recipe { ..corridor, capacity: 2 }))
  expect svg.contains(`d="M0 0h20v20h-20zM20 0h20v20h-20z"/><path class="border" d="M40 0v20"/>`)
  expect svg.contains("<title>Zone 2: 1 cell, capacity 2</title>")
  expect svg.contains(`<text class="number" x="50" y="10" font-size="9">2</text>`)
}

test "a dense floor's picture shows the floor that its text lists" {
  check_drawn(generate(Recipe { ..dense, seed: each(1, 2, 3) }))
}

test "sealed zones are gray, and other zones that touch differ in color" {
  made = generate(Recipe { ..dense, seed: each(1, 2, 3) })
  colors = choose_colors(made)
  for cell in made.tiles.cells() {
    zone = made.zoning.zone_at(cell) else continue
    expect (colors[zone.number - 1] == sealed_fill) == zone.is_sealed
    for other in made.tiles.neighbors(cell).filter_map(next => made.zoning.zone_at(next)) {
      expect other == zone or zone.is_sealed or colors[other.number - 1] != colors[zone.number - 1]
    }
  }
}

fn check_with_station_zones(recipe: Recipe) {
  made = generate(Recipe { ..recipe, has_station_zones: true })
  expect caption(made).ends_with(" · station zones")
  check_drawn(made)
}

type OneTo16 = Int where 1 <= it <= 16
type ZeroTo12 = Int where 0 <= it <= 12

test "any picture is well formed, and shows the floor that its text lists" (
  seed: u64,
  width: OneTo16,
  height: OneTo16,
  density: Percent,
  capacity: OneTo16,
  picking: ZeroTo12,
  charging: ZeroTo12,
) {
  recipe = Recipe { seed, width, height, density, capacity, picking, charging }
  made = generate(recipe) catch TooFewAisles { .. } { return }
  check_drawn(made)
  check_with_station_zones(recipe)
}

type OneTo3 = Int where 1 <= it <= 3

test "any picture with rows shows the floor that its text lists, with narrow zones striped" (
  seed: u64,
  width: OneTo16,
  height: OneTo16,
  density: Percent,
  capacity: OneTo16,
  picking: OneTo3,
  length: OneTo16,
  lane_width: OneTo3,
) {
  rows = Rows { length, lane_width }
  recipe = Recipe { seed, width, height, density, capacity, picking, charging: 1, rows }
  made = generate(recipe) catch TooFewBays(reason) {
    :for_racks(highest) = reason else return
    generate(Recipe { ..recipe, density: highest })
  }

  check_drawn(made)
  check_with_station_zones(made.recipe)
}

test "a station leaves the stripes of its narrow zone showing" {
  rows = Rows { length: 3, lane_width: 1 }
  made = generate(Recipe {
    ..corridor,
    seed: 7,
    width: 9,
    height: 6,
    density: 41,
    picking: 1,
    charging: 1,
    rows,
  })

  expect render(made).count("class='inset'") == 2
  check_drawn(made)
}

const long_caption = Recipe { ..corridor, seed: u64.max_value(), capacity: Int.max_value() }

test "the page has room for the longest caption of a floor with rows" {
  rows = Rows { length: Int.max_value(), lane_width: Int.max_value() }
  made = generate(Recipe { ..long_caption, width: 4, height: 3, rows })
  check_drawn(made)
  check_with_station_zones(made.recipe)
}

test "a narrow floor's page has room for a long caption" {
  made =
    generate(Recipe { ..long_caption, width: 16, height: 8, density: 40, picking: 6, charging: 3 })

  // In DejaVu Sans, the usual sans-serif on Linux, this caption ends 823 pixels from the left.
  expect number_in(parse(render(made)).get("width")) >= 823
}
