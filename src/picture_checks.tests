// Checks that a picture shows the floor that a text lists. It shares no code with the generator.
import ./element_reader { Element, parse }
import ./text_reader { Listed, ListedZone, Spot, around, number_in, read_back }

const cell_size = 20
const square: Text = "h20v20h-20z"

fn Element.number(self, attribute: Str) -> Int { number_in(@get(attribute)) }

// Returns the cell whose top left corner is at this pixel.
fn spot_at(x: Int, y: Int) -> Spot {
  if x % cell_size != 0 or y % cell_size != 0 { panic("off the grid: {x} {y}") }
  Spot { x: x / cell_size, y: y / cell_size }
}

fn Element.corner(self) -> Spot { spot_at(@number("x"), @number("y")) }

fn Element.center(self) -> Spot {
  spot_at(@number("x") - cell_size / 2, @number("y") - cell_size / 2)
}

// Returns where each piece of a path starts, and what it draws from there, in sorted order.
fn Element.strokes(self) -> List<(Int, Int, Text)> {
  var strokes = List<(Int, Int, Text)>()
  for piece in @get("d").split('M').list()[1..] {
    at = piece.bytes.find_where(byte => byte.is_letter()) else panic("draws nothing: {piece}")
    (x, some(y)) = piece[..at].cut(' ') else panic("not a point: {piece}")
    spot = spot_at(number_in(x), number_in(y))
    strokes.push((spot.y, spot.x, "{piece[at..]}"))
  }

  strokes.sorted()
}

// Returns the sides of a zone's cells that face a rack or another zone.
fn borders_of(zone: ListedZone, listed: Listed) -> List<(Int, Int, Text)> {
  var borders = List<(Int, Int, Text)>()
  inside = Set.of(zone.cells)
  for Spot { x, y } in zone.cells {
    sides = [
      (Spot { x: x - 1, y }, y, x, "v20"),
      (Spot { x: x + 1, y }, y, x + 1, "v20"),
      (Spot { x, y: y - 1 }, y, x, "h20"),
      (Spot { x, y: y + 1 }, y + 1, x, "h20"),
    ]
    for (beyond, top, left, line) in sides {
      if listed.marks.has(beyond) and not inside.has(beyond) { borders.push((top, left, "{line}")) }
    }
  }

  borders.sorted()
}

fn check_zones(map: Element, listed: Listed, sealed_color: Str) {
  shapes = map.with_class("zone")
  expect shapes.size == listed.zones.size
  for index, zone in listed.zones {
    [title, squares, border] = shapes[index].children else panic("a zone has three parts")
    cells = zone.cells.size.with_noun("cell", "cells")
    expect title.text == "Zone {index + 1}: {cells}, capacity {zone.capacity}"
    expect squares.strokes() == zone.cells.map(cell => (cell.y, cell.x, square))
    expect (squares.get("fill") == sealed_color) == zone.is_sealed
    expect border.get("class") == "border" and border.strokes() == borders_of(zone, listed)
  }
}

// Returns the two colors of each pattern of stripes, by the fill that refers to it.
fn stripes_of(page: Element) -> Map<Text, (Text, Text)> {
  var stripes = Map<Text, (Text, Text)>()
  for pattern in page.descendants() {
    if pattern.name != "pattern" or pattern.get("id") == "rack" { continue }
    [ground, stripe] = pattern.children else panic("a pattern of stripes has two parts")
    expect ground.get("fill") != stripe.get("fill") and ground.get("width") != stripe.get("width")
    stripes["url(#{pattern.get("id")})"] = (ground.get("fill"), stripe.get("fill"))
  }

  stripes
}

// Just the narrow zones are striped, and two that touch have stripes of different colors.
fn check_narrow(map: Element, listed: Listed, stripes: Map<Text, (Text, Text)>) {
  var painted = Map<Spot, (Int, Text)>()
  for index, shape in map.with_class("zone") {
    (zone, fill) = (listed.zones[index], shape.children[1].get("fill"))
    expect stripes.has(fill) == zone.is_narrow and fill.starts_with("#") != zone.is_narrow
    (_, color) = stripes.get(fill) else continue
    for cell in zone.cells { painted[cell] = (index, color) }
  }

  for cell, (index, color) in painted {
    for (other, other_color) in around(cell).filter_map(next => painted.get(next)) {
      expect other == index or other_color != color
    }
  }
}

// Each zone has its number on a cell with no station, if it has such a cell.
fn check_numbers(map: Element, listed: Listed) {
  labels = map.with_class("number")
  expect labels.map(label => number_in(label.text) - 1)
    == List
      .filled_by(listed.zones.size, index => index)
      .filter(index => listed.zones[index].cells.size > listed.zones[index].stations.size)
  for label in labels {
    expect listed.zones[number_in(label.text) - 1].cells.has(label.center())
    expect listed.marks[label.center()] is '.' | '+'
  }
}

fn check_marks(map: Element, listed: Listed) {
  var expected = listed.cleared.map(cell => ("#cleared", cell))
  for name, cell in listed.stations {
    expected.push((if name[0] == 'P' { "#picking" } else { "#charging" }, cell))
  }

  marks = map.children.filter(child => child.name == "use")
  expect marks.map(mark => (mark.get("href"), mark.corner())) == expected
  expect map.with_class("station").map(label => label.text) == listed.stations.keys()
  expect map.with_class("station").map(label => label.center()) == listed.stations.values()
}

// Checks that just the stations of narrow zones are shrunk, each about the middle of its cell.
// Returns the map with their marks taken out of the groups that shrink them.
fn unshrunk(map: Element, listed: Listed) -> Element {
  var children = List<Element>(), shrunk = Set<Text>()
  for child in map.children {
    if child.attributes.get("class") != "inset" {
      children.push(child)
      continue
    }

    [_, name] = child.children else panic("a station has a shape and a name")
    (x, y) = (name.number("x"), name.number("y"))
    expect child.get("transform") == "translate({x} {y}) scale(0.7) translate(-{x} -{y})"
    shrunk.add(name.text)
    children += child.children
  }

  expect shrunk
    == Set.of(listed.zones.filter(zone => zone.is_narrow).flat_map(zone => zone.stations))
  Element { ..map, children }
}

// The racks are a background that the zones cover, and the marks go on top of the zones.
fn check_layers(map: Element, width: Int, height: Int) {
  background = map.children[0]
  [wall] = map.with_class("wall") else panic("a floor has one wall")
  expect background.get("fill") == "url(#rack)"
  for frame in [background, wall] {
    expect frame.attributes.size == 3
    expect frame.number("width") == width and frame.number("height") == height
  }

  zones = map.with_class("zone")
  expect map.children[1..zones.size + 1] == zones
  expect map.children[zones.size + 1..].all(child => child == wall or child.name is "use" | "text")
}

// The page has room for the whole map, and defines each symbol that it uses.
fn check_page(page: Element, map: Element, width: Int, height: Int, has_rows: Bool) {
  expect page.get("xmlns") == "http://www.w3.org/2000/svg"
  expect page.name == "svg"
    and page.get("viewBox") == "0 0 {page.get("width")} {page.get("height")}"
  expect map.get("transform") == "translate(20 76)"
  expect page.number("width") >= 20 + width and page.number("height") >= 76 + height

  elements = page.descendants()
  expect elements.all(element => not element.attributes.has("xmlns"))
  ids = elements
    .filter(element => element.attributes.has("id"))
    .map(element => "{element.get("id")}")
  stripes = List.filled_by(if has_rows { 8 } else { 0 }, at => "narrow-{at}")
  expect ids.sorted() == ["charging", "cleared"] + stripes + ["picking", "rack"]
  expect elements.all(element => element.name != "use" or ids.has("{element.get("href")[1..]}"))
}

// In ems, and rounded up. These were measured in bold DejaVu Sans, which is among the widest
// sans-serif fonts.
table glyph_width(glyph: Char) -> F64 {
  ' ' or '·' or ',' => 0.39
  '%' or '×'        => 1.01
  else              => 0.72
}

// Each line of text in the header ends before the edge of the page.
fn check_header_fits(page: Element, header: Element) {
  expect header.get("transform") == "translate(20 0)"
  legend = header.with_class("legend")[0].children.filter(entry => entry.name == "text")
  for (lines, font_size) in [(header.with_class("caption"), 15.0), (legend, 12.0)] {
    for line in lines {
      start = 20 + if line.attributes.has("x") { line.number("x") } else { 0 }
      ems = line.text.char_list().sum(glyph => glyph_width(glyph))
      expect F64(start) + ems * font_size <= F64(page.number("width"))
    }
  }
}

pub fn check_picture(svg: Str, text: Str) {
  (page, listed) = (parse(svg), read_back(text))
  [header, body] =
    page.children.filter(child => child.name == "g") else panic("expected two groups")
  map = unshrunk(body, listed)
  options = listed.options
  zones = listed.zones.size.with_noun("zone", "zones")
  expect page.children[0].text == "Depot floor {options["seed"]}"
  var caption: List<Text> = [
    "Seed {options["seed"]}",
    "{options["width"]} × {options["height"]}",
    "{options["density"]}% racks",
    "{zones} of capacity {options["capacity"]}",
  ]
  has_rows = options.has("row-length")
  if has_rows {
    caption += ["row length {options["row-length"]}", "lane width {options["lane-width"]}"]
  }

  if options.has("station-zones") { caption.push("station zones") }
  expect header.with_class("caption")[0].text == caption.join(" · ")

  (width, height) =
    (number_in(options["width"]) * cell_size, number_in(options["height"]) * cell_size)
  check_page(page, map, width, height, has_rows)
  check_header_fits(page, header)
  check_layers(map, width, height)
  check_marks(map, listed)
  check_numbers(map, listed)

  // In the legend, each swatch comes just before its caption.
  legend = header.with_class("legend")[0].children
  at = legend.find_where(entry => entry.text == "sealed zone") else panic("not in the legend")
  check_zones(map, listed, sealed_color: legend[at - 1].get("fill"))

  stripes = stripes_of(page)
  check_narrow(map, listed, stripes)
  narrow_at = legend.find_where(entry => entry.text == "narrow zone")
  expect (narrow_at is some(entry) and stripes.has(legend[entry - 1].get("fill"))) == has_rows
}
