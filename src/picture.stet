// Draws a floor as an SVG picture.
import idmap { Id }
import markup
import ./floor { Floor }
import ./grid { Cell }
import ./palette { plain_fills, sealed_fill, striped_fills }
import ./stations { Kind, Station }
import ./zoning { Zone }

// These are in pixels.
const cell_size = 20
const margin = 20
const header_height = 76
const caption_letter_width = 10  // on average, in a wide font
const legend_indent = 26         // from the start of an entry to its text
const label_font_size = 9

// At full size, this many characters of a label fit across a cell.
const label_length = 3

// The styles, and the symbols for racks and stations, which are drawn for cells of 20 pixels.
const definitions: Html = embed "definitions.svg"

// The legend's entries, from left to right. A width is in pixels, and includes the gap after the
// text. `lead` is the white space before the entry in the file. It doesn't show, but a saved
// picture has to keep its bytes.
table Entry    | text: Str      | width: Int | lead: Str {
  rack         | "rack"         | 80         | "\n"
  zone         | "zone"         | 80         | "\n"
  sealed_zone  | "sealed zone"  | 120        | "\n"
  cleared_rack | "cleared rack" | 120        | "\n"
  picking      | "picking"      | 100        | "\n"
  charging     | "charging"     | 100        | "\n"
  narrow_zone  | "narrow zone"  | 120        | ""
}

// `patterns` is what the entries need beyond definitions.svg.
data Legend { width: Int, entries: List<Html>, patterns: Html }

// Only a floor with rows has narrow zones, and so stripes.
const plain_legend = lay_out(Entry.all.filter(entry => entry != :narrow_zone), patterns: "")
const rows_legend = lay_out(Entry.all, palette.stripe_patterns())

fn lay_out(entries: [Entry], patterns: Html) -> Legend {
  drawn = List.filled_by(entries.size, at => legend_entry(entries[at], width_of(entries[..at])))
  Legend { width: width_of(entries), entries: drawn, patterns }
}

fn width_of(entries: [Entry]) -> Int { entries.sum(entry => entry.width) }

pub fn render(floor: Floor) -> Text uses nothing {
  recipe = floor.recipe
  (map_width, map_height) = (recipe.width * cell_size, recipe.height * cell_size)
  legend = if recipe.rows is none { plain_legend } else { rows_legend }
  header_width = max(legend.width, caption(floor).char_count() * caption_letter_width)
  width = max(map_width, header_width) + 2 * margin
  height = header_height + map_height + margin
  zones = floor.zoning.zones.ids()
  colors = choose_colors(floor)
  picture: Html = """
    <svg xmlns="http://www.w3.org/2000/svg" width="{width}" height="{height}" viewBox="0 0 {width} {height}">
    <title>Depot floor {recipe.seed}</title>
    {definitions}{legend.patterns}<rect width="{width}" height="{height}" fill="#fff"/>
    {header(floor, legend)}
    <g transform="translate({margin} {header_height})">
    <rect width="{map_width}" height="{map_height}" fill="url(#rack)"/>
    {zones.map(id => zone_shape(floor, id, colors[floor.zoning.zones.position_of(id)]))}
    {floor.cleared.map(cell => cleared_mark(left(cell), top(cell)))}
    {zones.filter_map(id => zone_label(floor, id))}
    <rect class="wall" width="{map_width}" height="{map_height}"/>
    {floor.stations.map(station => station_on_map(floor, station))}
    </g>
    </svg>

    """
  picture.xml()
}

fn left(cell: Cell) -> Int { cell.x * cell_size }

fn top(cell: Cell) -> Int { cell.y * cell_size }

fn caption(floor: Floor) -> Text {
  recipe = floor.recipe
  zones = floor.zoning.zones.size().with_noun("zone", "zones")
  spans = recipe.rows.map(rows => " · row length {rows.length} · lane width {rows.lane_width}")
  suffix = if recipe.has_station_zones { " · station zones" } else { "" }
  "Seed {recipe.seed} · {recipe.width} × {recipe.height} · {recipe.density}% racks"
    + " · {zones} of capacity {recipe.capacity}{spans else ""}{suffix}"
}

// Returns the caption and the legend.
fn header(floor: Floor, legend: Legend) -> Html {
  """
    <g transform="translate({margin} 0)">
    <text class="caption" y="30">{caption(floor)}</text>
    <g class="legend" transform="translate(0 44)">{legend.entries}
    </g>
    </g>
    """
}

fn legend_entry(entry: Entry, x: Int) -> Html {
  symbol = match entry {
    :rack => swatch("url(#rack)", x)
    :zone => swatch(plain_fills[0], x)
    :sealed_zone => swatch(sealed_fill, x)
    :cleared_rack => cleared_mark(x, 0)
    :picking => station_mark(:picking, "P", x, 0)
    :charging => station_mark(:charging, "C", x, 0)
    :narrow_zone => swatch(striped_fills[0], x)
  }

  """
    {entry.lead}{symbol}<text x="{x + legend_indent}" y="14">{entry.text}</text>
    """
}

// Returns a square of the legend. Its x is left out if it's 0, which is SVG's default.
fn swatch(fill: Str, x: Int) -> Html {
  if x == 0 {
    """
      <rect width="{cell_size}" height="{cell_size}" fill="{fill}"/>
      """
  } else {
    """
      <rect x="{x}" width="{cell_size}" height="{cell_size}" fill="{fill}"/>
      """
  }
}

// Returns a color for each zone, in order, which is striped if the zone is narrow. Zones that touch
// differ while the colors last, and their borders tell them apart after that.
fn choose_colors(floor: Floor) -> List<Str> {
  var colors = List<Str>()
  for index, id in floor.zoning.zones.ids() {
    taken = floor.zoning.cells_of(id)
      .flat_map(cell => floor.tiles.neighbors(cell))
      .filter_map(cell => colors.get((try floor.zoning.zone_at(cell)).number - 1))

    // Each zone starts one color further on, so that they're all used.
    zone = floor.zoning.zones.at(id)
    fills = if zone.is_narrow { striped_fills[..] } else { plain_fills[..] }
    choices = List.filled_by(fills.size, turn => (index + turn) % fills.size)
    choice = choices.first_where(choice => not taken.has(fills[choice])) else choices[0]
    colors.push(if zone.is_sealed { sealed_fill } else { fills[choice] })
  }

  colors
}

// Returns a zone's cells, and a border along each edge that two of them don't share.
fn zone_shape(floor: Floor, id: Id<Zone>, color: Str) -> Html {
  zone = floor.zoning.zones.at(id)
  cells = floor.zoning.cells_of(id)
  var squares = "", border = ""
  for cell in cells {
    squares.add("M{left(cell)} {top(cell)}h{cell_size}v{cell_size}h-{cell_size}z")
    for next in floor.tiles.neighbors(cell) {
      if floor.zoning.zone_at(next) == zone { continue }
      direction = if next.y == cell.y { "v" } else { "h" }
      border.add("M{max(left(cell), left(next))} {max(top(cell), top(next))}{direction}{cell_size}")
    }
  }

  """
    <g class="zone"><title>Zone {zone.number}: {cells.size.with_noun("cell", "cells")}, capacity {zone.capacity}</title><path fill="{color}" d="{squares}"/><path class="border" d="{border}"/></g>

    """
}

// Puts a zone's number near its middle. Returns none if stations take up all its cells.
fn zone_label(floor: Floor, id: Id<Zone>) -> Html? {
  cells = floor.zoning.cells_of(id)
  occupied = Set.of(floor.zoning.stations_of(id).map(station => station.cell))
  middle_x = F64(cells.sum(cell => cell.x)) / F64(cells.size)
  middle_y = F64(cells.sum(cell => cell.y)) / F64(cells.size)
  vacant = cells.filter(cell => not occupied.has(cell))
  spot =
    try vacant.min_by(cell => (F64(cell.x) - middle_x).powi(2) + (F64(cell.y) - middle_y).powi(2))
  label("number", "{floor.zoning.zones.at(id).number}", left(spot), top(spot))
}

fn cleared_mark(x: Int, y: Int) -> Html { "<use href='#cleared' x='{x}' y='{y}'/>" }

// A station is drawn smaller in a narrow zone, since it may be on the only cell that shows stripes.
fn station_on_map(floor: Floor, station: Station) -> Html {
  (x, y) = (left(station.cell), top(station.cell))
  mark = station_mark(station.kind, station.name(), x, y)
  if floor.zoning.zone_at(station.cell) is not some(Zone { is_narrow: true, .. }) { return mark }

  (middle_x, middle_y) = (x + cell_size / 2, y + cell_size / 2)
  shrink = "translate({middle_x} {middle_y}) scale(0.7) translate(-{middle_x} -{middle_y})"
  "<g class='inset' transform='{shrink}'>{mark}</g>"
}

fn station_mark(kind: Kind, name: Str, x: Int, y: Int) -> Html {
  shape: Html = match kind {
    :picking => "<use href='#picking' x='{x}' y='{y}'/>"
    :charging => "<use href='#charging' x='{x}' y='{y}'/>"
  }

  "{shape}{label("station", name, x, y)}"
}

// Centers text in the cell whose top left corner is given. Longer text is shrunk in proportion, so
// that it stays inside the cell.
fn label(class: Str, text: Str, x: Int, y: Int) -> Html {
  font_size = min(label_font_size, label_font_size * label_length / text.size)
  """
    <text class="{class}" x="{x + cell_size / 2}" y="{y + cell_size / 2}" font-size="{font_size}">{text}</text>

    """
}
