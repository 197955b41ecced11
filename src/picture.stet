// Draws a floor as an SVG picture.
import idmap { Id }
import markup
import ./floor { Floor }
import ./grid { Cell }
import ./palette { plain_fills, sealed_fill, striped_fills }
import ./stations { Kind, Station }
import ./zoning { Zone }

// These are in pixels.
const cell_size = 20
const margin = 20
const header_height = 76
const legend_width = 600
const narrow_entry_width = 120   // added to the legend of a floor with rows
const caption_letter_width = 10  // on average, in a wide font

// The styles, and the symbols for racks and stations, which are drawn for cells of 20 pixels.
const definitions: Html = embed "definitions.svg"

pub fn render(floor: Floor) -> Text uses nothing {
  recipe = floor.recipe
  (map_width, map_height) = (recipe.width * cell_size, recipe.height * cell_size)
  legend_end = legend_width + if recipe.rows is none { 0 } else { narrow_entry_width }
  header_width = max(legend_end, caption(floor).char_count() * caption_letter_width)
  width = max(map_width, header_width) + 2 * margin
  height = header_height + map_height + margin
  zones = floor.zoning.zones.ids()
  colors = choose_colors(floor)
  picture: Html = """
    <svg xmlns="http://www.w3.org/2000/svg" width="{width}" height="{height}" viewBox="0 0 {width} {height}">
    <title>Depot floor {recipe.seed}</title>
    {definitions}{stripe_patterns(floor)}<rect width="{width}" height="{height}" fill="#fff"/>
    {header(floor)}
    <g transform="translate({margin} {header_height})">
    <rect width="{map_width}" height="{map_height}" fill="url(#rack)"/>
    {zones.map(id => zone_shape(floor, id, colors[floor.zoning.zones.position_of(id)]))}
    {floor.cleared.map(cell => cleared_mark(left(cell), top(cell)))}
    {zones.filter_map(id => zone_label(floor, id))}
    <rect class="wall" width="{map_width}" height="{map_height}"/>
    {floor.stations.map(station => station_on_map(floor, station))}
    </g>
    </svg>

    """
  picture.xml()
}

fn left(cell: Cell) -> Int { cell.x * cell_size }

fn top(cell: Cell) -> Int { cell.y * cell_size }

fn caption(floor: Floor) -> Text {
  recipe = floor.recipe
  zones = floor.zoning.zones.size().with_noun("zone", "zones")
  spans = recipe.rows.map(rows => " · row length {rows.length} · lane width {rows.lane_width}")
  suffix = if recipe.has_station_zones { " · station zones" } else { "" }
  "Seed {recipe.seed} · {recipe.width} × {recipe.height} · {recipe.density}% racks"
    + " · {zones} of capacity {recipe.capacity}{spans else ""}{suffix}"
}

// Returns the caption and the legend.
fn header(floor: Floor) -> Html {
  """
    <g transform="translate({margin} 0)">
    <text class="caption" y="30">{caption(floor)}</text>
    <g class="legend" transform="translate(0 44)">
    <rect width="20" height="20" fill="url(#rack)"/><text x="26" y="14">rack</text>
    <rect x="80" width="20" height="20" fill="{plain_fills[0]}"/><text x="106" y="14">zone</text>
    <rect x="160" width="20" height="20" fill="{sealed_fill}"/><text x="186" y="14">sealed zone</text>
    {cleared_mark(280, 0)}<text x="306" y="14">cleared rack</text>
    {station_mark(:picking, "P", 400, 0)}<text x="426" y="14">picking</text>
    {station_mark(:charging, "C", 500, 0)}<text x="526" y="14">charging</text>{narrow_entry(floor)}
    </g>
    </g>
    """
}

fn narrow_entry(floor: Floor) -> Html {
  if floor.recipe.rows is none { return "" }
  """
    <rect x="{legend_width}" width="20" height="20" fill="{striped_fills[0]}"/><text x="{legend_width + 26}" y="14">narrow zone</text>
    """
}

// These aren't in definitions.svg, which every picture has, because only rows need them.
fn stripe_patterns(floor: Floor) -> Html {
  if floor.recipe.rows is none { return "" }
  palette.stripe_patterns()
}

// Returns a color for each zone, in order, which is striped if the zone is narrow. Zones that touch
// differ while the colors last, and their borders tell them apart after that.
fn choose_colors(floor: Floor) -> List<Str> {
  var colors = List<Str>()
  for index, id in floor.zoning.zones.ids() {
    taken = floor.zoning.cells_of(id)
      .flat_map(cell => floor.tiles.neighbors(cell))
      .filter_map(cell => colors.get((try floor.zoning.zone_at(cell)).number - 1))

    // Each zone starts one color further on, so that they're all used.
    zone = floor.zoning.zones.at(id)
    fills = if zone.is_narrow { striped_fills[..] } else { plain_fills[..] }
    choices = List.filled_by(fills.size, turn => (index + turn) % fills.size)
    choice = choices.first_where(choice => not taken.has(fills[choice])) else choices[0]
    colors.push(if zone.is_sealed { sealed_fill } else { fills[choice] })
  }

  colors
}

// Returns a zone's cells, and a border along each edge that two of them don't share.
fn zone_shape(floor: Floor, id: Id<Zone>, color: Str) -> Html {
  zone = floor.zoning.zones.at(id)
  cells = floor.zoning.cells_of(id)
  var squares = "", border = ""
  for cell in cells {
    squares.add("M{left(cell)} {top(cell)}h{cell_size}v{cell_size}h-{cell_size}z")
    for next in floor.tiles.neighbors(cell) {
      if floor.zoning.zone_at(next) == zone { continue }
      direction = if next.y == cell.y { "v" } else { "h" }
      border.add("M{max(left(cell), left(next))} {max(top(cell), top(next))}{direction}{cell_size}")
    }
  }

  """
    <g class="zone"><title>Zone {zone.number}: {cells.size.with_noun("cell", "cells")}, capacity {zone.capacity}</title><path fill="{color}" d="{squares}"/><path class="border" d="{border}"/></g>

    """
}

// Puts a zone's number near its middle. Returns none if stations take up all its cells.
fn zone_label(floor: Floor, id: Id<Zone>) -> Html? {
  cells = floor.zoning.cells_of(id)
  occupied = Set.of(floor.zoning.stations_of(id).map(station => station.cell))
  middle_x = F64(cells.sum(cell => cell.x)) / F64(cells.size)
  middle_y = F64(cells.sum(cell => cell.y)) / F64(cells.size)
  vacant = cells.filter(cell => not occupied.has(cell))
  spot =
    try vacant.min_by(cell => (F64(cell.x) - middle_x).powi(2) + (F64(cell.y) - middle_y).powi(2))
  label("number", "{floor.zoning.zones.at(id).number}", left(spot), top(spot))
}

fn cleared_mark(x: Int, y: Int) -> Html { "<use href='#cleared' x='{x}' y='{y}'/>" }

// A station is drawn smaller in a narrow zone, since it may be on the only cell that shows stripes.
fn station_on_map(floor: Floor, station: Station) -> Html {
  (x, y) = (left(station.cell), top(station.cell))
  mark = station_mark(station.kind, station.name(), x, y)
  if floor.zoning.zone_at(station.cell) is not some(Zone { is_narrow: true, .. }) { return mark }

  (middle_x, middle_y) = (x + cell_size / 2, y + cell_size / 2)
  shrink = "translate({middle_x} {middle_y}) scale(0.7) translate(-{middle_x} -{middle_y})"
  "<g class='inset' transform='{shrink}'>{mark}</g>"
}

fn station_mark(kind: Kind, name: Str, x: Int, y: Int) -> Html {
  shape: Html = match kind {
    :picking => "<use href='#picking' x='{x}' y='{y}'/>"
    :charging => "<use href='#charging' x='{x}' y='{y}'/>"
  }

  "{shape}{label("station", name, x, y)}"
}

// Centers text in the cell whose top left corner is given, and shrinks it if it's long.
fn label(class: Str, text: Str, x: Int, y: Int) -> Html {
  """
    <text class="{class}" x="{x + cell_size / 2}" y="{y + cell_size / 2}" font-size="{min(9, 27 / text.size)}">{text}</text>

    """
}
