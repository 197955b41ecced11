// The command line of depot, which generates warehouse floors.
import cli
import io
import ./floor { Floor, Recipe, Side, max_cells }
import ./layout { Rows, Span }
import ./listing
import ./partition { Capacity }
import ./picture
import ./racks { Percent }

// A file is only ever written whole. Nothing in the folder is reached by a path, which may lead to
// another folder each time that it's used.
claim never uses files except [
  io.make_folders,
  io.Folder.open_to_edit,
  io.Folder.lock,
  io.Folder.save_with,
  io.Folder.remove,
]

// Only `save_pair` writes or removes a file.
claim never uses io.Folder.save_with except [save_pair]
claim never uses io.Folder.remove except [save_pair]

// No save follows one that failed.
claim before io.Folder.save_with(_) {
  io.Folder.save_with never failed and io.Folder.remove never failed
}

type Count = Int where it >= 1

// Generates warehouse floors, and prints them as text or saves them as text and SVG.
data Options {
  seed: u64 = 1,            // the same seed gives the same floor
  width: Side = 48,         // cells from left to right
  height: Side = 32,        // cells from top to bottom
  density: Percent = 40,    // percent of the cells that get a rack
  capacity: Capacity = 12,  // how many vehicles a zone may hold, at one to a cell
  picking: Size = 6,        // how many picking stations
  charging: Size = 3,       // how many charging stations
  row_length: Span?,        // stand the racks in rows this long, with lanes between them
  lane_width: Span?,        // how wide the lanes between rows are (1 by default)
  station_zones: Bool,      // give each station a zone to itself
  count: Count = 1,         // how many floors, with seeds that go up from --seed
  out: cli.File?,           // the folder to save floor-SEED.txt and floor-SEED.svg in
}
  where width <= max_cells / height, "a floor can't have more than 4,294,967,295 cells",
    u64(count - 1) <= u64.max_value() - seed, "--count goes past the largest seed",
    lane_width is none or row_length is not none, "--lane-width needs --row-length"

Options is cli.Cli { out as "--out FOLDER" }

// Returns the recipe for one of the floors, counting from 0.
fn Options.recipe(self, index: Int) -> Recipe {
  Recipe {
    seed: @seed + u64(index),
    width: @width,
    height: @height,
    density: @density,
    capacity: @capacity,
    picking: @picking,
    charging: @charging,
    rows: @row_length.map(length => Rows { length, lane_width: @lane_width else 1 }),
    has_station_zones: @station_zones,
  }
}

fn run(options: Options) {
  for index in 0..options.count {
    made = floor.generate(options.recipe(index))
    if options.out is some(folder) {
      // The folder is made after the first floor, so that a refused recipe leaves nothing behind.
      if index == 0 { io.make_folders(folder.path()) }
      save(made, folder.path())
    } else {
      io.with_stdout(add => add(listing.render(made)))
    }
  }
}

fn save(made: Floor, out: Path) {
  claim before Console.print(_) { save_pair returned _ }
  claim io.Folder.open_to_edit.calls.size <= 1

  name = "floor-{made.recipe.seed}"
  (text, svg) = (listing.render(made), picture.render(made))

  // The save begins here, and stays in this folder even if another takes its name.
  folder = io.Folder.open_to_edit(out)
  lock = wait_for_turn(folder)
  save_pair(folder, "{name}.txt", text, "{name}.svg", svg)
  _ = take lock

  Console.print("{name}: {listing.summary(made)}")
}

// Keeps out other runs, which may be saving the same seed with other options. Returns none on a
// disk that has no locks, where a run that's alone can still save.
fn wait_for_turn(folder: io.Folder) -> io.Lock? {
  folder.lock() catch io.Error { reason: :unsupported, .. } { return none }
}

// Removes the old picture, replaces the text and then adds the new picture, so that wherever this
// stops, the two never show different floors.
fn save_pair(folder: io.Folder, text_file: Str, text: Str, svg_file: Str, svg: Str) {
  claim before io.Folder.remove(_, removed) { removed == svg_file }
  claim if succeeds {
    io.Folder.save_with(path: text_file) returned _
      and io.Folder.save_with(path: svg_file) returned _
  }

  // Both saves begin before the removal. So if either file may not be replaced, neither is touched,
  // and the new picture has the old one's permissions. The inner save ends first.
  folder.save_with(svg_file, fill: add_svg => {
    add_svg(svg)
    folder.save_with(text_file, fill: add_text => {
      add_text(text)
      folder.remove(svg_file)
    })
  })
}

fn main() -> u8 {
  claim if result == 0 {
    io.Folder.save_with never failed and io.Folder.remove never failed
  }

  options = cli.read<Options>("depot") catch e { return cli.report(e) }
  run(options) catch e { return io.report(1, "depot: {e}") }

  0
}
