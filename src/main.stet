// The command line of depot, which generates warehouse floors.
import cli
import io
import ./floor { Floor, Recipe, Side, max_cells }
import ./layout { Rows, Span }
import ./listing
import ./partition { Capacity }
import ./picture
import ./racks { Percent }

// A file is only ever written whole, and only `save_pair` writes or removes one.
claim never uses files except [io.make_folders, io.lock, io.save_with, io.remove]
claim never uses io.save_with except [save_pair]
claim never uses io.remove except [save_pair]

// Nothing in the folder is reached by a path, which may lead to another folder each time it's used.
claim never uses files except [
  io.make_folders,
  io.Folder.open_to_edit,
  io.Folder.lock,
  io.Folder.save_with,
  io.Folder.remove,
]

// No save follows one that failed.
claim before io.save_with(_, _, _) { io.save_with never failed and io.remove never failed }

type Count = Int where it >= 1

// Generates warehouse floors, and prints them as text or saves them as text and SVG.
data Options {
  seed: u64 = 1,            // the same seed gives the same floor
  width: Side = 48,         // cells from left to right
  height: Side = 32,        // cells from top to bottom
  density: Percent = 40,    // percent of the cells that get a rack
  capacity: Capacity = 12,  // how many vehicles a zone may hold, at one to a cell
  picking: Size = 6,        // how many picking stations
  charging: Size = 3,       // how many charging stations
  row_length: Span?,        // stand the racks in rows this long, with lanes between them
  lane_width: Span?,        // how wide the lanes between rows are (1 by default)
  station_zones: Bool,      // give each station a zone to itself
  count: Count = 1,         // how many floors, with seeds that go up from --seed
  out: cli.File?,           // the folder to save floor-SEED.txt and floor-SEED.svg in
}
  where width <= max_cells / height, "a floor can't have more than 4,294,967,295 cells",
    u64(count - 1) <= u64.max_value() - seed, "--count goes past the largest seed",
    lane_width is none or row_length is not none, "--lane-width needs --row-length"

Options is cli.Cli { out as "--out FOLDER" }

// Returns the recipe for one of the floors, counting from 0.
fn Options.recipe(self, index: Int) -> Recipe {
  Recipe {
    seed: @seed + u64(index),
    width: @width,
    height: @height,
    density: @density,
    capacity: @capacity,
    picking: @picking,
    charging: @charging,
    rows: @row_length.map(length => Rows { length, lane_width: @lane_width else 1 }),
    has_station_zones: @station_zones,
  }
}

fn run(options: Options) {
  for index in 0..options.count {
    made = floor.generate(options.recipe(index))
    if options.out is some(folder) {
      // The folder is made after the first floor, so that a refused recipe leaves nothing behind.
      if index == 0 { io.make_folders(folder.path()) }
      save(made, folder.path())
    } else {
      io.with_stdout(add => add(listing.render(made)))
    }
  }
}

fn save(made: Floor, folder: Path) {
  claim before Console.print(_) { save_pair returned _ }

  name = "floor-{made.recipe.seed}"
  (text, svg) = (listing.render(made), picture.render(made))

  lock = wait_for_turn(folder)
  save_pair("{folder}/{name}.txt", text, "{folder}/{name}.svg", svg)
  _ = take lock

  Console.print("{name}: {listing.summary(made)}")
}

// Keeps out other runs, which may be saving the same seed with other options. Returns none on a
// disk that has no locks, where a run that's alone can still save.
fn wait_for_turn(folder: Path) -> io.Lock? {
  io.lock("{folder}/") catch io.Error { reason: :unsupported, .. } { return none }
}

// Removes the old picture, replaces the text and then adds the new picture, so that wherever this
// stops, the two never show different floors.
fn save_pair(text_file: Path, text: Str, svg_file: Path, svg: Str) {
  claim before io.remove(removed, _) { removed == svg_file }
  claim if succeeds {
    io.save_with(text_file) returned _ and io.save_with(svg_file) returned _
  }

  // Both saves begin before the removal. So if either file may not be replaced, neither is touched,
  // and the new picture has the old one's permissions. The inner save ends first.
  io.save_with(svg_file, fill: add_svg => {
    add_svg(svg)
    io.save_with(text_file, fill: add_text => {
      add_text(text)
      io.remove(svg_file)
    })
  })
}

fn main() -> u8 {
  claim if result == 0 { io.save_with never failed and io.remove never failed }

  options = cli.read<Options>("depot") catch e { return cli.report(e) }
  run(options) catch e { return io.report(1, "depot: {e}") }

  0
}
