// The command line of depot, which generates warehouse floors.
import cli
import file_changes { PendingFile, with_uncommitted_file_in }
import io
import ./floor { Floor }
import ./layout { Rows, Span }
import ./listing
import ./partition { Capacity }
import ./racks { Percent }
import ./recipe { Recipe, Side, max_cells }
import ./report
import ./saving

// A file is only ever written under a hidden name, and then renamed. Nothing in the folder is
// reached by a path, which may lead to another folder each time that it's used.
claim never uses files except [
  io.make_folders,
  io.Folder.open_to_edit,
  io.Folder.lock,
  io.Folder.remove,
  with_uncommitted_file_in,
  saving.write_in_full,
  PendingFile.commit,
]

// Only `save_pair` writes or removes a file.
claim never uses with_uncommitted_file_in except [saving.save_pair]
claim never uses io.Folder.remove except [saving.save_pair]

// No save follows one that failed.
claim before saving.save_pair(_) { saving.save_pair never failed }

type Count = Int where it >= 1

// Generates warehouse floors, and prints them as text or saves them as text and SVG.
data Options {
  seed: u64 = 1,            // the same seed gives the same floor
  width: Side = 48,         // cells from left to right
  height: Side = 32,        // cells from top to bottom
  density: Percent = 40,    // percent of the cells that get a rack
  capacity: Capacity = 12,  // how many vehicles a zone may hold, at one to a cell
  picking: Size = 6,        // how many picking stations
  charging: Size = 3,       // how many charging stations
  row_length: Span?,        // stand the racks in rows this long, with lanes between them
  lane_width: Span?,        // how wide the lanes between rows are (1 by default)
  station_zones: Bool,      // give each station a zone to itself
  count: Count = 1,         // how many floors, with seeds that go up from --seed
  out: cli.File?,           // the folder to save floor-SEED.txt and floor-SEED.svg in
}
  where width <= max_cells / height, "a floor can't have more than 4,294,967,295 cells",
    u64(count - 1) <= u64.max_value() - seed, "--count goes past the largest seed",
    lane_width is none or row_length is not none, "--lane-width needs --row-length"

Options is cli.Cli { out as "--out FOLDER" }

// Returns the recipe for one of the floors, counting from 0.
fn Options.recipe(self, index: Int) -> Recipe {
  Recipe {
    seed: @seed + u64(index),
    width: @width,
    height: @height,
    density: @density,
    capacity: @capacity,
    picking: @picking,
    charging: @charging,
    rows: @row_length.map(length => Rows { length, lane_width: @lane_width else 1 }),
    has_station_zones: @station_zones,
  }
}

fn run(options: Options) {
  claim never uses io.print_error except [deliver]
  claim if succeeds { deliver.calls.size == options.count }

  for index in 0..options.count {
    made = floor.generate(options.recipe(index))

    // The folder is made after the first floor, so that a refused recipe leaves nothing behind.
    if index == 0 and options.out is some(folder) { io.make_folders(folder.path()) }
    deliver(made, options.out?.path())
  }
}

// Saves the floor in `out` and reports it, or else prints it. Then it gives any warning.
fn deliver(made: Floor, out: Path?) {
  claim before Console.print(_) { saving.save_pair returned _ }
  claim before io.print_error(_) { saving.save returned _ or io.with_stdout returned _ }
  claim io.print_error.calls.size == Int(succeeds and report.warning(made) is not none)

  if out is some(folder) {
    saving.save(made, folder)
    Console.print(report.summary(made))
  } else {
    io.with_stdout(add => add(listing.render(made)))
  }

  if report.warning(made) is some(line) { io.print_error(line) }
}

// This is public so that command.tests can run it.
pub fn main() -> u8 {
  claim if result == 0 { saving.save_pair never failed }

  options = cli.read<Options>("depot") catch e { return cli.report(e) }
  run(options) catch e { return io.report(1, "depot: {e}") }

  0
}
