// The command line of depot, which generates warehouse floors.
import cli
import file_changes { PendingFile, SaveOptions, with_uncommitted_file_in }
import io
import system { OpenFile }
import ./floor { Floor, Recipe, Side, max_cells }
import ./layout { Rows, Span }
import ./listing
import ./partition { Capacity }
import ./picture
import ./racks { Percent }
import ./report

// A file is only ever written under a hidden name, and then renamed. Nothing in the folder is
// reached by a path, which may lead to another folder each time that it's used.
claim never uses files except [
  io.make_folders,
  io.Folder.open_to_edit,
  io.Folder.lock,
  io.Folder.remove,
  with_uncommitted_file_in,
  write_in_full,
  PendingFile.commit,
]

// Only `save_pair` writes or removes a file.
claim never uses with_uncommitted_file_in except [save_pair]
claim never uses io.Folder.remove except [save_pair]

// No save follows one that failed.
claim before save_pair(_) { save_pair never failed }

type Count = Int where it >= 1

// Generates warehouse floors, and prints them as text or saves them as text and SVG.
data Options {
  seed: u64 = 1,            // the same seed gives the same floor
  width: Side = 48,         // cells from left to right
  height: Side = 32,        // cells from top to bottom
  density: Percent = 40,    // percent of the cells that get a rack
  capacity: Capacity = 12,  // how many vehicles a zone may hold, at one to a cell
  picking: Size = 6,        // how many picking stations
  charging: Size = 3,       // how many charging stations
  row_length: Span?,        // stand the racks in rows this long, with lanes between them
  lane_width: Span?,        // how wide the lanes between rows are (1 by default)
  station_zones: Bool,      // give each station a zone to itself
  count: Count = 1,         // how many floors, with seeds that go up from --seed
  out: cli.File?,           // the folder to save floor-SEED.txt and floor-SEED.svg in
}
  where width <= max_cells / height, "a floor can't have more than 4,294,967,295 cells",
    u64(count - 1) <= u64.max_value() - seed, "--count goes past the largest seed",
    lane_width is none or row_length is not none, "--lane-width needs --row-length"

Options is cli.Cli { out as "--out FOLDER" }

// Returns the recipe for one of the floors, counting from 0.
fn Options.recipe(self, index: Int) -> Recipe {
  Recipe {
    seed: @seed + u64(index),
    width: @width,
    height: @height,
    density: @density,
    capacity: @capacity,
    picking: @picking,
    charging: @charging,
    rows: @row_length.map(length => Rows { length, lane_width: @lane_width else 1 }),
    has_station_zones: @station_zones,
  }
}

fn run(options: Options) {
  claim never uses io.print_error except [deliver]
  claim if succeeds { deliver.calls.size == options.count }

  for index in 0..options.count {
    made = floor.generate(options.recipe(index))

    // The folder is made after the first floor, so that a refused recipe leaves nothing behind.
    if index == 0 and options.out is some(folder) { io.make_folders(folder.path()) }
    deliver(made, options.out?.path())
  }
}

// Saves the floor in `out`, or else prints it, and then gives any warning.
fn deliver(made: Floor, out: Path?) {
  claim before io.print_error(_) { save returned _ or io.with_stdout returned _ }
  claim io.print_error.calls.size == Int(succeeds and report.warning(made) is not none)

  if out is some(folder) {
    save(made, folder)
  } else {
    io.with_stdout(add => add(listing.render(made)))
  }

  if report.warning(made) is some(line) { io.print_error(line) }
}

fn save(made: Floor, out: Path) {
  claim before Console.print(_) { save_pair returned _ }
  claim io.Folder.open_to_edit.calls.size <= 1

  name = made.name()
  (text, svg) = (listing.render(made), picture.render(made))

  // The save begins here, and stays in this folder even if another takes its name.
  folder = io.Folder.open_to_edit(out)
  lock = wait_for_turn(folder)
  save_pair(folder, "{name}.txt", text, "{name}.svg", svg)
  _ = take lock

  Console.print(report.summary(made))
}

// Keeps out other runs, which may be saving the same seed with other options. Returns none on a
// disk that has no locks, where a run that's alone can still save.
fn wait_for_turn(folder: io.Folder) -> io.Lock? {
  folder.lock() catch io.Error { reason: :unsupported, .. } { return none }
}

// Writes both new files in full. Only then does it remove the old picture, replace the text and add
// the new picture, so that wherever this stops, the two never show different floors.
fn save_pair(folder: io.Folder, text_file: Str, text: Str, svg_file: Str, svg: Str) {
  // Neither old file is touched until both new ones are written in full.
  claim before io.Folder.remove(_, removed) { removed == svg_file and are_written(text, svg) }
  claim before PendingFile.commit(_) { are_written(text, svg) }

  // No file gets its name until it's whole, or after a step has failed.
  claim before PendingFile.commit(pending) {
    write_in_full(pending) returned _
      and io.Folder.remove returned _
      and PendingFile.commit never failed
  }

  claim if succeeds {
    with_uncommitted_file_in(path: text_file) returned _
      and with_uncommitted_file_in(path: svg_file) returned _
      and are_written(text, svg)
      and after write_in_full(pending) returned _ { PendingFile.commit(pending) returned _ }
  }

  // If either file may not be replaced, this fails before either is touched.
  options = SaveOptions { mode: 0o666 }
  with_uncommitted_file_in(folder, svg_file, options, new_svg => {
    with_uncommitted_file_in(folder, text_file, options, new_text => {
      write_in_full(new_text, text) catch reason { fail folder.error(text_file, reason) }
      write_in_full(new_svg, svg) catch reason { fail folder.error(svg_file, reason) }
      folder.remove(svg_file)
      new_text.commit()
      new_svg.commit()
    })
  })
}

spec fn are_written(text: Str, svg: Str) -> Bool {
  write_in_full(contents: text) returned _ and write_in_full(contents: svg) returned _
}

// This syncs the file too, since some disks only say then that they're full.
fn write_in_full(pending: PendingFile, contents: Str) {
  claim before OpenFile.sync(_) { OpenFile.write_at(at: 0, data: contents) returned _ }
  claim if succeeds { OpenFile.sync returned _ }
  claim never uses files except [OpenFile.write_at, OpenFile.sync]

  pending.file.write_at(0, contents)
  pending.file.sync()
}

pub fn main() -> u8 {
  claim if result == 0 { save_pair never failed }

  options = cli.read<Options>("depot") catch e { return cli.report(e) }
  run(options) catch e { return io.report(1, "depot: {e}") }

  0
}
