// The command line of depot, which generates warehouse floors.
import cli
import io
import ./floor { Recipe, Side, max_cells }
import ./listing
import ./partition { Capacity }
import ./racks { Percent }

// Generates a warehouse floor, and prints it as text.
data Options {
  seed: u64 = 1,            // the same seed gives the same floor
  width: Side = 48,         // cells from left to right
  height: Side = 32,        // cells from top to bottom
  density: Percent = 40,    // percent of the cells that get a rack
  capacity: Capacity = 12,  // how many vehicles a zone may hold, at one to a cell
  picking: Size = 6,        // how many picking stations
  charging: Size = 3,       // how many charging stations
} where width <= max_cells / height, "a floor can't have more than 4,294,967,295 cells"

Options is cli.Cli

fn Options.recipe(self) -> Recipe {
  Recipe {
    seed: @seed,
    width: @width,
    height: @height,
    density: @density,
    capacity: @capacity,
    picking: @picking,
    charging: @charging,
  }
}

fn run(options: Options) {
  text = listing.render(floor.generate(options.recipe()))
  io.with_stdout(add => add(text))
}

fn main() -> u8 {
  options = cli.read<Options>("depot") catch e { return cli.report(e) }
  run(options) catch e { return io.report(1, "depot: {e}") }

  0
}
