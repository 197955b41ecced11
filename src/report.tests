// The line for a saved floor, and the warning for one that's mostly sealed.
import server/scenarios { CommandResult, read_file, run_command, write_file }
import ./command { expect_prints, with_tool }
import ./floor { generate }
import ./listing
import ./racks { Percent }
import ./recipe { Recipe }
import ./stations { TooFewAisles }
import ./text_reader { read_back }

test "a saved floor's line counts its station zones" with scenarios {
  arguments = "--station-zones --width 6 --height 3 --density 20 --picking 1 --charging 2"
  expected = """
    floor-1: 5 zones, 3 stations, 0 racks cleared
    floor-2: 5 zones, 3 stations, 0 racks cleared
    """
  with_tool(() => {
    expect run_command("{arguments} --count 2 --out floors")
      == CommandResult { stdout: "{expected}\n" }
    expect read_file("floors/floor-1.txt") == run_command(arguments).stdout
  })
}

test "a saved floor's line has its counts in plain digits" with scenarios {
  with_tool(() => {
    (arguments, line) = each(
      (
        "--width 150 --height 150",
        "1176 zones, 9 stations, 4 racks cleared at 0,112 0,113 137,132 137,133",
      ),
      (
        "--width 40 --height 25 --density 0 --capacity 1 --picking 1000 --charging 0",
        "1000 zones, 1000 stations, 0 racks cleared",
      ),
    )
    expect run_command("{arguments} --out floors") == CommandResult { stdout: "floor-1: {line}\n" }
  })
}

test "a saved floor's line counts and lists over a thousand cleared racks" with scenarios {
  arguments =
    "--seed 12 --width 1300 --height 1 --density 99 --capacity 2000 --picking 1 --charging 1"
  aisles = [46, 333, 644, 680, 853, 865, 889, 971, 972, 1018]
  cleared = List.filled_by(1245, i => 42 + i).filter(x => not aisles.has(x)).map(x => "{x},0")
  with_tool(() => {
    expect run_command("{arguments} --out floors") == CommandResult {
      stdout: "floor-12: 1 zone, 2 stations, 1235 racks cleared at {cleared.join(" ")}\n",
    }
  })
}

type Long = Int where 1000 <= it <= 2500
type Many = Int where 0 <= it <= 1500
type OneTo5 = Int where 1 <= it <= 5

// These floors are long enough for each count to pass 1,000.
test "a script can read any floor's counts from its summary, where only cells have commas" (
  seed: u64,
  width: Long,
  density: Percent,
  capacity: OneTo5,
  picking: Many,
) {
  recipe = Recipe { seed, width, height: 1, density, capacity, picking, charging: 0 }
  made = generate(recipe) catch TooFewAisles { .. } { return }
  listed = read_back(listing.render(made))
  line = summary(made).replace(", ", " ")

  words = line.words().map(word => "{word}")
  expect words.filter_map(word => word.to_int())
    == [listed.zones.size, listed.stations.size, listed.cleared.size]
  expect words.filter(word => word.has(',')) == listed.cleared.map(spot => "{spot.x},{spot.y}")
}

test "warns of a saved floor that's mostly sealed, and goes on with the batch" with scenarios {
  with_tool(() => {
    expect run_command("--seed 247 --picking 1 --charging 1 --count 2 --out floors")
      == CommandResult {
        stdout: "floor-247: 83 zones, 2 stations, 0 racks cleared\n"
          + "floor-248: 81 zones, 2 stations, 2 racks cleared at 6,5 7,5\n",
        stderr: "depot: warning: floor-247 has 918 of 922 aisle cells sealed\n",
      }
  })
}

test "warns of a printed floor that's just over half sealed" with scenarios {
  arguments = "--seed 113 --width 12 --height 4 --density 60 --picking 1 --charging 1"
  expected = """
    floor seed 113 width 12 height 4 density 60 capacity 12 picking 1 charging 1
    row .####.....#.
    row .P####.####.
    row ...########.
    row .C.########.
    station P1 picking at 1,1
    station C1 charging at 1,3
    zone 1 capacity 12 cells 0,0 0,1 1,1 0,2 1,2 2,2 0,3 1,3 2,3 stations P1 C1
    zone 2 capacity 12 cells 5,0 6,0 7,0 8,0 9,0 6,1 sealed
    zone 3 capacity 12 cells 11,0 11,1 11,2 11,3 sealed
    """
  expect_prints(arguments, expected, "depot: warning: floor-113 has 10 of 19 aisle cells sealed\n")
}

test "a warning has its counts in plain digits" with scenarios {
  with_tool(() => {
    expect run_command("--seed 3 --width 80 --height 60 --picking 1 --charging 0 --out floors")
      == CommandResult {
        stdout: "floor-3: 251 zones, 1 station, 0 racks cleared\n",
        stderr: "depot: warning: floor-3 has 2617 of 2880 aisle cells sealed\n",
      }
  })
}

// Returns the warning that this floor's text calls for, or nothing.
fn warning_for(text: Str) -> Text {
  listed = read_back(text)
  aisles = listed.marked(".+PC").size
  sealed = listed.zones.filter(zone => zone.is_sealed).sum(zone => zone.cells.size)
  if sealed <= aisles - sealed { return "" }
  "depot: warning: floor-{listed.options["seed"]} has {sealed} of {aisles} aisle cells sealed\n"
}

type Dense = Int where 40 <= it <= 90
type ZeroTo2 = Int where 0 <= it <= 2

test "a batch warns of just the floors that are over half sealed" (
  seed: u32,
  density: Dense,
  picking: ZeroTo2,
  has_station_zones: Bool,
  is_saved: Bool,
) with scenarios {
  var arguments = "--seed {seed} --count 8 --width 30 --height 3 --density {density} --picking {picking} --charging 0"
  if has_station_zones { arguments += " --station-zones" }
  with_tool(() => {
    printed = run_command(arguments)
    outcome = if is_saved { run_command("{arguments} --out floors") } else { printed }
    texts = printed.stdout.split_text("floor ").list()[1..].map(rest => "floor {rest}")
    expect outcome.exit_code == 0 and texts.size == 8
    expect outcome.stderr == texts.map(text => warning_for(text)).join("")
  })
}

test "exactly half sealed gives no warning, and nor does a floor with no aisles" with scenarios {
  with_tool(() => {
    half = run_command("--seed 18 --width 12 --height 4 --density 50 --picking 1 --charging 1")
    listed = read_back(half.stdout)
    expect listed.zones.filter(zone => zone.is_sealed).sum(zone => zone.cells.size) == 12
    expect listed.marked(".+PC").size == 24 and half.stderr == ""

    full = run_command("--density 100 --picking 0 --charging 0")
    expect full.exit_code == 0 and full.stderr == ""
  })
}

test "a floor whose save fails gives no warning" with scenarios {
  with_tool(() => {
    write_file("floors/floor-247.svg/mine", "a folder is in the way")
    expect run_command("--seed 247 --picking 1 --charging 1 --out floors")
      == CommandResult { exit_code: 1, stderr: "depot: \"floors/floor-247.svg\": it's a folder\n" }
  })
}
