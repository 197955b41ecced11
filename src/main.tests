// These tests run the real main on a simulated machine.
import server/scenarios { CommandResult, read_file, run_command, write_file }

fn with_tool(scene: fn()) { scenarios.run(main, autostart: false, scene) }

test "prints a floor" with scenarios {
  expected = """
    floor seed 1 width 3 height 2 density 0 capacity 4 picking 1 charging 1
    row C.P
    row ...
    station P1 picking at 2,0
    station C1 charging at 0,0
    zone 1 capacity 4 cells 0,0 1,0 0,1 1,1 stations C1
    zone 2 capacity 4 cells 2,0 2,1 stations P1
    """
  with_tool(() => {
    expect run_command("--width 3 --height 2 --density 0 --capacity 4 --picking 1 --charging 1")
      == CommandResult { stdout: "{expected}\n" }
  })
}

test "saves a floor as text and SVG, and says which racks it cleared" with scenarios {
  with_tool(() => {
    expect run_command("--out new/floors")
      == CommandResult { stdout: "floor-1: 86 zones, 9 stations, 1 rack cleared at 30,29\n" }
    expect read_file("new/floors/floor-1.txt") == run_command("").stdout
    expect read_file("new/floors/floor-1.svg") is some(svg) and svg.ends_with("</svg>\n")
  })
}

test "each floor of a batch is the one that its seed gives alone" with scenarios {
  with_tool(() => {
    (first, second) = (run_command("--seed 8").stdout, run_command("--seed 9").stdout)
    expect run_command("--seed 8 --count 2").stdout == first + second
    expect run_command("--seed 8 --count 2 --out floors").stdout.lines().size == 2
    expect read_file("floors/floor-8.txt") == first and read_file("floors/floor-9.txt") == second
    expect run_command("--seed 18446744073709551614 --count 2").exit_code == 0
  })
}

test "reports a folder that it can't save in" with scenarios {
  with_tool(() => {
    write_file("taken", "mine")
    outcome = run_command("--out taken")
    expect outcome.exit_code == 1 and outcome.stdout == "" and outcome.stderr.contains("taken")
    expect read_file("taken") == "mine"
  })
}

test "refuses stations that don't fit" with scenarios {
  with_tool(() => {
    expect run_command("--density 100") == CommandResult {
      exit_code: 1,
      stderr: "depot: too many stations: the floor's aisles have room for 0\n",
    }
  })
}

test "refuses options that are out of range" with scenarios {
  with_tool(() => {
    (arguments, message) = each(
      ("--width 0", "--width"),
      ("--height -1", "--height"),
      ("--density 101", "--density"),
      ("--density 0.4", "--density"),
      ("--capacity 0", "--capacity"),
      ("--picking -1", "--picking"),
      ("--count 0", "--count"),
      ("--seed 18446744073709551615 --count 2", "past the largest seed"),
      ("--seed -1", "--seed"),
      ("--width 65536 --height 65536", "4,294,967,295 cells"),
    )
    outcome = run_command(arguments)
    expect outcome.exit_code == 2 and outcome.stdout == ""
    expect outcome.stderr.contains(message)
  })
}
