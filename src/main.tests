// These tests run the real main on a simulated machine.
import server/scenarios { CommandResult, run_command }

fn with_tool(scene: fn()) { scenarios.run(main, autostart: false, scene) }

test "prints a floor" with scenarios {
  expected = """
    floor seed 1 width 3 height 2 density 0 capacity 4 picking 1 charging 1
    row C.P
    row ...
    station P1 picking at 2,0
    station C1 charging at 0,0
    zone 1 capacity 4 cells 0,0 1,0 0,1 1,1 stations C1
    zone 2 capacity 4 cells 2,0 2,1 stations P1
    """
  with_tool(() => {
    expect run_command("--width 3 --height 2 --density 0 --capacity 4 --picking 1 --charging 1")
      == CommandResult { stdout: "{expected}\n" }
  })
}

test "refuses stations that don't fit" with scenarios {
  with_tool(() => {
    expect run_command("--density 100") == CommandResult {
      exit_code: 1,
      stderr: "depot: too many stations: the floor's aisles have room for 0\n",
    }
  })
}

test "refuses options that are out of range" with scenarios {
  with_tool(() => {
    (arguments, message) = each(
      ("--width 0", "--width"),
      ("--height -1", "--height"),
      ("--density 101", "--density"),
      ("--density 0.4", "--density"),
      ("--capacity 0", "--capacity"),
      ("--picking -1", "--picking"),
      ("--seed -1", "--seed"),
      ("--width 65536 --height 65536", "4,294,967,295 cells"),
    )
    outcome = run_command(arguments)
    expect outcome.exit_code == 2 and outcome.stdout == ""
    expect outcome.stderr.contains(message)
  })
}
