// These tests run the real main on a simulated machine.
import server/scenarios { CommandResult, run_command }

fn with_tool(scene: fn()) { scenarios.run(main, autostart: false, scene) }

test "prints a floor" with scenarios {
  with_tool(() => {
    expect run_command("--width 3 --height 2 --density 0")
      == CommandResult { stdout: "floor seed 1 width 3 height 2 density 0\nrow ...\nrow ...\n" }
  })
}

test "refuses options that are out of range" with scenarios {
  with_tool(() => {
    (arguments, message) = each(
      ("--width 0", "--width"),
      ("--height -1", "--height"),
      ("--density 101", "--density"),
      ("--density 0.4", "--density"),
      ("--seed -1", "--seed"),
      ("--width 65536 --height 65536", "4,294,967,295 cells"),
    )
    outcome = run_command(arguments)
    expect outcome.exit_code == 2 and outcome.stdout == ""
    expect outcome.stderr.contains(message)
  })
}
