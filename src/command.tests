// Lets tests run the real command on a simulated machine.
import server/scenarios { CommandResult, run_command }
import ./main

pub fn with_tool(scene: fn()) { scenarios.run(main.main, autostart: false, scene) }

// Expects the command to succeed and to print just these lines, which lack their last newline.
pub fn expect_prints(arguments: Str, lines: Str, stderr: Str = "") {
  with_tool(() => {
    expect run_command(arguments) == CommandResult { stdout: "{lines}\n", stderr }
  })
}
