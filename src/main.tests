// Runs the real main on a simulated machine, for the tests in command/.
import server/scenarios { CommandResult }

pub const three_at_once = "0 2 east a\n0 2 east b\n0 2 east c\n6 2 west a\n"

// The machine has the trace in a file called `in`.
pub fn with_tool(scene: fn()) { with_file("in", three_at_once, scene) }

pub fn with_file(name: Str, text: Str, scene: fn()) {
  scenarios.run(main, autostart: false, files: [(name, text)], scene)
}

pub fn refusal(exit_code: Int, message: Str) -> CommandResult {
  CommandResult { exit_code, stderr: "fiberloop: {message}\n" }
}
