// These tests run the real main on a simulated machine.
import server/scenarios { CommandResult, run_command, write_file }

const diamond = "load 100\nmesh 200 load\nskin 300 load\npack 400 mesh skin\n"

fn with_tool(scene: fn()) {
  scenarios.run(main, autostart: false, files: [("graph", diamond)], scene)
}

fn refusal(exit_code: u8, message: Str) -> CommandResult {
  CommandResult { exit_code, stderr: "bundle: {message}\n" }
}

test "it reports the critical path" with scenarios {
  with_tool(() => {
    expect run_command("graph") == CommandResult { stdout: "4 steps, critical path 3800 ns\n" }
  })
}

test "it refuses a bad graph or option" with scenarios {
  with_tool(() => {
    write_file("bad", "a 1 b\n")
    expect run_command("bad") == refusal(1, "line 1: there is no step named b")
    expect run_command("x") == refusal(2, "\"x\": no such file or folder")
    expect run_command("graph --handoff 0").exit_code == 2
    expect run_command("graph --handoff 1152921504606846976")
      == refusal(2, "the handoffs add up to more than 2^60 nanoseconds")
  })
}
