// These tests run the real main on a simulated machine. So do those in command/, which has a file
// for each subject.
import server/scenarios { CommandResult, read_file, run_command }
import ./command/helpers { diamond }

// The machine starts with `diamond` in the file "graph", and "old" in the file "out".
pub fn with_tool(scene: fn()) {
  scenarios.run(main, autostart: false, files: [("graph", diamond), ("out", "old")], scene)
}

test "it writes the bundles, and reports on them" with scenarios {
  with_tool(() => {
    stdout = """
                            steps  bundles
      jobs                      4        1
      dependencies              4        0
      critical path (ns)    3,800    2,000
      longest allowed (ns)           4,180

      merged along an edge             3
      merged with a sibling            0
      refused: could close a circle    0
      refused: could exceed the slack  0
      """
    expect run_command("graph out --no-run") == CommandResult { stdout: stdout + "\n" }
    expect read_file("out") == "0 cost 1000 after steps load mesh skin pack\n"
  })
}

test "it runs both versions, and counts the handoffs saved" with scenarios {
  with_tool(() => {
    result = run_command("graph out --threads 2 --runs 2")
    expect result.exit_code == 0 and result.stderr == ""
    expect result.stdout.contains("2 threads, best of 2")
    expect result.stdout.contains("Bundling saved 3 of 4 handoffs")
    expect result.stdout.contains("Every step had the same result in every run")
  })
}
