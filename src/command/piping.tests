// Sending the bundles to standard output.
import server/scenarios { CommandResult, read_file, run_command, write_file }
import ../main { with_tool }
import ../models { graph_lines, random_dag }
import ./helpers { five_steps, five_steps_bundled, refusal }

test "bundles that are sent to standard output have it to themselves" with scenarios {
  with_tool(() => {
    write_file("graph", "a 1\nb 2 a # note\rc 3 b\r\n")
    result = run_command("graph /dev/stdout --no-run")
    expect result.stdout == "0 cost 6 after steps a b c\n"
    expect result.exit_code == 0 and result.stderr.contains("jobs")
  })
}

test "with piped bundles, the whole report goes to standard error" with scenarios {
  with_tool(() => {
    for (ending, arguments, reported) in [
      ("\n", "/dev/stdout --handoff 100 --slack 0 --no-run", "dependencies"),
      ("\r", "/dev/fd/1 --handoff 100 --slack 0 --threads 2", "checksum"),
    ] {
      write_file("graph", five_steps.replace("\n", ending))
      result = run_command("graph {arguments}")
      expect result.stdout == five_steps_bundled
      expect result.exit_code == 0 and result.stderr.contains(reported)
    }
  })
}

test "a pipe gets just what the file would, and the report is in the same words" (
  seed: u32,
  size: u8,
  no_run: Bool,
) with scenarios {
  options = if no_run { "--no-run" } else { "--threads 1 --runs 1" }
  with_tool(() => {
    write_file("graph", graph_lines(random_dag(seed, size % 20)).join("\n"))
    saved = run_command("graph out {options}")
    expect saved.exit_code == 0 and saved.stderr == ""
    bundles = read_file("out") else panic("there are no bundles")
    for pipe in ["/dev/stdout", "/dev/fd/1"] {
      expect run_command("graph {pipe} {options}")
        == CommandResult { stdout: bundles, stderr: saved.stdout }
    }
  })
}

test "an empty graph or a bad one sends nothing down the pipe" with scenarios {
  with_tool(() => {
    write_file("graph", "# nothing yet\r\r")
    result = run_command("graph /dev/stdout")
    expect result.stdout == ""
    expect result.exit_code == 0 and result.stderr.contains("jobs")

    write_file("graph", "a 1\nb 2\ra\n")
    expect run_command("graph /dev/stdout --no-run")
      == refusal(1, "line 3: expected the cost of a, as a whole number of nanoseconds")
  })
}
