// What the command refuses, and that the files are safe when it fails.
import server/scenarios { check_all_or_nothing, read_file, run_command, write_file }
import ../main { with_tool }
import ./helpers { diamond, refusal }

test "it refuses a bad graph or option, and leaves the files alone" with scenarios {
  with_tool(() => {
    write_file("bad", "a 1 b\n")
    expect run_command("bad out") == refusal(1, "line 1: there is no step named b")
    expect run_command("x out") == refusal(2, "\"x\": no such file or folder")
    expect run_command("graph ./graph") == refusal(2, "the bundles would overwrite the graph")
    expect run_command("graph no/out") == refusal(3, "\"no/out\": no such file or folder")
    expect run_command("graph out --handoff 0").exit_code == 2
    expect run_command("graph out --threads 257").exit_code == 2
    expect run_command("graph out --runs 0").exit_code == 2
    expect run_command("graph out --slack lots").exit_code == 2
    expect run_command("graph out --handoff 1152921504606846976")
      == refusal(2, "the handoffs add up to more than 2^60 nanoseconds")
    expect run_command("graph out --slack 1152921504606846977")
      == refusal(2, "the slack is more than 2^60 nanoseconds")
    expect read_file("graph") == diamond and read_file("out") == "old"
    expect read_file("no/out") is none
  })
}

test "a circle is spelled out, without the step that only leads to it" with scenarios {
  with_tool(() => {
    graph = "x 1 a\na 1 b\nb 1 c\nc 1 a\n"
    write_file("graph", graph)
    expect run_command("graph out")
      == refusal(1, "line 2: steps need each other in a circle: a needs b needs c needs a")
    expect read_file("graph") == graph and read_file("out") == "old"
  })
}

test "too large a total cost is blamed on the line that passes the limit" with scenarios {
  with_tool(() => {
    graph = "a 1\nb 1152921504606846976\n"
    write_file("graph", graph)
    expect run_command("graph out --no-run")
      == refusal(1, "line 2: the costs add up to more than 2^60 nanoseconds")
    expect read_file("graph") == graph and read_file("out") == "old"
  })
}

test "every kind of mistake in a graph leaves the files alone" with scenarios {
  with_tool(() => {
    for line in ["ship", "ship 1152921504606846976", "load 1", "ship 1 boat", "a 1 b\nb 1 a"] {
      write_file("graph", diamond + line)
      for to in ["out", "new"] {
        result = run_command("graph {to}")
        expect result.exit_code == 1 and result.stdout == ""
        expect result.stderr.starts_with("bundle: line 5: ")
      }

      expect read_file("graph") == diamond + line
      expect read_file("out") == "old" and read_file("new") is none
    }
  })
}

test "whatever fails, the bundles are the old ones or the new ones" with scenarios {
  with_tool(() => check_all_or_nothing("graph out --no-run"))
}
