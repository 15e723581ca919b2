// How the command reads a graph file.
import random
import server/scenarios { CommandResult, read_file, run_command, write_file }
import ../main { with_tool }
import ../models { graph_lines, random_dag }
import ./helpers { outcome_of, refusal }

// Some lines are blank or have comments, and about half of the graphs have a mistake.
fn random_lines(seed: u32, size: Size) -> List<Text> {
  var rng = random.new(seed)
  var lines =
    graph_lines(random_dag(seed, size)).map(line => line + ["", " ", "# x 1"][rng.below(3)])
  for _ in 0..rng.below(5) { lines.push(["", " ", "# y 1"][rng.below(3)]) }
  if rng.below(2) == 0 { lines.push(["z", "0 1", "z 1 nope", "z 1 z"][rng.below(4)]) }
  rng.shuffle(edit lines)
  lines
}

test "an empty graph has no bundles" with scenarios {
  with_tool(() => {
    write_file("empty", "# nothing to do\n")
    expect run_command("empty out").exit_code == 0
    expect read_file("out") == ""
  })
}

test "tabs part words, a repeated need counts once, and a need may come later" with scenarios {
  with_tool(() => {
    write_file("graph", "b\t7 a a\ta\na 5\n")
    stdout = """
                            steps  bundles
      jobs                      2        1
      dependencies              1        0
      critical path (ns)    2,012    1,012
      longest allowed (ns)           2,213

      merged along an edge             1
      merged with a sibling            0
      refused: could close a circle    0
      refused: could exceed the slack  0

      """
    expect run_command("graph out --no-run") == CommandResult { stdout }
    expect read_file("out") == "0 cost 12 after steps a b\n"
  })
}

test "a CR alone ends a line, and a comment" with scenarios {
  with_tool(() => {
    write_file("graph", "# my graph\ra 1\rb 2 a\r")
    stdout = """
                            steps  bundles
      jobs                      2        1
      dependencies              1        0
      critical path (ns)    2,003    1,003
      longest allowed (ns)           2,203

      merged along an edge             1
      merged with a sibling            0
      refused: could close a circle    0
      refused: could exceed the slack  0
      """
    expect run_command("graph out --no-run") == CommandResult { stdout: stdout + "\n" }
    expect read_file("out") == "0 cost 3 after steps a b\n"
  })
}

test "no step is lost where line endings are mixed" with scenarios {
  with_tool(() => {
    write_file("graph", "a 1\nb 2 a # note\rc 3 b\r\n")
    expect run_command("graph out --no-run").exit_code == 0
    expect read_file("out") == "0 cost 6 after steps a b c\n"
  })
}

test "each kind of ending counts once in a message's line number" with scenarios {
  with_tool(() => {
    write_file("graph", "a 1\r\n\rb 2 a\nc 3 nope\r")
    expect run_command("graph out --no-run") == refusal(1, "line 4: there is no step named nope")
    expect read_file("out") == "old"
  })
}

test "a CR isn't a space between words" with scenarios {
  with_tool(() => {
    write_file("graph", "a 1\nb 2\ra\n")
    expect run_command("graph out --no-run")
      == refusal(1, "line 3: expected the cost of a, as a whole number of nanoseconds")
  })
}

test "the bundles, checksum and messages are the same with any line endings" (seed: u32, size: u8)
    with scenarios {
  lines = random_lines(seed, size % 20)
  var rng = random.new(seed), mixed = ""
  for line in lines {
    mixed.add(line)

    // An LF straight after a CR would be part of the same ending.
    mixed.add(["\r", "\r\n", "\n"][rng.below(if mixed.ends_with("\r") { 2 } else { 3 })])
  }

  with_tool(() => {
    expected = outcome_of(lines.join("\n"))
    for graph in [lines.join("\r\n"), lines.join("\r"), mixed] {
      expect outcome_of(graph) == expected
    }
  })
}

test "files that begin with a byte-order mark can be joined" with scenarios {
  with_tool(() => {
    write_file("graph", "\u{feff}a 1\r\n\u{feff}b 2 a\r\nc 3 b\r\n")
    expect run_command("graph out --no-run").exit_code == 0
    expect read_file("out") == "0 cost 6 after steps a b c\n"
  })
}

test "a byte-order mark doesn't hide a repeated name" with scenarios {
  with_tool(() => {
    write_file("graph", "\u{feff}a 1\n\u{feff}a 2\nc 3 a\n")
    expect run_command("graph out --no-run") == refusal(1, "line 2: a is already on line 1")
    expect read_file("out") == "old"
  })
}
