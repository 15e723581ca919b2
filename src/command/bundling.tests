// Which merges the command makes.
import server/scenarios { CommandResult, read_file, run_command, write_file }
import ../main { with_tool }
import ../models { edges_of, random_dag }
import ./helpers { bundles_in, expect_within_slack, members_in, planned, write_shuffled }

test "merges that would exceed the slack aren't made" with scenarios {
  with_tool(() => {
    tight = run_command("graph out --handoff 10 --slack 199")
    expect tight.exit_code == 0 and tight.stdout.contains("1,029")
    expect read_file("out") == """
      0 cost 100 after steps load
      1 cost 300 after 0 steps skin
      2 cost 200 after 0 steps mesh
      3 cost 400 after 1 2 steps pack

      """
    enough = run_command("graph out --handoff 10 --slack 200")
    expect enough.exit_code == 0 and enough.stdout.contains("1,030")
    expect read_file("out") == "0 cost 1000 after steps load mesh skin pack\n"
  })
}

test "a slack that no merge could use up isn't blamed for any refusal" with scenarios {
  with_tool(() => {
    write_file("graph", "load 100\nmesh 100 load\nskin 100 load\n")
    stdout = """
                            steps        bundles
      jobs                      3              1
      dependencies              2              0
      critical path (ns)    2,200          1,300
      longest allowed (ns)         1,000,002,200

      merged along an edge             2
      merged with a sibling            0
      refused: could close a circle    0
      refused: could exceed the slack  0

      """
    expect run_command("graph out --no-run --slack 1000000000") == CommandResult { stdout }
  })
}

// There's slack for a single bundle, but nothing could then run beside `bake`.
test "a long step isn't put in the way of steps that don't need it" with scenarios {
  with_tool(() => {
    write_file("graph", "scan 1\nbake 200000000 scan\nicon 5 scan\n")
    expect run_command("graph out --no-run").exit_code == 0
    expect read_file("out") == """
      0 cost 1 after steps scan
      1 cost 200000000 after 0 steps bake
      2 cost 5 after 0 steps icon

      """
  })
}

// There's slack for a single bundle, but `bake` and `icon` could then no longer run side by side.
test "a long step isn't made to wait for steps that it doesn't need" with scenarios {
  with_tool(() => {
    write_file("graph", "bake 200000000\nicon 5\nship 1 bake icon\n")
    expect run_command("graph out --no-run").exit_code == 0
    expect read_file("out") == """
      0 cost 200000000 after steps bake
      1 cost 5 after steps icon
      2 cost 1 after 0 1 steps ship

      """
  })
}

test "a tiny result doesn't share a bundle with a long step that it doesn't need" with scenarios {
  with_tool(() => {
    write_file("graph", "scan 1000\nload 200 scan\nicon 20 load\nmovie 10000000000 load\n")
    expect run_command("graph out --no-run").exit_code == 0
    expect read_file("out") == """
      0 cost 1220 after steps scan load icon
      1 cost 10000000000 after 0 steps movie

      """
  })
}

test "a tiny result doesn't wait for a long step that its bundle mate needs" with scenarios {
  graph = """
    load 20
    bake 10000000000
    icon 20 load
    menu 50000 load bake
    level 10000000000 bake

    """
  with_tool(() => {
    write_file("graph", graph)
    expect run_command("graph out --no-run --first icon").exit_code == 0
    expect read_file("out") == """
      0 cost 40 after steps load icon
      1 cost 10000000000 after steps bake
      2 cost 10000000000 after 1 steps level
      3 cost 50000 after 0 1 steps menu

      """
  })
}

test "the file that's written keeps the rules for the file that was read" (
  seed: u32,
  size: u8,
  percent: u8,
) with scenarios {
  steps = random_dag(seed, size % 40)
  with_tool(() => {
    write_shuffled(steps, seed)
    file = planned("--slack {percent}% --threads 2 --runs 1").1
    members = members_in(file)
    order = members.flatten()
    expect order.sorted() == List.filled_by(steps.size(), step => step)

    var homes = List.filled(order.size, (0, 0))
    for bundle, line in file.lines() {
      cost = members[bundle].sum(step => steps.costs[step])
      expect line.starts_with("{bundle} cost {cost} after")
      for at, step in members[bundle] { homes[step] = (bundle, at) }
    }

    bundles = bundles_in(file)
    waits = edges_of(bundles)
    expect waits.all(((need, bundle)) => need < bundle)
    for (need, step) in edges_of(steps) {
      (from, to) = (homes[need], homes[step])
      expect from < to and (from.0 == to.0 or waits.has((from.0, to.0)))
    }

    expect_within_slack(bundles, steps, percent)
  })
}
