// With both --cores and --first, the plans are judged as they'd be moved.
import random
import server/scenarios { CommandResult, run_command, write_file }
import ../dag { Dag }
import ../main { with_tool }
import ../models { random_dag, shuffled }
import ../plain_moving
import ../plain_schedule { estimate }
import ../rows
import ./helpers {
  build_time, bundles_in, drawn_handoff, expect_harmless_choice, five_steps, mesh_first, piped,
  planned, reported_time, slack_option, write_shuffled,
}

// The steps as bundles, numbered as they start, with `step`'s then moved to the top.
fn moved_steps(steps: Dag, file_order: [u32], step: Int, count: Int) -> Dag {
  starts = estimate(steps, file_order, drawn_handoff, count).0
  order = file_order.sorted_by(each => starts[each])
  number_of = rows.positions_in(order)
  plain_moving.moved(steps.renumbered(order, number_of), number_of[step]).1
}

test "--first moves the bundles that --cores has chosen" with scenarios {
  with_tool(() => {
    result = piped(five_steps, "--cores 64 --no-run --first pack")
    expect result.stdout == mesh_first and result.stderr.ends_with("Chose slack 0%.\n")
  })
}

test "with --cores, a move may make the build slower than the steps in the file's order"
    with scenarios {
  with_tool(() => {
    write_file("graph", "long 3000000\na 1000000\nb 1000000\nmenu 1000000 a b\n")
    stdout = """
                                steps    bundles
      jobs                          4          4
      dependencies                  2          2
      critical path (ns)    3,001,000  3,001,000
      longest allowed (ns)             3,001,000

      merged along an edge             0
      merged with a sibling            0
      refused: could close a circle    0
      refused: could exceed the slack  0

      cores: 2      jobs  build time (ns)
      steps            4        4,002,000
      slack 0%         4        4,002,000
      slack 10%        4        4,002,000
      slack 30%        4        4,002,000
      slack 100%       4        4,002,000
      slack 300%       4        4,002,000
      slack 1000%      4        4,002,000
      slack 3000%      4        4,002,000
      slack 10000%     4        4,002,000
      Chose steps.

      """
    expect run_command("graph out --no-run --cores 2 --first menu") == CommandResult { stdout }
  })
}

test "--cores chooses the plan that's quickest once it's moved" with scenarios {
  graph = "a 200\nb 600\nc 600\nd 200\ne 800 c d\nf 900 e\n"
  with_tool(() => {
    result = piped(graph, "--no-run --cores 2 --first a")
    expect result.stdout == "0 cost 800 after steps a b\n1 cost 2500 after steps c d e f\n"
    expect result.stderr.ends_with("Chose slack 10%.\n")
    expect reported_time(result.stderr, "slack 10%") == 2600
  })
}

test "if a move changes a plan's build time, its row has the new one" with scenarios {
  with_tool(() => {
    for (graph, name, time) in [
      ("a 100\nb 400 a\nc 500\nd 500 a\n", "b", 1200),
      ("a 300\nb 800\nc 600 a\nd 100 a\ne 700\n", "e", 1500),
    ] {
      result = piped(graph, "--cores 2 --no-run --first {name}")
      expect reported_time(result.stderr, "slack 0%") == time
      expect result.stderr.lines().last() is some(last) and last.starts_with("Chose ")
    }
  })
}

test "the plan that's quickest before a move needn't be the one that's chosen" with scenarios {
  with_tool(() => {
    for (graph, name, winner, time) in [
      ("a 400\nb 500\nc 300\n", "c", "slack 0%", 900),
      ("a 900\nb 200\nc 200 b\nd 200 c\ne 900 c\n", "d", "slack 10%", 1600),
      // Here the move makes the usual bundles quicker.
      ("a 100\nb 400 a\nc 700 a\nd 900\ne 800\n", "e", "slack 0%", 1700),
    ] {
      report = piped(graph, "--cores 2 --no-run --first {name}").stderr
      expect report.ends_with("Chose {winner}.\n") and reported_time(report, winner) == time
    }
  })
}

test "adding --cores to --first never causes a refusal or a slower build" (
  seed: u32,
  size: u8,
  percent: u8?,
) with scenarios {
  steps = random_dag(seed, 1 + size % 20)
  var rng = random.new(seed)
  (count, step) = (2 + rng.below(2), rng.below(steps.size()))
  unmerged = moved_steps(steps, shuffled(steps, seed), step, count)
  options = "{slack_option(percent)} --first {step}"
  with_tool(() => {
    write_shuffled(steps, seed)
    chosen = expect_harmless_choice(options, count, build_time(unmerged, count))
    if chosen.winner == "steps" { expect bundles_in(chosen.file) == unmerged }

    // Each row has the time of what its slack writes with the same --first.
    for row in chosen.report.lines().filter(line => line.starts_with("slack ")) {
      name = row.cut_text("  ").0
      file = planned("--{name} --no-run --first {step}").1
      time = build_time(bundles_in(file), count)
      expect reported_time(chosen.report, name) == time and chosen.time <= time
      expect name != chosen.winner or file == chosen.file
    }
  })
}
