// These tests run the real main on a simulated machine. So do those in command/, which has a file
// for each subject.
import random
import server/scenarios { CommandResult, check_all_or_nothing, read_file, run_command, write_file }
import ./command/helpers {
  build_time, bundles_in, diamond, five_steps, five_steps_bundled, numbers_between, outcome_of,
  piped, planned, refusal, reported_time,
}
import ./dag { Dag }
import ./models { edges_of, graph_lines, longest_chain, random_dag, shuffled }
import ./plain_moving
import ./plain_schedule { by_number, estimate }
import ./rows

// The machine starts with `diamond` in the file "graph", and "old" in the file "out".
pub fn with_tool(scene: fn()) {
  scenarios.run(main, autostart: false, files: [("graph", diamond), ("out", "old")], scene)
}

test "it writes the bundles, and reports on them" with scenarios {
  with_tool(() => {
    stdout = """
                            steps  bundles
      jobs                      4        1
      dependencies              4        0
      critical path (ns)    3,800    2,000
      longest allowed (ns)           4,180

      merged along an edge             3
      merged with a sibling            0
      refused: could close a circle    0
      refused: could exceed the slack  0
      """
    expect run_command("graph out --no-run") == CommandResult { stdout: stdout + "\n" }
    expect read_file("out") == "0 cost 1000 after steps load mesh skin pack\n"
  })
}

test "it runs both versions, and counts the handoffs saved" with scenarios {
  with_tool(() => {
    result = run_command("graph out --threads 2 --runs 2")
    expect result.exit_code == 0 and result.stderr == ""
    expect result.stdout.contains("2 threads, best of 2")
    expect result.stdout.contains("Bundling saved 3 of 4 handoffs")
    expect result.stdout.contains("Every step had the same result in every run")
  })
}

const mesh_first = """
  0 cost 100 after steps load
  1 cost 600 after 0 steps mesh pack
  2 cost 3000 after 0 steps skin
  3 cost 50 after 1 2 steps ship

  """
const game = """
  scan 50000
  music 90000
  rock 80000 scan
  tree 70000 scan
  font 60000
  menu 50000 tree font
  wood 50000 rock tree
  game 50000 music menu wood

  """

test "--first moves a step's bundle up, and leaves the report alone" with scenarios {
  with_tool(() => {
    write_file("graph", five_steps)
    stdout = """
                            steps  bundles
      jobs                      5        4
      dependencies              5        4
      critical path (ns)    3,450    3,450
      longest allowed (ns)           3,450

      merged along an edge              1
      merged with a sibling             0
      refused: could close a circle     0
      refused: could exceed the slack  16

      """
    expect run_command("graph out --handoff 100 --slack 0 --no-run --first mesh")
      == CommandResult { stdout }
    expect read_file("out") == mesh_first
  })
}

test "the bundles that move keep their order, and so do the rest" with scenarios {
  with_tool(() => {
    expect piped(game, "--slack 0 --no-run --first menu").stdout == """
      0 cost 50000 after steps scan
      1 cost 70000 after 0 steps tree
      2 cost 60000 after steps font
      3 cost 50000 after 1 2 steps menu
      4 cost 80000 after 0 steps rock
      5 cost 90000 after steps music
      6 cost 50000 after 1 4 steps wood
      7 cost 50000 after 3 5 6 steps game

      """
  })
}

test "nothing moves for a step that waits for everything" with scenarios {
  with_tool(() => {
    expect piped(game, "--slack 0 --no-run --first game").stdout == """
      0 cost 50000 after steps scan
      1 cost 80000 after 0 steps rock
      2 cost 70000 after 0 steps tree
      3 cost 60000 after steps font
      4 cost 90000 after steps music
      5 cost 50000 after 2 3 steps menu
      6 cost 50000 after 1 2 steps wood
      7 cost 50000 after 4 5 6 steps game

      """
  })
}

test "whole bundles move, with what the step's bundle mates need" with scenarios {
  graph = """
    music 90000
    game 50000 big icon tag
    big 90000
    font 50000
    art 50000
    icon 10 art
    tag 10 art font

    """
  with_tool(() => {
    expect piped(graph, "--no-run --first tag").stdout == """
      0 cost 90000 after steps big
      1 cost 50010 after steps art icon
      2 cost 50000 after steps font
      3 cost 50010 after 0 1 2 steps tag game
      4 cost 90000 after steps music

      """
  })
}

test "moved bundles run, and give the same checksum" with scenarios {
  with_tool(() => {
    result = piped(game, "--threads 2 --first font")
    expect result.stdout == """
      0 cost 60000 after steps font
      1 cost 50000 after steps scan
      2 cost 80000 after 1 steps rock
      3 cost 70000 after 1 steps tree
      4 cost 90000 after steps music
      5 cost 50000 after 0 3 steps menu
      6 cost 50000 after 2 3 steps wood
      7 cost 50000 after 4 5 6 steps game

      """
    expect result.stderr.contains("checksum ec6d65855d387313")
  })
}

test "--first moves the bundles that --cores has chosen" with scenarios {
  with_tool(() => {
    result = piped(five_steps, "--cores 64 --no-run --first pack")
    expect result.stdout == mesh_first and result.stderr.ends_with("Chose slack 0%.\n")
  })
}

test "a name that isn't a step is a bad option, unless the graph has a mistake" with scenarios {
  with_tool(() => {
    write_file("graph", five_steps)
    for to in ["out", "new", "/dev/stdout"] {
      expect run_command("graph {to} --first Mesh")
        == refusal(2, "--first: there is no step named Mesh")
    }

    write_file("graph", "a 1\nb 2 nope\n")
    expect run_command("graph out --first nobody")
      == refusal(1, "line 2: there is no step named nope")
    expect read_file("out") == "old" and read_file("new") is none
  })
}

test "any step's name can be given, however odd" with scenarios {
  names = ["-x", "--help", "--", "7", "a=b", "é"]
  graph = names.map(name => "{name} 90000\n").join("")
  with_tool(() => {
    for name in names {
      expect piped(graph, "--first {name} --no-run").stdout
        .starts_with("0 cost 90000 after steps {name}\n")
    }
  })
}

test "with --cores, a move may make the build slower than the steps in the file's order"
    with scenarios {
  with_tool(() => {
    write_file("graph", "long 3000000\na 1000000\nb 1000000\nmenu 1000000 a b\n")
    stdout = """
                                steps    bundles
      jobs                          4          4
      dependencies                  2          2
      critical path (ns)    3,001,000  3,001,000
      longest allowed (ns)             3,001,000

      merged along an edge             0
      merged with a sibling            0
      refused: could close a circle    0
      refused: could exceed the slack  0

      cores: 2      jobs  build time (ns)
      steps            4        4,002,000
      slack 0%         4        4,002,000
      slack 10%        4        4,002,000
      slack 30%        4        4,002,000
      slack 100%       4        4,002,000
      slack 300%       4        4,002,000
      slack 1000%      4        4,002,000
      slack 3000%      4        4,002,000
      slack 10000%     4        4,002,000
      Chose steps.

      """
    expect run_command("graph out --no-run --cores 2 --first menu") == CommandResult { stdout }
  })
}

test "--cores chooses the plan that's quickest once it's moved" with scenarios {
  graph = "a 200\nb 600\nc 600\nd 200\ne 800 c d\nf 900 e\n"
  with_tool(() => {
    result = piped(graph, "--no-run --cores 2 --first a")
    expect result.stdout == "0 cost 800 after steps a b\n1 cost 2500 after steps c d e f\n"
    expect result.stderr.ends_with("Chose slack 10%.\n")
    expect reported_time(result.stderr, "slack 10%") == 2600
  })
}

test "if a move changes a plan's build time, its row has the new one" with scenarios {
  with_tool(() => {
    for (graph, name, time) in [
      ("a 100\nb 400 a\nc 500\nd 500 a\n", "b", 1200),
      ("a 300\nb 800\nc 600 a\nd 100 a\ne 700\n", "e", 1500),
    ] {
      result = piped(graph, "--cores 2 --no-run --first {name}")
      expect reported_time(result.stderr, "slack 0%") == time
      expect result.stderr.lines().last() is some(last) and last.starts_with("Chose ")
    }
  })
}

test "the plan that's quickest before a move needn't be the one that's chosen" with scenarios {
  with_tool(() => {
    for (graph, name, winner, time) in [
      ("a 400\nb 500\nc 300\n", "c", "slack 0%", 900),
      ("a 900\nb 200\nc 200 b\nd 200 c\ne 900 c\n", "d", "slack 10%", 1600),
      // Here the move makes the usual bundles quicker.
      ("a 100\nb 400 a\nc 700 a\nd 900\ne 800\n", "e", "slack 0%", 1700),
    ] {
      report = piped(graph, "--cores 2 --no-run --first {name}").stderr
      expect report.ends_with("Chose {winner}.\n") and reported_time(report, winner) == time
    }
  })
}

// What --first should make of a bundles file, whose steps are named by numbers.
fn moved_file(file: Str, step: Int) -> Text {
  members = file.lines().map(line => numbers_between(line, "steps", "\n"))
  own = members.find_where(steps => steps.has(step)) else panic("it's in no bundle")
  (order, bundles) = plain_moving.moved(bundles_in(file), u32(own))
  var out = ""
  for number, was in order {
    waits = bundles.needs.row(number).map(need => " {need}").join("")
    names = members[was].map(member => " {member}").join("")
    out.add("{number} cost {bundles.costs[number]} after{waits} steps{names}\n")
  }

  out
}

fn write_shuffled(steps: Dag, edit rng: random.Rng) {
  var lines = graph_lines(steps)
  rng.shuffle(edit lines)
  write_file("graph", lines.join("\n"))
}

test "--first changes only the order and the numbers, and not the report or the checksum" (
  seed: u32,
  size: u8,
  percent: u8,
) with scenarios {
  steps = random_dag(seed, 1 + size % 40)
  var rng = random.new(seed)
  with_tool(() => {
    write_shuffled(steps, edit rng)
    (options, step) = ("--slack {percent % 30}% --threads 1 --runs 1", rng.below(steps.size()))
    (report, file) = planned(options)
    expect planned("{options} --first {step}") == (report, moved_file(file, step))
  })
}

// The steps as bundles, numbered as they start, with `step`'s then moved to the top.
fn moved_steps(steps: Dag, file_order: [u32], step: Int, count: Int) -> Dag {
  starts = estimate(steps, file_order, 20, count).0
  order = file_order.sorted_by(each => starts[each])
  number_of = rows.positions_in(order)
  plain_moving.moved(steps.renumbered(order, number_of), number_of[step]).1
}

test "adding --cores to --first never causes a refusal or a slower build" (
  seed: u32,
  size: u8,
  percent: u8?,
) with scenarios {
  steps = random_dag(seed, 1 + size % 20)
  var rng = random.new(seed)
  (count, step, file_order) = (2 + rng.below(2), rng.below(steps.size()), shuffled(steps, seed))
  most = if percent is some(amount) { "--slack {amount}% --no-run" } else { "--no-run" }
  unmerged = moved_steps(steps, file_order, step, count)
  own_time = build_time(unmerged, count)
  with_tool(() => {
    lines = graph_lines(steps)
    write_file("graph", file_order.map(each => lines[each]).join("\n"))
    (report, file) = planned("{most} --first {step} --cores {count}")
    winner = (report.cut_text("Chose ").1 else panic("there's no winner")).trim_suffix(".\n")
    time = build_time(bundles_in(file), count)
    expect reported_time(report, winner) == time and reported_time(report, "steps") == own_time
    expect time <= own_time
      and time <= build_time(bundles_in(planned("{most} --first {step}").1), count)
    if winner == "steps" { expect bundles_in(file) == unmerged }

    // Each row has the time of what its slack writes with the same --first.
    for row in report.lines().filter(line => line.starts_with("slack ")) {
      name = row.cut_text("  ").0
      own_file = planned("--{name} --no-run --first {step}").1
      expect reported_time(report, name) == build_time(bundles_in(own_file), count)
      expect time <= build_time(bundles_in(own_file), count)
        and (name != winner or own_file == file)
    }
  })
}
