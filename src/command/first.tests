// Moving a step's bundle to the top with --first.
import server/scenarios { CommandResult, read_file, run_command, write_file }
import ../main { with_tool }
import ../models { random_dag }
import ../plain_moving
import ./helpers {
  bundles_in, five_steps, members_in, mesh_first, piped, planned, refusal, write_shuffled,
}

const game = """
  scan 50000
  music 90000
  rock 80000 scan
  tree 70000 scan
  font 60000
  menu 50000 tree font
  wood 50000 rock tree
  game 50000 music menu wood

  """

// What --first should make of a bundles file, whose steps are named by numbers.
fn moved_file(file: Str, step: Int) -> Text {
  members = members_in(file)
  own = members.find_where(steps => steps.has(step)) else panic("it's in no bundle")
  (order, bundles) = plain_moving.moved(bundles_in(file), u32(own))
  var out = ""
  for number, was in order {
    waits = bundles.needs.row(number).map(need => " {need}").join("")
    names = members[was].map(member => " {member}").join("")
    out.add("{number} cost {bundles.costs[number]} after{waits} steps{names}\n")
  }

  out
}

test "--first moves a step's bundle up, and leaves the report alone" with scenarios {
  with_tool(() => {
    write_file("graph", five_steps)
    stdout = """
                            steps  bundles
      jobs                      5        4
      dependencies              5        4
      critical path (ns)    3,450    3,450
      longest allowed (ns)           3,450

      merged along an edge              1
      merged with a sibling             0
      refused: could close a circle     0
      refused: could exceed the slack  16

      """
    expect run_command("graph out --handoff 100 --slack 0 --no-run --first mesh")
      == CommandResult { stdout }
    expect read_file("out") == mesh_first
  })
}

test "the bundles that move keep their order, and so do the rest" with scenarios {
  with_tool(() => {
    expect piped(game, "--slack 0 --no-run --first menu").stdout == """
      0 cost 50000 after steps scan
      1 cost 70000 after 0 steps tree
      2 cost 60000 after steps font
      3 cost 50000 after 1 2 steps menu
      4 cost 80000 after 0 steps rock
      5 cost 90000 after steps music
      6 cost 50000 after 1 4 steps wood
      7 cost 50000 after 3 5 6 steps game

      """
  })
}

test "nothing moves for a step that waits for everything" with scenarios {
  with_tool(() => {
    expect piped(game, "--slack 0 --no-run --first game").stdout == """
      0 cost 50000 after steps scan
      1 cost 80000 after 0 steps rock
      2 cost 70000 after 0 steps tree
      3 cost 60000 after steps font
      4 cost 90000 after steps music
      5 cost 50000 after 2 3 steps menu
      6 cost 50000 after 1 2 steps wood
      7 cost 50000 after 4 5 6 steps game

      """
  })
}

test "whole bundles move, with what the step's bundle mates need" with scenarios {
  graph = """
    music 90000
    game 50000 big icon tag
    big 90000
    font 50000
    art 50000
    icon 10 art
    tag 10 art font

    """
  with_tool(() => {
    expect piped(graph, "--no-run --first tag").stdout == """
      0 cost 90000 after steps big
      1 cost 50010 after steps art icon
      2 cost 50000 after steps font
      3 cost 50010 after 0 1 2 steps tag game
      4 cost 90000 after steps music

      """
  })
}

test "moved bundles run, and give the same checksum" with scenarios {
  with_tool(() => {
    result = piped(game, "--threads 2 --first font")
    expect result.stdout == """
      0 cost 60000 after steps font
      1 cost 50000 after steps scan
      2 cost 80000 after 1 steps rock
      3 cost 70000 after 1 steps tree
      4 cost 90000 after steps music
      5 cost 50000 after 0 3 steps menu
      6 cost 50000 after 2 3 steps wood
      7 cost 50000 after 4 5 6 steps game

      """
    expect result.stderr.contains("checksum ec6d65855d387313")
  })
}

test "a name that isn't a step is a bad option, unless the graph has a mistake" with scenarios {
  with_tool(() => {
    write_file("graph", five_steps)
    for to in ["out", "new", "/dev/stdout"] {
      expect run_command("graph {to} --first Mesh")
        == refusal(2, "--first: there is no step named Mesh")
    }

    write_file("graph", "a 1\nb 2 nope\n")
    expect run_command("graph out --first nobody")
      == refusal(1, "line 2: there is no step named nope")
    expect read_file("out") == "old" and read_file("new") is none
  })
}

test "any step's name can be given, however odd" with scenarios {
  names = ["-x", "--help", "--", "7", "a=b", "é"]
  graph = names.map(name => "{name} 90000\n").join("")
  with_tool(() => {
    for name in names {
      expect piped(graph, "--first {name} --no-run").stdout
        .starts_with("0 cost 90000 after steps {name}\n")
    }
  })
}

test "a name that begins with a dash goes above a step that's too long to merge with it"
    with scenarios {
  with_tool(() => {
    write_file("graph", "a 101000\n-x 101000\n")
    result = run_command("graph /dev/stdout --no-run --slack 1000% --first -x")
    expect result.exit_code == 0
    expect result.stdout == "0 cost 101000 after steps -x\n1 cost 101000 after steps a\n"
  })
}

test "--first changes only the order and the numbers, and not the report or the checksum" (
  seed: u32,
  size: u8,
  percent: u8,
  pick: u32,
) with scenarios {
  steps = random_dag(seed, 1 + size % 40)
  with_tool(() => {
    write_shuffled(steps, seed)
    (options, step) = ("--slack {percent % 30}% --threads 1 --runs 1", Int(pick) % steps.size())
    (report, file) = planned(options)
    expect planned("{options} --first {step}") == (report, moved_file(file, step))
  })
}
