// Choosing a plan with --cores.
import server/scenarios { CommandResult, read_file, run_command, write_file }
import ../main { with_tool }
import ../models { random_dag, shuffled }
import ../plain_schedule { estimate }
import ./helpers {
  bundles_in, drawn_handoff, expect_harmless_choice, expect_within_slack, five_steps,
  five_steps_bundled, piped, planned, refusal, slack_option, write_shuffled,
}

const eight_steps = "a 100\nb 100\nc 100\nd 100\ne 100\nf 100\ng 100\nh 100\n"
const best_unmerged = "e 100 b\na 200\nb 300\nc 600\nd 500\n"

test "with --cores, it writes the plan with the shortest build time" with scenarios {
  with_tool(() => {
    write_file("graph", eight_steps)
    stdout = """
                            steps  bundles
      jobs                      8        2
      dependencies              0        0
      critical path (ns)    1,100    1,400
      longest allowed (ns)           1,430

      merged along an edge             0
      merged with a sibling            6
      refused: could close a circle    0
      refused: could exceed the slack  4

      cores: 2      jobs  build time (ns)
      steps            8            4,400
      slack 0%         8            4,400
      slack 10%        4            2,400
      slack 30%        2            1,400
      slack 100%       1            1,800
      slack 300%       1            1,800
      slack 1000%      1            1,800
      slack 3000%      1            1,800
      slack 10000%     1            1,800
      Chose slack 30%.

      """
    expect run_command("graph out --cores 2 --no-run") == CommandResult { stdout }
    expect read_file("out") == "0 cost 400 after steps a b c d\n1 cost 400 after steps e f g h\n"
  })
}

test "a slack that's given is the most that's tried, and a tie goes to the first" with scenarios {
  with_tool(() => {
    write_file("graph", eight_steps)
    stdout = """
                            steps  bundles
      jobs                      8        4
      dependencies              0        0
      critical path (ns)    1,100    1,200
      longest allowed (ns)           1,210

      merged along an edge             0
      merged with a sibling            4
      refused: could close a circle    0
      refused: could exceed the slack  9

      cores: 2   jobs  build time (ns)
      steps         8            4,400
      slack 0%      8            4,400
      slack 10%     4            2,400
      slack 250     4            2,400
      Chose slack 10%.

      """
    expect run_command("graph out --cores 2 --slack 250 --no-run") == CommandResult { stdout }
  })
}

test "a slack that's over 2^60 nanoseconds isn't tried" with scenarios {
  with_tool(() => {
    write_file("graph", "a 100000000000000000\nb 5 a\n")
    stdout = """
                                              steps                  bundles
      jobs                                        2                        1
      dependencies                                1                        0
      critical path (ns)    100,000,000,000,002,005  100,000,000,000,001,005
      longest allowed (ns)                           100,000,000,000,002,005

      merged along an edge             1
      merged with a sibling            0
      refused: could close a circle    0
      refused: could exceed the slack  0

      cores: 4096  jobs          build time (ns)
      steps           2  100,000,000,000,002,005
      slack 0%        1  100,000,000,000,001,005
      slack 10%       1  100,000,000,000,001,005
      slack 30%       1  100,000,000,000,001,005
      slack 100%      1  100,000,000,000,001,005
      slack 300%      1  100,000,000,000,001,005
      slack 1000%     1  100,000,000,000,001,005
      Chose slack 0%.

      """
    expect run_command("graph out --cores 4096 --no-run") == CommandResult { stdout }
  })
}

test "with no steps, no slack is shorter than the one that's given" with scenarios {
  with_tool(() => {
    write_file("graph", "# nothing yet\n")
    stdout = """
                            steps  bundles
      jobs                      0        0
      dependencies              0        0
      critical path (ns)        0        0
      longest allowed (ns)               0

      merged along an edge             0
      merged with a sibling            0
      refused: could close a circle    0
      refused: could exceed the slack  0

      cores: 1   jobs  build time (ns)
      steps         0                0
      slack 30%     0                0
      Chose steps.

      """
    expect run_command("graph out --cores 1 --slack 30% --no-run") == CommandResult { stdout }
  })
}

test "the unmerged steps can win" with scenarios {
  with_tool(() => {
    write_file("graph", best_unmerged)
    stdout = """
                            steps  bundles
      jobs                      5        5
      dependencies              1        1
      critical path (ns)      700      700
      longest allowed (ns)             700

      merged along an edge             0
      merged with a sibling            0
      refused: could close a circle    0
      refused: could exceed the slack  0

      cores: 2      jobs  build time (ns)
      steps            5            1,200
      slack 0%         3            1,300
      slack 10%        3            1,300
      slack 30%        3            1,300
      slack 100%       2            1,300
      slack 300%       1            1,800
      slack 1000%      1            1,800
      slack 3000%      1            1,800
      slack 10000%     1            1,800
      Chose steps.

      """
    expect run_command("graph out --cores 2 --handoff 100 --no-run") == CommandResult { stdout }
  })
}

test "unmerged steps are numbered as they start, which follows the file's order" with scenarios {
  with_tool(() => {
    write_file("graph", best_unmerged)
    result = run_command("graph /dev/stdout --cores 2 --handoff 100 --runs 1")
    expect result.stdout == """
      0 cost 200 after steps a
      1 cost 300 after steps b
      2 cost 600 after steps c
      3 cost 100 after 1 steps e
      4 cost 500 after steps d

      """
    expect result.exit_code == 0 and result.stderr.contains("Chose steps.\n\n")
  })
}

test "the choice is reported on standard error if the bundles are piped" with scenarios {
  with_tool(() => {
    result = piped(five_steps, "--cores 2 --threads 1")
    expect result.stdout == five_steps_bundled and result.stderr.contains("Chose slack 0%.\n\n")
  })
}

test "a slack has no commas, so that it can be pasted" with scenarios {
  with_tool(() => {
    write_file("graph", eight_steps)
    expect run_command("graph out --cores 1 --slack 1000 --no-run").stdout
      .ends_with("\nChose slack 1000.\n")
  })
}

test "a bad number of cores or too large a slack is refused" with scenarios {
  with_tool(() => {
    for count in ["4097", "0", "-1", "2.5", "1,000", "many", "99999999999999999999"] {
      result = run_command("graph out --cores {count}")
      expect result.exit_code == 2 and result.stdout == "" and result.stderr.contains("--cores")
    }

    expect run_command("graph out --cores 2 --slack 1152921504606846977")
      == refusal(2, "the slack is more than 2^60 nanoseconds")
    expect read_file("out") == "old"
  })
}

test "the file that's chosen has the winner's time, is no slower, and can be had by its slack" (
  seed: u32,
  size: u8,
  percent: u8?,
  extra: u8,
) with scenarios {
  (steps, count, most) = (random_dag(seed, size % 30), 1 + Int(extra) % 6, slack_option(percent))
  own_time = estimate(steps, shuffled(steps, seed), drawn_handoff, count).1
  with_tool(() => {
    write_shuffled(steps, seed)
    chosen = expect_harmless_choice(most, count, own_time)
    bundles = bundles_in(chosen.file)
    if percent is some(amount) { expect_within_slack(bundles, steps, amount) }

    if chosen.winner != "steps" {
      (alone, same) = planned("--{chosen.winner} --no-run")
      expect same == chosen.file and chosen.report.starts_with("{alone}\ncores: {count}  ")
    }

    // The runs come after the choice, compare the winner with the steps, and change nothing.
    (with_runs, same) = planned("{most} --cores {count} --threads 3 --runs 1")
    expect same == chosen.file and with_runs.starts_with("{chosen.report}\n3 threads")
    expect with_runs.contains("saved {steps.size() - bundles.size()} of {steps.size()} handoffs")
  })
}
