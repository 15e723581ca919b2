// What the tests of the whole command share: sample graphs, ways to run it, and ways to read what
// it wrote.
import server/scenarios { CommandResult, read_file, run_command, write_file }
import ../dag { Dag }
import ../models { edges_of, longest_chain, shuffled_lines }
import ../plain_schedule { by_number, estimate }
import ../rows { Rows }

pub const diamond = "load 100\nmesh 200 load\nskin 300 load\npack 400 mesh skin\n"

pub const five_steps = "load 100\nmesh 200 load\nskin 3000 load\npack 400 mesh\nship 50 pack skin\n"

// What `five_steps` becomes with a handoff of 100 and no slack.
pub const five_steps_bundled = """
  0 cost 100 after steps load
  1 cost 3000 after 0 steps skin
  2 cost 600 after 0 steps mesh pack
  3 cost 50 after 1 2 steps ship

  """

// The same, with mesh's bundle first.
pub const mesh_first = """
  0 cost 100 after steps load
  1 cost 600 after 0 steps mesh pack
  2 cost 3000 after 0 steps skin
  3 cost 50 after 1 2 steps ship

  """

// The handoff for generated graphs.
pub const drawn_handoff = 20

pub fn refusal(exit_code: u8, message: Str) -> CommandResult {
  CommandResult { exit_code, stderr: "bundle: {message}\n" }
}

pub fn write_shuffled(steps: Dag, seed: u32) {
  write_file("graph", shuffled_lines(steps, seed).join("\n"))
}

pub fn slack_option(percent: u8?) -> Text {
  if percent is some(amount) { "--slack {amount}%" } else { "" }
}

// Bundles the file "graph" with `drawn_handoff`. Returns the report, and the bundles file.
pub fn planned(options: Str) -> (Text, Text) {
  result = run_command("graph out --handoff {drawn_handoff} {options}")
  expect result.exit_code == 0 and result.stderr == ""
  (result.stdout, read_file("out") else panic("there are no bundles"))
}

// Bundles a graph to standard output, with a handoff of 100.
pub fn piped(graph: Str, options: Str) -> CommandResult {
  write_file("graph", graph)
  result = run_command("graph /dev/stdout --handoff 100 {options}")
  expect result.exit_code == 0
  result
}

// What a user sees of a run on this graph: all that's printed, and the bundles file.
pub fn outcome_of(graph: Str) -> (CommandResult, Text?) {
  write_file("graph", graph)
  write_file("out", "old")
  (run_command("graph out --threads 1 --runs 1"), read_file("out"))
}

fn numbers_between(line: Str, from: Str, to: Str) -> List<Int> {
  rest = line.cut_text(from).1 else panic("there's no {from}")
  rest.cut_text(to).0.words().map(word => word.to_int() else panic("{word} isn't a number"))
}

pub fn bundles_in(file: Str) -> Dag {
  lines = file.lines()
  Dag {
    costs: lines.map(line => numbers_between(line, "cost", "after")[0]),
    needs: Rows.of(lines.map(line => numbers_between(line, "after", "steps").map(n => u32(n)))),
  }
}

// Each bundle's steps, which have to be named by numbers.
pub fn members_in(file: Str) -> List<List<Int>> {
  file.lines().map(line => numbers_between(line, "steps", "\n"))
}

// The time that a plan's row has in the report of --cores.
pub fn reported_time(report: Str, name: Str) -> Int? {
  row = try report.lines().first_where(line => line.starts_with("{name}  "))
  (try row.words().last()).replace(",", "").to_int()
}

// What the plain estimate gives for some bundles, with `drawn_handoff`.
pub fn build_time(bundles: Dag, cores: Int) -> Int {
  estimate(bundles, by_number(bundles), drawn_handoff, cores).1
}

// The bundles have no circle, and their longest chain is at most `percent` longer than the steps'.
pub fn expect_within_slack(bundles: Dag, steps: Dag, percent: u8) {
  before = longest_chain(steps.costs, edges_of(steps), drawn_handoff) else panic("a circle")
  expect longest_chain(bundles.costs, edges_of(bundles), drawn_handoff) is some(after)
    and 100 * after <= (100 + Int(percent)) * before
}

// What --cores has made of the file "graph". `winner` is its name in the report.
pub data Chosen { report: Text, file: Text, winner: Text, time: Int }

// Adds --cores to some options, and checks that the file has the winner's time, and is no slower
// than the steps, which take `own_time`, or than what those options give alone.
pub fn expect_harmless_choice(options: Str, cores: Int, own_time: Int) -> Chosen {
  (report, file) = planned("{options} --no-run --cores {cores}")
  winner = (report.cut_text("Chose ").1 else panic("there's no winner")).trim_suffix(".\n")
  time = build_time(bundles_in(file), cores)
  expect reported_time(report, winner) == time and reported_time(report, "steps") == own_time

  usual = bundles_in(planned("{options} --no-run").1)
  expect time <= own_time and time <= build_time(usual, cores)
  Chosen { report, file, winner, time }
}
