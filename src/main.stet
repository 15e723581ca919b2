// The command: reads a graph of steps, and reports on it.
import cli
import io
import system
import ./dag { Handoff, max_time }
import ./steps

// Merges a graph of tiny steps into bundles.
data Options {
  graph: cli.File,          // a line for each step: NAME COST [NEEDED_STEP...]
  handoff: Handoff = 1000,  // the cost of passing a job to a thread, in nanoseconds
}

Options is cli.Cli { graph as "GRAPH", handoff as "--handoff NS" }

// Why the command stopped early, with its exit code.
type Stop { code: u8, message: Text }

const bad_graph: u8 = 1
const cannot_start: u8 = 2

fn run(options: Options) {
  text = io.read_text(options.graph.path(), max_bytes: steps.max_file_bytes) catch e {
    fail Stop { code: cannot_start, message: "{e}" }
  }

  build = steps.parse(text) catch mistake {
    fail Stop { code: bad_graph, message: mistake.message() }
  }

  if i128(build.dag.size()) * options.handoff > max_time {
    fail Stop { code: cannot_start, message: "the handoffs add up to more than 2^60 nanoseconds" }
  }

  Console.print(
    "{build.dag.size()} steps, critical path {build.dag.critical_path(options.handoff)} ns"
  )
}

fn main() -> u8 {
  options = cli.read<Options>("bundle") catch e { return cli.report(e) }
  run(options) catch stop {
    return io.report(stop.code, "bundle: {system.unquoted_line(stop.message)}")
  }

  0
}
