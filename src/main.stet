// The command: reads a graph of steps, merges them, writes the bundles, and runs both versions.
import cli
import cores
import io
import system
import ./choice { Choice }
import ./dag { Handoff, max_time }
import ./merging
import ./moving
import ./names { Names }
import ./output
import ./plan { Plan }
import ./pool { Threads }
import ./report
import ./schedule { Cores }
import ./slack { Slack, usual_slack }
import ./steps { Steps }
import ./target { Target }
import ./trial { Repeats }

// Nothing else changes a file, so `run`'s claims cover all that's saved.
claim never uses files except [files.read, write_bundles]
claim never uses write_bundles except [run]

// They also cover all that goes to standard output, apart from --help.
claim never uses Stdout except [run, cli.read, cli.report]

// Merges a graph of tiny steps into bundles, and runs both versions to measure the handoffs saved.
data Options {
  graph: cli.File,  // a line for each step: NAME COST [NEEDED_STEP...]
  bundles: cli.File,  // where to write the bundles
  handoff: Handoff = 1000,  // the cost of passing a job to a thread, in nanoseconds
  slack: Slack?,  // how much the critical path may grow: N% or nanoseconds (10% by default)
  cores: Cores?,  // choose the quickest plan for this many cores, within --slack if it's given
  first: cli.AnyText?,  // start with this step's bundle (little gain if it holds late work too)
  threads: Threads?,  // the size of the pool (one for each core by default)
  runs: Repeats = 3,  // how many times to run each version
  no_run: Bool,  // only write the bundles
}

Options is cli.Cli {
  graph as "GRAPH",
  bundles as "BUNDLES",
  handoff as "--handoff NS",
  slack as "--slack SLACK",
  cores as "--cores N",
  first as "--first NAME",
  threads as "--threads N",
  runs as "--runs N"
}

// The ways that the command can stop early.
table Trouble  | exit_code: u8 {
  bad_graph    | 1
  cannot_start | 2
  cannot_write | 3
  wrong_result | 4
}

type Stop { trouble: Trouble, message: Text }

fn stop(trouble: Trouble, take message: Text) -> Stop { Stop { trouble, message } }

fn read_graph(graph: Path, bundles: Path) -> Text {
  {
    if io.is_same_file(graph, bundles) {
      fail stop(:cannot_start, "the bundles would overwrite the graph")
    }

    io.read_text(graph, max_bytes: steps.max_file_bytes)
  } catch io.Error(e) {
    fail stop(:cannot_start, "{e}")
  }
}

fn read_steps(options: Options) -> Steps {
  text = read_graph(options.graph.path(), options.bundles.path())
  seed = u64(Random.below(Int.max_value()))
  steps.parse(text, seed) catch mistake { fail stop(:bad_graph, mistake.message()) }
}

// An argument has some characters escaped that a name may hold, so this looks for what was typed.
fn step_to_put_first(name: Str, names: Names) -> u32 {
  names.find(system.raw_name_bytes(name))
    else fail stop(:cannot_start, "--first: there is no step named {name}")
}

fn write_bundles(to: Path, plan: Plan, names: Names) {
  // It changes no file except by saving this one, once, and it fails unless that has worked.
  claim never uses files except [io.save_or_print]
  claim never uses Stdout except [io.save_or_print]
  claim before io.save_or_print(out, _) { out is some(path) and path == to }
  claim io.save_or_print.calls.size <= 1
  claim if succeeds { io.save_or_print returned _ }
  claim before output.write(written, named, _) {
    identical(written, plan) and identical(named, names)
  }

  io.save_or_print(to, add => {
    // The file isn't replaced unless the plan has been written into it.
    claim if succeeds { output.write returned _ and output.write.calls.size == 1 }

    _ = output.write(plan, names, add)
  }) catch e {
    fail stop(:cannot_write, "{e}")
  }
}

// The report goes to standard error if the bundles have standard output. It isn't buffered, since
// the runs take as long as the costs say, which may be a while.
fn print_report(text: Str, bundles: cli.File) {
  if bundles.text() is not "/dev/stdout" | "/dev/fd/1" {
    io.write_stdout(text) catch e { fail stop(:cannot_write, "{e}") }
  } else if Stderr.write(text) is :failed(reason) {
    fail stop(:cannot_write, "{io.Error { path: "standard error", reason }}")
  }
}

// Whether `plan` is the one that was `made`, or with --first, what moving that one gave.
spec fn is_at_most_moved(plan: Plan, made: Plan, options: Options) -> Bool {
  if options.first is none {
    identical(plan, made)
  } else {
    any moving.with_first(given, _) returned moved {
      identical(given, made) and identical(moved, plan)
    }
  }
}

fn run(options: Options) {
  // What's written is a plan for the steps in the graph file, and never replaces that file.
  claim before write_bundles(to, plan, names) {
    to == options.bundles.path()
      and (any io.is_same_file(a, b) returned same {
        a == options.graph.path() and b == to and not same
      })
      and any io.read_text(from, _) returned text {
        from == options.graph.path() and any steps.parse(_, _) returned read {
          identical(read.names, names)
            and identical(read.dag, plan.steps)
            and read.are_those_of(text.bytes)
        }
      }
  }

  // Its limit is those steps' own critical path, plus the slack that was asked for. With --cores,
  // that's the most that it can be, if a slack is given.
  claim before write_bundles(_, plan, _) {
    plan.handoff == options.handoff
      and (options.slack else usual_slack).limit(plan.steps.critical_path(options.handoff))
        is some(limit)
      and if options.cores is none {
        plan.limit == limit
          and is_at_most_moved(
            plan,
            merging.merge(plan.steps, options.handoff, limit).plan,
            options,
          )
      } else {
        options.slack is none or plan.limit <= limit
      }
  }

  // With --cores, it's the plan that was chosen, with the steps in the graph file's order.
  claim before write_bundles(_, plan, _) {
    if options.cores is some(count) {
      any choice.choose(_, _, target, most) returned chosen {
        target.cores == count
          and most == options.slack
          and is_at_most_moved(plan, chosen.0.plan, options)
      }
    }
  }

  // With --first, it's the step with that name that has been put first.
  claim before write_bundles(_, plan, names) {
    if options.first is some(name) {
      any moving.with_first(_, step) returned moved {
        identical(moved, plan) and names.is_named(step, system.raw_name_bytes(name.text()))
      }
    }
  }

  // With both, the plans were judged as they'd be with that same step first.
  claim before moving.with_first(_, step) {
    options.cores is none or any choice.choose(_, _, target, _) returned _ { target.first == step }
  }

  // Whatever is chosen is written, so the choice is never a reason to refuse.
  claim after choice.choose(_, _, _, _) returned _ { write_bundles called }

  claim before choice.choose(_, file_order, _, _) {
    any steps.parse(_, _) returned read { file_order == read.file_order() }
  }

  // The choice that's reported is the one that was made, and its winner has the written plan's
  // time, even after a move. So all that `choose` claims of that time is true of what's written.
  claim before report.of_choice(reported) {
    any choice.choose(_, _, target, _) returned chosen {
      chosen.1 == reported and any write_bundles(_, plan, _) returned _ {
        reported.tried[reported.winner].build_time
          == schedule.of(plan.bundles, options.handoff, target.cores).build_time
      }
    }
  }

  // The plan that's run is the one that was written, and its steps go by the graph file's order.
  claim before trial.compare(plan, file_order, _, _) {
    (any write_bundles(_, written, _) returned _ { identical(written, plan) })
      and any steps.parse(_, _) returned read { file_order == read.file_order() }
  }

  // The times that are reported are the ones that the comparison found.
  claim before report.of_trial(reported) {
    any trial.compare(_, _, _, _) returned outcome { outcome == reported }
  }

  // If the bundles go to standard output, nothing else does.
  claim never uses Stdout except [write_bundles, io.write_stdout]
  claim if options.bundles.text() is "/dev/stdout" | "/dev/fd/1" { io.write_stdout never called }

  claim if options.no_run { trial.compare never called }
  claim if succeeds {
    write_bundles returned _ and (options.no_run or trial.compare returned _)
  }

  build = read_steps(options)
  if i128(build.dag.size()) * options.handoff > max_time {
    fail stop(:cannot_start, "the handoffs add up to more than 2^60 nanoseconds")
  }

  path = build.dag.critical_path(options.handoff)
  limit = (options.slack else usual_slack).limit(path)
    else fail stop(:cannot_start, "the slack is more than 2^60 nanoseconds")
  first = options.first.map(name => step_to_put_first(name.text(), build.names))
  file_order = build.file_order()
  var chosen: Choice? = none
  var merged = if options.cores is some(count) {
    target = Target { handoff: options.handoff, cores: count, first }
    (best, made) = choice.choose(take build.dag, file_order, target, options.slack)
    chosen = made
    best
  } else {
    merging.merge(take build.dag, options.handoff, limit)
  }

  if first is some(step) { merged.plan = moving.with_first(take merged.plan, step) }

  write_bundles(options.bundles.path(), merged.plan, build.names)
  tries = if chosen is some(made) { "\n{report.of_choice(made)}" } else { "" }
  print_report(report.of_merging(merged, path) + tries, options.bundles)
  if options.no_run { return }

  outcome = trial.compare(
    take merged.plan,
    file_order,
    options.threads else cores.count(),
    options.runs,
  ) catch e {
    fail stop(:wrong_result, "the runs disagree on the result of {build.names.text(e.step)}")
  }

  print_report("\n{report.of_trial(outcome)}", options.bundles)
}

fn main() -> u8 {
  cores.use_huge_pages()
  options = cli.read<Options>("bundle") catch e { return cli.report(e) }
  run(options) catch e {
    return io.report(e.trouble.exit_code, "bundle: {system.unquoted_line(e.message)}")
  }

  0
}
