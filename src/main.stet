// The command: reads a graph of steps, merges them, writes the bundles, and runs both versions.
import cli
import cores
import io
import system
import ./choice { Choice }
import ./dag { Dag, Handoff, max_time }
import ./merging { Merged }
import ./moving
import ./names { Names }
import ./output
import ./plan { Plan }
import ./pool { Threads }
import ./report
import ./schedule { Cores }
import ./slack { Slack, usual_slack }
import ./steps { Steps }
import ./target { Target }
import ./trial { Repeats }

// Nothing else changes a file, so `run`'s claims cover all that's saved.
claim never uses files except [files.read, write_bundles]
claim never uses write_bundles except [run]

// They also cover all that goes to standard output, apart from --help.
claim never uses Stdout except [run, cli.read, cli.report]

// Nothing chooses, runs or reports but the stage that has the claims about that.
claim never uses choice.choose except [merge_or_choose]
claim never uses report.of_choice except [report_plan]
claim never uses trial.compare except [run_both]
claim never uses report.of_trial except [run_both]

// Merges a graph of tiny steps into bundles, and runs both versions to measure the handoffs saved.
data Options {
  graph: cli.File,  // a line for each step: NAME COST [NEEDED_STEP...]
  bundles: cli.File,  // where to write the bundles
  handoff: Handoff = 1000,  // the cost of passing a job to a thread, in nanoseconds
  slack: Slack?,  // how much the critical path may grow: N% or nanoseconds (10% by default)
  cores: Cores?,  // choose the quickest plan for this many cores, within --slack if it's given
  first: cli.AnyText?,  // start with this step's bundle (little gain if it holds late work too)
  threads: Threads?,  // the size of the pool (one for each core by default)
  runs: Repeats = 3,  // how many times to run each version
  no_run: Bool,  // only write the bundles
}

Options is cli.Cli {
  graph as "GRAPH",
  bundles as "BUNDLES",
  handoff as "--handoff NS",
  slack as "--slack SLACK",
  cores as "--cores N",
  first as "--first NAME",
  threads as "--threads N",
  runs as "--runs N"
}

// The ways that the command can stop early.
table Trouble  | exit_code: u8 {
  bad_graph    | 1
  cannot_start | 2
  cannot_write | 3
  wrong_result | 4
}

type Stop { trouble: Trouble, message: Text }

fn stop(trouble: Trouble, take message: Text) -> Stop { Stop { trouble, message } }

// What planning hands on to the later stages. `choice` is there if --cores was given.
data Planned {
  merged: Merged,
  choice: Choice?,
  path_before: Int,
  names: Names,
  file_order: List<u32>,
}

fn main() -> u8 {
  cores.use_huge_pages()
  options = cli.read<Options>("bundle") catch e { return cli.report(e) }
  run(options) catch e {
    return io.report(e.trouble.exit_code, "bundle: {system.unquoted_line(e.message)}")
  }

  0
}

// Each stage below has the claims about its own work. These say how the stages are joined.
fn run(options: Options) {
  // The plan is for the steps that were read, and it's the one that's written, reported and run.
  claim before make_plan(read, given) { read_steps(options) returned read and given == options }
  claim before write_bundles(to, plan, names) {
    to == options.bundles.path() and any make_plan(_, _) returned planned {
      identical(planned.merged.plan, plan) and identical(planned.names, names)
    }
  }

  claim before report_plan(planned, _) { was_written(planned) }
  claim before run_both(planned, _) { was_written(planned) }

  // If the bundles go to standard output, nothing else does.
  claim never uses Stdout except [write_bundles, io.write_stdout]
  claim if options.bundles.text() is "/dev/stdout" | "/dev/fd/1" { io.write_stdout never called }

  // No stage is skipped, and whatever is chosen is written, so the choice never causes a refusal.
  claim after choice.choose(_, _, _, _) returned _ { write_bundles called }
  claim if options.no_run { trial.compare never called }
  claim if succeeds {
    write_bundles returned _ and (options.no_run or trial.compare returned _)
  }

  planned = make_plan(read_steps(options), options)
  write_bundles(options.bundles.path(), planned.merged.plan, planned.names)
  report_plan(planned, options)
  if not options.no_run { run_both(planned, options) }
}

// Whether this is what planning made, and its bundles have been saved.
spec fn was_written(planned: Planned) -> Bool {
  (any make_plan(_, _) returned made { identical(made, planned) })
    and any write_bundles(_, plan, _) returned _ { identical(plan, planned.merged.plan) }
}

fn read_steps(options: Options) -> Steps {
  // The bundles won't replace the graph file.
  claim if succeeds {
    any io.is_same_file(a, b) returned same {
      a == options.graph.path() and b == options.bundles.path() and not same
    }
  }

  // The steps are those in that file, and they know the order of its lines.
  claim if succeeds {
    any io.read_text(from, _) returned text {
      from == options.graph.path()
        and result.are_those_of(text.bytes)
        and result.remember_order_of(text.bytes)
    }
  }

  text = read_graph(options.graph.path(), options.bundles.path())
  seed = u64(Random.below(Int.max_value()))
  steps.parse(text, seed) catch mistake { fail stop(:bad_graph, mistake.message()) }
}

fn read_graph(graph: Path, bundles: Path) -> Text {
  {
    if io.is_same_file(graph, bundles) {
      fail stop(:cannot_start, "the bundles would overwrite the graph")
    }

    io.read_text(graph, max_bytes: steps.max_file_bytes)
  } catch io.Error(e) {
    fail stop(:cannot_start, "{e}")
  }
}

// Refuses options that don't suit the steps. Otherwise it merges them, and makes any move.
fn make_plan(take read: Steps, options: Options) -> Planned {
  spec plan = result.merged.plan
  spec before = old read

  // It's a plan for the steps that were read, and it's what the options ask for.
  claim if succeeds {
    identical(plan.steps, before.dag)
      and identical(result.names, before.names)
      and result.file_order == before.file_order()
  }

  claim if succeeds {
    keeps_slack(plan, before.dag.critical_path(options.handoff), options)
      and is_merged_and_moved(result, options)
  }

  // The winner has this plan's time, even after a move. So all that `choose` claims of that time is
  // true of what's written.
  claim if succeeds and result.choice is some(made) {
    made.tried[made.winner].build_time
      == schedule.of(plan.bundles, options.handoff, made.cores).build_time
  }

  (path_before, limit) = check_limits(read.dag, options)
  first = options.first.map(name => step_to_put_first(name.text(), read.names))
  file_order = read.file_order()
  var (merged, choice) = merge_or_choose(take read.dag, file_order, limit, first, options)
  if first is some(step) { merged.plan = moving.with_first(take merged.plan, step) }
  Planned { merged, choice, path_before, names: take read.names, file_order }
}

// Whether a plan's limit is the steps' own `path`, plus the slack that was asked for. With --cores,
// that's the most that it can be, if a slack is given.
spec fn keeps_slack(plan: Plan, path: Int, options: Options) -> Bool {
  plan.handoff == options.handoff
    and 0 <= path <= 2 * max_time
    and (options.slack else usual_slack).limit(path) is some(limit)
    and if options.cores is none {
      plan.limit == limit
    } else {
      options.slack is none or plan.limit <= limit
    }
}

// Whether the plan is the one that `merge_or_choose` made, with the step that --first names then
// put first. Any choice was made with that same step in mind.
spec fn is_merged_and_moved(planned: Planned, options: Options) -> Bool {
  any merge_or_choose(dag, file_order, _, first, given) returned made {
    identical(dag, planned.merged.plan.steps)
      and file_order == planned.file_order
      and given == options
      and made.1 == planned.choice
      and if options.first is some(name) {
        any moving.with_first(plan, step) returned moved {
          identical(plan, made.0.plan)
            and identical(moved, planned.merged.plan)
            and first == step
            and planned.names.is_named(step, system.raw_name_bytes(name.text()))
        }
      } else {
        first is none and identical(made.0.plan, planned.merged.plan)
      }
  }
}

// Returns the steps' critical path, and the longest that --slack or its default allows.
fn check_limits(dag: Dag, options: Options) -> (Int, Int) {
  if i128(dag.size()) * options.handoff > max_time {
    fail stop(:cannot_start, "the handoffs add up to more than 2^60 nanoseconds")
  }

  path = dag.critical_path(options.handoff)
  limit = (options.slack else usual_slack).limit(path)
    else fail stop(:cannot_start, "the slack is more than 2^60 nanoseconds")
  (path, limit)
}

// An argument has some characters escaped that a name may hold, so this looks for what was typed.
fn step_to_put_first(name: Str, names: Names) -> u32 {
  names.find(system.raw_name_bytes(name))
    else fail stop(:cannot_start, "--first: there is no step named {name}")
}

// Returns the plan as it is before any move. `limit` is what --slack or its default allows.
fn merge_or_choose(
  take dag: Dag,
  file_order: [u32],
  limit: Int,
  first: u32?,
  options: Options,
) -> (Merged, Choice?) {
  spec plan = result.0.plan
  claim identical(plan.steps, old dag) and plan.handoff == options.handoff

  // Without --cores, it's what merging gives for that limit.
  claim if options.cores is none {
    result.1 is none
      and plan.limit == limit
      and identical(plan, merging.merge(old dag, options.handoff, limit).plan)
  }

  // With --cores, it's the one that was chosen, with the steps in the graph file's order.
  claim if options.cores is some(count) {
    any choice.choose(_, order, target, most) returned chosen {
      order == file_order
        and target == Target { handoff: options.handoff, cores: count, first }
        and most == options.slack
        and identical(chosen.0.plan, plan)
        and result.1 == chosen.1
    }
  }

  some(count) = options.cores else return (merging.merge(dag, options.handoff, limit), none)
  target = Target { handoff: options.handoff, cores: count, first }
  (best, made) = choice.choose(dag, file_order, target, options.slack)
  (best, made)
}

fn write_bundles(to: Path, plan: Plan, names: Names) {
  // It changes no file except by saving this one, once, and it fails unless that has worked.
  claim never uses files except [io.save_or_print]
  claim never uses Stdout except [io.save_or_print]
  claim before io.save_or_print(out, _) { out is some(path) and path == to }
  claim io.save_or_print.calls.size <= 1
  claim if succeeds { io.save_or_print returned _ }
  claim before output.write(written, named, _) {
    identical(written, plan) and identical(named, names)
  }

  io.save_or_print(to, add => {
    // The file isn't replaced unless the plan has been written into it.
    claim if succeeds { output.write returned _ and output.write.calls.size == 1 }

    _ = output.write(plan, names, add)
  }) catch e {
    fail stop(:cannot_write, "{e}")
  }
}

fn report_plan(planned: Planned, options: Options) {
  // The choice that's reported is the one that was made.
  claim before report.of_choice(reported) { planned.choice == reported }

  tries = if planned.choice is some(made) { "\n{report.of_choice(made)}" } else { "" }
  print_report(report.of_merging(planned.merged, planned.path_before) + tries, options.bundles)
}

// Runs the steps and the bundles, and reports on that.
fn run_both(take planned: Planned, options: Options) {
  // It's this plan that's run, and its steps go by the graph file's order.
  claim before trial.compare(plan, file_order, _, _) {
    identical(plan, (old planned).merged.plan) and file_order == (old planned).file_order
  }

  // The times that are reported are the ones that the comparison found.
  claim before report.of_trial(reported) {
    any trial.compare(_, _, _, _) returned outcome { outcome == reported }
  }

  Planned { merged, names, file_order, .. } = take planned
  threads = options.threads else cores.count()
  outcome = trial.compare(take merged.plan, file_order, threads, options.runs) catch e {
    fail stop(:wrong_result, "the runs disagree on the result of {names.text(e.step)}")
  }

  print_report("\n{report.of_trial(outcome)}", options.bundles)
}

// The report goes to standard error if the bundles have standard output. It isn't buffered, since
// the runs take as long as the costs say, which may be a while.
fn print_report(text: Str, bundles: cli.File) {
  if bundles.text() is not "/dev/stdout" | "/dev/fd/1" {
    io.write_stdout(text) catch e { fail stop(:cannot_write, "{e}") }
  } else if Stderr.write(text) is :failed(reason) {
    fail stop(:cannot_write, "{io.Error { path: "standard error", reason }}")
  }
}
