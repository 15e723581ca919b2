// What the command prints.
import unicode
import ./choice { Candidate, Choice }
import ./merging { Merged }
import ./trial { Trial }

pub fn of_merging(merged: Merged, path_before: Int) -> Text {
  plan = merged.plan
  tally = merged.tally
  sizes = table_of([
    ["", "steps", "bundles"],
    ["jobs", plan.steps.size().with_commas(), plan.bundles.size().with_commas()],
    [
      "dependencies",
      plan.steps.needs.items.size.with_commas(),
      plan.bundles.needs.items.size.with_commas(),
    ],
    ["critical path (ns)", path_before.with_commas(), plan.critical_path.with_commas()],
    ["longest allowed (ns)", "", plan.limit.with_commas()],
  ])

  merges = table_of([
    ["merged along an edge", tally.along_edges.with_commas()],
    ["merged with a sibling", tally.of_siblings.with_commas()],
    ["refused: could close a circle", tally.may_close_circle.with_commas()],
    ["refused: could exceed the slack", tally.may_stretch_path.with_commas()],
  ])

  "{sizes}\n{merges}"
}

pub fn of_choice(choice: Choice) -> Text {
  var rows: List<List<Text>> = [["cores: {choice.cores}", "jobs", "build time (ns)"]]
  for tried in choice.tried {
    rows.push([name_of(tried), tried.jobs.with_commas(), tried.build_time.with_commas()])
  }

  "{table_of(rows)}Chose {name_of(choice.tried[choice.winner])}.\n"
}

fn name_of(candidate: Candidate) -> Text {
  if candidate.slack is some(slack) { "slack {slack}" } else { "steps" }
}

pub fn of_trial(trial: Trial) -> Text {
  (before, after) = (trial.unbundled, trial.bundled)
  timings = table_of([
    ["{trial.threads.with_noun("thread", "threads")}, best of {trial.repeats}", "steps", "bundles"],
    ["handoffs", before.handoffs.with_commas(), after.handoffs.with_commas()],
    ["time (ms)", milliseconds(before.time), milliseconds(after.time)],
  ])

  saved = before.handoffs - after.handoffs
  var out =
    "{timings}\nBundling saved {saved.with_commas()} of {before.handoffs.with_commas()} handoffs"
  if after.time > 0s {
    speedup = before.time.float_seconds() / after.time.float_seconds()
    out.add(", and ran {speedup.to_fixed(2)} times as fast")
  }

  out.add(".\nOne thread with no pool took {milliseconds(trial.plain_time)} ms.\n")
  out.add("Every step had the same result in every run (checksum {trial.checksum.hex(16)}).\n")
  out
}

fn milliseconds(time: Duration) -> Text { (time.float_seconds() * 1000.0).to_fixed(3) }

fn table_of(rows: [List<Text>]) -> Text { unicode.format_table(rows, [:left, :right, :right]) }
