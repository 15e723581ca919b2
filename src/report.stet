// What the command prints.
import unicode
import ./merging { Merged }

pub fn of_merging(merged: Merged, path_before: Int) -> Text {
  plan = merged.plan
  tally = merged.tally
  sizes = table_of([
    ["", "steps", "bundles"],
    ["jobs", plan.steps.size().with_commas(), plan.bundles.size().with_commas()],
    [
      "dependencies",
      plan.steps.needs.items.size.with_commas(),
      plan.bundles.needs.items.size.with_commas(),
    ],
    ["critical path (ns)", path_before.with_commas(), plan.critical_path.with_commas()],
    ["longest allowed (ns)", "", plan.limit.with_commas()],
  ])

  merges = table_of([
    ["merged along an edge", tally.along_edges.with_commas()],
    ["merged with a sibling", tally.of_siblings.with_commas()],
    ["refused: could close a circle", tally.may_close_circle.with_commas()],
    ["refused: could exceed the slack", tally.may_stretch_path.with_commas()],
  ])

  "{sizes}\n{merges}"
}

fn table_of(rows: [List<Text>]) -> Text { unicode.format_table(rows, [:left, :right, :right]) }
