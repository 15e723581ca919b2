import ./dag { Dag }
import ./models { plan_of, random_dag }
import ./rows { Rows }

fn written(plan: Plan, names: [Text]) -> Text {
  starts = parts.starts(names.map(name => name.size + 1))[..names.size].map(start => u32(start))
  var out = List<u8>()
  _ = write(plan, Names(names.join(" "), starts), piece => out.extend(piece))
  out.utf8_lossy()
}

test "a plan is written as a line for each bundle" {
  steps = Dag { costs: [1, 2, 3, 4], needs: Rows.of([[], [0], [0], [2, 1]]) }
  expect written(plan_of(steps, [0, 0, 1, 2], 10, 40), ["a", "b", "c", "d"])
    == "0 cost 3 after steps a b\n1 cost 3 after 0 steps c\n2 cost 4 after 0 1 steps d\n"
}

test "a plan of many pieces is written in order, with names of any length" {
  set_time_limit(120s)
  size = 100_000
  plan = plan_of(random_dag(1, size), List.filled_by(size, step => u32(step / 3)), 1, 1 << 40)
  names = List.filled_by(size, step => step.zero_pad(step % 40))
  var expected = ""
  for bundle, cost in plan.bundles.costs {
    needs = plan.bundles.needs.row(bundle).map(need => " {need}").join("")
    steps = plan.members.row(bundle).map(step => names[step]).join(" ")
    expected.add("{bundle} cost {cost} after{needs} steps {steps}\n")
  }

  expect written(plan, names) == expected
}
