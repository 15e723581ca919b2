// Why the steps are still the file's, once their needs are looked up and they're put in order.
part of steps

// Whether `needs` are just the steps whose names are at `names`.
spec fn are_named(file: [u8], name_starts: [u32], needs: [u32], names: [u32]) -> Bool {
  opaque

  (every name in names {
    any need in needs { is_name_of(file, name_starts, need, name) }
  })
    and every need in needs {
      any name in names { is_name_of(file, name_starts, need, name) }
    }
}

// Whether `dag` has the file's steps, in the file's order.
spec fn is_resolved(file: [u8], written: Lines, dag: Dag) -> Bool {
  written.are_those_of(file) and dag.costs == written.costs and every line in 0..dag.size() {
    are_named(file, written.name_starts, dag.needs.listed(line), written.needs.listed(line))
  }
}

spec fn lists_all(order: [u32]) -> Bool {
  every line in 0..order.size { lists(order, line) }
}

spec fn lists(order: [u32], line: Int) -> Bool {
  any each in order { each == line }
}

// A step is as it's written if it has the same names as `needs`, whatever their numbers are now.
proof fn keeps_entry(file: [u8], written: Lines, line: Int, needs: [u32], steps: Steps, step: Int) {
  require written.are_those_of(file), 0 <= line < written.costs.size, 0 <= step < steps.dag.size()
  require are_named(file, written.name_starts, needs, written.needs.listed(line))
  require steps.is_named(step, file, written.name_starts[line])
  require steps.dag.costs[step] == written.costs[line]
  require steps.dag.needs.listed(step).size == needs.size
  require every at in 0..needs.size {
    if needs[at] < written.name_starts.size {
      steps.is_named(steps.dag.needs.listed(step)[at], file, written.name_starts[needs[at]])
    }
  }

  claim steps.is_as_written(step, file, entries_from(file, 0)[line])

  (entry, names, now) =
    (entries_from(file, 0)[line], written.needs.listed(line), steps.dag.needs.listed(step))
  prove every at in 0..needs.size {
    every name in names {
      if is_name_of(file, written.name_starts, needs[at], name) {
        steps.is_named(now[at], file, name)
      }
    }
  }
}

proof fn keeps_all_in_order(file: [u8], written: Lines, steps: Steps) {
  require is_resolved(file, written, steps.dag), steps.renumbered is none
  require every step in 0..steps.dag.size() {
    steps.is_named(step, file, written.name_starts[step])
  }

  claim steps.are_those_of(file) and steps.remember_order_of(file)

  prove every step in 0..steps.dag.size() {
    steps.is_as_written(step, file, entries_from(file, 0)[step])
  } by {
    keeps_entry(file, written, step, steps.dag.needs.listed(step), steps, step)
  }
}

proof fn keeps_all_reordered(
  file: [u8],
  written: Lines,
  before: Dag,
  steps: Steps,
  order: [u32],
  number_of: [u32],
) {
  require is_resolved(file, written, before), lists_all(order)
  require steps.renumbered is some(numbers) and numbers == number_of
  require order.size == number_of.size == before.size() == steps.dag.size()
  require every line in order { line < order.size and order.get(number_of[line]) == line }
  require every step in 0..order.size {
    steps.is_named(step, file, written.name_starts[order[step]])
  }

  require every step in 0..order.size { before.costs.get(order[step]) == steps.dag.costs[step] }
  require every step in 0..order.size {
    (now, then) = (steps.dag.needs.listed(step), before.needs.listed(order[step]))
    now.size == then.size and every at in 0..now.size {
      if then[at] < number_of.size { number_of[then[at]] == now[at] }
    }
  }

  claim steps.are_those_of(file) and steps.remember_order_of(file)

  prove every line in 0..order.size {
    number_of[line] < order.size and order[number_of[line]] == line
  }

  prove every step in 0..order.size {
    steps.is_as_written(step, file, entries_from(file, 0)[order[step]])
  } by {
    keeps_entry(file, written, order[step], before.needs.listed(order[step]), steps, step)
  }
}
