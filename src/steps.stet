// Reads a graph file, which has a line for each step: its name, its cost and the steps it needs.
part proofs/steps

import graph { Graph }
import parallel
import ./dag { Dag }
import ./graph_file { entries_from, word }
import ./lines { Lines, line_at }
import ./name_table { NameTable, is_name_of }
import ./names { Names, spaced_word }
import ./rows { Rows, has_same_items }

// Steps and dependencies are counted in 32 bits, and each takes at least two bytes of the file.
pub const max_file_bytes = (1 << 32) - 4

// The steps, numbered in dependency order. A file that's already in that order keeps it. For
// any other, `renumbered` has the number that each of the file's steps was given.
pub data Steps { names: Names, dag: Dag, renumbered: List<u32>? = none }

// The steps' numbers, in the order of their lines in the file.
pub fn Steps.file_order(self) -> List<u32> {
  claim every line, step in result { step == @step_at(line) }
  claim result.size == if @renumbered is some(numbers) { numbers.size } else { @dag.size() }

  @renumbered else List.filled_by(@dag.size(), step => u32(step))
}

// Whether these are the file's steps, with none lost and none made up.
pub spec fn Steps.are_those_of(self, file: [u8]) -> Bool {
  entries = entries_from(file, 0)
  @dag.size() == entries.size
    and (every line in 0..entries.size {
      any step in 0..entries.size { @is_as_written(step, file, entries[line]) }
    })
    and every step in 0..entries.size {
      any line in 0..entries.size { @is_as_written(step, file, entries[line]) }
    }
}

// Whether `file_order` gives the step of each of the file's entries in turn.
pub spec fn Steps.remember_order_of(self, file: [u8]) -> Bool {
  entries = entries_from(file, 0)
  (if @renumbered is some(numbers) { numbers.size == entries.size })
    and every line in 0..entries.size { @is_as_written(@step_at(line), file, entries[line]) }
}

pub spec fn Steps.step_at(self, line: Int) -> Int {
  if @renumbered is some(numbers) { numbers.get(line) else 0 } else { line }
}

// Whether a step has an entry's name and cost, and needs just the steps that it names.
spec fn Steps.is_as_written(self, step: Int, file: [u8], entry: [Int]) -> Bool {
  opaque

  needs = @dag.needs.listed(step)
  entry.size >= 2
    and 0 <= step < @dag.size()
    and @is_named(step, file, entry[0])
    and word(file, entry[1]).parse_digits(10) == @dag.costs[step]
    and (every name in entry[2..] {
      any need in needs { @is_named(need, file, name) }
    })
    and every need in needs {
      any name in entry[2..] { @is_named(need, file, name) }
    }
}

spec fn Steps.is_named(self, step: Int, file: [u8], name: Int) -> Bool {
  @names.spaced(step) == spaced_word(file, name)
}

pub type Problem =
  | bad_cost(Text)
  | too_costly
  | repeated(name: Text, first_line: Int)
  | unknown(Text)
  | circle(List<Text>)

pub data Mistake { line: Int, problem: Problem }

const most_names_shown = 8

pub fn Mistake.message(self) -> Text {
  detail = match @problem {
    :bad_cost(name) => "expected the cost of {name}, as a whole number of nanoseconds"
    :too_costly => "the costs add up to more than 2^60 nanoseconds"
    :repeated(name, first_line) => "{name} is already on line {first_line}"
    :unknown(name) => "there is no step named {name}"
    :circle(names) => {
      gap = if names.size > most_names_shown { " needs ..." } else { "" }
      shown = names.first_items(most_names_shown).join(" needs ")
      "steps need each other in a circle: {shown}{gap} needs {names[0]}"
    }
  }

  "line {@line}: {detail}"
}

// `seed` only changes how names are hashed, so that no file can be made to collide.
pub fn parse(text: Str, seed: u64) -> Steps {
  require text.size <= max_file_bytes
  claim if succeeds { result.are_those_of(text.bytes) }
  claim if succeeds { result.remember_order_of(text.bytes) }

  bytes = text.bytes
  written = lines.read(bytes) catch e {
    problem = if e.is_too_costly { :too_costly } else { Problem.bad_cost(word_at(bytes, e.at)) }
    fail mistake_at(bytes, e.at, problem)
  }

  spec all = written
  Lines { name_starts, costs, needs } = take written
  as_written = Dag { costs, needs: resolved(bytes, name_starts, needs, seed) }
  if as_written.is_in_order() {
    steps = Steps { names: Names(bytes, name_starts), dag: as_written }
    proof keeps_all_in_order(bytes, all, steps)
    return steps
  }

  order = dependency_order(as_written) catch circle {
    starts = circle.nodes.map(step => name_starts[step])
    fail mistake_at(bytes, starts[0], :circle(starts.map(start => word_at(bytes, start))))
  }

  names = Names(bytes, parallel.map(order, step => name_starts[step]))
  number_of = rows.positions_in(order)
  spec numbers = number_of
  steps = Steps { names, dag: as_written.reordered(order, number_of), renumbered: number_of }
  proof keeps_all_reordered(bytes, all, as_written, steps, order, numbers)
  steps
}

// Turns where each need is written into the position of its step, and drops any that's repeated.
fn resolved(bytes: [u8], name_starts: [u32], take needs: Rows, seed: u64) -> Rows {
  claim if succeeds {
    every step in 0..(old needs).count() {
      are_named(bytes, name_starts, result.listed(step), (old needs).listed(step))
    }
  }

  known = NameTable(bytes, name_starts, seed) catch repeat {
    first_line = line_at(bytes, repeat.first_at)
    fail mistake_at(bytes, repeat.at, :repeated(word_at(bytes, repeat.at), first_line))
  }

  var (bounds, items) = needs.into_parts()
  known.look_up_all(edit items) catch e {
    fail mistake_at(bytes, e.at, :unknown(word_at(bytes, e.at)))
  }

  Rows.of_parts(bounds, items).without_repeats()
}

// Returns the steps' positions, with each after all that it needs.
fn dependency_order(steps: Dag) -> List<u32> {
  claim if succeeds { result.size == steps.size() and lists_all(result) }

  links = Graph.filled_by(steps.size(), (edit links, at) => {
    for need in steps.needs.row(at) { links.add(need) }
  })

  links.reverse_toposort()
}

fn mistake_at(bytes: [u8], at: Int, take problem: Problem) -> Mistake {
  Mistake { line: line_at(bytes, at), problem }
}

fn word_at(bytes: [u8], at: Int) -> Text { bytes[at..lines.word_end(bytes, at)].utf8_lossy() }
