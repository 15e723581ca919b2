// Reads a graph file, which has a line for each step: its name, its cost and the steps it needs.
import graph { Graph }
import parallel
import ./dag { Dag }
import ./lines { Lines }
import ./name_table { NameTable }
import ./names { Names }
import ./rows { Rows }

// Steps and dependencies are counted in 32 bits, and each takes at least two bytes of the file.
pub const max_file_bytes = (1 << 32) - 4

// The steps, numbered in dependency order. A file that's already in that order keeps it.
pub data Steps { names: Names, dag: Dag }

pub type Problem =
  | bad_cost(Text)
  | too_costly
  | repeated(name: Text, first_line: Int)
  | unknown(Text)
  | circle(List<Text>)

pub data Mistake { line: Int, problem: Problem }

const most_names_shown = 8

pub fn Mistake.message(self) -> Text {
  detail = match @problem {
    :bad_cost(name) => "expected the cost of {name}, as a whole number of nanoseconds"
    :too_costly => "the costs add up to more than 2^60 nanoseconds"
    :repeated(name, first_line) => "{name} is already on line {first_line}"
    :unknown(name) => "there is no step named {name}"
    :circle(names) => {
      gap = if names.size > most_names_shown { " needs ..." } else { "" }
      shown = names.first_items(most_names_shown).join(" needs ")
      "steps need each other in a circle: {shown}{gap} needs {names[0]}"
    }
  }

  "line {@line}: {detail}"
}

// `seed` only changes how names are hashed, so that no file can be made to collide.
pub fn parse(text: Str, seed: u64) -> Steps {
  require text.size <= max_file_bytes

  bytes = text.trim_prefix("\u{feff}").bytes
  Lines { name_starts, costs, needs } = lines.read(bytes) catch e {
    problem = if e.is_too_costly { :too_costly } else { Problem.bad_cost(word_at(bytes, e.at)) }
    fail mistake_at(bytes, e.at, problem)
  }

  as_written = Dag { costs, needs: resolved(bytes, name_starts, needs, seed) }
  if as_written.is_in_order() {
    return Steps { names: Names(bytes, name_starts), dag: as_written }
  }

  order = dependency_order(as_written) catch circle {
    starts = circle.nodes.map(step => name_starts[step])
    fail mistake_at(bytes, starts[0], :circle(starts.map(start => word_at(bytes, start))))
  }

  Steps {
    names: Names(bytes, parallel.map(order, step => name_starts[step])),
    dag: as_written.reordered(order, rows.positions_in(order)),
  }
}

// Turns where each need is written into the position of its step, and drops any that's repeated.
fn resolved(bytes: [u8], name_starts: [u32], take needs: Rows, seed: u64) -> Rows {
  known = NameTable(bytes, name_starts, seed) catch repeat {
    first_line = line_at(bytes, repeat.first_at)
    fail mistake_at(bytes, repeat.at, :repeated(word_at(bytes, repeat.at), first_line))
  }

  var (bounds, items) = needs.into_parts()
  known.look_up_all(edit items) catch e {
    fail mistake_at(bytes, e.at, :unknown(word_at(bytes, e.at)))
  }

  Rows.of_parts(bounds, items).without_repeats()
}

// Returns the steps' positions, with each after all that it needs.
fn dependency_order(steps: Dag) -> List<u32> {
  links = Graph.filled_by(steps.size(), (edit links, at) => {
    for need in steps.needs.row(at) { links.add(need) }
  })

  links.reverse_toposort()
}

fn mistake_at(bytes: [u8], at: Int, take problem: Problem) -> Mistake {
  Mistake { line: line_at(bytes, at), problem }
}

fn line_at(bytes: [u8], at: Int) -> Int { 1 + bytes[..at].count(byte => byte == '\n') }

fn word_at(bytes: [u8], at: Int) -> Text { bytes[at..lines.word_end(bytes, at)].utf8_lossy() }
