// Reads a graph file, which has a line for each step: its name, its cost and the steps it needs.
import graph { Graph }
import ./dag { Dag, max_time }
import ./rows { Rows }

// Steps and dependencies are counted in 32 bits, and each takes at least two bytes of the file.
pub const max_file_bytes = (1 << 32) - 4

// The steps, numbered in dependency order. A file that's already in that order keeps it.
pub data Steps { names: List<Str>, dag: Dag }

pub type Problem =
  | bad_cost(Text)
  | too_costly
  | repeated(name: Text, first_line: Int)
  | unknown(Text)
  | circle(List<Text>)

pub data Mistake { line: Int, problem: Problem }

const most_names_shown = 8

pub fn Mistake.message(self) -> Text {
  detail = match @problem {
    :bad_cost(name) => "expected the cost of {name}, as a whole number of nanoseconds"
    :too_costly => "the costs add up to more than 2^60 nanoseconds"
    :repeated(name, first_line) => "{name} is already on line {first_line}"
    :unknown(name) => "there is no step named {name}"
    :circle(names) => {
      gap = if names.size > most_names_shown { " needs ..." } else { "" }
      shown = names.first_items(most_names_shown).join(" needs ")
      "steps need each other in a circle: {shown}{gap} needs {names[0]}"
    }
  }

  "line {@line}: {detail}"
}

// A step as it's written. `needs` is the rest of its line, since those may be defined later.
type Entry { line: Int, name: Str, cost: Int, needs: Str }

const blank = ascii_set(" \t\r\x0c")

pub fn parse(text: Str) -> Steps {
  require text.size <= max_file_bytes

  entries = read_entries(text.trim_prefix("\u{feff}"))
  needs = resolve_needs(entries)
  order = dependency_order(entries, needs)

  var number_of = List<u32>.filled(order.size, 0)
  for number, at in order { number_of[at] = u32(number) }
  as_written = Dag { costs: entries.map(entry => entry.cost), needs }
  Steps { names: order.map(at => entries[at].name), dag: as_written.grouped(number_of, order.size) }
}

fn read_entries(text: Str) -> List<Entry> {
  var entries = List<Entry>(), line = 0, total_cost = 0
  for whole_line in text.split('\n') {
    line += 1
    (name, after_name) = first_word(whole_line.cut('#').0)
    if name.is_empty() { continue }

    (digits, needs) = first_word(after_name)
    cost = digits.parse_digits(10) else fail Mistake { line, problem: :bad_cost(name) }
    if cost > max_time - total_cost { fail Mistake { line, problem: :too_costly } }
    total_cost += cost
    entries.push(Entry { line, name, cost, needs })
  }

  entries
}

// Returns the first word, which is empty if there's none, and the text after it.
fn first_word(text: Str) -> (Str, Str) {
  rest = text.trim_start()
  end = rest.find_in(blank) else rest.size
  (rest[..end], rest[end..])
}

// Returns the positions of the entries that each entry needs.
fn resolve_needs(entries: [Entry]) -> Rows {
  var positions = Map<Str, u32>()
  positions.reserve(entries.size)
  for at, entry in entries {
    first = positions.get_or_insert(entry.name, u32(at))
    if first != at {
      fail Mistake { line: entry.line, problem: :repeated(entry.name, entries[first].line) }
    }
  }

  var needs = Rows.new()
  for entry in entries {
    for name in entry.needs.words() {
      needs.add(positions.get(name) else fail Mistake { line: entry.line, problem: :unknown(name) })
    }

    needs.end_row()
  }

  needs
}

// Returns the entries' positions, with each after all that it needs.
fn dependency_order(entries: [Entry], needs: Rows) -> List<u32> {
  links = Graph.filled_by(entries.size, (edit links, at) => {
    for need in needs.row(at) { links.add(need) }
  })

  links.reverse_toposort() catch circle {
    names = circle.nodes.map(at => "{entries[at].name}")
    fail Mistake { line: entries[circle.nodes[0]].line, problem: :circle(names) }
  }
}
