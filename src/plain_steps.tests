// Reading a graph file, written plainly and on one thread. The real code has to agree with it.
import graph { Graph }
import ./dag { Dag, max_time }
import ./models { grouped }
import ./rows { Rows }
import ./steps { Mistake }

// A step as it's written. `needs` is the rest of its line, since those may be defined later.
type Entry { line: Int, name: Str, cost: Int, needs: Str }

const blank = ascii_set(" \t\x0c")

// Returns the steps' names and their graph.
pub fn parse(text: Str) -> (List<Text>, Dag) {
  with_only_lf = text.replace("\r\n", "\n").replace("\r", "\n")
  entries = read_entries(with_only_lf)
  needs = resolve_needs(entries)
  order = dependency_order(entries, needs)

  var number_of = List<u32>.filled(order.size, 0)
  for number, at in order { number_of[at] = u32(number) }
  as_written = Dag { costs: entries.map(entry => entry.cost), needs }
  (order.map(at => "{entries[at].name}"), grouped(as_written, number_of, order.size))
}

fn read_entries(text: Str) -> List<Entry> {
  var entries = List<Entry>(), line = 0, total_cost = 0
  for whole_line in text.split('\n') {
    line += 1
    (name, after_name) = first_word(without_marks(whole_line).cut('#').0)
    if name.is_empty() { continue }

    (digits, needs) = first_word(after_name)
    cost = digits.parse_digits(10) else fail Mistake { line, problem: :bad_cost(name) }
    if cost > max_time - total_cost { fail Mistake { line, problem: :too_costly } }
    total_cost += cost
    entries.push(Entry { line, name, cost, needs })
  }

  entries
}

fn without_marks(line: Str) -> Str {
  if line.strip_prefix("\u{feff}") is some(rest) { without_marks(rest) } else { line }
}

// Returns the first word, which is empty if there's none, and the text after it.
fn first_word(text: Str) -> (Str, Str) {
  rest = text.trim_start()
  end = rest.find_in(blank) else rest.size
  (rest[..end], rest[end..])
}

// Returns the positions of the entries that each entry needs.
fn resolve_needs(entries: [Entry]) -> Rows {
  var positions = Map<Str, u32>()
  positions.reserve(entries.size)
  for at, entry in entries {
    first = positions.get_or_insert(entry.name, u32(at))
    if first != at {
      fail Mistake { line: entry.line, problem: :repeated(entry.name, entries[first].line) }
    }
  }

  var needs = Rows.new()
  for entry in entries {
    for name in entry.needs.words() {
      needs.add(positions.get(name) else fail Mistake { line: entry.line, problem: :unknown(name) })
    }

    needs.end_row()
  }

  needs
}

// Returns the entries' positions, with each after all that it needs.
fn dependency_order(entries: [Entry], needs: Rows) -> List<u32> {
  links = Graph.filled_by(entries.size, (edit links, at) => {
    for need in needs.row(at) { links.add(need) }
  })

  links.reverse_toposort() catch circle {
    names = circle.nodes.map(at => "{entries[at].name}")
    fail Mistake { line: entries[circle.nodes[0]].line, problem: :circle(names) }
  }
}
