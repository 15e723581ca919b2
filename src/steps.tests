import random
import ./models { Sketch, dag_of, edges_of }

fn complaint(text: Str) -> Text {
  _ = parse(text) catch mistake { return mistake.message() }
  "no mistake"
}

test "it reads comments, blank lines, tabs, CR LF, repeated needs and steps in any order" {
  read = parse("\u{feff}# a build\r\npack 30 mesh\tmesh é # last\r\n\n  mesh 0\r\né\t7 mesh")
  expect read.names == ["mesh", "é", "pack"]
  expect read.dag == Dag { costs: [0, 7, 30], needs: Rows.of([[], [0], [0, 1]]) }
}

test complaint {
  ""                           => "no mistake"
  "a 1152921504606846976"      => "no mistake"
  "a"                          => "line 1: expected the cost of a, as a whole number of nanoseconds"
  "\na -1"                     => "line 2: expected the cost of a, as a whole number of nanoseconds"
  "a 1.5"                      => "line 1: expected the cost of a, as a whole number of nanoseconds"
  "a 1\nb 1152921504606846976" => "line 2: the costs add up to more than 2^60 nanoseconds"
  "a 1\nb 1\na 2"              => "line 3: a is already on line 1"
  "a 1\nb 1 a c"               => "line 2: there is no step named c"
  "a 1 a"                      => "line 1: steps need each other in a circle: a needs a"
  "x 1 a\na 1 b\nb 1 c\nc 1 a" => "line 2: steps need each other in a circle: a needs b needs c needs a"
}

test "a long circle is shortened" {
  text = List.filled_by(20, n => "{n} 1 {(n + 1) % 20}").join("\n")
  expect complaint(text).ends_with("6 needs 7 needs ... needs 0")
}

test "a graph reads back the same from shuffled lines" (sketches: List<Sketch>, seed: u8) {
  written = dag_of(sketches)
  var lines = List.filled_by(
    written.size(),
    n => "{n} {written.costs[n]} {written.needs.row(n).map(need => "{need}").join(" ")}",
  )

  expect parse(lines.join("\n")).dag == written

  var rng = random.new(seed)
  rng.shuffle(edit lines)
  text = lines.join("\n")
  read = parse(text)
  numbers = read.names.map(name => name.to_int() else panic("the names are numbers"))
  expect numbers.sorted() == List.filled_by(written.size(), n => n)
  expect read.dag.costs == numbers.map(n => written.costs[n])
  expect edges_of(read.dag).all(((from, to)) => from < to)
  expect edges_of(read.dag).map(((from, to)) => (numbers[from], numbers[to])).sorted()
    == edges_of(written).sorted()
}
