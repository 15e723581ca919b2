import random
import ./models { Sketch, dag_of, edges_of, graph_lines, random_dag, shuffled_lines }
import ./plain_steps

fn Steps.name_list(self) -> List<Text> { List.filled_by(@dag.size(), step => @names.text(step)) }

// Also checks that the plain version reads the same steps, or finds the same mistake.
fn complaint(text: Str, seed: u64 = 0) -> Text {
  read = parse(text, seed) catch mistake {
    _ = plain_steps.parse(text) catch expected {
      expect mistake == expected
      return mistake.message()
    }

    panic("the plain version finds no mistake")
  }

  expect (read.name_list(), read.dag) == plain_steps.parse(text)
  "no mistake"
}

test "it reads comments, blank lines, tabs, CR LF, repeated needs and steps in any order" {
  read = parse("\u{feff}# a build\r\npack 30 mesh\tmesh é # last\r\n\n  mesh 0\r\né\t7 mesh", 0)
  expect read.name_list() == ["mesh", "é", "pack"]
  expect read.dag == Dag { costs: [0, 7, 30], needs: Rows.of([[], [0], [0, 1]]) }
  expect read.file_order() == [2, 0, 1]
}

test complaint {
  ""                           => "no mistake"
  "a 1152921504606846976"      => "no mistake"
  "a"                          => "line 1: expected the cost of a, as a whole number of nanoseconds"
  "\na -1"                     => "line 2: expected the cost of a, as a whole number of nanoseconds"
  "a 1.5"                      => "line 1: expected the cost of a, as a whole number of nanoseconds"
  "a 1\nb 1152921504606846976" => "line 2: the costs add up to more than 2^60 nanoseconds"
  "a 1\nb 1\na 2"              => "line 3: a is already on line 1"
  "a 1\nb 1 a c"               => "line 2: there is no step named c"
  "a 1 a"                      => "line 1: steps need each other in a circle: a needs a"
  "x 1 a\na 1 b\nb 1 c\nc 1 a" => "line 2: steps need each other in a circle: a needs b needs c needs a"
}

test "a long circle is shortened" {
  text = List.filled_by(20, n => "{n} 1 {(n + 1) % 20}").join("\n")
  expect complaint(text).ends_with("6 needs 7 needs ... needs 0")
}

test "a graph reads back the same from shuffled lines" (sketches: List<Sketch>, seed: u8) {
  written = dag_of(sketches)
  expect parse(graph_lines(written).join("\n"), seed).dag == written

  lines = shuffled_lines(written, seed)
  text = lines.join("\n")
  read = parse(text, seed)
  numbers = read.name_list().map(name => name.to_int() else panic("the names are numbers"))
  expect numbers.sorted() == List.filled_by(written.size(), n => n)
  expect read.file_order().map(step => read.names.text(step))
    == lines.map(line => copy line.cut(' ').0)
  expect read.dag.costs == numbers.map(n => written.costs[n])
  expect edges_of(read.dag).all(((from, to)) => from < to)
  expect edges_of(read.dag).map(((from, to)) => (numbers[from], numbers[to])).sorted()
    == edges_of(written).sorted()
}

test "any text is read as the plain version reads it" (text: Text, seed: u64) {
  _ = complaint(text, seed)
}

// The names are of many lengths, begin alike, and hold bytes that are easy to take for a space.
fn name_of(number: Int) -> Text {
  stems = [
    "", "!", "é\x0b", "seven__", "\"\x00_long_as_16_", "a_name_that_is_longer_than_thirty_two",
  ]
  "{stems[number % 6]}{number / 6}"
}

const endings = ["\n", "\r\n", "\r"]

// Writes a graph in every way that the format allows. About one line in `rarity` has a mistake.
fn untidy_file(seed: u32, size: Size, rarity: Int) -> Text {
  var rng = random.new(seed)
  graph = random_dag(seed, size)
  var file = List<Text>()
  for step in 0..size {
    var words = [name_of(step), "{graph.costs[step].zero_pad(1 + rng.below(12))}"].list()
    for need in graph.needs.row(step) { words.grow_by(1 + rng.below(9) / 8, name_of(need)) }
    if rng.below(rarity) == 0 {
      match rng.below(5) {
        0 => words[0] = name_of(rng.below(size))
        1 => words[1] = "{dag.max_time / (1 + rng.below(2))}"
        2 => words[1] = ["", "1x", "9223372036854775807", "9223372036854775808"][rng.below(4)]
        else => words.push(name_of(rng.below(size + 3)))
      }
    }

    line = words.join([" ", " ", "\t", " \x0c "][rng.below(4)])
    file.push(
      ["", "", " ", endings[rng.below(3)], "# a 1" + endings[rng.below(3)]][rng.below(5)]
        + line
        + ["", "", "\r", "#x", " # y"][rng.below(5)]
    )
  }

  if rng.below(2) == 0 { rng.shuffle(edit file) }
  file.map(line => line + endings[rng.below(3)]).join("").trim_suffix("\n")
}

test "untidy files are read as the plain version reads them" (seed: u32, size: u8) {
  _ = complaint(untidy_file(seed, size % 64, 30), seed)
}

test "byte-order marks at the starts of lines change nothing" (seed: u32, size: u8) {
  var rng = random.new(seed), marked = ""
  text = untidy_file(seed, size % 32, 30)
  for at, char in text.char_list() {
    is_line_start = at == 0 or marked.ends_with("\n") or (marked.ends_with("\r") and char != '\n')
    if is_line_start { marked.add("\u{feff}".repeat(rng.below(3))) }
    marked.push_char(char)
  }

  expect complaint(marked, seed) == complaint(text, seed)
}

test "anywhere else, a byte-order mark is part of its word" {
  read = parse(" \u{feff}a 1\na\u{feff} 2 \u{feff}a\n\u{feff}\u{fefe} 3\n\u{feff}", 0)
  expect read.name_list() == ["\u{feff}a", "a\u{feff}", "\u{fefe}"]
  expect complaint("a 1\nb 2 \u{feff}a") == "line 2: there is no step named \u{feff}a"
  expect complaint("a \u{feff}1").starts_with("line 1: expected the cost of a")
}

test "files that are split among the cores are read as the plain version reads them" {
  set_time_limit(120s)
  expect complaint(untidy_file(1, 35_000, 1 << 40)) == "no mistake"
  expect complaint(untidy_file(each(2, 3), 35_000, 5000)) != "no mistake"
}

// No claim says that the names are all different, and the others take that for granted.
test "a repeated name is found, whatever its length and whatever follows it" (size: u8, seed: u64) {
  name = "n".repeat(1 + size % 40)
  for tail in [" 2", "\t2 x # Sixteen bytes can be read at once here."] {
    expect complaint("{name} 1\nx 1\n{name}{tail}", seed) == "line 3: {name} is already on line 1"
  }
}

test "one mistake at the end of a file that's split among the cores is found" {
  set_time_limit(120s)
  ending = endings[each(0..3)]
  good = List.filled_by(33_000, n => if n == 0 { "s0 1" } else { "s{n} 1 s{n / 2}" }).join(ending)
  for (last, problem) in [
    ("s0 1", Problem.repeated("s0", 1)),
    ("s32999 1", :repeated("s32999", 33_000)),
    ("end 1 s33000", :unknown("s33000")),
    ("end 1 end", :circle(["end"])),
    ("end", :bad_cost("end")),
    ("end {dag.max_time - 32_999}", :too_costly),
  ] {
    _ = parse("{good}{ending}{last}", 0) catch mistake {
      expect mistake == Mistake { line: 33_001, problem }
      continue
    }

    panic("it accepted {last}")
  }
}
