// What a graph file says, for claims about reading it. A word is given by where it starts.

// The words of each line that has any, from the line at `at` on. Such an *entry* is a step's name,
// its cost and its needs.
pub spec fn entries_from(file: [u8], at: Int) -> [List<Int>] {
  decreases max(file.size - at, 0)

  if not (0 <= at < file.size) { return [] }
  words = words_from(file, end_of_marks(file, at))
  rest = entries_from(file, end_of_line(file, at) + 1)
  if words.size == 0 { rest } else { [words] + rest }
}

// Byte-order marks are ignored at the start of a line, and nowhere else.
pub spec fn end_of_marks(file: [u8], at: Int) -> Int {
  decreases max(file.size - at, 0)

  is_mark =
    0 <= at <= file.size - 3 and file[at] == 0xef and file[at + 1] == 0xbb and file[at + 2] == 0xbf
  if is_mark { end_of_marks(file, at + 3) } else { at }
}

// The words from `at` to the end of the line, or to its comment.
pub spec fn words_from(file: [u8], at: Int) -> [Int] {
  decreases max(file.size - at, 0)

  if not (0 <= at < file.size) or is_line_break(file[at]) or file[at] == '#' { return [] }
  if is_gap(file[at]) { return words_from(file, at + 1) }
  [at] + words_from(file, end_of_word(file, at))
}

pub spec fn word(file: [u8], at: Int) -> [u8] {
  if 0 <= at <= file.size { file[at..end_of_word(file, at)] } else { [] }
}

pub spec fn is_gap(byte: u8) -> Bool { byte is ' ' | '\t' | '\x0c' | '#' or is_line_break(byte) }

// CR LF needs no case of its own, since the empty line between the two has no entry.
pub spec fn is_line_break(byte: u8) -> Bool { byte is '\n' | '\r' }

pub spec fn end_of_word(file: [u8], at: Int) -> Int {
  decreases max(file.size - at, 0)
  claim at <= result <= max(at, file.size)
  claim if 0 <= at and result < file.size { is_gap(file[result]) }
  claim if 0 <= at {
    every inside in at..result { not is_gap(file[inside]) }
  }

  if 0 <= at < file.size and not is_gap(file[at]) { end_of_word(file, at + 1) } else { at }
}

pub spec fn end_of_line(file: [u8], at: Int) -> Int {
  decreases max(file.size - at, 0)
  claim at <= result <= max(at, file.size)
  claim if 0 <= at and result < file.size { is_line_break(file[result]) }
  claim if 0 <= at {
    every inside in at..result { not is_line_break(file[inside]) }
  }

  if 0 <= at < file.size and not is_line_break(file[at]) { end_of_line(file, at + 1) } else { at }
}
