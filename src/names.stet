// The steps' names, copied out of the graph file so that the rest of it can be dropped.
import parallel
import ./graph_file { end_of_word, word }
import ./lines
import ./parts

// Each name has a space before it, as it will in the output.
pub type Names { bytes: List<u8>, bounds: List<u32> }

// A step's name, with the space before it.
pub spec fn Names.spaced(self, step: Int) -> [u8] {
  start = @bounds.get(step) else return []
  end = @bounds.get(step + 1) else return []
  if start <= end <= @bytes.size { @bytes[start..end] } else { [] }
}

// Takes the word at each of `starts`.
pub fn Names.new(file: [u8], starts: [u32]) -> Names {
  claim every step in 0..starts.size { result.spaced(step) == spaced_word(file, starts[step]) }

  var bounds = List<u32>.filled(starts.size + 1, 0)
  parallel.each_index(starts.size, step => {
    bounds[step] = u32(1 + lines.word_end(file, starts[step]) - starts[step])
  })

  parts.sizes_to_starts(edit bounds)

  var bytes = List<u8>.filled(bounds[starts.size], 0)
  firsts = parts.cuts(starts.size)
  parallel.parts(edit bytes, firsts.map(first => Int(bounds[first])), (part, edit out) => {
    invariant every step in 0..firsts[part] {
      bytes[bounds[step]..bounds[step + 1]] == spaced_word(file, starts[step])
    }

    spec base = bounds[firsts[part]]
    var at = 0
    for step in firsts[part]..firsts[part + 1] {
      invariant at == bounds[step] - base
      invariant every done in firsts[part]..step {
        out[bounds[done] - base..bounds[done + 1] - base] == spaced_word(file, starts[done])
      }

      size = Int(bounds[step + 1] - bounds[step]) - 1
      out[at] = ' '
      copy_name(file, starts[step], size, edit out, at + 1)
      at += 1 + size
    }
  })

  Names { bytes, bounds }
}

pub spec fn spaced_word(file: [u8], start: Int) -> [u8] {
  opaque

  [' '] + word(file, start)
}

// Most names are short, and it's quickest to copy a fixed number of bytes, so this may write past
// the name's end.
inline fn copy_name(from: [u8], start: Int, size: Int, edit to: [u8], at: Int) {
  require size >= 0
  claim 0 <= start and start + size <= from.size and 0 <= at and at + size <= to.size
  claim to[..at + size] == (old to)[..at] + from[start..start + size]

  if size <= 16 and start + 16 <= from.size and at + 16 <= to.size {
    to[at..at + 16].copy_from(from[start..start + 16])
  } else {
    to[at..at + size].copy_from(from[start..start + size])
  }
}

// Appends each step's name, after a space.
pub fn Names.add_to(self, edit out: List<u8>, steps: [u32]) {
  claim out == old out + steps.flat_map(step => @spaced(step))

  var at = out.size
  out.grow_by(steps.sum(step => Int(@bounds[step + 1] - @bounds[step])), 0)
  for done, step in steps {
    invariant at == old out.size + steps[..done].sum(each => @size_of(each))
    invariant 0 <= at <= out.size
      and out[..at] == old out + steps[..done].flat_map(each => @spaced(each))

    size = Int(@bounds[step + 1] - @bounds[step])
    copy_name(@bytes, @bounds[step], size, edit out, at)
    at += size
  }
}

spec fn Names.size_of(self, step: Int) -> Int {
  (@bounds.get(step + 1) else 0) - (@bounds.get(step) else 0)
}

pub fn Names.text(self, step: Int) -> Text {
  @bytes[@bounds[step] + 1..@bounds[step + 1]].utf8_lossy()
}

pub spec fn Names.is_named(self, step: Int, name: [u8]) -> Bool {
  @spaced(step).size > 0 and @spaced(step)[1..] == name
}

// Returns the step that has just this name.
pub fn Names.find(self, name: [u8]) -> u32? {
  claim if result is some(step) { @is_named(step, name) }
  claim if result is none {
    every step: Int { not @is_named(step, name) }
  }

  for step in 0..@bounds.size - 1 {
    if @bytes[@bounds[step] + 1..@bounds[step + 1]] == name { return u32(step) }
  }

  none
}
