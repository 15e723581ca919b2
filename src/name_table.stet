// Finds steps by name. It's a hash table in *shards*, so that several cores can fill it.
import parallel
import splitmix
import ./graph_file { end_of_word, word }
import ./lines
import ./parts
import ./piles { Piles, Ranges }

// A slot is 0 if it's empty. Otherwise the bits of `step_mask` hold a step's number plus 1, and the
// rest hold bits of its name's hash. Each shard is twice as large as its names, plus one slot.
pub type NameTable {
  pub readonly file: [u8],
  pub readonly name_starts: [u32],
  seed: u64,
  step_mask: u32,
  ranges: Ranges,
  shard_starts: List<Int>,
  slots: List<u32>,
}

// These give the places in the file where the names start.
pub data Repeated { at: Int, first_at: Int }
pub data Unknown { at: Int }

data Entry { hash: u32, step: u32 }

// Fails with the first name in the file that has come before.
pub fn NameTable.new(file: [u8], name_starts: [u32], seed: u64) -> NameTable {
  claim if succeeds { result.file == file and result.name_starts == name_starts }

  ranges = Ranges(u32.max_value(), name_starts.size)
  firsts = parts.cuts(name_starts.size)
  dealt = parallel.filled_by(firsts.size - 1, part => {
    entries = List.filled_by(firsts[part + 1] - firsts[part], at => {
      step = u32(firsts[part] + at)
      start = name_starts[step]
      Entry { hash: hash_of(file, start, lines.word_end(file, start), seed), step }
    })

    Piles.of(entries, ranges.count, entry => ranges.pile_of(entry.hash))
  })

  entry_starts = piles.starts(dealt, ranges.count)
  shard_starts = List.filled_by(entry_starts.size, shard => 2 * entry_starts[shard] + shard)
  step_mask = u32((1 << u64(name_starts.size).bit_width()) - 1)
  var slots = List<u32>.filled(shard_starts[ranges.count], 0)
  var known = NameTable { file, name_starts, seed, step_mask, ranges, shard_starts, slots: [] }
  repeats = parallel.map_parts(edit slots, shard_starts, (number, edit shard) => {
    known.fill(edit shard, dealt, number)
  })

  if repeats.filter_map(repeat => repeat).min_by(repeat => repeat.at) is some(first) { fail first }
  known.slots = slots
  known
}

fn NameTable.fill(self, edit shard: [u32], dealt: [Piles<Entry>], number: Int) -> Repeated? {
  for part in dealt {
    for entry in part.pile(number) {
      at = @probe(shard, entry.hash, step => @is_named(step, @name_starts[entry.step]))
      if shard[at] != 0 {
        return Repeated {
          at: @name_starts[entry.step],
          first_at: @name_starts[@step_in(shard[at])],
        }
      }

      shard[at] = @tag(entry.hash) | (entry.step + 1)
    }
  }

  none
}

// Whether the word at `start` is the name of `step`.
pub spec fn is_name_of(file: [u8], name_starts: [u32], step: u32, start: Int) -> Bool {
  step < name_starts.size and word(file, name_starts[step]) == word(file, start)
}

// Replaces where each name starts with its step's number, or fails with the first that has none.
pub fn NameTable.look_up_all(self, edit names: [u32]) {
  // However the hashes collide, a name is never taken for another.
  claim if succeeds {
    every at in 0..names.size { is_name_of(@file, @name_starts, names[at], (old names)[at]) }
  }

  // Each pass keeps its failure, since the prover can't follow a pass that fails.
  var unknowns = List<Unknown?>.filled(names.size.ceil_div(chunk_size), none)
  parallel.each_index(unknowns.size, n => {
    invariant every at in n * chunk_size..names.size { names[at] == (old names)[at] }
    invariant every at in 0..min(n * chunk_size, names.size) {
      unknowns[at / chunk_size] is not none
        or is_name_of(@file, @name_starts, names[at], (old names)[at])
    }

    @look_up_chunk(edit names.chunk_up_to(n, chunk_size)) catch unknown { unknowns[n] = unknown }
  })

  for unknown in unknowns {
    if unknown is some(first) { fail first }
  }
}

fn NameTable.look_up_chunk(self, edit names: [u32]) {
  claim if succeeds {
    every at in 0..names.size { is_name_of(@file, @name_starts, names[at], (old names)[at]) }
  }

  var done = 0
  while done < names.size {
    end = min(done + batch_size, names.size)
    @look_up_batch(edit names[done..end])
    done = end
  }
}

const chunk_size = 8192
const batch_size = 64

// Finding a name reads its slot, where that step's name starts, and then the name. Each stage asks
// for what the next will read, for a whole batch, so that their waits for memory overlap.
simd fn NameTable.look_up_batch(self, edit names: [u32]) {
  require names.size <= batch_size
  claim if succeeds {
    every at in 0..names.size { is_name_of(@file, @name_starts, names[at], (old names)[at]) }
  }

  var hashes = [u32(0); batch_size], guesses = [u32(0); batch_size], sizes = [0; batch_size]
  for at, start in names {
    end = lines.word_end(@file, start)
    sizes[at] = end - start
    hashes[at] = hash_of(@file, start, end, @seed)
    shard = @shard(hashes[at])
    shard.prefetch(@home(shard, hashes[at]))
  }

  for at in 0..names.size {
    guesses[at] = @find(hashes[at], _ => true) else u32.max_value()
    @name_starts.prefetch(guesses[at])
  }

  for guess in guesses[..names.size] {
    if @name_starts.get(guess) is some(start) { @file.prefetch(start) }
  }

  for at, edit name in names {
    if @name_starts.get(guesses[at]) is some(start)
        and is_same_word(@file, name, sizes[at], start) {
      name = guesses[at]
    } else {
      name = @find(hashes[at], step => @is_named(step, name)) else fail Unknown { at: name }
    }
  }
}

inline fn NameTable.find(self, hash: u32, is_match: fn(u32) -> Bool) -> u32? {
  shard = @shard(hash)
  slot = shard[@probe(shard, hash, is_match)]
  if slot == 0 { none } else { @step_in(slot) }
}

// Returns the position of the slot that matches, or else of the empty one where it would go.
inline fn NameTable.probe(self, shard: [u32], hash: u32, is_match: fn(u32) -> Bool) -> Int {
  var at = @home(shard, hash)
  loop {
    slot = shard[at]
    if slot == 0 or (slot & ~@step_mask == @tag(hash) and is_match(@step_in(slot))) { return at }
    at = if at + 1 == shard.size { 0 } else { at + 1 }
  }
}

// A hash's top bits choose the shard, the next ones the first slot to try, and the lowest the tag.
inline fn NameTable.shard(self, hash: u32) -> [u32] {
  number = @ranges.pile_of(hash)
  @slots[@shard_starts[number]..@shard_starts[number + 1]]
}

inline fn NameTable.home(self, shard: [u32], hash: u32) -> Int {
  ((hash - @ranges.first_of(@ranges.pile_of(hash))) * shard.size) >> @ranges.shift
}

inline fn NameTable.tag(self, hash: u32) -> u32 { hash *% (@step_mask + 1) }

inline fn NameTable.step_in(self, slot: u32) -> u32 { (slot & @step_mask) - 1 }

fn NameTable.is_named(self, step: u32, start: Int) -> Bool {
  claim if result { is_name_of(@file, @name_starts, step, start) }

  is_same_word(@file, start, lines.word_end(@file, start) - start, @name_starts[step])
}

// Whether the word of `size` bytes at `start` is also the word at `other`.
inline fn is_same_word(file: [u8], start: Int, size: Int, other: Int) -> Bool {
  claim if result and start + size == end_of_word(file, start) {
    word(file, start) == word(file, other)
  }

  if size <= 16 and max(start, other) + 16 < file.size {
    proof same_low_bytes(file, start, other, size)
    proof same_low_bytes(file, start + 8, other + 8, size - 8)
    return (short_word(file, start, size) == short_word(file, other, size))
      and lines.is_word_end(file[other + size])
  }

  file[start..start + size] == file[other..lines.word_end(file, other)]
}

// Returns up to 16 bytes as two numbers, padded with zeros. There have to be 16 in the file.
inline fn short_word(file: [u8], start: Int, size: Int) -> (u64, u64) {
  claim start >= 0 and size >= 0
  claim result.0 == file.load_le64(start) & mask_of(size)
  claim result.1 == file.load_le64(start + 8) & mask_of(size - 8)

  (low, high) = byte_masks[size]
  (file.load_le64(start) & low, file.load_le64(start + 8) & high)
}

spec fn mask_of(count: Int) -> u64 { u64.wrap((1 << (8 * count.clamp(0, 8))) - 1) }

proof fn same_low_bytes(file: [u8], a: Int, b: Int, count: Int) {
  require max(a, b) + 8 <= file.size
  claim if min(a, b) >= 0
      and file.load_le64(a) & mask_of(count) == file.load_le64(b) & mask_of(count) {
    file[a..a + count.clamp(0, 8)] == file[b..b + count.clamp(0, 8)]
  }

  if min(a, b) < 0 or file.load_le64(a) & mask_of(count) != file.load_le64(b) & mask_of(count) {
    return
  }

  prove every k in 0..count.clamp(0, 8) { file[a + k] == file[b + k] } by {
    same_byte(file.load_le64(a), file.load_le64(b), count.clamp(0, 8), k)
  }
}

proof fn same_byte(a: u64, b: u64, count: Int, k: Int) {
  require 0 <= k < count <= 8, a & mask_of(count) == b & mask_of(count)
  claim byte_of(a, k) == byte_of(b, k)
}

const byte_masks: List<(u64, u64)> =
  List.filled_by(17, size => (low_bytes(size), low_bytes(size - 8)))

fn low_bytes(count: Int) -> u64 {
  if count >= 8 { u64.max_value() } else { (u64(1) << (8 * max(count, 0))) - 1 }
}

inline fn hash_of(file: [u8], start: Int, end: Int, seed: u64) -> u32 {
  var state = seed ^ u64(end - start), at = start
  loop {
    size = min(end - at, 16)
    (low, high) = if at + 16 <= file.size {
      short_word(file, at, size)
    } else {
      (
        file[at..at + min(size, 8)].load_le64_padded(),
        file[at + min(size, 8)..at + size].load_le64_padded(),
      )
    }

    state = splitmix.mix(splitmix.mix(state ^ low) ^ high)
    at += 16
    if at >= end { return u32(state >> 32) }
  }
}
