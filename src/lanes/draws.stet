// Draws the values of a block of versions, side by side.
import /src/bounds { Bounds }
import /src/versions

// How many F32s the widest vector holds.
const vector_size = 16

// With two vectors, the long operations of one run while those of the next begin.
pub const block_size = 2 * vector_size

pub type Slot = Int where 0 <= it < block_size
pub type Row = [F32; block_size]

pub const zeros: Row = [0.0; block_size]

// Where each version's random numbers begin.
pub type Starts = [u64; block_size]

pub inline fn starts_of(seed: u64, numbers: [Size; block_size]) -> Starts {
  var starts: Starts = [0; block_size]
  for k in 0..block_size { starts[k] = versions.start_of(seed, numbers[k]) }
  starts
}

pub inline fn starts_from(seed: u64, first: Size) -> Starts {
  claim every k in 0..block_size { result[k] == versions.start_of(seed, first + k) }

  var starts: Starts = [0; block_size]
  for k in 0..block_size { starts[k] = versions.start_of(seed, first + k) }
  starts
}

// Returns the two values that this word gives, in each of a block's versions.
//
// It fills a vector of each row at a time. A word is twice as wide as a value, so the words get a
// loop of their own, and each row's loop then makes one whole vector from their halves. A single
// loop gives the same values, but made a search about 1% slower with AVX-512.
pub inline fn rows(starts: Starts, word: u64, first: Bounds, second: Bounds) -> (Row, Row) {
  claim every k in 0..block_size {
    identical((result.0[k], result.1[k]), versions.draw_pair(starts[k], word, first, second))
  }

  var firsts = zeros, seconds = zeros
  for part in 0..block_size / vector_size {
    base = vector_size * part
    var bits = [u64(0); vector_size]
    for k in 0..vector_size { bits[k] = versions.word_of(starts[base + k], word) }
    for k in 0..vector_size { firsts[base + k] = versions.pick(first, u32.wrap(bits[k])) }
    for k in 0..vector_size {
      seconds[base + k] = versions.pick(second, u32.wrap(bits[k] >> 32))
    }
  }

  (firsts, seconds)
}
