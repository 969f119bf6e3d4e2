// Draws the values of a block of versions, side by side.
import /src/bounds { Bounds }
import /src/versions

// This is two vectors wide, so that the long operations of one run while those of the next begin.
pub const block_size = 32

pub type Slot = Int where 0 <= it < block_size
pub type Row = [F32; block_size]

pub const zeros: Row = [0.0; block_size]

// Where each version's random numbers begin.
pub type Starts = [u64; block_size]

pub inline fn starts_of(seed: u64, numbers: [Size; block_size]) -> Starts {
  var starts: Starts = [0; block_size]
  for k in 0..block_size { starts[k] = versions.start_of(seed, numbers[k]) }
  starts
}

pub inline fn starts_from(seed: u64, first: Size) -> Starts {
  claim every k in 0..block_size { result[k] == versions.start_of(seed, first + k) }

  var starts: Starts = [0; block_size]
  for k in 0..block_size { starts[k] = versions.start_of(seed, first + k) }
  starts
}

pub inline fn rows(starts: Starts, word: u64, first: Bounds, second: Bounds) -> (Row, Row) {
  claim every k in 0..block_size {
    identical((result.0[k], result.1[k]), versions.draw_pair(starts[k], word, first, second))
  }

  var firsts = zeros, seconds = zeros
  for part in 0..block_size / 16 {
    var bits = [u64(0); 16]
    for k in 0..16 { bits[k] = versions.word_of(starts[16 * part + k], word) }
    for k in 0..16 {
      firsts[16 * part + k] = versions.pick(first, u32.wrap(bits[k]))
    }

    for k in 0..16 {
      seconds[16 * part + k] = versions.pick(second, u32.wrap(bits[k] >> 32))
    }
  }

  (firsts, seconds)
}
