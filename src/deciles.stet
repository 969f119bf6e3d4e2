// Puts values in ten groups by their order. Of n values, one that has k strictly below it goes in
// group 10k/n, rounded down. So equal values share a group, and some groups may be empty.
import sorted/numbers

pub const count = 10

pub type Decile = u8 where it < count

pub fn of_numbers(values: [F32]) -> List<Decile> {
  require not values.is_empty()

  of_keys(values.map(key_of))
}

// Angles are ordered counterclockwise, from just after the widest gap between them.
pub fn of_angles(degrees: [F32]) -> List<Decile> {
  require not degrees.is_empty()

  var keys = degrees.map(angle => key_of(without_turns(angle)))
  start = after_widest_gap(sorted(keys))
  for edit key in keys { key = key -% start }  // Those below the start wrap round to the end.
  of_keys(keys)
}

// Keys are in the same order as their values. Adding zero turns -0.0 into 0.0.
fn key_of(value: F32) -> u32 { (value + 0.0).ordered_bits() }

// Returns the same direction, from -180 up to but not including 180. That takes no rounding, where
// moving a small negative angle to just under 360 would make different ones equal.
fn without_turns(degrees: F32) -> F32 {
  F32(F64(degrees) - 360.0 * (F64(degrees) / 360.0).round_half_ceiling())
}

// Of gaps that are equally wide, this takes the one that ends first, counting from -180.
fn after_widest_gap(sorted_keys: [u32]) -> u32 {
  var start = sorted_keys[0], widest = 0.0
  var previous = F64(F32.from_ordered_bits(sorted_keys[sorted_keys.size - 1])) - 360.0
  for key in sorted_keys {
    angle = F64(F32.from_ordered_bits(key))
    if angle - previous > widest {
      widest = angle - previous
      start = key
    }

    previous = angle
  }

  start
}

fn of_keys(keys: [u32]) -> List<Decile> {
  require not keys.is_empty()

  claim result.size == keys.size
  claim every at, key in keys {
    result[at] == 10 * keys.count(other => other < key) / keys.size
  }

  // A key has at least k others below it just when it's above the kth smallest. So its group is
  // the number of groups whose top it's above.
  in_order = sorted(keys)
  tops = List.filled_by(count - 1, group => in_order[((group + 1) * keys.size).ceil_div(count) - 1])
  prove every key in keys {
    tops.count(top => top < key) == 10 * keys.count(other => other < key) / keys.size
  } by {
    spec below = in_order.count(other => other < key)
    sorted_splits(in_order, key)
    counts_a_prefix(tops, key, 10 * below / keys.size)
  }

  keys.map(key => Decile(tops.count(top => top < key)))
}

proof fn sorted_splits(in_order: [u32], key: u32) {
  require every i in 1..in_order.size { in_order[i - 1] <= in_order[i] }

  claim every at, other in in_order { (other < key) == (at < in_order.count(each => each < key)) }

  if not in_order.is_empty() { sorted_splits(in_order[..in_order.size - 1], key) }
}

proof fn counts_a_prefix(tops: [u32], key: u32, size: Int) {
  require 0 <= size <= tops.size and every at, top in tops { (top < key) == (at < size) }

  claim tops.count(top => top < key) == size

  if not tops.is_empty() {
    counts_a_prefix(tops[..tops.size - 1], key, min(size, tops.size - 1))
  }
}

fn sorted(keys: [u32]) -> List<u32> {
  var list = copy keys
  numbers.sort_u32s(edit list)
  list
}
