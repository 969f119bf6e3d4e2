// Puts values in ten groups by their order. Of n values, one that has k strictly below it goes in
// group 10k/n, rounded down. So equal values share a group, and some groups may be empty.
import sorted/numbers

pub const count = 10

pub type Decile = u8 where it < count

pub fn of_numbers(values: [F32]) -> List<Decile> {
  require not values.is_empty()

  of_keys(values.map(key_of))
}

// Angles are ordered counterclockwise, from just after the widest gap between them.
pub fn of_angles(degrees: [F32]) -> List<Decile> {
  require not degrees.is_empty()

  var keys = degrees.map(angle => key_of(without_turns(angle)))
  start = after_widest_gap(sorted(keys))
  for edit key in keys { key = key -% start }  // Those below the start wrap round to the end.
  of_keys(keys)
}

// Keys are in the same order as their values. Adding zero turns -0.0 into 0.0.
fn key_of(value: F32) -> u32 { (value + 0.0).ordered_bits() }

// Returns the same direction, from -180 up to but not including 180. That takes no rounding, where
// moving a small negative angle to just under 360 would make different ones equal.
fn without_turns(degrees: F32) -> F32 {
  F32(F64(degrees) - 360.0 * (F64(degrees) / 360.0).round_half_ceiling())
}

// Of gaps that are equally wide, this takes the one that ends first, counting from -180.
fn after_widest_gap(sorted_keys: [u32]) -> u32 {
  var start = sorted_keys[0], widest = 0.0
  var previous = F64(F32.from_ordered_bits(sorted_keys[sorted_keys.size - 1])) - 360.0
  for key in sorted_keys {
    angle = F64(F32.from_ordered_bits(key))
    if angle - previous > widest {
      widest = angle - previous
      start = key
    }

    previous = angle
  }

  start
}

fn of_keys(keys: [u32]) -> List<Decile> {
  // A key has at least k others below it just when it's above the kth smallest.
  in_order = sorted(keys)
  tops = List.filled_by(count - 1, group => in_order[((group + 1) * keys.size).ceil_div(count) - 1])
  keys.map(key => Decile(tops.count(top => top < key)))
}

fn sorted(keys: [u32]) -> List<u32> {
  var list = copy keys
  numbers.sort_u32s(edit list)
  list
}
