// For proofs: the numbers of the versions that a mask's bits stand for.

// Returns each of `numbers` whose bit is set.
pub spec fn picked(mask: u64, numbers: [Int]) -> [Int] {
  last = numbers.last() else return []
  picked(mask, numbers[..numbers.size - 1])
    + if has_bit(mask, numbers.size - 1) { [last] } else { [] }
}

pub proof fn picks_none(numbers: [Int]) { claim picked(0, numbers).size == 0 }

// Only the numbers at the set bits matter.
pub proof fn picks_alike(a: u64, these: [Int], b: u64, those: [Int]) {
  require these.size == those.size
  require every k in 0..these.size {
    has_bit(a, k) == has_bit(b, k) and (not has_bit(a, k) or these[k] == those[k])
  }

  claim picked(a, these) == picked(b, those)

  if these.size > 0 {
    picks_alike(a, these[..these.size - 1], b, those[..those.size - 1])
  }
}

pub proof fn picks_in_parts(whole: u64, a: u64, b: u64, numbers: [Int]) {
  require a | b == whole and a & b == 0

  claim every n: Int {
    picked(whole, numbers).count_of(n)
      == picked(a, numbers).count_of(n) + picked(b, numbers).count_of(n)
  }

  if numbers.size > 0 {
    picks_in_parts(whole, a, b, numbers[..numbers.size - 1])
    bit_in_parts(whole, a, b, numbers.size - 1)
  }
}

proof fn bit_in_parts(whole: u64, a: u64, b: u64, k: Int) {
  require a | b == whole and a & b == 0

  claim Int(has_bit(whole, k)) == Int(has_bit(a, k)) + Int(has_bit(b, k))
}

// `with_bit` is `without` and bit `k`.
pub proof fn picks_one_more(with_bit: u64, without: u64, k: Int, numbers: [Int]) {
  require 0 <= k < numbers.size and has_bit(with_bit, k) and not has_bit(without, k)
  require every j in 0..numbers.size { j == k or has_bit(with_bit, j) == has_bit(without, j) }

  claim every n: Int {
    picked(with_bit, numbers).count_of(n)
      == picked(without, numbers).count_of(n) + Int(numbers[k] == n)
  }

  earlier = numbers[..numbers.size - 1]
  if k < earlier.size {
    picks_one_more(with_bit, without, k, earlier)
  } else {
    picks_alike(with_bit, earlier, without, earlier)
  }
}

spec fn low_bits(mask: u64, count: Int) -> u64 {
  if 0 <= count < 64 { mask & ((u64(1) <<% count) -% 1) } else { mask }
}

proof fn one_more_bit(mask: u64, k: Int) {
  require 0 <= k < 32

  claim low_bits(mask, k + 1).count_ones() == low_bits(mask, k).count_ones() + Int(has_bit(mask, k))
}

proof fn picks_low_bits(mask: u64, numbers: [Int]) {
  require numbers.size <= 32

  claim picked(mask, numbers).size == low_bits(mask, numbers.size).count_ones()

  if numbers.size > 0 {
    picks_low_bits(mask, numbers[..numbers.size - 1])
    one_more_bit(mask, numbers.size - 1)
  }
}

pub proof fn picks_as_many_as_bits(mask: u64, numbers: [Int]) {
  require numbers.size <= 32 and mask >> numbers.size == 0

  claim picked(mask, numbers).size == mask.count_ones()

  picks_low_bits(mask, numbers)
  prove low_bits(mask, numbers.size) == mask
}

pub proof fn picks_first(mask: u64, first: Int, count: Int, size: Int) {
  require 0 < count <= 64 and size >= 0 and mask == u64.max_value() >> (64 - count)
  decreases size

  claim every n: Int {
    picked(mask, range_list(first, first + size)).count_of(n)
      == Int(first <= n < first + min(count, size))
  }

  if size > 0 {
    picks_first(mask, first, count, size - 1)
    prove has_bit(mask, size - 1) == (size <= count)
  }
}

proof fn range_has_each_once(first: Int, count: Int, n: Int) {
  require count >= 0
  decreases count

  claim range_list(first, first + count).count_of(n) == Int(first <= n < first + count)

  if count > 0 { range_has_each_once(first, count - 1, n) }
}

// A list that has each number of a range once is as long as that range.
pub proof fn once_each(numbers: [Int], first: Size, count: Size) {
  require every n: Int { numbers.count_of(n) == Int(first <= n < first + count) }
  require every n in numbers { Int.min_value() <= n <= Int.max_value() }

  claim numbers.size == count

  spec range = range_list(first, first + count)
  prove every n in numbers + range { numbers.count_of(n) == range.count_of(n) } by {
    range_has_each_once(first, count, n)
  }

  permutation_size(numbers, range)
}

// A sorted list with no repeats rises at every item.
pub proof fn rises(numbers: [Size], i: Int) {
  require 1 <= i < numbers.size and numbers[i - 1] <= numbers[i]
  require numbers.count_of(numbers[i]) <= 1

  claim numbers[i - 1] < numbers[i]
}
