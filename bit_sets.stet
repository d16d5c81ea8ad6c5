// A word as a set of bits, which are numbered from 0 to 63.
import masks

pub type BitIndex = Int where 0 <= it < 64

// How many of the set's bits come before this one.
pub inline fn rank(set: u64, bit: BitIndex) -> Int {
  claim result == count_below(set, bit)

  proof ones_are_counted(set, bit)
  (set & ((u64(1) << bit) - 1)).count_ones()
}

pub inline fn count_of(set: u64) -> Int {
  claim result == count_below(set, 64)

  set.count_ones()
}

// The set's first bit from `start` on, or 64 if it has none.
pub inline fn first_from(set: u64, start: BitIndex) -> Int {
  claim start <= result <= 64 and (result == 64 or has_bit(set, result))
  claim every k in start..result { not has_bit(set, k) }

  masks.first_set_bit(set & ~((u64(1) << start) - 1))
}

// The rest is for claims and proofs, and is never compiled.

pub spec fn count_below(set: u64, limit: Int) -> Int {
  decreases limit
  claim 0 <= result <= max(limit, 0)

  if limit <= 0 { 0 } else { count_below(set, limit - 1) + Int(has_bit(set, limit - 1)) }
}

// The set's bit below `limit` that has `n` others before it.
pub spec fn nth_bit(set: u64, n: Int, limit: Int) -> Int {
  decreases limit
  claim if 0 <= n < count_below(set, limit) {
    0 <= result < limit and has_bit(set, result) and count_below(set, result) == n
  }

  if limit > 0 and n < count_below(set, limit - 1) { nth_bit(set, n, limit - 1) } else { limit - 1 }
}

pub spec fn is_subset(part: u64, whole: u64) -> Bool {
  every k in 0..64 { not has_bit(part, k) or has_bit(whole, k) }
}

spec fn ones_below(set: u64, limit: Int) -> Int {
  opaque
  if limit <= 0 { return 0 }
  if limit >= 64 { set.count_ones() } else { (set & ((u64(1) <<% limit) -% 1)).count_ones() }
}

proof fn one_more_bit(set: u64, k: BitIndex) {
  claim ones_below(set, k + 1) == ones_below(set, k) + Int(has_bit(set, k)) by bits
}

proof fn ones_are_counted(set: u64, limit: Int) {
  require 0 <= limit <= 64
  decreases limit
  claim ones_below(set, limit) == count_below(set, limit)

  if limit > 0 {
    ones_are_counted(set, limit - 1)
    one_more_bit(set, limit - 1)
  }
}

pub proof fn count_grows(set: u64, low: Int, high: Int) {
  require 0 <= low <= high
  decreases high
  claim count_below(set, low) + Int(low < high and has_bit(set, low)) <= count_below(set, high)

  if low < high { count_grows(set, low, high - 1) }
}

pub proof fn count_skips_gap(set: u64, low: Int, high: Int) {
  require 0 <= low <= high, every k in low..high { not has_bit(set, k) }
  decreases high
  claim count_below(set, high) == count_below(set, low)

  if low < high { count_skips_gap(set, low, high - 1) }
}

pub proof fn count_of_first(set: u64, size: Int, limit: Int) {
  require 0 <= limit <= 64, 0 <= size, every k in 0..64 { has_bit(set, k) == (k < size) }
  decreases limit
  claim every k in 0..=limit { count_below(set, k) == min(k, size) }

  if limit > 0 { count_of_first(set, size, limit - 1) }
}

pub proof fn count_of_rest(whole: u64, part: u64, limit: Int) {
  require is_subset(part, whole), 0 <= limit <= 64
  decreases limit
  claim count_below(part, limit) + count_below(whole & ~part, limit) == count_below(whole, limit)

  if limit > 0 { count_of_rest(whole, part, limit - 1) }
}

pub proof fn count_without(set: u64, rest: u64, gone: Int, limit: Int) {
  require 0 <= gone < 64, has_bit(set, gone), 0 <= limit <= 64
  require every k in 0..64 { has_bit(rest, k) == (k != gone and has_bit(set, k)) }
  decreases limit
  claim every k in 0..=limit { count_below(rest, k) == count_below(set, k) - Int(gone < k) }

  if limit > 0 { count_without(set, rest, gone, limit - 1) }
}

// `left` is the set without its first `taken` bits.
pub spec fn is_left(set: u64, left: u64, taken: Int) -> Bool {
  opaque
  next = masks.first_set_bit(left)
  count_below(set, next) == taken and every k in next..64 { has_bit(left, k) == has_bit(set, k) }
}

pub proof fn all_is_left(set: u64) { claim is_left(set, set, 0) }

pub proof fn take_first(set: u64, left: u64, taken: Int) {
  require is_left(set, left, taken)

  spec next = masks.first_set_bit(left)
  claim taken <= count_below(set, 64) and (left == 0) == (taken == count_below(set, 64))
  claim if left != 0 { has_bit(set, next) and count_below(set, next) == taken }
  claim if left != 0 { is_left(set, masks.clear_first_set_bit(left), taken + 1) }

  unfold is_left(set, left, taken)
  if left != 0 {
    rest = masks.clear_first_set_bit(left)
    count_skips_gap(set, next + 1, masks.first_set_bit(rest))
  }
}

pub proof fn small_subsets(part: u64, whole: u64) {
  require is_subset(part, whole), whole <= 1
  claim part <= whole
}
