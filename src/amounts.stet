// Numbers of bytes, and the arithmetic that layouts do on them.

pub const max_size: u64 = (1 << 63) - 1
pub const max_alignment: u64 = 1 << 62

// Stands for every number above `max_size`. No operation makes a number smaller, so an overflow
// stays an overflow until the end of a calculation.
pub const too_large: u64 = 1 << 63

pub type ByteCount = u64 where it <= max_size
pub type Alignment = u64 where it <= max_alignment and it.is_power_of_two()

// The N of `size(T) <= N`.
pub type SizeLimit = u64 where it <= 1 << 62

// A number of bytes, or `too_large`.
pub type Amount = u64 where it <= too_large

// The Amount that stands for an exact number.
pub spec fn capped(n: Int) -> Int {
  if n > too_large { too_large } else { n }
}

pub spec fn is_alignment(n: Int) -> Bool { 1 <= n <= max_alignment and n.is_power_of_two() }

pub spec fn is_multiple(n: Int, factor: Int) -> Bool {
  opaque
  n >= 0 and factor > 0 and n % factor == 0
}

// The first multiple of `step` at or after `n`.
pub spec fn rounded(n: Int, step: Int) -> Int {
  opaque

  claim result >= n
  claim if n >= 0 and step > 0 { is_multiple(result, step) and result < n + step }

  if n < 0 or step <= 0 or n % step == 0 { n } else { n - n % step + step }
}

// The largest of the numbers, or 0 if there are none.
pub spec fn highest(numbers: [Int]) -> Int {
  claim result >= 0 and every n in numbers { n <= result }
  claim result == 0 or any n in numbers { n == result }

  last = numbers.last() else return 0
  max(highest(numbers[..numbers.size - 1]), last)
}

pub fn read_count(digits: Str) -> ByteCount? { ByteCount.of(try digits.to_u64()) }

pub fn read_alignment(digits: Str) -> Alignment? { Alignment.of(try digits.to_u64()) }

pub fn read_size_limit(digits: Str) -> SizeLimit? { SizeLimit.of(try digits.to_u64()) }

pub fn add(a: Amount, b: Amount) -> Amount {
  claim result == capped(a + b)

  if a > too_large - b { too_large } else { a + b }
}

pub fn round(n: Amount, alignment: Alignment) -> Amount {
  claim result == rounded(n, alignment)

  (n + (alignment - 1)) & ~(alignment - 1)
}

pub fn divides(alignment: Alignment, n: u64) -> Bool {
  claim result == is_multiple(n, alignment)

  n & (alignment - 1) == 0
}

// `rounded` skips no multiple, so it never adds more padding than it has to.
pub proof fn rounded_is_least(n: Int, step: Int, multiple: Int) {
  require 0 <= n <= multiple, is_multiple(multiple, step)
  claim rounded(n, step) <= multiple
}

// Rounding never takes a number past a multiple of the step.
pub proof fn rounding_stays_within(n: Int, step: Int, limit: Int) {
  claim if n >= 0 and is_multiple(limit, step) {
    limit >= 0 and (rounded(n, step) <= limit) == (n <= limit)
  }
}

pub proof fn smaller_alignment_divides(small: Int, large: Int) {
  require is_alignment(small), is_alignment(large), small <= large
  claim is_multiple(large, small)
}

pub proof fn multiple_of_smaller_alignment(n: Int, small: Int, large: Int) {
  require is_alignment(small), is_alignment(large), small <= large, is_multiple(n, large)
  claim is_multiple(n, small)
}

pub proof fn last_multiple_that_fits(n: Int, step: Int) {
  require is_alignment(step), is_multiple(n, step), n <= max_size
  claim n <= too_large - step
}

pub proof fn rounding_keeps_multiples(n: Int, step: Int, factor: Int) {
  require is_alignment(step), is_alignment(factor), n >= 0
  claim if is_multiple(n, factor) or is_multiple(step, factor) {
    is_multiple(rounded(n, step), factor)
  }
}

pub proof fn rounding_down_keeps_multiples(n: Int, step: Int, factor: Int) {
  require is_alignment(step), is_alignment(factor), is_multiple(n, factor)
  claim is_multiple(n - n % step, step) and is_multiple(n - n % step, factor)
}

pub proof fn rounding_grows(n: Int, step: Int, larger_n: Int, larger_step: Int) {
  require 0 <= n <= larger_n, is_alignment(step), is_alignment(larger_step), step <= larger_step
  claim rounded(n, step) <= rounded(larger_n, larger_step)

  multiple_of_smaller_alignment(rounded(larger_n, larger_step), step, larger_step)
}

pub proof fn rounded_alignment_is_max(a: Int, b: Int) {
  require is_alignment(a), is_alignment(b)
  claim rounded(a, b) == max(a, b)
}

pub proof fn rounding_keeps_cap(n: Int, step: Int) {
  require n >= 0, is_alignment(step)
  claim rounded(capped(n), step) == capped(rounded(n, step))
}

pub proof fn residues_add(x: Int, x_residue: Int, y: Int, y_residue: Int, modulus: Int) {
  require x_residue >= 0, y_residue >= 0
  require is_multiple(x - x_residue, modulus), is_multiple(y - y_residue, modulus)
  claim is_multiple(x + y - (x_residue + y_residue) % modulus, modulus)
}

// A power of two that divides `factor * count` can be found from the low bits of that product.
pub proof fn factors_multiply(n: Int, factor: Int, count: Int, unit: Int) {
  require is_multiple(n, factor), count >= 0, is_alignment(unit)
  require is_multiple(factor * count % max_alignment, unit)
  claim is_multiple(count * n, unit)

  smaller_alignment_divides(unit, max_alignment)
}

pub proof fn rounding_skips_multiples(base: Int, rest: Int, step: Int) {
  require is_multiple(base, step), rest >= 0
  claim rounded(base + rest, step) == base + rounded(rest, step)
}

pub proof fn roundings_merge(n: Int, first: Int, second: Int) {
  require n >= 0, is_alignment(first), is_alignment(second)
  claim rounded(rounded(n, first), second) == rounded(n, max(first, second))

  if first < second { rounding_grows(n, first, n, second) }
}

pub proof fn roundings_commute(n: Int, first: Int, second: Int, third: Int) {
  require n >= 0, is_alignment(first), is_alignment(second), is_alignment(third)
  claim rounded(rounded(n, first), rounded(second, third))
    == rounded(rounded(n, second), max(first, third))

  // Each side is one rounding, to the largest of the three.
  rounded_alignment_is_max(second, third)
  roundings_merge(n, first, max(second, third))  // the left side
  roundings_merge(n, second, max(first, third))  // the right side
}
