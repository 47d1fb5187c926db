// Lemmas about turning a mark into a key.

part of ruler

// A number whose last digit is before position `stop`, without its digits from position `at` on.
spec fn leading(alphabet: Alphabet, number: Int, at: Int, stop: Int) -> Int {
  decreases stop - at
  claim if number >= 0 { result >= 0 }

  if at >= stop {
    number
  } else {
    leading(alphabet, number, at + 1, stop) / max(radix_at(alphabet, at), 1)
  }
}

// That number's digit at a position.
spec fn digit_of(alphabet: Alphabet, number: Int, at: Int, stop: Int) -> Int {
  claim if number >= 0 and radix_at(alphabet, at) >= 1 { 0 <= result < radix_at(alphabet, at) }

  leading(alphabet, number, at + 1, stop) % max(radix_at(alphabet, at), 1)
}

// A number carries out of its first digit just if it's 1 or more.
proof fn leading_is_zero(alphabet: Alphabet, number: Int, at: Int, stop: Int) {
  require number >= 0, reaches(alphabet, at, stop)
  decreases stop - at

  spec head = leading(alphabet, number, at, stop)
  claim head * one(alphabet, at, stop) <= number < (head + 1) * one(alphabet, at, stop)
  claim (head == 0) == (number < one(alphabet, at, stop))

  if at == stop { return }
  leading_is_zero(alphabet, number, at + 1, stop)
  one_splits(alphabet, at, at + 1, stop)
  radix = radix_at(alphabet, at)
  unit = one(alphabet, at + 1, stop)
  longer = leading(alphabet, number, at + 1, stop)
  prove one(alphabet, at, at + 1) == radix
  scaling_keeps_order(longer / radix * radix, longer, unit)
}

// A key that has a number's digits stands for that number.
proof fn spells_number(
  alphabet: Alphabet,
  key: [u8],
  number: Int,
  start: Int,
  end: Int,
  stop: Int,
) {
  require number >= 0, reaches(alphabet, start, stop), start <= end <= stop
  require leading(alphabet, number, start, stop) == 0
  require every at in start..stop {
    code_at(key, at) == Int(alphabet.chars_at(at)[digit_of(alphabet, number, at, stop)])
  }

  decreases end - start
  claim spells(alphabet, key, start, end)
  claim value(alphabet, key, start, end) == leading(alphabet, number, end, stop)
  claim end == start
    or digit_at(alphabet, key, start, end - 1) == digit_of(alphabet, number, end - 1, stop)

  if end == start { return }
  last = end - 1
  spells_number(alphabet, key, number, start, last, stop)
  chars = alphabet.chars_at(last)
  rank_of_char(chars, digit_of(alphabet, number, last, stop))
}

proof fn carries(leading_digits: Int, radix: Int, sum: Int) {
  require leading_digits >= 0, radix >= 1, sum >= 0
  claim (leading_digits * radix + sum) / radix == leading_digits + sum / radix
  claim (leading_digits * radix + sum) % radix == sum % radix
}

// Marks that are counted in the larger steps of the digit before are still among the first ones.
proof fn drops_a_digit(ruler: Ruler, alphabet: Alphabet, size: Int, from: Int, to: Int) {
  require ruler.fits(alphabet), 0 < size <= ruler.low_digits.size, 0 <= from <= to

  spec at = ruler.start + size
  spec radix = radix_at(alphabet, at - 1)
  spec digit = ruler.low_digits[size - 1]
  spec fine = one(alphabet, at, ruler.end())
  spec coarse = one(alphabet, at - 1, ruler.end())
  claim radix >= 1 and (digit + to) / radix <= to + 1
  claim (ruler.low_value(alphabet, at) + from) * fine
    <= (ruler.low_value(alphabet, at - 1) + (digit + from).ceil_div(radix)) * coarse
  claim (ruler.low_value(alphabet, at - 1) + (digit + to) / radix) * coarse
    <= (ruler.low_value(alphabet, at) + to) * fine

  one_splits(alphabet, at - 1, at, ruler.end())
  prove one(alphabet, at - 1, at) == radix
  head = ruler.low_value(alphabet, at - 1)
  prove ruler.low_value(alphabet, at) == head * radix + digit
}

// If no mark can drop its last digit, the chosen one doesn't end in a zero.
proof fn keeps_a_digit(
  ruler: Ruler,
  alphabet: Alphabet,
  size: Int,
  from: Int,
  chosen: Int,
  to: Int,
) {
  require ruler.fits(alphabet), 0 < size <= ruler.low_digits.size, 0 <= from <= chosen <= to

  spec at = ruler.start + size
  spec radix = radix_at(alphabet, at - 1)
  spec digit = ruler.low_digits[size - 1]

  require (digit + from).ceil_div(radix) > (digit + to) / radix

  claim (ruler.low_value(alphabet, at) + chosen) % radix != 0

  carries(ruler.low_value(alphabet, at - 1), radix, digit + chosen)
}

// A key with a smaller mark is an earlier key.
internal proof fn marks_keep_order(ruler: Ruler, alphabet: Alphabet, a: Str, b: Str) {
  require ruler.fits(alphabet), agree(ruler.low, a, ruler.start), agree(ruler.low, b, ruler.start)
  require ruler.mark(alphabet, a) < ruler.mark(alphabet, b)
  claim a < b

  if b <= a { value_never_falls(alphabet, b, a, ruler.start, ruler.end()) }
}

// A key is after the low bound if its mark is, and before the high bound if its mark is.
internal proof fn mark_is_inside(ruler: Ruler, alphabet: Alphabet, key: Str) {
  require ruler.fits(alphabet), agree(ruler.low, key, ruler.start)
  claim if ruler.mark(alphabet, key) > 0 { ruler.low < key }
  claim if ruler.mark(alphabet, key) < ruler.width { is_under(key, ruler.high) }

  if key <= ruler.low {
    value_never_falls(alphabet, key, ruler.low, ruler.start, ruler.end())
  }

  keys_have_shared_start(ruler.low, ruler.high, key)
  if ruler.high is some(high) and high <= key {
    value_never_falls(alphabet, high, key, ruler.start, ruler.end())
  }
}

// A mark has only one plain spelling.
internal proof fn plain_key_is_unique(ruler: Ruler, alphabet: Alphabet, a: Str, b: Str) {
  require ruler.fits(alphabet), ruler.is_plain(alphabet, a), ruler.is_plain(alphabet, b)
  claim if ruler.mark(alphabet, a) == ruler.mark(alphabet, b) { a == b }

  // Whichever key came later would have the larger mark.
  if a < b { later_plain_key_is_larger(ruler, alphabet, a, b) }
  if b < a { later_plain_key_is_larger(ruler, alphabet, b, a) }
}

proof fn later_plain_key_is_larger(ruler: Ruler, alphabet: Alphabet, a: Str, b: Str) {
  require ruler.fits(alphabet), ruler.is_plain(alphabet, a), ruler.is_plain(alphabet, b), a < b
  claim ruler.mark(alphabet, a) < ruler.mark(alphabet, b)

  start = ruler.start
  value_never_falls(alphabet, a, b, start, length(a))
  if agree(a, b, length(a)) {
    // Then b goes on from a, and its last digit isn't a zero.
    order_at(a, b, length(a))
    last = length(b) - 1
    value_never_falls(alphabet, a, b, start, last)
    stays_smaller(alphabet, a, b, start, length(b), ruler.end())
  } else {
    stays_smaller(alphabet, a, b, start, length(a), ruler.end())
  }
}

// A key that has ended can't catch up with a larger fraction.
proof fn stays_smaller(alphabet: Alphabet, a: Str, b: Str, start: Int, at: Int, end: Int) {
  require reaches(alphabet, start, end), start <= at <= end, length(a) <= at
  require value(alphabet, a, start, at) < value(alphabet, b, start, at)
  decreases end - at
  claim value(alphabet, a, start, end) < value(alphabet, b, start, end)

  if end == at { return }
  last = end - 1
  stays_smaller(alphabet, a, b, start, at, last)
}
