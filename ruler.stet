// Long arithmetic on the fractions that keys stand for.
//
// A key's fraction can have any number of digits, but only the leading digits of a difference
// matter. So two bounds are subtracted from left to right, until their difference is large enough
// to measure with. The low bound stays a list of digits, and every other key in the range is a
// count of steps from it, which fits in a word.

import ./alphabet { Alphabet, Digit, DigitReader, Position, max_radix }
import ./codes { agree, cut_between_chars, length, starts_with_chars }
import ./fraction {
  digit_at, high_value, is_flat_from, is_unread, stays_flat, one, radix_at, reaches, reads_digit,
  starts_reading, value, value_is_in_range, width_to,
}
import ./prefix { prefix_length, range_prefix }
import ./range { is_under }

// One more digit of the largest radix, which is under 2^21, still leaves this inside an Int.
internal const max_resolution = 1 << 41

internal type Resolution = Int where 2 <= it <= max_resolution

// Marks a range in steps of one unit of its last digit. Mark 0 is the low bound's fraction, and
// mark `width` is the high bound's, both cut off after that digit.
internal type Ruler {
  // What every key in the range starts with. It isn't part of the fraction, so it needn't be in the
  // alphabet.
  prefix: Text,

  // The position of the first digit, which is the number of characters in the prefix.
  internal readonly start: Size,
  low_digits: List<Digit>,
  internal readonly width: Int,

  // The bounds that it was made for.
  internal readonly low: ProofOnly<Text>,
  internal readonly high: ProofOnly<Text?>,
}

// The position after the last digit.
internal spec fn Ruler.end(self) -> Int { @start + @low_digits.size }

// A key's fraction less the low bound's, in marks.
internal spec fn Ruler.mark(self, alphabet: Alphabet, key: [u8]) -> Int {
  value(alphabet, key, @start, @end()) - value(alphabet, @low, @start, @end())
}

// Whether the ruler holds the subtraction of its bounds in this alphabet.
internal spec fn Ruler.fits(self, alphabet: Alphabet) -> Bool {
  (if @high is some(high) { @low <= high })
    and @start == prefix_length(@low, @high)
    and @start == length(@prefix)
    and agree(@prefix, @low, @start)
    and reaches(alphabet, @start, @end())
    and (every index, digit in @low_digits {
      digit == digit_at(alphabet, @low, @start, @start + index)
    })
    and (every end in @start..@end() { width_to(alphabet, @low, @high, end) < max_resolution })
    and @width == width_to(alphabet, @low, @high, @end())
    and 0 <= @width <= max_resolution * max_radix
}

// The width is at least `resolution`, unless the alphabet's positions run out or the bounds stand
// for the same fraction.
internal fn Ruler.new(alphabet: Alphabet, low: Str, high: Str?, resolution: Resolution) -> Ruler {
  proved require if high is some(end) { low <= end }
  claim result.low == low and result.high == high and result.fits(alphabet)
  claim result.width >= resolution
    or radix_at(alphabet, result.end()) == 0
    or is_flat_from(alphabet, low, high, result.end())
  claim terminates

  // A high bound that's past every key with the prefix is the fraction 1, which is a difference of
  // 1 before any digit, and then zeros.
  prefix = range_prefix(low, high)
  (high_key, whole) = if high is some(end) and end.starts_with(prefix) {
    (end, 0)
  } else {
    (prefix, 1)
  }

  var width = whole

  start = prefix.char_count()
  proof {
    utf8_chars_size(prefix)
    cut_between_chars(low, prefix.size)
    if high is some(end) { starts_with_chars(end, prefix) }
    starts_reading(alphabet, low, prefix)
    starts_reading(alphabet, high_key, prefix)
  }

  prove (whole == 0) == (high is some(end) and agree(low, end, start))
  var low_reader = DigitReader(low, prefix.size), high_reader = DigitReader(high_key, prefix.size)
  var low_digits = List<Digit>()
  while width < resolution {
    spec at = start + low_digits.size

    invariant is_unread(alphabet, low_reader.unread(), low, start, at)
    invariant is_unread(alphabet, high_reader.unread(), high_key, start, at)
    invariant reaches(alphabet, start, at)
    invariant every index, digit in low_digits {
      digit == digit_at(alphabet, low, start, start + index)
    }

    invariant every end in start..at { width_to(alphabet, low, high, end) < max_resolution }
    invariant width == width_to(alphabet, low, high, at)
      and 0 <= width <= max_resolution * max_radix

    // Once both keys are used up, each digit that repeats at least doubles the width.
    decreases (
      low_reader.unread().size + high_reader.unread().size,
      max(alphabet.listed() - at, 0),
      max(resolution - width, 0),
    )

    if width == 0 and low_reader.is_done() and high_reader.is_done() {
      proof stays_flat(alphabet, low, high, high_key, start + low_digits.size)
      break
    }

    position = alphabet.position(start + low_digits.size) else break
    spec here = start + low_digits.size
    proof {
      reads_digit(alphabet, low_reader.unread(), low, start, here)
      reads_digit(alphabet, high_reader.unread(), high_key, start, here)
      value_is_in_range(alphabet, low, high, low, here + 1)
    }

    low_digit = low_reader.next(position)
    width = width * position.radix() + high_reader.next(position) - low_digit
    low_digits.push(low_digit)
  }

  Ruler { prefix, start, low_digits, width, low: proof_only(low), high: proof_only(high) }
}

// Subtracts the low bound from a key.
internal fn Ruler.mark_of(self, alphabet: Alphabet, key: Str) -> Int {
  proved require @fits(alphabet), @low <= key, is_under(key, @high)
  claim result == @mark(alphabet, key) and 0 <= result <= @width

  proof {
    value_is_in_range(alphabet, @low, @high, key, @end())
    starts_with_chars(key, @prefix)
    starts_reading(alphabet, key, @prefix)
  }

  var reader = DigitReader(key, @prefix.size), mark = 0
  for index, low_digit in @low_digits {
    spec at = @start + index

    invariant is_unread(alphabet, reader.unread(), key, @start, at)
    invariant mark == value(alphabet, key, @start, at) - value(alphabet, @low, @start, at)

    proof {
      value_is_in_range(alphabet, @low, @high, key, @start + index)
      reads_digit(alphabet, reader.unread(), key, @start, @start + index)
    }

    prove 0 <= mark < max_resolution
    position = @position(alphabet, index)
    mark = mark * position.radix() + reader.next(position) - low_digit
  }

  mark
}

inline fn Ruler.position(self, alphabet: Alphabet, index: Int) -> read Position {
  alphabet.position(@start + index) else panic("a ruler is used with the alphabet that made it")
}

// Spells the shortest key whose fraction is one of the marks from `first` to `last`. If several are
// as short, it's the middle one. Returns none if the only mark is the fraction 1, which has no key.
//
// `digits` is scratch space, which a caller can reuse.
internal fn Ruler.shortest_key(
  self,
  alphabet: Alphabet,
  first: Int,
  last: Int,
  edit digits: List<Digit>,
) -> Text? {
  require 0 <= first <= last <= @width

  // Drop the last digit for as long as some mark has a zero there. The marks that do are then
  // counted in the larger steps of the digit before.
  var size = @low_digits.size, from = first, to = last
  while size > 0 {
    radix = @position(alphabet, size - 1).radix()
    low_digit = @low_digits[size - 1]
    (coarse_from, coarse_to) = ((low_digit + from).ceil_div(radix), (low_digit + to) / radix)
    if coarse_from > coarse_to { break }
    (size, from, to) = (size - 1, coarse_from, coarse_to)
  }

  // Add the mark to the low bound, from right to left.
  digits.clear()
  digits.extend(@low_digits[..size])
  var carry = from + (to - from) / 2
  for index in reverse 0..size {
    radix = @position(alphabet, index).radix()
    sum = digits[index] + carry
    (carry, digits[index]) = if sum < radix { (0, sum) } else { (sum / radix, sum % radix) }
  }

  if carry > 0 { return none }

  var key = ""
  key.reserve(@prefix.size + size)
  key.add(@prefix)
  for index, digit in digits { key.push_char(@position(alphabet, index).char(digit)) }
  key
}
