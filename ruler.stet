// Long arithmetic on the fractions that keys stand for.
//
// A key's fraction can have any number of digits, but only the leading digits of a difference
// matter. So two bounds are subtracted from left to right, until their difference is large enough
// to measure with. The low bound stays a list of digits, and every other key in the range is a
// count of steps from it, which fits in a word.

import ./alphabet { Alphabet, Digit, DigitReader, Position }
import ./prefix { range_prefix }

// One more digit of the largest radix, which is under 2^21, still leaves this inside an Int.
internal const max_resolution = 1 << 41

internal type Resolution = Int where 2 <= it <= max_resolution

// Marks a range in steps of one unit of its last digit. Mark 0 is the low bound's fraction, and
// mark `width` is the high bound's, both cut off after that digit.
internal type Ruler {
  // What every key in the range starts with. It isn't part of the fraction, so it needn't be in the
  // alphabet.
  prefix: Text,

  // The position of the first digit, which is the number of characters in the prefix.
  internal readonly start: Size,
  low_digits: List<Digit>,
  internal readonly width: Int,
}

// The width is at least `resolution`, unless the alphabet's positions run out or the bounds stand
// for the same fraction.
internal fn Ruler.new(alphabet: Alphabet, low: Str, high: Str?, resolution: Resolution) -> Ruler {
  require if high is some(end) { low <= end }

  // A high bound that's past every key with the prefix is the fraction 1, which is a difference of
  // 1 before any digit, and then zeros.
  prefix = range_prefix(low, high)
  (high_key, whole) = if high is some(end) and end.starts_with(prefix) {
    (end, 0)
  } else {
    (prefix, 1)
  }

  var width = whole

  start = prefix.char_count()
  var low_reader = DigitReader(low, prefix.size), high_reader = DigitReader(high_key, prefix.size)
  var low_digits = List<Digit>()
  while width < resolution {
    if width == 0 and low_reader.is_done() and high_reader.is_done() { break }
    position = alphabet.position(start + low_digits.size) else break
    low_digit = low_reader.next(position)
    width = width * position.radix() + high_reader.next(position) - low_digit
    low_digits.push(low_digit)
  }

  Ruler { prefix, start, low_digits, width }
}

// Subtracts the low bound from a key, which has to be in the ruler's range.
internal fn Ruler.mark_of(self, alphabet: Alphabet, key: Str) -> Int {
  var reader = DigitReader(key, @prefix.size), mark = 0
  for index, low_digit in @low_digits {
    position = @position(alphabet, index)
    mark = mark * position.radix() + reader.next(position) - low_digit
  }

  mark
}

inline fn Ruler.position(self, alphabet: Alphabet, index: Int) -> read Position {
  alphabet.position(@start + index) else panic("a ruler is used with the alphabet that made it")
}

// Spells the shortest key whose fraction is one of the marks from `first` to `last`. If several are
// as short, it's the middle one. Returns none if the only mark is the fraction 1, which has no key.
//
// `digits` is scratch space, which a caller can reuse.
internal fn Ruler.shortest_key(
  self,
  alphabet: Alphabet,
  first: Int,
  last: Int,
  edit digits: List<Digit>,
) -> Text? {
  require 0 <= first <= last <= @width

  // Drop the last digit for as long as some mark has a zero there. The marks that do are then
  // counted in the larger steps of the digit before.
  var size = @low_digits.size, from = first, to = last
  while size > 0 {
    radix = @position(alphabet, size - 1).radix()
    low_digit = @low_digits[size - 1]
    (coarse_from, coarse_to) = ((low_digit + from).ceil_div(radix), (low_digit + to) / radix)
    if coarse_from > coarse_to { break }
    (size, from, to) = (size - 1, coarse_from, coarse_to)
  }

  // Add the mark to the low bound, from right to left.
  digits.clear()
  digits.extend(@low_digits[..size])
  var carry = from + (to - from) / 2
  for index in reverse 0..size {
    radix = @position(alphabet, index).radix()
    sum = digits[index] + carry
    (carry, digits[index]) = if sum < radix { (0, sum) } else { (sum / radix, sum % radix) }
  }

  if carry > 0 { return none }

  var key = ""
  key.reserve(@prefix.size + size)
  key.add(@prefix)
  for index, digit in digits { key.push_char(@position(alphabet, index).char(digit)) }
  key
}
