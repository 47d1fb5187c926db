// Long arithmetic on the fractions that keys stand for.
//
// A key's fraction can have any number of digits, but only the leading digits of a difference
// matter. So two bounds are subtracted from left to right, until their difference is large enough
// to measure with. The low bound stays a list of digits, and every other key in the range is a
// count of steps from it, which fits in a word.

part proofs/ruler

import ./alphabet { Alphabet, Digit, DigitReader, Position, max_radix, rank_of_char, spells }
import ./codes { agree, code_at, cut_between_chars, length, order_at, push_code, starts_with_chars }
import ./fraction {
  digit_at, is_flat_from, is_unread, one, one_is_positive, one_splits, radix_at, reaches,
  reads_digit, starts_reading, stays_flat, value, value_is_in_range, value_never_falls,
  value_past_the_end, width_to,
}
import ./shared_start { keys_have_shared_start, shared_start_length, shared_start_of }
import ./range { is_under }

// One more digit of the largest radix, which is under 2^21, still leaves this inside an Int.
internal const max_resolution = 1 << 41

internal type Resolution = Int where 2 <= it <= max_resolution

// Marks a range in steps of one unit of its last digit. Mark 0 is the low bound's fraction, and
// mark `width` is the high bound's, both cut off after that digit.
internal type Ruler {
  // What every key in the range starts with. It isn't part of the fraction, so it needn't be in the
  // alphabet.
  shared_start: Text,

  // The position of the first digit, which is the number of characters in the shared start.
  internal readonly start: Size,
  low_digits: List<Digit>,
  internal readonly width: Int,

  // The bounds that it was made for.
  internal readonly low: ProofOnly<Text>,
  internal readonly high: ProofOnly<Text?>,
}

// The position after the last digit.
internal spec fn Ruler.end(self) -> Int { @start + @low_digits.size }

// The low bound's fraction, cut off before a position.
internal spec fn Ruler.low_value(self, alphabet: Alphabet, end: Int) -> Int {
  value(alphabet, @low, @start, end)
}

// Whether the last mark is the fraction 1.
internal spec fn Ruler.ends_at_one(self, alphabet: Alphabet) -> Bool {
  @low_value(alphabet, @end()) + @width == one(alphabet, @start, @end())
}

// Whether a key is the shortest spelling of some mark: the shared start, and then digits of which
// the last isn't a zero.
internal spec fn Ruler.is_plain(self, alphabet: Alphabet, key: [u8]) -> Bool {
  agree(@low, key, @start)
    and @start <= length(key) <= @end()
    and spells(alphabet, key, @start, length(key))
    and (length(key) == @start or digit_at(alphabet, key, @start, length(key) - 1) > 0)
}

// A key's fraction less the low bound's, in marks.
internal spec fn Ruler.mark(self, alphabet: Alphabet, key: [u8]) -> Int {
  value(alphabet, key, @start, @end()) - value(alphabet, @low, @start, @end())
}

// Whether the ruler holds the subtraction of its bounds in this alphabet.
internal spec fn Ruler.fits(self, alphabet: Alphabet) -> Bool {
  (if @high is some(high) { @low <= high })
    and @start == shared_start_length(@low, @high)
    and @start == length(@shared_start)
    and agree(@shared_start, @low, @start)
    and reaches(alphabet, @start, @end())
    and (every index, digit in @low_digits {
      digit == digit_at(alphabet, @low, @start, @start + index)
    })
    and (every end in @start..@end() { width_to(alphabet, @low, @high, end) < max_resolution })
    and @width == width_to(alphabet, @low, @high, @end())
    and 0 <= @width <= max_resolution * max_radix
}

// Whether the ruler stopped at the first digit that made it `resolution` wide. It can be narrower
// only if the alphabet's positions run out or the bounds stand for the same fraction.
internal spec fn Ruler.has_resolution(self, alphabet: Alphabet, resolution: Int) -> Bool {
  (every end in @start..@end() { width_to(alphabet, @low, @high, end) < resolution })
    and (@width >= resolution
      or radix_at(alphabet, @end()) == 0
      or is_flat_from(alphabet, @low, @high, @end()))
}

internal fn Ruler.new(alphabet: Alphabet, low: Str, high: Str?, resolution: Resolution) -> Ruler {
  proved require if high is some(end) { low <= end }
  claim result.low == low and result.high == high and result.fits(alphabet)
  claim result.has_resolution(alphabet, resolution)
  claim terminates

  // A high bound that's past every key with the shared start is the fraction 1, which is a
  // difference of 1 before any digit, and then zeros.
  shared = shared_start_of(low, high)
  (high_key, whole) = if high is some(end) and end.starts_with(shared) {
    (end, 0)
  } else {
    (shared, 1)
  }

  var width = whole

  start = shared.char_count()
  proof {
    utf8_chars_size(shared)
    cut_between_chars(low, shared.size)
    if high is some(end) { starts_with_chars(end, shared) }
    starts_reading(alphabet, high_key, shared)
  }

  prove (whole == 0) == (high is some(end) and agree(low, end, start))
  var low_reader = DigitReader(low, shared.size), high_reader = DigitReader(high_key, shared.size)
  var low_digits = List<Digit>()

  // A digit uses up a byte of a bound or a listed position, or else widens the range, so the loop
  // is proved to have enough passes. Counting them lets `stet add` see that it ends.
  to_use_up = low.size + high_key.size + alphabet.listed()
  for at in start..start + to_use_up + resolution {
    spec left =
      low_reader.unread().size + high_reader.unread().size + max(alphabet.listed() - at, 0)
    spec passes = low_digits.size

    invariant at == start + passes and reaches(alphabet, start, at)

    // Both readers have come to the same position.
    invariant is_unread(alphabet, low_reader.unread(), low, start, at)
    invariant is_unread(alphabet, high_reader.unread(), high_key, start, at)

    invariant width == width_to(alphabet, low, high, at)
    invariant 0 <= width <= max_resolution * max_radix
    invariant left <= max(to_use_up - passes, 0) and passes - to_use_up <= width

    if width >= resolution { break }
    if width == 0 and low_reader.is_done() and high_reader.is_done() {
      proof stays_flat(alphabet, low, high, high_key, at)
      break
    }

    position = alphabet.position(at) else break
    proof {
      reads_digit(alphabet, low_reader.unread(), low, start, at)
      reads_digit(alphabet, high_reader.unread(), high_key, start, at)
      value_is_in_range(alphabet, low, high, low, at + 1)
    }

    low_digit = low_reader.next(position)
    width = width * position.radix() + high_reader.next(position) - low_digit
    low_digits.push(low_digit)
  }

  Ruler {
    shared_start: shared,
    start,
    low_digits,
    width,
    low: proof_only(low),
    high: proof_only(high),
  }
}

// Subtracts the low bound from a key.
internal inline fn Ruler.mark_of(self, alphabet: Alphabet, key: Str) -> Int {
  proved require @fits(alphabet), @low <= key, is_under(key, @high)
  claim result == @mark(alphabet, key) and 0 <= result <= @width

  proof {
    value_is_in_range(alphabet, @low, @high, key, @end())
    starts_with_chars(key, @shared_start)
    starts_reading(alphabet, key, @shared_start)
  }

  var reader = DigitReader(key, @shared_start.size), mark = 0
  for index, low_digit in @low_digits {
    spec at = @start + index

    invariant is_unread(alphabet, reader.unread(), key, @start, at)
    invariant mark == value(alphabet, key, @start, at) - value(alphabet, @low, @start, at)

    proof {
      value_is_in_range(alphabet, @low, @high, key, @start + index)
      reads_digit(alphabet, reader.unread(), key, @start, @start + index)
    }

    prove 0 <= mark < max_resolution
    position = @position(alphabet, index)
    mark = mark * position.radix() + reader.next(position) - low_digit
  }

  mark
}

inline fn Ruler.position(self, alphabet: Alphabet, index: Int) -> read Position {
  alphabet.position(@start + index) else panic("a ruler is used with the alphabet that made it")
}

// Spells the shortest key whose fraction is one of the marks from `first` to `last`. If several are
// as short, it's the middle one. Returns none if the only mark is the fraction 1, which has no key.
//
// `digits` is scratch space, which a caller can reuse.
internal fn Ruler.shortest_key(
  self,
  alphabet: Alphabet,
  first: Int,
  last: Int,
  edit digits: List<Digit>,
) -> Text? {
  proved require @fits(alphabet), 0 <= first <= last <= @width
  claim if result is some(key) {
    @is_plain(alphabet, key) and first <= @mark(alphabet, key) <= last
  }

  claim if result is none { last == @width and @ends_at_one(alphabet) }
  claim if first == @width and @ends_at_one(alphabet) { result is none }

  (size, steps) = @roundest_mark(alphabet, first, last)
  spec stop = @start + size
  spec number = @low_value(alphabet, stop) + steps
  proof {
    value_is_in_range(alphabet, @low, @high, @low, @end())
    one_splits(alphabet, @start, stop, @end())
    one_is_positive(alphabet, stop, @end())
    scaling_keeps_order(number, one(alphabet, @start, stop), one(alphabet, stop, @end()))
    leading_is_zero(alphabet, number, @start, stop)
  }

  if @add_to_low(alphabet, size, steps, edit digits) > 0 { return none }

  key = @spell(alphabet, digits)
  proof {
    spells_number(alphabet, key, number, @start, stop, stop)
    value_past_the_end(alphabet, key, @start, stop, @end())
  }

  key
}

// Of the marks from `first` to `last` that have the fewest digits, finds the middle one. Returns
// that number of digits, and how many steps of the last of them the mark is from the low bound.
inline fn Ruler.roundest_mark(self, alphabet: Alphabet, first: Int, last: Int) -> (Int, Int) {
  proved require @fits(alphabet), 0 <= first <= last <= @width
  spec base = @low_value(alphabet, @end())
  claim 0 <= result.0 <= @low_digits.size and 0 <= result.1 <= last + @low_digits.size
  claim {
    stop = @start + result.0
    number = @low_value(alphabet, stop) + result.1
    base + first <= number * one(alphabet, stop, @end()) <= base + last
      and (result.0 == 0 or number % radix_at(alphabet, stop - 1) != 0)
  }

  // Drop the last digit for as long as some mark has a zero there. The marks that do are then
  // counted in the larger steps of the digit before.
  var size = @low_digits.size, from = first, to = last
  while size > 0 {
    spec low = @low_value(alphabet, @start + size)
    spec unit = one(alphabet, @start + size, @end())

    invariant 0 <= size <= @low_digits.size and 0 <= from <= to <= last + @low_digits.size - size
    invariant base + first <= (low + from) * unit and (low + to) * unit <= base + last

    radix = @position(alphabet, size - 1).radix()
    low_digit = @low_digits[size - 1]
    (coarse_from, coarse_to) = ((low_digit + from).ceil_div(radix), (low_digit + to) / radix)
    proof drops_a_digit(self, alphabet, size, from, to)
    if coarse_from > coarse_to { break }
    (size, from, to) = (size - 1, coarse_from, coarse_to)
  }

  middle = from + (to - from) / 2
  proof if size > 0 { keeps_a_digit(self, alphabet, size, from, middle, to) }
  (size, middle)
}

// Adds steps to the low bound's first `size` digits, from right to left. Returns the last carry.
inline fn Ruler.add_to_low(
  self,
  alphabet: Alphabet,
  size: Int,
  steps: Int,
  edit digits: List<Digit>,
) -> Int {
  proved require @fits(alphabet),
    0 <= size <= @low_digits.size,
    0 <= steps <= @width + @low_digits.size
  spec stop = @start + size
  spec number = @low_value(alphabet, stop) + steps
  claim result == leading(alphabet, number, @start, stop) and digits.size == size
  claim every index, digit in digits { digit == digit_of(alphabet, number, @start + index, stop) }

  digits.clear()
  digits.extend(@low_digits[..size])
  var carry = steps
  for index in reverse 0..size {
    invariant digits.size == size and 0 <= carry <= steps + size - index
    invariant @low_value(alphabet, @start + index) + carry
      == leading(alphabet, number, @start + index, stop)
    invariant every at in 0..index { digits[at] == @low_digits[at] }
    invariant every at in index..size {
      digits[at] == digit_of(alphabet, number, @start + at, stop)
    }

    radix = @position(alphabet, index).radix()
    sum = digits[index] + carry
    proof carries(@low_value(alphabet, @start + index), radix, sum)
    (carry, digits[index]) = if sum < radix { (0, sum) } else { (sum / radix, sum % radix) }
  }

  carry
}

// The shared start, and then a character for each digit.
inline fn Ruler.spell(self, alphabet: Alphabet, digits: [Digit]) -> Text {
  proved require @fits(alphabet),
    every index, digit in digits { digit < radix_at(alphabet, @start + index) }
  claim length(result) == @start + digits.size and agree(@low, result, @start)
  claim every index, digit in digits {
    code_at(result, @start + index) == Int(alphabet.chars_at(@start + index)[digit])
  }

  var key = ""
  key.reserve(@shared_start.size + digits.size)
  key.add(@shared_start)
  for index, digit in digits {
    invariant length(key) == @start + index and agree(@low, key, @start)

    char = @position(alphabet, index).char(digit)
    proof push_code(key, char)
    key.push_char(char)
  }

  key
}
