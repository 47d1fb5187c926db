// What the long arithmetic means. A key stands for a fraction, whose digits are its characters from
// position `start` on. These definitions use whole numbers of any size, and are never run.

import ./alphabet { Alphabet, after_digit, rank, rank_steps, spells }
import ./codes { agree, code_at, cut_between_chars, is_tail, length, order_at }
import ./shared_start { keys_have_shared_start, shared_start_length }

pub spec fn radix_at(alphabet: Alphabet, index: Int) -> Int { alphabet.chars_at(index).size }

// The digits are zeros after the key's end, and after a character that's outside the alphabet.
pub spec fn digit_at(alphabet: Alphabet, key: [u8], start: Int, index: Int) -> Int {
  opaque

  claim 0 <= result <= radix_at(alphabet, index)
  claim if index >= length(key) { result == 0 }

  if spells(alphabet, key, start, index) {
    rank(alphabet.chars_at(index), code_at(key, index))
  } else {
    0
  }
}

// A key's fraction, cut off before position `end`, in units of the last digit that's left.
pub spec fn value(alphabet: Alphabet, key: [u8], start: Int, end: Int) -> Int {
  decreases end - start
  claim result >= 0

  if end <= start { return 0 }
  value(alphabet, key, start, end - 1) * radix_at(alphabet, end - 1)
    + digit_at(alphabet, key, start, end - 1)
}

// The fraction 1, in the same units.
pub spec fn one(alphabet: Alphabet, start: Int, end: Int) -> Int {
  decreases end - start
  claim result >= 0

  if end <= start { 1 } else { one(alphabet, start, end - 1) * radix_at(alphabet, end - 1) }
}

// Whether the alphabet has characters for each position from `start` up to `end`.
pub spec fn reaches(alphabet: Alphabet, start: Int, end: Int) -> Bool {
  0 <= start <= end and every index in start..end { radix_at(alphabet, index) >= 1 }
}

// No fraction is more than 1, and only one that was rounded up can equal it.
internal proof fn value_is_at_most_one(alphabet: Alphabet, key: [u8], start: Int, end: Int) {
  require start <= end
  decreases end - start
  claim value(alphabet, key, start, end) <= one(alphabet, start, end)
  claim if spells(alphabet, key, start, end) {
    value(alphabet, key, start, end) < one(alphabet, start, end)
  }

  if end == start { return }
  last = end - 1
  value_is_at_most_one(alphabet, key, start, last)
}

// A later key never has a smaller fraction, whether or not the alphabet spells either of them.
internal proof fn value_never_falls(alphabet: Alphabet, a: [u8], b: [u8], start: Int, end: Int) {
  require is_utf8(a), is_utf8(b), a <= b, 0 <= start <= end, agree(a, b, start)
  decreases end - start

  spec a_value = value(alphabet, a, start, end)
  spec b_value = value(alphabet, b, start, end)
  claim a_value <= b_value
  claim if spells(alphabet, a, start, end) { a_value < b_value or agree(a, b, end) }

  if end == start { return }
  last = end - 1
  value_never_falls(alphabet, a, b, start, last)
  scaling_keeps_order(
    value(alphabet, a, start, last),
    value(alphabet, b, start, last),
    radix_at(alphabet, last),
  )
  unfold digit_at(alphabet, a, start, last)
  if spells(alphabet, a, start, last) and agree(a, b, last) {
    order_at(b, a, last)
    if code_at(a, last) < code_at(b, last) {
      rank_steps(alphabet.chars_at(last), code_at(a, last), code_at(b, last))
    }
  }
}

// Whether these are the bytes that a DigitReader has left when it comes to a position of a key.
internal spec fn is_unread(
  alphabet: Alphabet,
  unread: [u8],
  key: [u8],
  start: Int,
  index: Int,
) -> Bool {
  opaque
  if spells(alphabet, key, start, index) { is_tail(unread, key, index) } else { unread.size == 0 }
}

internal proof fn starts_reading(alphabet: Alphabet, key: Str, prefix: Str) {
  require key.starts_with(prefix)
  claim key.is_boundary(prefix.size)
  claim is_unread(alphabet, key.bytes[prefix.size..], key, length(prefix), length(prefix))
}

// A DigitReader's digits are the key's.
internal proof fn reads_digit(alphabet: Alphabet, unread: [u8], key: [u8], start: Int, index: Int) {
  require is_utf8(unread), 0 <= start <= index, is_unread(alphabet, unread, key, start, index)

  spec chars = alphabet.chars_at(index)
  claim rank(chars, code_at(unread, 0)) == digit_at(alphabet, key, start, index)
  claim is_unread(alphabet, after_digit(unread, chars), key, start, index + 1)
}

// A high bound's fraction. It's 1 if the bound is past every key with the range's shared start.
pub spec fn high_value(alphabet: Alphabet, low: Str, high: Str?, end: Int) -> Int {
  start = shared_start_length(low, high)
  if high is some(key) and agree(low, key, start) {
    value(alphabet, key, start, end)
  } else {
    one(alphabet, start, end)
  }
}

// The high bound's fraction less the low one's, with both cut off before position `end`.
pub spec fn width_to(alphabet: Alphabet, low: Str, high: Str?, end: Int) -> Int {
  high_value(alphabet, low, high, end) - value(alphabet, low, shared_start_length(low, high), end)
}

// A key's fraction less the low bound's, in the same way.
pub spec fn offset_to(alphabet: Alphabet, low: Str, high: Str?, key: Str, end: Int) -> Int {
  start = shared_start_length(low, high)
  value(alphabet, key, start, end) - value(alphabet, low, start, end)
}

// A key's fraction is between those of its range's bounds.
internal proof fn value_is_in_range(alphabet: Alphabet, low: Str, high: Str?, key: Str, end: Int) {
  spec start = shared_start_length(low, high)

  require low <= key, start <= end
  require if high is some(bound) { key < bound or key == low == bound }

  claim agree(low, key, start)
  claim value(alphabet, low, start, end)
    <= value(alphabet, key, start, end)
    <= high_value(alphabet, low, high, end)
    <= one(alphabet, start, end)

  keys_have_shared_start(low, high, key)
  value_never_falls(alphabet, low, key, start, end)
  value_is_at_most_one(alphabet, key, start, end)
  if high is some(bound) and agree(low, bound, start) {
    value_never_falls(alphabet, key, bound, start, end)
    value_is_at_most_one(alphabet, bound, start, end)
  }
}

// Whether the bounds are the same fraction when they're cut off at `end`, or anywhere later.
pub spec fn is_flat_from(alphabet: Alphabet, low: Str, high: Str?, end: Int) -> Bool {
  every more: Size { width_to(alphabet, low, high, end + more) == 0 }
}

// Bounds with no width between them can't gain any once their digits have been used up.
internal proof fn stays_flat(alphabet: Alphabet, low: Str, high: Str?, high_key: Str, end: Int) {
  spec start = shared_start_length(low, high)

  require start <= end, width_to(alphabet, low, high, end) == 0
  require if high is some(key) and agree(low, key, start) { key == high_key }
  require is_unread(alphabet, [], low, start, end), is_unread(alphabet, [], high_key, start, end)

  claim is_flat_from(alphabet, low, high, end)

  prove every more: Size { width_to(alphabet, low, high, end + more) == 0 } by {
    only_zeros_left(alphabet, low, start, end, end + more)
    only_zeros_left(alphabet, high_key, start, end, end + more)
    one_splits(alphabet, start, end, end + more)
  }
}

proof fn only_zeros_left(alphabet: Alphabet, key: [u8], start: Int, at: Int, end: Int) {
  require 0 <= start <= at <= end, is_unread(alphabet, [], key, start, at)
  decreases end - at
  claim is_unread(alphabet, [], key, start, end)
  claim value(alphabet, key, start, end) == value(alphabet, key, start, at) * one(alphabet, at, end)

  if end == at { return }
  only_zeros_left(alphabet, key, start, at, end - 1)
}

internal proof fn one_splits(alphabet: Alphabet, start: Int, at: Int, end: Int) {
  require start <= at <= end
  decreases end - at
  claim one(alphabet, start, end) == one(alphabet, start, at) * one(alphabet, at, end)

  if end > at { one_splits(alphabet, start, at, end - 1) }
}

internal proof fn one_is_positive(alphabet: Alphabet, start: Int, end: Int) {
  require reaches(alphabet, start, end)
  decreases end - start
  claim one(alphabet, start, end) >= 1

  if end > start { one_is_positive(alphabet, start, end - 1) }
}

// Past a key's end, its digits are zeros.
internal proof fn value_past_the_end(alphabet: Alphabet, key: [u8], start: Int, at: Int, end: Int) {
  require start <= at <= end, length(key) <= at
  decreases end - at
  claim value(alphabet, key, start, end) == value(alphabet, key, start, at) * one(alphabet, at, end)

  if end > at { value_past_the_end(alphabet, key, start, at, end - 1) }
}

// Whether a key is within a twentieth of a piece of where a boundary belongs. That's measured to
// any number of digits at which a piece is at least 1,024 units wide.
pub spec fn is_in_place(
  alphabet: Alphabet,
  low: Str,
  high: Str?,
  key: Str,
  number: Int,
  pieces: Int,
) -> Bool {
  opaque
  every end: Size {
    width = width_to(alphabet, low, high, end)
    if reaches(alphabet, shared_start_length(low, high), end) and width >= 1024 * pieces {
      -width <= 20 * (offset_to(alphabet, low, high, key, end) * pieces - number * width) <= width
    }
  }
}

// The digits from position `at` on add no more than one unit of the digit before.
internal proof fn later_digits_are_small(
  alphabet: Alphabet,
  key: [u8],
  start: Int,
  at: Int,
  end: Int,
) {
  require start <= at <= end
  decreases end - at

  spec unit = one(alphabet, at, end)
  claim 0 <= value(alphabet, key, start, end) - value(alphabet, key, start, at) * unit <= unit
  claim if spells(alphabet, key, start, end) {
    value(alphabet, key, start, end) - value(alphabet, key, start, at) * unit < unit
  }

  if end == at { return }
  last = end - 1
  later_digits_are_small(alphabet, key, start, at, last)
  extra =
    value(alphabet, key, start, last) - value(alphabet, key, start, at) * one(alphabet, at, last)
  scaling_keeps_order(extra, one(alphabet, at, last), radix_at(alphabet, last))
}

internal proof fn later_high_digits_are_small(
  alphabet: Alphabet,
  low: Str,
  high: Str?,
  at: Int,
  end: Int,
) {
  require shared_start_length(low, high) <= at <= end

  spec unit = one(alphabet, at, end)
  claim 0
    <= high_value(alphabet, low, high, end) - high_value(alphabet, low, high, at) * unit
    <= unit

  one_splits(alphabet, shared_start_length(low, high), at, end)
  if high is some(key) {
    later_digits_are_small(alphabet, key, shared_start_length(low, high), at, end)
  }
}
