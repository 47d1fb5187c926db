// What the long arithmetic means. A key stands for a fraction, whose digits are its characters from
// position `start` on. These definitions use whole numbers of any size, and are never run.

import ./alphabet { Alphabet, after_digit, has_code, rank, rank_steps }
import ./codes { agree, code_at, first_char, fork, is_tail, length, order_at, order_of }

pub spec fn radix_at(alphabet: Alphabet, index: Int) -> Int { alphabet.chars_at(index).size }

// Whether a key has one of the alphabet's characters at each position from `start` up to `end`.
pub spec fn spells(alphabet: Alphabet, key: [u8], start: Int, end: Int) -> Bool {
  every index in start..end { has_code(alphabet.chars_at(index), code_at(key, index)) }
}

// The digits are zeros after the key's end, and after a character that's outside the alphabet.
pub spec fn digit_at(alphabet: Alphabet, key: [u8], start: Int, index: Int) -> Int {
  opaque

  claim 0 <= result <= radix_at(alphabet, index)
  claim if index >= length(key) { result == 0 }

  if spells(alphabet, key, start, index) {
    rank(alphabet.chars_at(index), code_at(key, index))
  } else {
    0
  }
}

// A key's fraction, cut off before position `end`, in units of the last digit that's left.
pub spec fn value(alphabet: Alphabet, key: [u8], start: Int, end: Int) -> Int {
  decreases end - start
  claim result >= 0

  if end <= start { return 0 }
  value(alphabet, key, start, end - 1) * radix_at(alphabet, end - 1)
    + digit_at(alphabet, key, start, end - 1)
}

// The fraction 1, in the same units.
pub spec fn one(alphabet: Alphabet, start: Int, end: Int) -> Int {
  decreases end - start
  claim result >= 0

  if end <= start { 1 } else { one(alphabet, start, end - 1) * radix_at(alphabet, end - 1) }
}

// Whether the alphabet has characters for each position from `start` up to `end`.
pub spec fn reaches(alphabet: Alphabet, start: Int, end: Int) -> Bool {
  0 <= start <= end and every index in start..end { radix_at(alphabet, index) >= 1 }
}

// No fraction is more than 1, and only one that was rounded up can equal it.
internal proof fn value_is_at_most_one(alphabet: Alphabet, key: [u8], start: Int, end: Int) {
  require start <= end
  decreases end - start
  claim value(alphabet, key, start, end) <= one(alphabet, start, end)
  claim if spells(alphabet, key, start, end) {
    value(alphabet, key, start, end) < one(alphabet, start, end)
  }

  if end == start { return }
  last = end - 1
  value_is_at_most_one(alphabet, key, start, last)
  scaling_keeps_order(
    value(alphabet, key, start, last),
    one(alphabet, start, last),
    radix_at(alphabet, last),
  )
  unfold digit_at(alphabet, key, start, last)
  rank_steps(alphabet.chars_at(last), code_at(key, last), code_at(key, last) + 1)
}

// A later key never has a smaller fraction, whether or not the alphabet spells either of them.
internal proof fn value_never_falls(alphabet: Alphabet, a: [u8], b: [u8], start: Int, end: Int) {
  require is_utf8(a), is_utf8(b), a <= b, 0 <= start <= end, agree(a, b, start)
  decreases end - start

  spec a_value = value(alphabet, a, start, end)
  spec b_value = value(alphabet, b, start, end)
  claim a_value <= b_value
  claim if spells(alphabet, a, start, end) { a_value < b_value or agree(a, b, end) }

  if end == start { return }
  last = end - 1
  value_never_falls(alphabet, a, b, start, last)
  scaling_keeps_order(
    value(alphabet, a, start, last),
    value(alphabet, b, start, last),
    radix_at(alphabet, last),
  )
  unfold digit_at(alphabet, a, start, last)
  unfold digit_at(alphabet, b, start, last)
  rank_steps(alphabet.chars_at(last), code_at(a, last), code_at(a, last) + 1)
  if spells(alphabet, a, start, last) and agree(a, b, last) {
    prove spells(alphabet, b, start, last)
    order_at(b, a, last)
    if code_at(a, last) < code_at(b, last) {
      rank_steps(alphabet.chars_at(last), code_at(a, last), code_at(b, last))
    }
  }
}

// Whether these are the bytes that a DigitReader has left when it comes to a position of a key.
internal spec fn is_unread(
  alphabet: Alphabet,
  unread: [u8],
  key: [u8],
  start: Int,
  index: Int,
) -> Bool {
  opaque
  if spells(alphabet, key, start, index) { is_tail(unread, key, index) } else { unread.size == 0 }
}

// A DigitReader's digits are the key's.
internal proof fn reads_digit(alphabet: Alphabet, unread: [u8], key: [u8], start: Int, index: Int) {
  require is_utf8(unread), 0 <= start <= index, is_unread(alphabet, unread, key, start, index)

  spec chars = alphabet.chars_at(index)
  claim rank(chars, code_at(unread, 0)) == digit_at(alphabet, key, start, index)
  claim is_unread(alphabet, after_digit(unread, chars), key, start, index + 1)

  unfold is_unread(alphabet, unread, key, start, index)
  unfold is_unread(alphabet, after_digit(unread, chars), key, start, index + 1)
  unfold digit_at(alphabet, key, start, index)
  if unread.size > 0 { first_char(unread) }
  if spells(alphabet, key, start, index) { prove code_at(key, index) == code_at(unread, 0) }
}
