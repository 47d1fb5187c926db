// Keys as the proofs see them: a code point at each position. The lemmas tie that view to the bytes
// that the code reads and compares.

// The code point at a position. Past the key's end it's -1, which is before every character.
pub spec fn code_at(key: [u8], index: Int) -> Int {
  opaque

  claim (result >= 0) == (0 <= index < length(key)) and -1 <= result < 0x11_0000
  claim not (0xd800 <= result <= 0xdfff)

  proof codes_are_in_range(key)

  if 0 <= index < length(key) { utf8_chars(key)[index] } else { -1 }
}

// The number of characters.
pub spec fn length(key: [u8]) -> Int { utf8_chars(key).size }

// Whether two keys are the same in their first `count` positions.
pub spec fn agree(a: [u8], b: [u8], count: Int) -> Bool {
  every index in 0..count { code_at(a, index) == code_at(b, index) }
}

// The first position at which two keys differ, or their length if they're equal.
pub spec fn fork(a: [u8], b: [u8]) -> Int {
  opaque

  claim 0 <= result <= min(length(a), length(b)) and agree(a, b, result)
  claim code_at(a, result) != code_at(b, result) or result == length(a) == length(b)

  fork_from(a, b, 0)
}

spec fn fork_from(a: [u8], b: [u8], index: Int) -> Int {
  require 0 <= index <= min(length(a), length(b))
  decreases length(a) - index
  claim index <= result <= min(length(a), length(b))
  claim every at in index..result { code_at(a, at) == code_at(b, at) }
  claim code_at(a, result) != code_at(b, result) or result == length(a) == length(b)

  if index < length(a) and code_at(a, index) == code_at(b, index) {
    fork_from(a, b, index + 1)
  } else {
    index
  }
}

// Byte order is the order of the characters at which two keys first differ.
internal proof fn order_of(a: [u8], b: [u8]) {
  require is_utf8(a), is_utf8(b)
  claim (a < b) == (code_at(a, fork(a, b)) < code_at(b, fork(a, b)))
  claim (a == b) == (code_at(a, fork(a, b)) == code_at(b, fork(a, b)))

  order_at(a, b, fork(a, b))
  order_at(b, a, fork(a, b))
}

internal proof fn order_at(a: [u8], b: [u8], index: Int) {
  require is_utf8(a), is_utf8(b), index >= 0, agree(a, b, index)
  decreases a.size
  claim if code_at(a, index) < code_at(b, index) { a < b }
  claim if code_at(a, index) == code_at(b, index) == -1 { a == b }

  if a.size == 0 or b.size == 0 { return }

  first_char(a)

  // Either the first characters settle the order, or they're the same bytes and can be dropped.
  first_chars_in_order(a, b)
  if index > 0 {
    width = utf8_width(a[0])

    order_at(a[width..], b[width..], index - 1)
  }
}

internal proof fn first_char(key: [u8]) {
  require is_utf8(key), key.size > 0

  spec rest = key[utf8_width(key[0])..]
  claim utf8_whole(key, 0) and utf8_width(key[0]) <= key.size and is_utf8(rest)
  claim code_at(key, 0) == utf8_point(key, 0) and length(key) == 1 + length(rest)
  claim every index in 0..length(key) { code_at(rest, index) == code_at(key, index + 1) }
}

internal proof fn first_chars_in_order(a: [u8], b: [u8]) {
  require a.size > 0, b.size > 0, utf8_whole(a, 0), utf8_whole(b, 0)
  claim if utf8_point(a, 0) < utf8_point(b, 0) { a < b }
  claim if utf8_point(a, 0) == utf8_point(b, 0) { a[..utf8_width(a[0])] == b[..utf8_width(b[0])] }
}

proof fn codes_are_in_range(key: [u8]) {
  decreases key.size
  claim every code in utf8_chars(key) { 0 <= code < 0xd800 or 0xe000 <= code < 0x11_0000 }

  if key.size > 0 and utf8_whole(key, 0) { codes_are_in_range(key[utf8_width(key[0])..]) }
}

// Whether `rest` is what's left of a key from a position on.
internal spec fn is_tail(rest: [u8], key: [u8], from: Int) -> Bool {
  from >= 0
    and length(key) == from + length(rest)
    and every index in from..length(key) { code_at(key, index) == code_at(rest, index - from) }
}

internal proof fn cut_between_chars(key: [u8], at: Int) {
  require is_utf8(key), key.is_boundary(at)
  claim is_utf8(key[..at]) and is_utf8(key[at..])
  claim agree(key[..at], key, length(key[..at])) and is_tail(key[at..], key, length(key[..at]))

  utf8_chars_cut(key, at)
}

// The character that starts at a byte offset, if there is one.
internal proof fn char_at_offset(key: [u8], at: Int) {
  require is_utf8(key), key.is_boundary(at)

  spec index = length(key[..at])
  claim agree(key[..at], key, index) and (at < key.size) == (index < length(key))
  claim if at < key.size {
    end = at + utf8_width(key[at])
    utf8_whole(key, at)
      and code_at(key, index) == utf8_point(key, at)
      and key.is_boundary(end)
      and length(key[..end]) == index + 1
      and (end == key.size) == (length(key) == index + 1)
  }

  cut_between_chars(key, at)
  if at < key.size {
    width = utf8_width(key[at])
    cut_between_chars(key, at + width)
  }
}

// A key starts with another's bytes just if it starts with its characters.
internal proof fn starts_with_chars(key: [u8], prefix: [u8]) {
  require is_utf8(key), is_utf8(prefix)
  decreases prefix.size
  claim key.starts_with(prefix) == agree(prefix, key, length(prefix))
  claim if key.starts_with(prefix) { key.is_boundary(prefix.size) }

  if key.starts_with(prefix) {
    utf8_match(key, prefix, 0)
    cut_between_chars(key, prefix.size)
  } else if agree(prefix, key, length(prefix)) {
    first_char(prefix)
    width = utf8_width(prefix[0])

    starts_with_chars(key[width..], prefix[width..])
  }
}

// Adding a character to a key leaves its other characters as they were.
internal proof fn push_code(key: [u8], char: Char) {
  require is_utf8(key)

  spec longer = key + utf8_of(Int(char))
  claim is_utf8(longer) and length(longer) == length(key) + 1
  claim agree(key, longer, length(key)) and code_at(longer, length(key)) == Int(char)
}

// A key, cut off after some of its characters.
internal spec fn first_chars(key: [u8], count: Int) -> [u8] {
  require 0 <= count <= length(key)
  decreases count
  claim is_utf8(result) and length(result) == count and agree(key, result, count)

  if count == 0 { return [] }
  (start, code) = (first_chars(key, count - 1), code_at(key, count - 1))
  proof push_code(start, Char(u32(code)))
  start + utf8_of(code)
}

internal proof fn codes_of_chars(key: Str) {
  claim key.char_list().size == length(key)
  claim every index, char in key.char_list() { Int(char) == code_at(key, index) }
}
