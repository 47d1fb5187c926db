// The start that all of a range's keys share. It's kept as it is, so it needn't be in the alphabet.

import ./alphabet { Alphabet, spells }
import ./codes {
  agree, char_at_offset, code_at, first_chars, fork, length, order_at, order_of, push_code,
}
import ./range { is_under, last_of }

const last_code = 0x10_ffff

// The number of characters in the longest text that all of a range's keys begin with, as
// `prefix_is_shared` and `prefix_is_longest` show. In an empty range, it's all of the low bound.
pub spec fn prefix_length(low: Str, high: Str?) -> Int {
  opaque

  claim 0 <= result <= length(low)

  end = high else return past_last_codes(low, 0)
  at = fork(low, end)
  is_folder =
    at < length(low) and length(end) == at + 1 and code_at(end, at) == next_code(code_at(low, at))
  if is_folder { past_last_codes(low, at + 1) } else { at }
}

// No character has a code point from D800 to DFFF.
spec fn next_code(code: Int) -> Int {
  if code == 0xd7ff { 0xe000 } else { code + 1 }
}

// The first position, from this one on, that doesn't have Unicode's last character.
spec fn past_last_codes(key: Str, from: Int) -> Int {
  require 0 <= from <= length(key)
  decreases length(key) - from
  claim from <= result <= length(key) and code_at(key, result) != last_code
  claim every index in from..result { code_at(key, index) == last_code }

  if code_at(key, from) == last_code { past_last_codes(key, from + 1) } else { from }
}

// Whether a key exists between two bounds: it's strictly between them, and the alphabet spells all
// of it after their prefix.
pub spec fn exists_between(alphabet: Alphabet, low: Str, high: Str?, key: Str) -> Bool {
  low < key and is_under(key, high) and spells(alphabet, key, prefix_length(low, high), length(key))
}

// Whether a list has all the keys that exist between two bounds.
pub spec fn has_every_key(alphabet: Alphabet, low: Str, high: Str?, keys: [Text]) -> Bool {
  every key: Text {
    if exists_between(alphabet, low, high, key) { keys.has(key) }
  }
}

// Whether a list has skipped no key on the way to its last one.
internal spec fn has_keys_so_far(alphabet: Alphabet, low: Str, high: Str?, keys: [Text]) -> Bool {
  every key: Text {
    if exists_between(alphabet, low, high, key) and key <= last_of(low, keys) { keys.has(key) }
  }
}

// What the bounds share, and one more character in a range like "logs/" to "logs0". That's the
// usual way to name a folder's keys, and the slash is seldom in the alphabet.
internal fn range_prefix(low: Str, high: Str?) -> Str {
  claim low.is_boundary(result.size) and result == low[..result.size]
  claim length(result) == prefix_length(low, high)

  end = high else return with_last_chars(low, 0)
  shared = shared_prefix(low, end)
  proof char_at_offset(low, shared.size)
  proof char_at_offset(end, shared.size)
  (low_char, low_size) = low.bytes.decode_char(shared.size) else return shared
  (high_char, high_size) = end.bytes.decode_char(shared.size) else return shared
  prove Int(low_char) == code_at(low, length(shared))
  prove Int(high_char) == code_at(end, length(shared))
  is_next = are_neighbors(low_char, high_char) and end.size == shared.size + high_size
  if is_next { with_last_chars(low, shared.size + low_size) } else { shared }
}

fn are_neighbors(char: Char, next: Char) -> Bool {
  Int(next) == Int(char) + 1 or char == '\u{d7ff}' and next == '\u{e000}'
}

// Extends a start of the low bound over any run of Unicode's last character. A key can't leave the
// bound there, since there's no later character for it to have.
fn with_last_chars(low: Str, from: Int) -> Str {
  proved require low.is_boundary(from)
  spec start = length(low.bytes[..from])
  claim low.is_boundary(result.size) and result == low[..result.size]
  claim length(result) == past_last_codes(low, start)

  var size = from
  proof char_at_offset(low, size)
  while low.bytes.decode_char(size) is some((char, char_size)) and char == '\u{10ffff}' {
    invariant low.is_boundary(size)
      and start <= length(low.bytes[..size]) <= past_last_codes(low, start)
    decreases low.size - size

    proof char_at_offset(low, size)
    size += char_size
  }

  proof char_at_offset(low, size)
  low[..size]
}

// The longest run of whole characters that both keys start with.
internal fn shared_prefix(a: Str, b: Str) -> Str {
  claim a.is_boundary(result.size) and result == a[..result.size]
  claim b.is_boundary(result.size) and result == b[..result.size]
  claim length(result) == fork(a, b)

  same = a.bytes.common_prefix(b.bytes).size
  shared = a.first_bytes(same)
  proof fork_in_bytes(a, b, same, shared.size)
  shared
}

// Two keys fork at the character that has their first different byte.
proof fn fork_in_bytes(a: Str, b: Str, same: Int, at: Int) {
  require 0 <= at <= same <= min(a.size, b.size), a.bytes[..same] == b.bytes[..same]
  require same == min(a.size, b.size) or a[same] != b[same]
  require a.is_boundary(at), every later in at + 1..same + 1 { not a.is_boundary(later) }
  claim b.is_boundary(at) and length(a.bytes[..at]) == fork(a, b)

  char_at_offset(a, at)
  char_at_offset(b, at)
}

// Every key in a range has its prefix. If the high bound doesn't, it's after every key that does.
internal proof fn prefix_is_shared(low: Str, high: Str?, key: Str) {
  require if high is some(end) { low <= end }

  spec start = prefix_length(low, high)
  claim if low <= key and is_under(key, high) { agree(low, key, start) }
  claim if agree(low, key, start) and high is some(end) { agree(low, end, start) or key < end }

  order_of(low, key)
  if high is some(end) { order_of(key, end) }
}

// No longer text is shared: unless the prefix is all of the low bound, some key in the range leaves
// that bound at the very next character.
pub proof fn prefix_is_longest(low: Str, high: Str?) {
  require is_under(low, high)

  spec start = prefix_length(low, high)
  claim start == length(low) or any key: AnyKey {
    key.is_in(low, high) and code_at(key.bytes, start) != code_at(low, start)
  }

  if start == length(low) { return }
  if high is some(end) { order_of(low, end) }
  (prefix, later) = (first_chars(low, start), next_code(code_at(low, start)))
  push_code(prefix, Char(u32(later)))
  key = AnyKey { bytes: prefix + utf8_of(later) }
  order_at(low, key.bytes, start)
  if high is some(end) { order_of(key.bytes, end) }
}

// A key of any size. `any key: Text` would leave out those too long to be in memory.
pub spec data AnyKey { bytes: List<u8> }

pub spec fn AnyKey.is_in(self, low: Str, high: Str?) -> Bool {
  is_utf8(@bytes) and low <= @bytes and not (high is some(end) and end <= @bytes)
}

// A part of a range has at least the range's prefix, so it has all of the range's keys that it
// spans.
internal proof fn part_keeps_prefix(low: Str, high: Str?, from: Str, to: Str?) {
  require low <= from, is_under(from, high)
  require to == high or to is some(end) and from < end and is_under(end, high)
  claim prefix_length(low, high) <= prefix_length(from, to)

  prefix_is_shared(low, high, from)
  if to is some(end) { prefix_is_shared(low, high, end) }
}
