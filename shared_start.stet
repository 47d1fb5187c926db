// A range's shared start, and its usable keys.
//
// The shared start is the longest text that all of the range's keys begin with. It's kept as it is,
// so it needn't be in the alphabet.

import ./alphabet { Alphabet, spells }
import ./codes {
  agree, char_at_offset, code_at, first_chars, fork, length, order_at, order_of, push_code,
}
import ./range { is_under, last_of }

const last_code = 0x10_ffff

// The number of characters in the shared start, as `keys_have_shared_start` and
// `shared_start_is_longest` show. In an empty range, it's all of the low bound.
pub spec fn shared_start_length(low: Str, high: Str?) -> Int {
  opaque

  claim 0 <= result <= length(low)

  end = high else return past_last_codes(low, 0)
  at = fork(low, end)
  is_folder =
    at < length(low) and length(end) == at + 1 and code_at(end, at) == next_code(code_at(low, at))
  if is_folder { past_last_codes(low, at + 1) } else { at }
}

// No character has a code point from D800 to DFFF.
spec fn next_code(code: Int) -> Int {
  if code == 0xd7ff { 0xe000 } else { code + 1 }
}

// The first position, from this one on, that doesn't have Unicode's last character.
spec fn past_last_codes(key: Str, from: Int) -> Int {
  require 0 <= from <= length(key)
  decreases length(key) - from
  claim from <= result <= length(key) and code_at(key, result) != last_code
  claim every index in from..result { code_at(key, index) == last_code }

  if code_at(key, from) == last_code { past_last_codes(key, from + 1) } else { from }
}

// Whether a key is strictly between two bounds, and the alphabet spells all of it after their
// range's shared start.
pub spec fn is_usable(alphabet: Alphabet, low: Str, high: Str?, key: Str) -> Bool {
  low < key
    and is_under(key, high)
    and spells(alphabet, key, shared_start_length(low, high), length(key))
}

// Whether a list has all the usable keys between two bounds.
pub spec fn has_every_usable_key(alphabet: Alphabet, low: Str, high: Str?, keys: [Text]) -> Bool {
  every key: Text {
    if is_usable(alphabet, low, high, key) { keys.has(key) }
  }
}

// Whether a list has skipped no usable key on the way to its last one.
internal spec fn skips_no_usable_key(
  alphabet: Alphabet,
  low: Str,
  high: Str?,
  keys: [Text],
) -> Bool {
  every key: Text {
    if is_usable(alphabet, low, high, key) and key <= last_of(low, keys) { keys.has(key) }
  }
}

// The shared start can go on past the point where the bounds fork. In "logs/" to "logs0", which is
// the usual way to name a folder's keys, it has the slash too. In such a range, or one with no high
// bound, it also has any run of U+10FFFF that comes next in the low bound.
internal fn shared_start_of(low: Str, high: Str?) -> Str {
  claim low.is_boundary(result.size) and result == low[..result.size]
  claim length(result) == shared_start_length(low, high)

  end = high else return with_last_chars(low, 0)
  common = before_fork(low, end)
  proof char_at_offset(low, common.size)
  proof char_at_offset(end, common.size)
  (low_char, low_size) = low.bytes.decode_char(common.size) else return common
  (high_char, high_size) = end.bytes.decode_char(common.size) else return common
  prove Int(low_char) == code_at(low, length(common))
  prove Int(high_char) == code_at(end, length(common))
  is_next = are_neighbors(low_char, high_char) and end.size == common.size + high_size
  if is_next { with_last_chars(low, common.size + low_size) } else { common }
}

fn are_neighbors(char: Char, next: Char) -> Bool {
  Int(next) == Int(char) + 1 or char == '\u{d7ff}' and next == '\u{e000}'
}

// Extends a start of the low bound over any run of Unicode's last character. A key can't leave the
// bound there, since there's no later character for it to have.
fn with_last_chars(low: Str, from: Int) -> Str {
  proved require low.is_boundary(from)
  spec start = length(low.bytes[..from])
  claim low.is_boundary(result.size) and result == low[..result.size]
  claim length(result) == past_last_codes(low, start)

  var size = from
  proof char_at_offset(low, size)
  while low.bytes.decode_char(size) is some((char, char_size)) and char == '\u{10ffff}' {
    invariant low.is_boundary(size)
      and start <= length(low.bytes[..size]) <= past_last_codes(low, start)
    decreases low.size - size

    proof char_at_offset(low, size)
    size += char_size
  }

  proof char_at_offset(low, size)
  low[..size]
}

// The whole characters that come before the first one at which two keys differ.
internal fn before_fork(a: Str, b: Str) -> Str {
  claim a.is_boundary(result.size) and result == a[..result.size]
  claim b.is_boundary(result.size) and result == b[..result.size]
  claim length(result) == fork(a, b)

  same = a.bytes.common_prefix(b.bytes).size
  common = a.first_bytes(same)
  proof fork_in_bytes(a, b, same, common.size)
  common
}

// Two keys fork at the character that has their first different byte.
proof fn fork_in_bytes(a: Str, b: Str, same: Int, at: Int) {
  require 0 <= at <= same <= min(a.size, b.size), a.bytes[..same] == b.bytes[..same]
  require same == min(a.size, b.size) or a[same] != b[same]
  require a.is_boundary(at), every later in at + 1..same + 1 { not a.is_boundary(later) }
  claim b.is_boundary(at) and length(a.bytes[..at]) == fork(a, b)

  char_at_offset(a, at)
  char_at_offset(b, at)
}

// Every key in a range has its shared start. If the high bound doesn't, it's after every key that
// does.
internal proof fn keys_have_shared_start(low: Str, high: Str?, key: Str) {
  require if high is some(end) { low <= end }

  spec start = shared_start_length(low, high)
  claim if low <= key and is_under(key, high) { agree(low, key, start) }
  claim if agree(low, key, start) and high is some(end) { agree(low, end, start) or key < end }

  order_of(low, key)
  if high is some(end) { order_of(key, end) }
}

// No longer text is shared: unless the shared start is all of the low bound, some key in the range
// leaves that bound at the very next character.
pub proof fn shared_start_is_longest(low: Str, high: Str?) {
  require is_under(low, high)

  spec start = shared_start_length(low, high)
  claim start == length(low) or any key: AnyKey {
    key.is_in(low, high) and code_at(key.bytes, start) != code_at(low, start)
  }

  if start == length(low) { return }
  if high is some(end) { order_of(low, end) }
  (shared, later) = (first_chars(low, start), next_code(code_at(low, start)))
  push_code(shared, Char(u32(later)))
  key = AnyKey { bytes: shared + utf8_of(later) }
  order_at(low, key.bytes, start)
  if high is some(end) { order_of(key.bytes, end) }
}

// A key of any size. `any key: Text` would leave out those too long to be in memory.
pub spec data AnyKey { bytes: List<u8> }

pub spec fn AnyKey.is_in(self, low: Str, high: Str?) -> Bool {
  is_utf8(@bytes) and low <= @bytes and not (high is some(end) and end <= @bytes)
}

// A part of a range has at least the range's shared start, so it has all of the range's keys that
// it spans.
internal proof fn part_keeps_shared_start(low: Str, high: Str?, from: Str, to: Str?) {
  require low <= from, is_under(from, high)
  require to == high or to is some(end) and from < end and is_under(end, high)
  claim shared_start_length(low, high) <= shared_start_length(from, to)

  keys_have_shared_start(low, high, from)
  if to is some(end) { keys_have_shared_start(low, high, end) }
}
