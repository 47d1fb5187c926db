// The characters that a key may have at each position, and the digits that they stand for.
//
// Characters are ordered by their code points, which in UTF-8 is the same as byte order.

part proofs/alphabet

import ./codes {
  agree, code_at, codes_of_chars, first_char, fork, length, order_at, order_of, push_code,
}

// One for each code point.
internal const max_radix = 0x11_0000

internal type Radix = Int where 1 <= it <= max_radix

// A character that's after all of its position's characters has the radix itself as its digit.
internal type Digit = Int where 0 <= it <= max_radix

pub type Alphabet { positions: List<Position>, rest: Position? }
  claim if @rest is some(position) { position.chars.size >= 2 }

// `chars` is sorted, with no repeats. `ascii_below[c]` counts those that are less than c, so that
// ASCII needs no search.
internal type Position { internal readonly chars: List<Char>, ascii_below: [u8; 129] }
  where 1 <= chars.size <= max_radix
  claim is_increasing(@chars)
  claim every code in 0..129 { @ascii_below[code] == rank(@chars, code) }

pub type AlphabetError = empty_position(Int) | too_few_to_repeat

AlphabetError is Shown {
  fn text(self) -> Text {
    match self {
      :empty_position(index) => "position {index} of the alphabet has no characters"
      :too_few_to_repeat => "the part of an alphabet that repeats needs two different characters"
    }
  }
}

// An alphabet for keys of any length, with the same characters at every position. The characters
// may come in any order, and more than once.
pub fn Alphabet.new(chars: Str) -> Alphabet fails AlphabetError {
  claim terminates
  claim succeeds == has_two_chars(chars)
  claim if succeeds {
    every index: Size { has_just(result.chars_at(index), chars) }
  }

  Alphabet.by_position([], rest: chars)
}

// An alphabet with its own characters for each of the first positions, and `rest` for all the later
// ones. Without `rest`, keys are no longer than `positions`.
pub fn Alphabet.by_position(positions: [Str], rest: Str? = none) -> Alphabet fails AlphabetError {
  claim terminates
  claim fails
    == (positions.any(chars => chars.is_empty())
      or rest is some(chars) and not has_two_chars(chars))
  claim if succeeds {
    every index: Size {
      has_just(result.chars_at(index), positions.get(index) else rest else "")
    }
  }

  var alphabet = Alphabet { positions: [], rest: none }
  for index, chars in positions {
    invariant alphabet.rest is none and alphabet.positions.size == index
    invariant every at in 0..index { has_just(alphabet.positions[at].chars, positions[at]) }

    position = Position.from_chars(chars) else fail :empty_position(index)
    alphabet.positions.push(position)
  }

  if rest is some(chars) {
    // With one character there would be endless keys that all stand for the same fraction.
    position = Position.from_chars(chars) else fail :too_few_to_repeat
    if position.radix() < 2 { fail :too_few_to_repeat }
    alphabet.rest = position
  }

  alphabet
}

// A position's characters in order. There are none past the end of the alphabet's longest key.
pub spec fn Alphabet.chars_at(self, index: Int) -> [Char] {
  opaque

  claim is_increasing(result) and result.size <= max_radix
  claim if index >= @listed() { result.size != 1 }

  if 0 <= index < @positions.size { return @positions[index].chars }
  if @rest is some(position) { position.chars } else { [] }
}

// The number of positions that have their own characters.
internal fn Alphabet.listed(self) -> Size { @positions.size }

// Whether a list has all of a text's characters, and no others.
pub spec fn has_just(chars: [Char], text: Str) -> Bool {
  (every char in chars { text.char_list().has(char) })
    and every char in text.char_list() { chars.has(char) }
}

pub spec fn has_two_chars(text: Str) -> Bool {
  any char in text.char_list() { char != text.char_list()[0] }
}

pub spec fn has_code(chars: [Char], code: Int) -> Bool {
  any char in chars { Int(char) == code }
}

// Whether a key has one of the alphabet's characters at each position from `start` up to `end`.
pub spec fn spells(alphabet: Alphabet, key: [u8], start: Int, end: Int) -> Bool {
  every index in start..end { has_code(alphabet.chars_at(index), code_at(key, index)) }
}

// The digit that a code point stands for, which is the number of characters before it.
pub spec fn rank(chars: [Char], code: Int) -> Int {
  opaque

  claim 0 <= result <= chars.size
  claim if code <= 0 { result == 0 }

  chars.count(char => Int(char) < code)
}

pub spec fn is_increasing(chars: [Char]) -> Bool {
  every j in 0..chars.size {
    every i in 0..j { chars[i] < chars[j] }
  }
}

// Returns none past the end of the alphabet's longest key. The index counts characters, not bytes.
internal inline fn Alphabet.position(self, index: Int) -> read Position? {
  claim if result is some(position) { position.chars == @chars_at(index) }
  claim if result is none { @chars_at(index).size == 0 }

  if @positions.get(index) is some(position) { return position }
  try @rest
}

// The very next key in byte order that keeps this one's first `kept` characters, and is spelled in
// the alphabet from there on. It finds the keys that fractions can't tell apart, like "1" and "10".
internal fn Alphabet.key_after(self, key: Str, kept: Size) -> Text? {
  proved require kept <= length(key)
  claim if result is some(next) { @can_follow(key, kept, next) }
  claim every other: Text {
    if @can_follow(key, kept, other) { result is some(next) and next <= other }
  }

  chars = key.char_list()
  proof codes_of_chars(key)
  var spelled = kept
  while spelled < chars.size
      and @position(spelled) is some(position)
      and position.has(chars[spelled]) {
    spelled += 1
  }

  if spelled == chars.size and @position(spelled) is some(position) {
    longer = "{key}{position.char(0)}"
    proof {
      push_code(key, position.chars[0])
      rises_least(self, key, kept, spelled, spelled, longer)
    }

    return longer
  }

  for index in reverse kept..min(spelled + 1, chars.size) {
    // No later position has a later character to offer.
    invariant every at in index..spelled + 1 { not @can_rise(key, at) }

    position = @position(index) else continue
    later = position.char_after(chars[index]) else continue
    var next = ""
    for at, char in chars[..index] {
      invariant length(next) == at and agree(key, next, at)

      proof push_code(next, char)
      next.push_char(char)
    }

    proof push_code(next, later)
    next.push_char(later)
    proof rises_least(self, key, kept, spelled, index, next)
    return next
  }

  prove every other: Text { not @can_follow(key, kept, other) } by {
    if @can_follow(key, kept, other) { rises_at_fork(self, key, kept, spelled, other) }
  }

  none
}

// Whether `other` is after a key, keeps its first `kept` characters, and is spelled from there on.
internal spec fn Alphabet.can_follow(self, key: Str, kept: Int, other: Str) -> Bool {
  key < other and agree(key, other, kept) and spells(self, other, kept, length(other))
}

fn Position.from_chars(text: Str) -> Position? {
  claim (result is none) == text.is_empty()
  claim if result is some(position) { has_just(position.chars, text) }
  claim (result is some(position) and position.chars.size >= 2) == has_two_chars(text)

  proof utf8_chars_size(text)
  prove text.char_list().size == text.char_count()
  var chars = text.char_list()
  chars.sort()
  chars.dedup()
  if chars.is_empty() { return none }
  prove is_increasing(chars)
  proof codes_outrun_indexes(chars)
  prove has_just(chars, text)
  prove if chars.size >= 2 {
    text.char_list().has(chars[0]) and text.char_list().has(chars[1]) and chars[0] != chars[1]
  }

  var ascii_below = [u8(0); 129]
  for code in 0..129 {
    invariant every below in 0..code { ascii_below[below] == rank(chars, below) }

    proof rank_splits(chars, code)
    ascii_below[code] = u8(chars.partition_point(char => Int(char) < code))
  }

  Position { chars, ascii_below }
}

internal fn Position.radix(self) -> Radix { @chars.size }

internal fn Position.char(self, digit: Int) -> Char {
  proved require 0 <= digit < @radix()

  @chars[digit]
}

fn Position.count_below(self, char: Char) -> Digit {
  claim result == rank(@chars, Int(char))

  proof rank_splits(@chars, Int(char))
  @chars.partition_point(other => other < char)
}

fn Position.has(self, char: Char) -> Bool {
  claim result == has_code(@chars, Int(char))

  @chars.get(@count_below(char)) == char
}

fn Position.char_after(self, char: Char) -> Char? {
  claim result == @chars.get(rank(@chars, Int(char) + 1))

  proof rank_splits(@chars, Int(char) + 1)
  try @chars.get(@chars.partition_point(other => other <= char))
}

// Reads a key's digits from left to right, and then zeros forever.
//
// A character that its position doesn't have is rounded up to the next one that it does, and the
// rest of the key is dropped. That way a later key never reads as a smaller fraction.
internal type DigitReader { key: [u8], at: Size }
  claim @at <= @key.size and is_utf8(@key[@at..])

// Starts at a byte offset, which has to be between two characters.
internal fn DigitReader.new(key: Str, at: Size) -> DigitReader {
  proved require key.is_boundary(at)
  claim result.unread() == key[at..]

  DigitReader { key: key.bytes, at }
}

internal spec fn DigitReader.unread(self) -> [u8] { @key[@at..] }

// Whether only zeros are left because the key has been used up.
internal fn DigitReader.is_done(self) -> Bool {
  claim result == (@unread().size == 0)

  @at >= @key.size
}

internal inline fn DigitReader.next(edit self, position: Position) -> Digit {
  claim result == rank(position.chars, code_at((old self).unread(), 0))
  claim @unread() == after_digit((old self).unread(), position.chars)

  byte = @key.get(@at) else return 0
  if byte >= 128 { return @next_beyond_ascii(position) }

  digit = position.ascii_below[byte]
  @at = if position.ascii_below[byte + 1] > digit { @at + 1 } else { @key.size }
  digit
}

fn DigitReader.next_beyond_ascii(edit self, position: Position) -> Digit {
  proved require @at < @key.size
  claim result == rank(position.chars, code_at((old self).unread(), 0))
  claim @unread() == after_digit((old self).unread(), position.chars)

  proof first_char(@unread())
  (char, size) = @key.decode_char(@at) else panic("a key is read from between two characters")
  prove Int(char) == code_at(@unread(), 0)
  digit = position.count_below(char)
  @at = if position.chars.get(digit) == char { @at + size } else { @key.size }
  digit
}

// What's left to read after one more digit.
internal spec fn after_digit(unread: [u8], chars: [Char]) -> [u8] {
  if unread.size > 0 and has_code(chars, code_at(unread, 0)) {
    unread[min(utf8_width(unread[0]), unread.size)..]
  } else {
    []
  }
}
