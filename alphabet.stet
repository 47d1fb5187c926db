// The characters that a key may have at each position, and the digits that they stand for.
//
// Characters are ordered by their code points, which in UTF-8 is the same as byte order.

// One for each code point.
internal const max_radix = 0x11_0000

internal type Radix = Int where 1 <= it <= max_radix

// A character that's after all of its position's characters has the radix itself as its digit.
internal type Digit = Int where 0 <= it <= max_radix

pub type Alphabet { positions: List<Position>, rest: Position? }

// `chars` is sorted, with no repeats. `ascii_below[c]` counts those that are less than c, so that
// ASCII needs no search.
internal type Position { chars: List<Char>, ascii_below: [u8; 129] }
  where 1 <= chars.size <= max_radix

pub type AlphabetError = empty_position(Int) | too_few_to_repeat

AlphabetError is Shown {
  fn text(self) -> Text {
    match self {
      :empty_position(index) => "position {index} of the alphabet has no characters"
      :too_few_to_repeat => "the part of an alphabet that repeats needs two different characters"
    }
  }
}

// An alphabet for keys of any length, with the same characters at every position. The characters
// may come in any order, and more than once.
pub fn Alphabet.new(chars: Str) -> Alphabet fails AlphabetError {
  Alphabet.by_position([], rest: chars)
}

// An alphabet with its own characters for each of the first positions, and `rest` for all the later
// ones. Without `rest`, keys are no longer than `positions`.
pub fn Alphabet.by_position(positions: [Str], rest: Str? = none) -> Alphabet fails AlphabetError {
  var alphabet = Alphabet { positions: [], rest: none }
  for index, chars in positions {
    position = Position.from_chars(chars) else fail :empty_position(index)
    alphabet.positions.push(position)
  }

  if rest is some(chars) {
    // With one character there would be endless keys that all stand for the same fraction.
    position = Position.from_chars(chars) else fail :too_few_to_repeat
    if position.radix() < 2 { fail :too_few_to_repeat }
    alphabet.rest = position
  }

  alphabet
}

// Returns none past the end of the alphabet's longest key. The index counts characters, not bytes.
internal inline fn Alphabet.position(self, index: Int) -> read Position? {
  if @positions.get(index) is some(position) { return position }
  try @rest
}

// The very next key in byte order that keeps this one's first `kept` characters, and is spelled in
// the alphabet from there on. It finds the keys that fractions can't tell apart, like "1" and "10".
internal fn Alphabet.key_after(self, key: Str, kept: Size) -> Text? {
  chars = key.char_list()
  var spelled = kept
  while spelled < chars.size
      and @position(spelled) is some(position)
      and position.has(chars[spelled]) {
    spelled += 1
  }

  if spelled == chars.size and @position(spelled) is some(position) {
    return "{key}{position.char(0)}"
  }

  for index in reverse kept..min(spelled + 1, chars.size) {
    position = @position(index) else continue
    later = position.char_after(chars[index]) else continue
    var next = ""
    for char in chars[..index] { next.push_char(char) }
    next.push_char(later)
    return next
  }

  none
}

fn Position.from_chars(text: Str) -> Position? {
  var chars = text.char_list()
  chars.sort()
  chars.dedup()
  if chars.is_empty() { return none }

  var ascii_below = [u8(0); 129]
  for code in 0..129 {
    ascii_below[code] = u8(chars.partition_point(char => Int(char) < code))
  }

  Position { chars, ascii_below }
}

internal fn Position.radix(self) -> Radix { @chars.size }

internal fn Position.char(self, digit: Int) -> Char {
  require 0 <= digit < @radix()

  @chars[digit]
}

fn Position.count_below(self, char: Char) -> Digit { @chars.partition_point(other => other < char) }

fn Position.has(self, char: Char) -> Bool { @chars.get(@count_below(char)) == char }

fn Position.char_after(self, char: Char) -> Char? {
  try @chars.get(@chars.partition_point(other => other <= char))
}

// Reads a key's digits from left to right, and then zeros forever.
//
// A character that its position doesn't have is rounded up to the next one that it does, and the
// rest of the key is dropped. That way a later key never reads as a smaller fraction.
internal type DigitReader { key: [u8], at: Size }

// Starts at a byte offset, which has to be between two characters.
internal fn DigitReader.new(key: Str, at: Size) -> DigitReader {
  DigitReader { key: key.bytes, at }
}

// Whether only zeros are left because the key has been used up.
internal fn DigitReader.is_done(self) -> Bool { @at >= @key.size }

internal inline fn DigitReader.next(edit self, position: Position) -> Digit {
  byte = @key.get(@at) else return 0
  if byte >= 128 { return @next_beyond_ascii(position) }

  digit = position.ascii_below[byte]
  @at = if position.ascii_below[byte + 1] > digit { @at + 1 } else { @key.size }
  digit
}

fn DigitReader.next_beyond_ascii(edit self, position: Position) -> Digit {
  (char, size) = @key.decode_char(@at) else panic("a key is read from between two characters")
  digit = position.count_below(char)
  @at = if position.chars.get(digit) == char { @at + size } else { @key.size }
  digit
}
