// A slow, plain version of the rules, and random cases to try. It works on whole fractions as big
// integers, and calls nothing of the package's except to build an Alphabet or a Sample.

import big { Integer }
import keyrange { Alphabet, Sample }
import random { Rng }

// An alphabet as its user would describe it. Each text is sorted, with no repeats.
pub data Scheme { positions: List<Text>, rest: Text? }

pub fn Scheme.alphabet(self) -> Alphabet {
  Alphabet.by_position(@positions.map(it => it[..]), @rest)
}

// It's empty past the last position.
pub fn Scheme.chars_at(self, index: Int) -> List<Char> {
  if index < @positions.size { @positions[index].char_list() } else { (@rest else "").char_list() }
}

// Two bounds in order, and an alphabet.
pub data Case { scheme: Scheme, low: Text, high: Text? }

pub fn Case.is_inside(self, key: Str) -> Bool {
  @low < key and not (@high is some(high) and high <= key)
}

// The longest text that every key in the range starts with. It follows the low bound until some
// key in the range has a later character.
pub fn Case.shared_start(self) -> Text {
  var shared = ""
  for char in @low.chars {
    if char_after(char) is some(later) and @is_inside("{shared}{later}") { break }
    shared.push_char(char)
  }

  shared
}

fn char_after(char: Char) -> Char? {
  for code in Int(char) + 1..0x11_0000 {
    if Char.of(u32(code)) is some(later) { return later }
  }

  none
}

// Whether a key is the shared start followed by the alphabet's characters.
pub fn Case.spells(self, key: Str) -> Bool {
  chars = key.char_list()
  for index in @shared_start().char_count()..chars.size {
    if not @scheme.chars_at(index).has(chars[index]) { return false }
  }

  key.starts_with(@shared_start())
}

// Whether a key ends in its position's first character.
pub fn Case.ends_in_zero(self, key: Str) -> Bool {
  chars = key.char_list()
  chars.last() == @scheme.chars_at(chars.size - 1).first()
}

// Lists the keys that are strictly inside the range, shortest first, by trying every spelling. It
// stops after the length at which `is_enough` is true, or when no longer key could be inside.
pub fn Case.keys_inside(self, is_enough: fn([Text]) -> Bool) -> List<Text> {
  var found = List<Text>(), stems: List<Text> = [@shared_start()]
  while not stems.is_empty() and not is_enough(found) {
    longer = stems.flat_map(stem => @scheme.chars_at(stem.char_count()).map(char => "{stem}{char}"))
    stems = longer.filter(key => @is_inside(key) or @low.starts_with(key))
    found.append(stems.filter(key => @is_inside(key)))
  }

  found
}

// Far more digits than the bounds have, or any estimate reads.
fn Case.depth(self) -> Int { 100 + max(@low.char_count(), (@high else "").char_count()) }

// A key's fraction, in units of its last digit. None is the fraction 1, as is a high bound that's
// past every key with the shared start.
pub fn Case.value(self, key: Str?) -> Integer {
  start = @shared_start().char_count()
  is_one = not (key is some(text) and text.starts_with(@shared_start()))
  chars = (key else "").char_list()
  var value = Integer.from_int(Int(is_one)), is_spelled = not is_one
  for index in start..start + @depth() {
    allowed = @scheme.chars_at(index)
    if allowed.is_empty() { break }
    value = value.mul_int(allowed.size)
    if is_spelled and index < chars.size {
      value = value.add_int(allowed.count(char => char < chars[index]))
      is_spelled = allowed.has(chars[index])
    }
  }

  value
}

pub fn Case.width(self) -> Integer { @value(@high).sub(@value(@low)) }

// How far through the range a key's fraction is, or none if the range has no width.
pub fn Case.share_before(self, key: Str) -> F64? {
  @value(key).sub(@value(@low)).divide_to_float(@width())
}

// Characters of each size in UTF-8, of which "é" and "ê" share their first byte.
const pool = ['/', 'a', 'b', 'c', 'é', 'ê', '€', '😀']

fn random_chars(edit rng: Rng, fewest: Int) -> Text {
  count = fewest + rng.below(4)
  rng.sample(pool, count).sorted().map(char => "{char}").join("")
}

// Adds up to `most` characters to a key. They're mostly in the alphabet, and often its first or
// last, since those make long carries and equal fractions.
pub fn Scheme.random_key(self, edit rng: Rng, start: Str, most: Int) -> Text {
  var key: Text = start
  for _ in 0..rng.below(most + 1) {
    allowed = @chars_at(key.char_count())
    key.push_char(match if allowed.is_empty() { 0 } else { rng.below(8) } {
      0 => pool[rng.below(pool.size)]
      1 | 2 => allowed[0]
      3 | 4 => allowed[allowed.size - 1]
      else => allowed[rng.below(allowed.size)]
    })
  }

  key
}

// Bounds that part at neighboring characters, or nearly, as a folder's do. The low one may go on
// with Unicode's last character.
fn random_folder(edit rng: Rng, scheme: Scheme) -> Case {
  chars = ['a', 'b', '\u{d7fe}', '\u{d7ff}', '\u{e000}', '\u{e001}', '\u{10fffe}', '\u{10ffff}']
  (start, at) = (scheme.random_key(edit rng, "", 1), rng.below(chars.size))
  lasts = "\u{10ffff}".repeat(rng.below(3))
  low = scheme.random_key(edit rng, "{start}{chars[at]}{lasts}", 2)
  next = chars.get(at + 1) else return Case { scheme, low, high: none }
  Case { scheme, low, high: scheme.random_key(edit rng, "{start}{next}", 1) }
}

pub fn random_case(edit rng: Rng) -> Case {
  var scheme = Scheme { positions: [], rest: none }
  for _ in 0..rng.below(6) { scheme.positions.push(random_chars(edit rng, 1)) }
  if rng.chance(0.5) { scheme.rest = random_chars(edit rng, 2) }
  if rng.chance(0.2) { return random_folder(edit rng, scheme) }

  start = scheme.random_key(edit rng, "", 1)
  a = scheme.random_key(edit rng, start, 5)
  b = scheme.random_key(edit rng, if rng.chance(0.15) { a } else { start }, 5)
  if rng.chance(0.15) { return Case { scheme, low: a, high: none } }
  if a <= b { Case { scheme, low: a, high: b } } else { Case { scheme, low: b, high: a } }
}

// Up to 100 characters, from anywhere in Unicode.
fn many_random_chars(edit rng: Rng) -> Text {
  var chars: List<Char> = ['a', 'é']
  for _ in 0..rng.below(99) {
    limit = [0x80, 0x800, 0x1_0000, 0x11_0000][rng.below(4)]
    if Char.of(u32(rng.below(limit))) is some(char) { chars.push_unique(char) }
  }

  chars.sorted().map(char => "{char}").join("")
}

// A case with a large alphabet, and bounds that can be hundreds of bytes long. They may share a
// long start, and may be so close that a carry runs through most of their digits.
pub fn random_large_case(edit rng: Rng) -> Case {
  var scheme = Scheme { positions: [], rest: many_random_chars(edit rng) }
  for _ in 0..rng.below(4) { scheme.positions.push(many_random_chars(edit rng)) }

  start = scheme.random_key(edit rng, "", if rng.chance(0.5) { 0 } else { 60 })
  chars = scheme.chars_at(start.char_count())
  digit = rng.below(chars.size - 1)
  var low = "{start}{chars[digit]}", high = "{start}{chars[digit + 1]}"
  for _ in 0..if rng.chance(0.5) { 0 } else { rng.below(60) } {
    allowed = scheme.chars_at(low.char_count())
    low.push_char(allowed[allowed.size - 1])
    high.push_char(allowed[0])
  }

  low = scheme.random_key(edit rng, low, 20)
  high = scheme.random_key(edit rng, high, 20)
  Case { scheme, low, high: if rng.chance(0.15) { none } else { high } }
}

// Keys that leave a bound at any of its characters, and go on for up to 150 more.
pub fn Case.random_long_keys(self, edit rng: Rng, count: Int) -> List<Text> {
  var keys = List<Text>()
  for _ in 0..count {
    bound: Str = if rng.chance(0.5) { @low } else { @high else @low }
    keys.push(@scheme.random_key(edit rng, bound.first_bytes(rng.below(bound.size + 9)), 150))
  }

  keys
}

// Keys in and around a case's range, in no order and with repeats.
pub fn Case.random_keys(self, edit rng: Rng, count: Int) -> List<Text> {
  starts = [@shared_start(), @shared_start(), @low, @high else ""]
  var keys = List<Text>()
  for _ in 0..count {
    keys.push(@scheme.random_key(edit rng, starts[rng.below(starts.size)], 4))
  }

  keys
}

// Gives each key a weight. They're often tied, and may be far apart or total nearly 10^18.
pub fn weigh_at_random(edit rng: Rng, keys: [Text]) -> List<Sample> {
  most = [2, 6, 100, 10.pow(18) / max(keys.size, 1)][rng.below(4)]
  keys.map(key => Sample(key, if rng.chance(0.3) { 1 } else { rng.between(1, most) }))
}

// The samples that count: those in the range, in order, with one for each key.
pub fn Case.remaining(self, samples: [Sample]) -> List<Sample> {
  var weights = Map<Text, Int>()
  for sample in samples {
    if @is_inside(sample.key) or sample.key == @low and @low != @high {
      weights.get_or_insert(sample.key, 0) += sample.weight
    }
  }

  weights.map((key, weight) => Sample(key, weight)).sorted_by(sample => sample.key[..])
}

// The plain samples that count, in order.
pub fn Case.remaining_keys(self, samples: [Text]) -> List<Text> {
  @remaining(samples.map(key => Sample(key, 1))).map(sample => sample.key)
}
