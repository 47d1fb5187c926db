import keyrange { Alphabet, Range, boundaries, split }
import random
import ./model

fn decimal_boundaries(low: Str, high: Str?, pieces: Int) -> List<Text> {
  boundaries(Alphabet(keyrange.decimal), Range(low, high), pieces)
}

test "pieces run from the low bound to the high one" {
  expect split(Alphabet(keyrange.hex), Range.all(), 4)
    == [Range("", "4"), Range("4", "8"), Range("8", "c"), Range("c", none)]
}

test "the printable alphabet runs from the space to the tilde" {
  keys = boundaries(Alphabet(keyrange.printable), Range.all(), 95)
  expect keys.size == 94 and keys[0] == "!" and keys[93] == "~"
}

test "one piece is the whole range, even an empty one" {
  expect split(Alphabet(keyrange.hex), Range("1", "2"), 1) == [Range("1", "2")]
  expect split(Alphabet(keyrange.hex), Range("1", "1"), 5) == [Range("1", "1")]
}

test "boundaries are no longer than evenness needs" {
  expect decimal_boundaries("", none, 3) == ["33", "67"]
  expect decimal_boundaries("1000001", "4999999", 4) == ["2", "3", "4"]
  expect decimal_boundaries("logs/1", "logs/2", 4) == ["logs/125", "logs/15", "logs/175"]
}

test "rounding doesn't carry a boundary past a twentieth of a piece" {
  // "22" would be 0.05003 of a piece from its place, and "19" would be 0.050007.
  expect decimal_boundaries("1", "35264", 2) == ["23"]
  expect decimal_boundaries("100099", "383999", 3) == ["195", "29"]
}

test "a folder's range is split, though its slash isn't in the alphabet" {
  expect decimal_boundaries("logs/", "logs0", 4) == ["logs/25", "logs/5", "logs/75"]
  expect decimal_boundaries("logs/6", "logs0", 2) == ["logs/8"]
}

test "carries cross long runs of digits" {
  nines = "9".repeat(500)
  zeros = "0".repeat(500)
  expect decimal_boundaries("1{nines}8", "2{zeros}2", 4) == ["1{nines}9", "2", "2{zeros}1"]
}

test "each position counts in its own characters" {
  shelves = Alphabet.by_position(["AB", "-", "123"], rest: keyrange.decimal)
  expect boundaries(shelves, Range.all(), 6) == ["A-2", "A-3", "B", "B-2", "B-3"]
}

test "too few keys give fewer pieces" {
  alphabet = Alphabet.by_position(["ab", "ab"])
  expect boundaries(alphabet, Range.all(), each(7, 8, Int.max_value()))
    == ["a", "aa", "ab", "b", "ba", "bb"]
  expect boundaries(Alphabet(keyrange.decimal), Range("1", "1000"), Int.max_value())
    == ["10", "100"]
  expect decimal_boundaries("1", "10", 2).is_empty()
}

test "keys that end in zero are only used once the others have run out" {
  expect boundaries(Alphabet.by_position(["ab", "ab"]), Range.all(), 4) == ["ab", "b", "bb"]
}

test "a high bound that's longer than the alphabet leaves its own start to cut at" {
  two_digits = Alphabet.by_position([keyrange.decimal, keyrange.decimal])
  expect boundaries(two_digits, Range("1", "125"), 3) == ["11", "12"]

  // Each of the 256 ways for a hash to start gets a piece of its own.
  two_hex = Alphabet.by_position([keyrange.hex, keyrange.hex])
  for index, piece in split(two_hex, Range("00000000", "ffffffff"), 256) {
    expect piece.has("{index.hex(2)}777777")
  }
}

test "there are as many pieces as asked for, or one more than there are keys" (seed: u64) {
  var rng = random.new(seed)
  for _ in 0..10 {
    case = model.random_case(edit rng)
    pieces = rng.between(1, 30)
    keys = boundaries(case.scheme.alphabet(), Range(case.low, case.high), pieces)
    expect keys.size == min(pieces - 1, case.keys_inside(found => found.size >= pieces).size)
    expect keys.all(key => case.is_inside(key) and case.spells(key))
    for index in 1..keys.size { expect keys[index - 1] < keys[index] }
  }
}

test "keys that end in zero only make up the number, lowest first" (seed: u64) {
  var rng = random.new(seed)
  for _ in 0..20 {
    case = model.random_case(edit rng)
    keys = case.keys_inside(found => found.count(key => not case.ends_in_zero(key)) > 30)
    best = keys.filter(key => not case.ends_in_zero(key))
    last_resorts = keys.filter(key => case.ends_in_zero(key)).sorted()
    for wanted in 1..=30 {
      chosen = boundaries(case.scheme.alphabet(), Range(case.low, case.high), wanted + 1)
      expect chosen.filter(key => case.ends_in_zero(key))
        == last_resorts.first_items(max(wanted - best.size, 0))
    }
  }
}

test "a boundary is near its place, and no shorter key is about as near" (seed: u64) {
  var rng = random.new(seed)
  case = model.random_case(edit rng)
  pieces = rng.between(2, 12)

  width = case.width().to_float() else panic("the model's fractions fit in a float")
  if width < F64(pieces) { return }

  // Where the alphabet's positions run out, a boundary can't be placed finer than the last one.
  rounding = F64(pieces) / width
  for index, key in boundaries(case.scheme.alphabet(), Range(case.low, case.high), pieces) {
    expect pieces_off(case, key, index + 1, pieces) <= max(1.0 / 20.0, rounding / 2.0) + 1e-9

    // The nearest shorter keys are among those that differ from a start of it in the last place.
    chars = key.char_list()
    for size in case.shared_start().char_count()..chars.size {
      stem = chars[..size].map(char => "{char}").join("")
      for char in case.scheme.chars_at(size) {
        other = "{stem}{char}"
        if size + 1 < chars.size and case.is_inside(other) {
          expect pieces_off(case, other, index + 1, pieces) > 1.0 / 25.0 - 4.0 * rounding
        }
      }
    }
  }
}

test "long bounds over a large alphabet are divided evenly too" (seed: u64) {
  var rng = random.new(seed)
  case = model.random_large_case(edit rng)
  pieces = rng.between(2, 12)
  keys = boundaries(case.scheme.alphabet(), Range(case.low, case.high), pieces)
  expect keys.all(key => case.is_inside(key) and case.spells(key))
  if case.share_before(case.low) is none { return }

  expect keys.size == pieces - 1
  for index, key in keys {
    expect pieces_off(case, key, index + 1, pieces) <= 1.0 / 20.0 + 1e-9
  }
}

// How far a key is from where a boundary belongs, in pieces.
fn pieces_off(case: model.Case, key: Str, number: Int, pieces: Int) -> F64 {
  share = case.share_before(key) else panic("the range has a width")
  (share * F64(pieces) - F64(number)).abs()
}
