import keyrange { Alphabet, ReversedBounds, between }
import random
import ./model

fn decimal_between(low: Str, high: Str?) -> Text? { between(Alphabet(keyrange.decimal), low, high) }

test "the key is the shortest, and then the middle one" {
  expect decimal_between("1", "9") == "5"
  expect decimal_between("1", "2") == "15"
  expect decimal_between("123456", "2000001") == "2"
  expect decimal_between("1999", "2") == "19995"
  expect decimal_between("", none) == "5"
  expect decimal_between("99", none) == "995"
}

test "a key that ends in zero is the last resort" {
  expect decimal_between("1", "11") == "105"
  expect decimal_between("1", "100") == "10"
}

test "neighbors have nothing between them" {
  expect decimal_between("1", each("1", "10")) is none
  expect between(Alphabet.by_position(["ab", "ab"]), "ab", "b") is none
}

test "the bounds needn't be in the alphabet" {
  expect decimal_between("été/1", "été/3") == "été/2"
  expect decimal_between("1~", "3") == "2"
  expect decimal_between("1/", "11") == "105"
  expect decimal_between("x", none) is none
}

test "reversed bounds are refused" { expect decimal_between("2", "1") fails ReversedBounds {} }

test "there's always room for another key beside one that was found" (goes_up: List<Bool>) {
  var low = "1", high = "2"
  for is_up in goes_up {
    key = decimal_between(low, high) else panic("there's no room between {low} and {high}")
    if is_up { low = key } else { high = key }
    expect low < high
  }
}

test "it finds what trying every spelling finds" (seed: u64) {
  var rng = random.new(seed)
  for _ in 0..20 {
    case = model.random_case(edit rng)
    keys = case.keys_inside(found => found.any(key => not case.ends_in_zero(key)))
    best = keys.filter(key => not case.ends_in_zero(key))
    expected = if best.is_empty() { keys.first() } else { best.get((best.size - 1) / 2) }
    expect between(case.scheme.alphabet(), case.low, case.high) == expected
  }
}

test "between long bounds over a large alphabet, no shorter key would do" (seed: u64) {
  var rng = random.new(seed)

  // Few of these cases leave a shorter key to rule out, so each run draws many.
  for _ in 0..20 { expect_no_shorter_key(model.random_large_case(edit rng)) }
}

fn expect_no_shorter_key(case: model.Case) {
  found = between(case.scheme.alphabet(), case.low, case.high)
  expect (found is none) == case.keys_inside(keys => not keys.is_empty()).is_empty()
  key = found else return
  expect case.is_inside(key) and case.spells(key)
  if case.ends_in_zero(key) { return }

  // If any shorter key is inside, so is one that leaves the low bound at its last character.
  chars = case.low.char_list()
  for size in case.shared_start().char_count()..min(key.char_count() - 1, chars.size + 1) {
    stem = chars[..size].map(char => "{char}").join("")
    for char in case.scheme.chars_at(size)[1..] {
      other = "{stem}{char}"
      expect not (case.is_inside(other) and case.spells(other))
    }
  }
}
