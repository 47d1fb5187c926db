import keyrange { Alphabet, Gauge, Range, between, boundaries }

// All of the range's keys begin with its low bound.
fn expect_to_keep(low: Str, high: Str?) {
  (decimal, range) = (Alphabet(keyrange.decimal), Range(low, high))
  expect boundaries(decimal, range, 4) == ["{low}25", "{low}5", "{low}75"]
  expect between(decimal, low, high) == "{low}5"

  var gauge = Gauge(decimal, range)
  expect gauge.progress("{low}5") == 0.5
  expect gauge.hand_over("{low}5") == Range("{low}75", high)
}

test "no character lies between U+D7FF and U+E000" { expect_to_keep("a\u{d7ff}", "a\u{e000}") }

test "no character comes after U+10FFFF" {
  expect_to_keep("a\u{10ffff}", "b")
  expect_to_keep("a\u{10ffff}\u{10ffff}", "b")
  expect_to_keep("\u{10ffff}", none)
}

test "the low bound can go on after such a start" {
  expect boundaries(Alphabet(keyrange.decimal), Range("a\u{10ffff}2", "b"), 4)
    == ["a\u{10ffff}4", "a\u{10ffff}6", "a\u{10ffff}8"]
}

test "one more key in the range is enough to shorten the start" {
  decimal = Alphabet(keyrange.decimal)
  expect between(decimal, "a\u{d7ff}", "a\u{e000}\u{0}") is none
  expect between(decimal, "a\u{10ffff}", "b\u{0}") is none
}

test "the stretch between two samples has its own shared start" {
  (low, high) = each(("a\u{d7ff}", "a\u{e000}"), ("a\u{10ffff}", "b"))
  expect Gauge(Alphabet(keyrange.decimal), Range.all(), [low, high]).progress("{low}5") == 0.5
}
