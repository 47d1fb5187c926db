test "a range has its low bound but not its high one" {
  range = Range("b", "d")
  expect range.has(each("b", "ba", "c", "czzz"))
  expect not range.has(each("", "azzz", "d", "da"))
}

test "a range with no high bound goes on forever" {
  expect Range("b", none).has("\u{10ffff}\u{10ffff}")
  expect Range.all().has("")
}

test "equal bounds make an empty range, and reversed ones are refused" {
  expect not Range("b", "b").has("b")
  expect Range("ba", "b") fails ReversedBounds {}
  expect "{ReversedBounds {}}" == "the low bound comes after the high bound"
}

test "each piece ends where the next begins" {
  expect Range("a", none).cut_at(["f", "m"]) == [Range("a", "f"), Range("f", "m"), Range("m", none)]
  expect Range("a", "b").cut_at([]) == [Range("a", "b")]
}
