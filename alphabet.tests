fn digits(alphabet: Alphabet, key: Str, count: Size) -> List<Int> {
  var reader = DigitReader(key, 0), found = List<Int>()
  for index in 0..count {
    position = alphabet.position(index) else break
    found.push(reader.next(position))
  }

  found
}

test "characters count up in byte order, however they were listed" {
  expect digits(Alphabet("я😀baéab"), "abéя😀", 7) == [0, 1, 2, 3, 4, 0, 0]
}

test "each position has its own characters" {
  expect digits(Alphabet.by_position(["xyz", "-"], rest: "0123"), "z-31", 5) == [2, 0, 3, 1, 0]
}

test "an alphabet with no rest ends" {
  expect digits(Alphabet.by_position(["ab", "ab"]), "bbb", 5) == [1, 1]
}

test "a character outside the alphabet rounds up, and ends the key" {
  alphabet = Alphabet("bdя")
  expect digits(alphabet, "dad", 3) == [1, 0, 0]
  expect digits(alphabet, "dcd", 3) == [1, 1, 0]
  expect digits(alphabet, "déd", 3) == [1, 2, 0]
  expect digits(alphabet, "d😀d", 3) == [1, 3, 0]
}

test "the first and last ASCII characters, and the one after them, are digits like any other" {
  expect digits(Alphabet("\u{0}\u{7f}\u{80}"), "\u{7f}\u{0}\u{80}\u{7f}", 4) == [1, 0, 2, 1]
}

test "an alphabet that can't spell fractions is refused" {
  expect Alphabet(each("", "a", "aa")) fails :too_few_to_repeat
  expect Alphabet.by_position(["ab", ""]) fails :empty_position(1)
}

test "an alphabet is refused for its first fault, and its positions come before its rest" {
  expect Alphabet.by_position(["ab"], rest: "aa") fails :too_few_to_repeat
  expect Alphabet.by_position(["ab", "", ""], rest: "a") fails :empty_position(1)
}

test "a refusal says what's wrong" {
  expect "{AlphabetError.empty_position(1)}" == "position 1 of the alphabet has no characters"
  expect "{AlphabetError.too_few_to_repeat}".contains("two different characters")
}
