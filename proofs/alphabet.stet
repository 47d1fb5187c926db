// Lemmas about a position's digits, and about the very next key.

part of alphabet

// The characters before a code point's rank are just those that are less than it.
internal proof fn rank_splits(chars: [Char], code: Int) {
  require is_increasing(chars)
  decreases chars.size
  claim every index, char in chars { (Int(char) < code) == (index < rank(chars, code)) }

  if chars.size > 0 { rank_splits(chars[..chars.size - 1], code) }
}

// A later code point never has a smaller digit, and each character has a digit of its own.
internal proof fn rank_steps(chars: [Char], earlier: Int, later: Int) {
  require is_increasing(chars), earlier < later
  claim rank(chars, earlier) <= rank(chars, later)
  claim if has_code(chars, earlier) { rank(chars, earlier) < rank(chars, later) }
  claim if later == earlier + 1 and not has_code(chars, earlier) {
    rank(chars, earlier) == rank(chars, later)
  }
}

internal proof fn rank_of_char(chars: [Char], digit: Int) {
  require is_increasing(chars), 0 <= digit < chars.size
  claim rank(chars, Int(chars[digit])) == digit and has_code(chars, Int(chars[digit]))
}

proof fn codes_outrun_indexes(chars: [Char]) {
  require is_increasing(chars)
  claim every index in 0..chars.size { index <= Int(chars[index]) }
}

// Whether a position has a character that's later than the key's.
spec fn Alphabet.can_rise(self, key: Str, index: Int) -> Bool {
  rank(@chars_at(index), code_at(key, index) + 1) < @chars_at(index).size
}

// Whether `spelled` is the first position from `kept` on at which a key leaves the alphabet, or
// ends.
spec fn Alphabet.spells_up_to(self, key: Str, kept: Int, spelled: Int) -> Bool {
  0 <= kept <= spelled <= length(key)
    and spells(self, key, kept, spelled)
    and not has_code(@chars_at(spelled), code_at(key, spelled))
}

// A later key has a later character of the alphabet where it first differs.
proof fn rises_at_fork(alphabet: Alphabet, key: Str, kept: Int, spelled: Int, other: Str) {
  require alphabet.spells_up_to(key, kept, spelled), alphabet.can_follow(key, kept, other)

  spec at = fork(key, other)
  spec chars = alphabet.chars_at(at)
  claim kept <= at <= spelled and alphabet.can_rise(key, at)
  claim Int(chars[rank(chars, code_at(key, at) + 1)]) <= code_at(other, at)

  order_of(key, other)

  rank_splits(chars, code_at(key, at) + 1)
}

// The very next key rises at the last position that can, and by as little as it can.
proof fn rises_least(alphabet: Alphabet, key: Str, kept: Int, spelled: Int, index: Int, next: Str) {
  spec chars = alphabet.chars_at(index)
  spec digit = rank(chars, code_at(key, index) + 1)

  require alphabet.spells_up_to(key, kept, spelled), kept <= index <= spelled
  require every at in index + 1..spelled + 1 { not alphabet.can_rise(key, at) }
  require length(next) == index + 1, agree(key, next, index)
  require digit < chars.size and code_at(next, index) == Int(chars[digit])

  claim alphabet.can_follow(key, kept, next)
  claim every other: Text {
    if alphabet.can_follow(key, kept, other) { next <= other }
  }

  rank_splits(chars, code_at(key, index) + 1)
  order_at(key, next, index)
  prove every other: Text {
    if alphabet.can_follow(key, kept, other) { next <= other }
  } by {
    order_of(key, other)
    order_of(other, next)
  }
}
