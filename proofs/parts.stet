// Why sharing out boundaries loses none while some part has a key left, and why the parts'
// boundaries divide the whole range once they're joined.

part of parts

// Whether a part is divided at usable keys, with enough for its share, and at all of them if
// it's full.
spec fn Part.fits(self, alphabet: Alphabet, low: Str, high: Str?) -> Bool {
  0 <= @share <= @boundaries.size
    and divides(low, high, @boundaries)
    and (every key in @boundaries { is_usable(alphabet, low, high, key) })
    and if @is_full {
      @share == @boundaries.size and has_every_usable_key(alphabet, low, high, @boundaries)
    }
}

spec fn are_parts(alphabet: Alphabet, range: Range, separators: [Text], parts: [Part]) -> Bool {
  parts.size == separators.size + 1 and every index, part in parts {
    part.fits(alphabet, range.piece_low(separators, index), range.piece_high(separators, index))
  }
}

spec fn boundary_count(parts: [Part]) -> Int { parts.sum(part => part.boundaries.size) }

spec fn share_count(parts: [Part]) -> Int { parts.sum(part => part.share) }

spec fn full_share_count(parts: [Part]) -> Int {
  parts.sum(part => if part.is_full { part.share } else { 0 })
}

// Whether each part that isn't full has one turn, and there are no others.
spec fn are_waiting(parts: [Part], turns: [Turn]) -> Bool {
  (every turn in turns { 0 <= turn.index < parts.size }) and every index, part in parts {
    turns_of(turns, index) == if part.is_full { 0 } else { 1 }
  }
}

spec fn turns_of(turns: [Turn], index: Int) -> Int { turns.count(turn => turn.index == index) }

spec fn weight_of(turns: [Turn]) -> Int { turns.sum(turn => turn.weight) }

proof fn one_more_turn(turns: [Turn], turn: Turn, more: [Turn]) {
  require is_permutation(more, turns + [turn])
  claim weight_of(turns) >= 0 and weight_of(more) == weight_of(turns) + turn.weight
  claim every index: Int {
    turns_of(more, index) == turns_of(turns, index) + Int(turn.index == index)
  }

  claim more.has(turn) and every other in turns { more.has(other) }
  claim every other in more { other == turn or turns.has(other) }
}

proof fn subset_is_no_longer(low: Str, high: Str?, subset: [Text], keys: [Text]) {
  require divides(low, high, subset), divides(low, high, keys)
  require every key in subset { keys.has(key) }
  decreases keys.size
  claim subset.size <= keys.size

  if subset.size == 0 { return }

  // The subset's last key is one of the keys, so its earlier ones are all before the last of those.
  prove keys.has(subset[subset.size - 1])
  subset_is_no_longer(low, high, subset[..subset.size - 1], keys[..keys.size - 1])
}

// Whether `to` can end the part that comes after some boundaries.
spec fn can_end_part(low: Str, high: Str?, keys: [Text], to: Str?) -> Bool {
  (if high is some(end) { low <= end })
    and divides(low, high, keys)
    and (to == high or to is some(end) and last_of(low, keys) < end and is_under(end, high))
}

proof fn append_part(low: Str, high: Str?, keys: [Text], to: Str?, added: [Text]) {
  require can_end_part(low, high, keys, to), divides(last_of(low, keys), to, added)
  claim divides(low, high, keys + added)
  claim last_of(low, keys + added) == last_of(last_of(low, keys), added)
}

// Whether none of a range's usable keys are strictly between `from` and `to`.
spec fn has_no_usable_key(alphabet: Alphabet, low: Str, high: Str?, from: Str, to: Str?) -> Bool {
  every key: Text {
    not (is_usable(alphabet, low, high, key) and from < key and is_under(key, to))
  }
}

// A part that has run out of keys has used all that the range has there.
proof fn append_whole_part(
  alphabet: Alphabet,
  low: Str,
  high: Str?,
  keys: [Text],
  to: Str?,
  added: [Text],
) {
  spec from = last_of(low, keys)

  require can_end_part(low, high, keys, to), divides(from, to, added)
  require skips_no_usable_key(alphabet, low, high, keys),
    has_every_usable_key(alphabet, from, to, added)

  claim skips_no_usable_key(alphabet, low, high, keys + added)
  claim has_no_usable_key(alphabet, low, high, last_of(from, added), to)

  prove every key: Text {
    if is_usable(alphabet, low, high, key) and from < key and is_under(key, to) { added.has(key) }
  } by {
    part_keeps_shared_start(low, high, from, to)
    prove is_usable(alphabet, from, to, key)
  }

  prove every key in added { key <= last_of(from, added) }
}
