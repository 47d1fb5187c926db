// Lemmas about building a list of boundaries from left to right.

part of divide

// Where the piece after the last boundary starts.
spec fn last_of(low: Str, keys: [Text]) -> Str {
  if keys.size == 0 { low } else { keys[keys.size - 1] }
}

// Whether a list has skipped no key on the way to its last one.
spec fn has_keys_so_far(alphabet: Alphabet, low: Str, high: Str?, keys: [Text]) -> Bool {
  every key: Text {
    if exists_between(alphabet, low, high, key) and key <= last_of(low, keys) { keys.has(key) }
  }
}

// Whether none of a range's keys are strictly between `from` and `to`.
spec fn has_no_key(alphabet: Alphabet, low: Str, high: Str?, from: Str, to: Str?) -> Bool {
  every key: Text {
    not (exists_between(alphabet, low, high, key) and from < key and is_under(key, to))
  }
}

// `key_after` can reach each of the range's later keys.
proof fn follows_in_range(alphabet: Alphabet, low: Str, high: Str?, from: Str) {
  spec start = prefix_length(low, high)

  require (if high is some(end) { low <= end }), agree(low, from, start)

  claim every key: Text {
    if exists_between(alphabet, low, high, key) and from < key {
      alphabet.can_follow(from, start, key)
    }
  } by {
    prefix_is_shared(low, high, key)
  }
}

// Each boundary's mark is at least a step before the high bound's.
proof fn leaves_a_step(width: Int, pieces: Int, number: Int, mark: Int, carried: Int) {
  require 1 <= number < pieces <= width, 0 <= carried
  require mark * pieces + carried == number * width + pieces / 2
  claim mark + width / pieces <= width
}

// Whether a part is divided at keys that exist, with enough for its share, and at all of them if
// it's full.
spec fn Part.fits(self, alphabet: Alphabet, low: Str, high: Str?) -> Bool {
  0 <= @share <= @boundaries.size
    and divides(low, high, @boundaries)
    and (every key in @boundaries { exists_between(alphabet, low, high, key) })
    and if @is_full {
      @share == @boundaries.size and has_every_key(alphabet, low, high, @boundaries)
    }
}

spec fn are_parts(alphabet: Alphabet, range: Range, separators: [Text], parts: [Part]) -> Bool {
  parts.size == separators.size + 1 and every index, part in parts {
    (low, high) = bounds_of_part(range.low, range.high, separators, index)
    part.fits(alphabet, low, high)
  }
}

spec fn boundary_count(parts: [Part]) -> Int { parts.sum(part => part.boundaries.size) }

spec fn share_count(parts: [Part]) -> Int { parts.sum(part => part.share) }

spec fn full_share_count(parts: [Part]) -> Int {
  parts.sum(part => if part.is_full { part.share } else { 0 })
}

// Whether each part that isn't full has one turn, and there are no others.
spec fn are_waiting(parts: [Part], turns: [Turn]) -> Bool {
  (every turn in turns { 0 <= turn.index < parts.size }) and every index, part in parts {
    turns_of(turns, index) == if part.is_full { 0 } else { 1 }
  }
}

spec fn turns_of(turns: [Turn], index: Int) -> Int { turns.count(turn => turn.index == index) }

spec fn weight_of(turns: [Turn]) -> Int { turns.sum(turn => turn.weight) }

proof fn one_more_turn(turns: [Turn], turn: Turn, more: [Turn]) {
  require is_permutation(more, turns + [turn])
  claim weight_of(turns) >= 0 and weight_of(more) == weight_of(turns) + turn.weight
  claim every index: Int {
    turns_of(more, index) == turns_of(turns, index) + Int(turn.index == index)
  }

  claim more.has(turn) and every other in turns { more.has(other) }
  claim every other in more { other == turn or turns.has(other) }
}

proof fn subset_is_no_longer(low: Str, high: Str?, subset: [Text], keys: [Text]) {
  require divides(low, high, subset), divides(low, high, keys)
  require every key in subset { keys.has(key) }
  decreases keys.size
  claim subset.size <= keys.size

  if subset.size == 0 { return }

  // The subset's last key is one of the keys, so its earlier ones are all before the last of those.
  prove keys.has(subset[subset.size - 1])
  subset_is_no_longer(low, high, subset[..subset.size - 1], keys[..keys.size - 1])
}

// Whether `to` can end the part that comes after some boundaries.
spec fn can_end_part(low: Str, high: Str?, keys: [Text], to: Str?) -> Bool {
  (if high is some(end) { low <= end })
    and divides(low, high, keys)
    and (to == high or to is some(end) and last_of(low, keys) < end and is_under(end, high))
}

proof fn append_part(low: Str, high: Str?, keys: [Text], to: Str?, added: [Text]) {
  require can_end_part(low, high, keys, to), divides(last_of(low, keys), to, added)
  claim divides(low, high, keys + added)
  claim last_of(low, keys + added) == last_of(last_of(low, keys), added)
}

// A part that has run out of keys has used all that the range has there.
proof fn append_whole_part(
  alphabet: Alphabet,
  low: Str,
  high: Str?,
  keys: [Text],
  to: Str?,
  added: [Text],
) {
  spec from = last_of(low, keys)

  require can_end_part(low, high, keys, to), divides(from, to, added)
  require has_keys_so_far(alphabet, low, high, keys), has_every_key(alphabet, from, to, added)

  claim has_keys_so_far(alphabet, low, high, keys + added)
  claim has_no_key(alphabet, low, high, last_of(from, added), to)

  prove every key: Text {
    if exists_between(alphabet, low, high, key) and from < key and is_under(key, to) {
      added.has(key)
    }
  } by {
    part_keeps_prefix(low, high, from, to)
    prove exists_between(alphabet, from, to, key)
  }

  prove every key in added { key <= last_of(from, added) }
}

// The later of two keys is still later when it's cut off after the character where they fork.
proof fn cut_after_fork(before: Str, after: Str, shared: Int) {
  require before < after,
    after.is_boundary(shared),
    length(after.bytes[..shared]) == fork(before, after)
  claim shared < after.size and utf8_whole(after, shared)
  claim {
    end = shared + utf8_width(after[shared])
    after.is_boundary(end) and before < after.bytes[..end] <= after
  }

  order_of(before, after)
  char_at_offset(after, shared)
  end = shared + utf8_width(after[shared])
  cut_between_chars(after, end)
  order_at(before, after.bytes[..end], fork(before, after))
}

// Whether a key's mark is within a twentieth of a piece of its place, with a mark and a half to
// spare. A ruler with too few marks promises nothing.
spec fn is_near_mark(alphabet: Alphabet, ruler: Ruler, key: Str, number: Int, pieces: Int) -> Bool {
  ruler.width < 1024 * pieces
    or 0 < number < pieces
      and length(key) <= ruler.end()
      and is_near(ruler.width, pieces, number, ruler.mark(alphabet, key))
}

spec fn is_near(width: Int, pieces: Int, number: Int, mark: Int) -> Bool {
  30 * pieces - width <= 20 * (mark * pieces - number * width) <= width - 30 * pieces
}

proof fn leeway_leaves_room(
  width: Int,
  pieces: Int,
  number: Int,
  mark: Int,
  carried: Int,
  chosen: Int,
) {
  spec leeway = max(width / pieces / 20 - 2, 0)

  require 0 <= carried < pieces <= width, mark * pieces + carried == number * width + pieces / 2
  require mark - leeway <= chosen <= mark + leeway

  claim if width >= 1024 * pieces { is_near(width, pieces, number, chosen) }

  if width < 1024 * pieces { return }
}

// The digits that a ruler cut off can't use up the room that was spared.
proof fn near_marks_are_in_place(alphabet: Alphabet, ruler: Ruler, pieces: Int) {
  require pieces >= 1, ruler.fits(alphabet), ruler.has_resolution(alphabet, 1024 * pieces)
  claim every key: Text {
    every number in 1..pieces {
      if is_near_mark(alphabet, ruler, key, number, pieces) {
        is_in_place(alphabet, ruler.low, ruler.high, key, number, pieces)
      }
    }
  } by {
    near_mark_is_in_place(alphabet, ruler, key, number, pieces)
  }
}

proof fn near_mark_is_in_place(
  alphabet: Alphabet,
  ruler: Ruler,
  key: Str,
  number: Int,
  pieces: Int,
) {
  require pieces >= 1, ruler.fits(alphabet), ruler.has_resolution(alphabet, 1024 * pieces)
  require is_near_mark(alphabet, ruler, key, number, pieces)
  claim is_in_place(alphabet, ruler.low, ruler.high, key, number, pieces)

  (low, high, start, at) = (ruler.low, ruler.high, ruler.start, ruler.end())
  prove every end: Size {
    width = width_to(alphabet, low, high, end)
    if reaches(alphabet, start, end) and width >= 1024 * pieces {
      -width <= 20 * (offset_to(alphabet, low, high, key, end) * pieces - number * width) <= width
    }
  } by {
    stays_in_place(alphabet, ruler, key, number, pieces, end)
  }
}

proof fn stays_in_place(
  alphabet: Alphabet,
  ruler: Ruler,
  key: Str,
  number: Int,
  pieces: Int,
  end: Int,
) {
  spec (low, high, start, at) = (ruler.low, ruler.high, ruler.start, ruler.end())

  require ruler.fits(alphabet), length(key) <= at <= end, 0 < number < pieces
  require is_near(ruler.width, pieces, number, ruler.mark(alphabet, key))

  spec width = width_to(alphabet, low, high, end)
  spec offset = offset_to(alphabet, low, high, key, end)
  claim -width <= 20 * (offset * pieces - number * width) <= width

  value_past_the_end(alphabet, key, start, at, end)
  later_digits_are_small(alphabet, low, start, at, end)
  later_high_digits_are_small(alphabet, low, high, at, end)
  unit = one(alphabet, at, end)
  low_rest = value(alphabet, low, start, end) - value(alphabet, low, start, at) * unit
  high_rest = high_value(alphabet, low, high, end) - high_value(alphabet, low, high, at) * unit
  stays_near(
    high_value(alphabet, low, high, at) - value(alphabet, low, start, at),
    pieces,
    number,
    ruler.mark(alphabet, key),
    unit,
    low_rest,
    high_rest,
  )
}

proof fn stays_near(
  width: Int,
  pieces: Int,
  number: Int,
  mark: Int,
  unit: Int,
  low_rest: Int,
  high_rest: Int,
) {
  require 0 < number < pieces, is_near(width, pieces, number, mark)
  require 0 <= low_rest <= unit, 0 <= high_rest <= unit

  spec fine_width = width * unit + high_rest - low_rest
  claim -fine_width <= 20 * ((mark * unit - low_rest) * pieces - number * fine_width) <= fine_width
}
