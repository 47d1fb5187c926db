// A range of keys, and cutting one into pieces at given boundaries.

// The keys from `low` up to but not including `high`, in byte order. If `high` is none, the range
// has every key from `low` on.
pub type Range { pub readonly low: Text, pub readonly high: Text? }
  claim if @high is some(high) { @low <= high }

pub data ReversedBounds {}

ReversedBounds is Shown {
  fn text(self) -> Text { "the low bound comes after the high bound" }
}

// Equal bounds make an empty range. The bounds needn't be spelled in any alphabet.
pub fn Range.new(low: Str, high: Str?) -> Range fails ReversedBounds {
  claim fails == (high is some(end) and end < low)
  claim if succeeds { result.low == low and result.high == high }

  if high is some(end) and end < low { fail ReversedBounds {} }
  Range { low, high }
}

pub fn Range.all() -> Range {
  claim every key: Text { result.has(key) }

  Range { low: "", high: none }
}

pub fn Range.has(self, key: Str) -> Bool {
  claim result == (@low <= key and not (@high is some(high) and high <= key))

  @low <= key and is_before(key, @high)
}

// The range's keys from this one on, or none if the key is at or past the high bound.
internal fn Range.rest_from(self, key: Str) -> Range? {
  if not is_before(key, @high) { return none }
  Range { low: max(key, @low), high: @high }
}

// Whether a key comes before a high bound, where none is after every key.
internal fn is_before(key: Str, high: Str?) -> Bool {
  if high is some(end) { key < end } else { true }
}

// The same for proofs, whose keys can be of any size.
pub spec fn is_under(key: Str, high: Str?) -> Bool { not (high is some(end) and end <= key) }

// Whether each key comes after all of those before it.
pub spec fn are_increasing<K: Ordered + Exact>(keys: [K]) -> Bool {
  every j in 0..keys.size {
    every i in 0..j { keys[i] < keys[j] }
  }
}

// Whether the keys are strictly increasing, and strictly between the bounds. It takes loose bounds
// because the code that divides a part of a range borrows them, where a Range would copy them.
pub spec fn divides(low: Str, high: Str?, keys: [Text]) -> Bool {
  (every key in keys { low < key and is_under(key, high) }) and are_increasing(keys)
}

pub spec fn Range.is_divided_by(self, keys: [Text]) -> Bool { divides(@low, @high, keys) }

// The bounds of one of the pieces that some boundaries make.
pub spec fn Range.piece_low(self, boundaries: [Text], index: Int) -> Text {
  boundaries.get(index - 1) else @low
}

pub spec fn Range.piece_high(self, boundaries: [Text], index: Int) -> Text? {
  if 0 <= index < boundaries.size { boundaries[index] } else { @high }
}

// Where the piece after the last boundary starts.
internal spec fn last_of(low: Str, keys: [Text]) -> Str {
  if keys.size == 0 { low } else { keys[keys.size - 1] }
}

// Whether a key is in exactly one piece if it's in the range, and otherwise in none.
pub spec fn Range.is_covered_at(self, key: Str, pieces: [Range]) -> Bool {
  pieces.count(piece => piece.has(key)) == if @has(key) { 1 } else { 0 }
}

internal fn Range.cut_at(self, boundaries: [Text]) -> List<Range> {
  proved require @is_divided_by(boundaries)
  claim result.size == boundaries.size + 1
  claim result[0].low == @low and result[boundaries.size].high == @high
  claim every index, key in boundaries {
    result[index].high == key and result[index + 1].low == key
  }

  claim every key: Text { @is_covered_at(key, result) }

  var pieces = List<Range>(), low: Str = @low
  pieces.reserve(boundaries.size + 1)
  for boundary in boundaries {
    pieces.push(Range { low, high: boundary })
    low = boundary
  }

  pieces.push(Range { low, high: @high })
  pieces
}

// The bounds of one of the parts that some boundaries divide a range into. This is the code, which
// borrows them, and `piece_low` and `piece_high` are the definitions that claims check it against.
internal fn bounds_of_part(low: Str, high: Str?, boundaries: [Text], index: Int) -> (Str, Str?) {
  proved require 0 <= index <= boundaries.size

  from: Str = if index == 0 { low } else { boundaries[index - 1] }
  to: Str? = if index == boundaries.size { high } else { boundaries[index] }
  (from, to)
}
