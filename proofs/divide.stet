// Lemmas about building a list of boundaries from left to right.

part of divide

// Whether the keys are strictly increasing, and strictly between the bounds.
internal spec fn divides(low: Str, high: Str?, keys: [Text]) -> Bool {
  (every key in keys { low < key and is_under(key, high) }) and every j in 0..keys.size {
    every i in 0..j { keys[i] < keys[j] }
  }
}

// Where the piece after the last boundary starts.
spec fn last_of(low: Str, keys: [Text]) -> Str {
  if keys.size == 0 { low } else { keys[keys.size - 1] }
}

// Whether a list has skipped no key on the way to its last one.
spec fn has_keys_so_far(alphabet: Alphabet, low: Str, high: Str?, keys: [Text]) -> Bool {
  every key: Text {
    if exists_between(alphabet, low, high, key) and key <= last_of(low, keys) { keys.has(key) }
  }
}

// Whether none of a range's keys are strictly between `from` and `to`.
spec fn has_no_key(alphabet: Alphabet, low: Str, high: Str?, from: Str, to: Str?) -> Bool {
  every key: Text {
    not (exists_between(alphabet, low, high, key) and from < key and is_under(key, to))
  }
}

proof fn push_boundary(low: Str, high: Str?, keys: [Text], next: Text) {
  require divides(low, high, keys), last_of(low, keys) < next, is_under(next, high)
  claim divides(low, high, keys + [next])

  prove every key in keys { key <= last_of(low, keys) }
}

proof fn push_next_key(alphabet: Alphabet, low: Str, high: Str?, keys: [Text], next: Text) {
  require has_keys_so_far(alphabet, low, high, keys)
  require has_no_key(alphabet, low, high, last_of(low, keys), next)
  claim has_keys_so_far(alphabet, low, high, keys + [next])
}

// `key_after` can reach each of the range's later keys.
proof fn follows_in_range(alphabet: Alphabet, low: Str, high: Str?, from: Str) {
  spec start = prefix_length(low, high)

  require (if high is some(end) { low <= end }), agree(low, from, start)

  claim every key: Text {
    if exists_between(alphabet, low, high, key) and from < key {
      alphabet.can_follow(from, start, key)
    }
  } by {
    prefix_is_shared(low, high, key)
  }
}

// Each boundary's mark is at least a step before the high bound's.
proof fn leaves_a_step(width: Int, pieces: Int, number: Int, mark: Int, carried: Int) {
  require 1 <= number < pieces <= width, 0 <= carried
  require mark * pieces + carried == number * width + pieces / 2
  claim mark + width / pieces <= width

  scaling_keeps_order(number, pieces, width)
  scaling_keeps_order(width, mark + width / pieces, pieces)
}
