// Lemmas about building a list of boundaries from left to right.

part of divide

// Whether the keys are strictly increasing, and strictly between the bounds.
internal spec fn divides(low: Str, high: Str?, keys: [Text]) -> Bool {
  (every key in keys { low < key and is_under(key, high) }) and every j in 0..keys.size {
    every i in 0..j { keys[i] < keys[j] }
  }
}

// Where the piece after the last boundary starts.
spec fn last_of(low: Str, keys: [Text]) -> Str {
  if keys.size == 0 { low } else { keys[keys.size - 1] }
}

// Whether a list has skipped no key on the way to its last one.
spec fn has_keys_so_far(alphabet: Alphabet, low: Str, high: Str?, keys: [Text]) -> Bool {
  every key: Text {
    if exists_between(alphabet, low, high, key) and key <= last_of(low, keys) { keys.has(key) }
  }
}

// Whether none of a range's keys are strictly between `from` and `to`.
spec fn has_no_key(alphabet: Alphabet, low: Str, high: Str?, from: Str, to: Str?) -> Bool {
  every key: Text {
    not (exists_between(alphabet, low, high, key) and from < key and is_under(key, to))
  }
}

proof fn push_boundary(low: Str, high: Str?, keys: [Text], next: Text) {
  require divides(low, high, keys), last_of(low, keys) < next, is_under(next, high)
  claim divides(low, high, keys + [next])

  prove every key in keys { key <= last_of(low, keys) }
}

proof fn push_next_key(alphabet: Alphabet, low: Str, high: Str?, keys: [Text], next: Text) {
  require has_keys_so_far(alphabet, low, high, keys)
  require has_no_key(alphabet, low, high, last_of(low, keys), next)
  claim has_keys_so_far(alphabet, low, high, keys + [next])
}

// `key_after` can reach each of the range's later keys.
proof fn follows_in_range(alphabet: Alphabet, low: Str, high: Str?, from: Str) {
  spec start = prefix_length(low, high)

  require (if high is some(end) { low <= end }), agree(low, from, start)

  claim every key: Text {
    if exists_between(alphabet, low, high, key) and from < key {
      alphabet.can_follow(from, start, key)
    }
  } by {
    prefix_is_shared(low, high, key)
  }
}

// Each boundary's mark is at least a step before the high bound's.
proof fn leaves_a_step(width: Int, pieces: Int, number: Int, mark: Int, carried: Int) {
  require 1 <= number < pieces <= width, 0 <= carried
  require mark * pieces + carried == number * width + pieces / 2
  claim mark + width / pieces <= width

  scaling_keeps_order(number, pieces, width)
  scaling_keeps_order(width, mark + width / pieces, pieces)
}

// Whether `to` can end the part that comes after some boundaries.
spec fn can_end_part(low: Str, high: Str?, keys: [Text], to: Str?) -> Bool {
  (if high is some(end) { low <= end })
    and divides(low, high, keys)
    and (to == high or to is some(end) and last_of(low, keys) < end and is_under(end, high))
}

proof fn append_part(low: Str, high: Str?, keys: [Text], to: Str?, added: [Text]) {
  require can_end_part(low, high, keys, to), divides(last_of(low, keys), to, added)
  claim divides(low, high, keys + added)
  claim last_of(low, keys + added) == last_of(last_of(low, keys), added)

  prove every key in keys { key <= last_of(low, keys) }
}

// A part that has run out of keys has used all that the range has there.
proof fn append_whole_part(
  alphabet: Alphabet,
  low: Str,
  high: Str?,
  keys: [Text],
  to: Str?,
  added: [Text],
) {
  spec from = last_of(low, keys)

  require can_end_part(low, high, keys, to), divides(from, to, added)
  require has_keys_so_far(alphabet, low, high, keys), has_every_key(alphabet, from, to, added)

  claim has_keys_so_far(alphabet, low, high, keys + added)
  claim has_no_key(alphabet, low, high, last_of(from, added), to)

  prove every key: Text {
    if exists_between(alphabet, low, high, key) and from < key and is_under(key, to) {
      added.has(key)
    }
  } by {
    part_keeps_prefix(low, high, from, to)
    prove exists_between(alphabet, from, to, key)
  }

  prove every key in added { key <= last_of(from, added) }
}

proof fn group_has_a_sample(samples: Int, groups: Int, group: Int) {
  require 1 <= group < groups <= samples
  claim 0 <= (group - 1) * samples / groups < group * samples / groups < samples
}

// The later of two keys is still later when it's cut off after the character where they fork.
proof fn cut_after_fork(before: Str, after: Str, shared: Int) {
  require before < after,
    after.is_boundary(shared),
    length(after.bytes[..shared]) == fork(before, after)
  claim shared < after.size and utf8_whole(after, shared)
  claim {
    end = shared + utf8_width(after[shared])
    after.is_boundary(end) and before < after.bytes[..end] <= after
  }

  order_of(before, after)
  char_at_offset(after, shared)
  end = shared + utf8_width(after[shared])
  cut_between_chars(after, end)
  order_at(before, after.bytes[..end], fork(before, after))
  less_past(after.bytes[..end], after, end)
}
