// Chooses a range's boundaries by cutting between its samples. It leaves a range with too few
// samples to even.stet, and any pieces beyond one for each sample to parts.stet.

part proofs/lightest

import ./alphabet { Alphabet }
import ./balance { are_lightest_cuts, can_cut, lightest_cuts, limit_is_at_least }
import ./codes { char_at_offset, cut_between_chars, fork, length, order_at, order_of }
import ./even { PieceCount, evenly }
import ./fraction { is_in_place }
import ./midpoint { key_between }
import ./parts { divide_further }
import ./shared_start { is_usable, has_every_usable_key, before_fork }
import ./range { Range, last_of }
import ./tally {
  Sample, Tally, gap_of, is_inside, is_lightest, keeps_within, weighs, weighs_piece, weight_between,
}

// Returns the boundaries of pieces that share the weight of the range's samples. If there are more
// pieces than samples, each sample's part of the range is divided evenly in turn.
internal fn by_samples(
  alphabet: Alphabet,
  range: Range,
  pieces: PieceCount,
  samples: Tally,
) -> List<Text> {
  proved require is_inside(samples, range)
  claim result.size < pieces and range.is_divided_by(result)
  claim if result.size < pieces - 1 {
    has_every_usable_key(alphabet, range.low, range.high, result)
  }

  claim is_balanced(samples, range, pieces, result)
  claim if samples.keys.is_empty() {
    every key in result { is_usable(alphabet, range.low, range.high, key) }
  }

  claim if samples.keys.is_empty() and pieces <= 1 << 31 {
    every index, key in result {
      is_in_place(alphabet, range.low, range.high, key, index + 1, pieces)
    }
  }

  keys = samples.keys
  groups = min(pieces, keys.size)
  if groups <= 1 {
    by_width = evenly(alphabet, range.low, range.high, pieces)
    proof one_group_is_balanced(samples, range, pieces, by_width)
    return by_width
  }

  cuts = lightest_cuts(samples.sums, groups)
  var boundaries = List<Text>()
  for group in 1..groups {
    invariant boundaries.size == group - 1 and range.is_divided_by(boundaries)
    invariant are_at_cuts(samples, cuts, boundaries)

    // The last boundary is no later than its piece's first sample, so the next one comes after it.
    invariant cuts[group - 1] < keys.size
      and last_of(range.low, boundaries) <= keys[cuts[group - 1]]

    gap = cuts[group]

    // Sorted keys are scattered in memory, and with many pieces the next one is needed at once.
    if keys.get(gap + 1) is some(next) { next.bytes.prefetch(0) }
    boundaries.push(separator(alphabet, keys[gap - 1], keys[gap]))
  }

  if groups == pieces { return boundaries }

  joined = divide_further(alphabet, range, samples, boundaries, pieces - groups)
  proof lone_samples_are_balanced(samples, range, pieces, cuts, boundaries, joined)
  joined
}

// A short key that's after `before`, and no later than `after`.
fn separator(alphabet: Alphabet, before: Str, after: Str) -> Text {
  proved require before < after
  claim before < result <= after

  // No separator is shorter than `after`, cut off at the first character that differs.
  offset = before_fork(before, after).size
  proof cut_after_fork(before, after, offset)
  (_, char_size) =
    after.bytes.decode_char(offset) else panic("the later key has a character at the fork")
  shortest = after[..offset + char_size]

  // The middle of the gap is a better guess, if it's as short.
  if key_between(alphabet, before, after) is some(middle)
      and middle.char_count() == shortest.char_count() {
    return middle
  }

  shortest
}

// The later of two keys is still later when it's cut off after the character where they fork.
proof fn cut_after_fork(before: Str, after: Str, offset: Int) {
  require before < after,
    after.is_boundary(offset),
    length(after.bytes[..offset]) == fork(before, after)
  claim offset < after.size and utf8_whole(after, offset)
  claim {
    end = offset + utf8_width(after[offset])
    after.is_boundary(end) and before < after.bytes[..end] <= after
  }

  order_of(before, after)
  char_at_offset(after, offset)
  end = offset + utf8_width(after[offset])
  cut_between_chars(after, end)
  order_at(before, after.bytes[..end], fork(before, after))
}
