// Ties a tally's sums to the list of samples that it was made from.

part of tally

// Whether a bound is after the first `gap` keys, and no others.
internal spec fn is_in_gap(keys: [Str], gap: Int, bound: Str?) -> Bool {
  0 <= gap <= keys.size
    and (gap == 0 or is_under(keys[gap - 1], bound))
    and (gap == keys.size or not is_under(keys[gap], bound))
}

internal spec fn gap_of(tally: Tally, bound: Str?) -> Int {
  opaque

  claim is_in_gap(tally.keys, result, bound)
  claim every index in 0..tally.keys.size { is_under(tally.keys[index], bound) == (index < result) }

  tally.keys.find_where(key => not is_under(key, bound)) else tally.keys.size
}

// The weight of the range's samples that are before a bound.
spec fn weight_under(samples: [Sample], range: Range, bound: Str?) -> Int {
  samples.sum(
    sample => if range.low <= sample.key
        and is_under(sample.key, range.high)
        and is_under(sample.key, bound) {
      sample.weight
    } else {
      0
    }
  )
}

spec fn entries_under(entries: [Entry], bound: Str?) -> Int {
  entries.sum(entry => if is_under(entry.key, bound) { entry.weight } else { 0 })
}

// Whether each gap's sum is the weight before every bound in that gap.
internal spec fn weighs(tally: Tally, range: Range, samples: [Sample]) -> Bool {
  every bound: Text? {
    every gap in 0..tally.sums.size {
      if is_in_gap(tally.keys, gap, bound) {
        tally.sums[gap] == weight_under(samples, range, bound)
      }
    }
  }
}

proof fn entries_before(entries: [Entry], at: Int) {
  require 0 <= at <= entries.size
  require every j in 0..entries.size {
    every i in 0..j { entries[i].key <= entries[j].key }
  }

  claim every bound: Text? {
    if (at == 0 or is_under(entries[at - 1].key, bound))
        and (at == entries.size or not is_under(entries[at].key, bound)) {
      entries_under(entries, bound) == entries[..at].sum(entry => entry.weight)
    }
  }
}

// A piece weighs the difference of the sums at its ends.
internal proof fn weighs_piece(
  tally: Tally,
  range: Range,
  samples: [Sample],
  low: Text,
  high: Text?,
) {
  require weighs(tally, range, samples), range.low <= low
  require high == range.high or high is some(end) and is_under(end, range.high)
  require if high is some(end) { low <= end }
  claim weight_between(samples, low, high)
    == tally.sums[gap_of(tally, high)] - tally.sums[gap_of(tally, low)]

  prove tally.sums[gap_of(tally, low)] == weight_under(samples, range, low)
}
