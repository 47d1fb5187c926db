// Puts a range's samples in order, and adds up their weights.

part proofs/tally

import ./range { Range, are_increasing, is_before, is_under }

// The most that a list of samples may weigh.
internal const max_total = 1_000_000_000_000_000_000

// A key, and the work that it stands for, such as rows or bytes.
pub data Sample { key: Text, weight: Int }

pub fn Sample.new(take key: Text, weight: Int) -> Sample { Sample { key, weight } }

// `below_one` has the sample's index in the list that was given.
pub type WeightError = below_one(Int) | total_too_large

WeightError is Shown {
  fn text(self) -> Text {
    match self {
      :below_one(index) => "sample {index} has a weight below 1"
      :total_too_large => "the samples' weights total more than 10^18"
    }
  }
}

// Whether a list's weights are accepted.
pub spec fn are_allowed(samples: [Sample]) -> Bool {
  (every sample in samples { sample.weight >= 1 })
    and samples.sum(sample => sample.weight) <= 1_000_000_000_000_000_000
}

// The weight of the samples from `low` up to but not including `high`.
pub spec fn weight_between(samples: [Sample], low: Str, high: Str?) -> Int {
  samples.sum(sample => if low <= sample.key and is_under(sample.key, high) {
    sample.weight
  } else {
    0
  })
}

// Whether no piece weighs more than a limit, when a range is cut at some boundaries.
pub spec fn keeps_within(samples: [Sample], range: Range, boundaries: [Text], limit: Int) -> Bool {
  every index in 0..boundaries.size + 1 {
    weight_between(samples, range.piece_low(boundaries, index), range.piece_high(boundaries, index))
      <= limit
  }
}

// Whether no other split, into at most this many pieces, has a lighter heaviest piece.
pub spec fn is_lightest(samples: [Sample], range: Range, pieces: Int, boundaries: [Text]) -> Bool {
  opaque
  every other: List<Text> {
    every limit: Int {
      if other.size < pieces
          and range.is_divided_by(other)
          and keeps_within(samples, range, other, limit) {
        keeps_within(samples, range, boundaries, limit)
      }
    }
  }
}

// The different keys of a range's samples, in order. Gap n comes after the first n keys, and
// `sums[n]` is the weight before it. So the first sum is 0, and the last is the total.
//
// The keys are borrowed from the caller's samples, so that a split copies none. Only a gauge, which
// outlives those samples, needs a `Tally<Text>`. A method has to suit every K, so whatever compares
// a key with a bound is a plain function.
internal type Tally<K: Ordered = Str> {
  internal readonly keys: List<K>,
  internal readonly sums: List<Int>,
}
  claim are_increasing(@keys)
  claim @sums.size == @keys.size + 1 and are_sums(@sums)

// Whether these are the running totals of some weights that are allowed.
internal spec fn are_sums(sums: [Int]) -> Bool {
  sums.size >= 1
    and sums[0] == 0
    and (every sum in sums { 0 <= sum <= max_total })
    and every j in 0..sums.size {
      every i in 0..j { sums[i] < sums[j] }
    }
}

// Each key weighs 1, however often it's repeated.
internal fn plain(range: Range, samples: [Str]) -> Tally {
  claim is_inside(result, range) and result.keys.size <= samples.size

  var keys = samples.filter(key => range.has(key))
  keys.sort_by(key => key)
  keys.dedup()
  sums = List.filled_by(keys.size + 1, gap => gap)
  Tally { keys, sums }
}

// A sample whose key is borrowed, so that sorting copies no text.
type Entry { key: Str, weight: Int }

// A repeated key's weights are added. Samples outside the range are checked too, so that workers
// who share a list all accept it or all refuse it.
internal fn weighted(range: Range, samples: [Sample]) -> Tally fails WeightError {
  claim succeeds == are_allowed(samples)
  claim if succeeds { is_inside(result, range) and weighs(result, range, samples) }

  check_weights(samples)

  var inside = List<Entry>()
  for at, sample in samples {
    invariant inside.sum(entry => entry.weight) <= samples[..at].sum(earlier => earlier.weight)
    invariant every bound: Text? {
      entries_under(inside, bound) == weight_under(samples[..at], range, bound)
    }

    if range.has(sample.key) {
      inside.push(Entry { key: sample.key, weight: sample.weight })
    }
  }

  inside.sort_by(entry => entry.key)

  var keys = List<Str>(), sums = List<Int>(), total = 0
  prove every entry in inside { range.has(entry.key) and entry.weight >= 1 }
  for at, next in inside {
    invariant sums.size == keys.size
      and total == inside[..at].sum(entry => entry.weight)
      and 0 <= total <= max_total
    invariant if at == 0 {
      keys.size == 0
    } else {
      keys.size > 0 and keys[keys.size - 1] == inside[at - 1].key and sums[0] == 0
    }

    invariant every bound: Text? {
      every gap in 0..keys.size {
        if is_in_gap(keys, gap, bound) { sums[gap] == entries_under(inside, bound) }
      }
    }

    proof entries_before(inside, at)
    if keys.last() != next.key {
      keys.push(next.key)
      sums.push(total)
    }

    total += next.weight
  }

  proof entries_before(inside, inside.size)
  sums.push(total)
  Tally { keys, sums }
}

fn check_weights(samples: [Sample]) fails WeightError {
  claim succeeds == are_allowed(samples)

  if samples.find_where(sample => sample.weight < 1) is some(index) { fail :below_one(index) }

  var total = 0
  for sample in samples {
    if sample.weight > max_total - total { fail :total_too_large }
    total += sample.weight
  }
}

// The same tally, with its own copies of the keys.
internal fn owned(tally: Tally) -> Tally<Text> {
  claim result.sums == tally.sums
  claim every index, key in result.keys { key == tally.keys[index] }

  Tally { keys: tally.keys.map(key => copy key), sums: tally.sums }
}

// Those of a tally's samples that are in a range. They needn't be sorted again.
internal fn within(tally: Tally<Text>, range: Range) -> Tally {
  claim is_inside(result, range)

  first = tally.keys.partition_point(key => key < range.low)
  count = tally.keys[first..].partition_point(key => is_before(key, range.high))
  Tally {
    keys: List.filled_by(count, index => tally.keys[first + index][..]),
    sums: List.filled_by(count + 1, gap => tally.sums[first + gap] - tally.sums[first]),
  }
}

internal fn Tally.total(self) -> Int { @sums[@keys.size] }

internal fn Tally.weight(self, index: Int) -> Int {
  proved require 0 <= index < @keys.size

  @sums[index + 1] - @sums[index]
}

internal spec fn is_inside(tally: Tally, range: Range) -> Bool {
  every key in tally.keys { range.low <= key and is_under(key, range.high) }
}
