// Sharing further pieces among the samples' parts, against a model that deals them one at a time.

import keyrange { Alphabet, Range, Sample, split, weighted_split }
import random
import ./model

test "with plain samples, further pieces are dealt in turn, and each part is even" (seed: u64) {
  var rng = random.new(seed)
  for _ in 0..10 {
    case = model.random_case(edit rng)
    (alphabet, range) = (case.scheme.alphabet(), Range(case.low, case.high))
    count = rng.below(20)
    samples = Set.of(case.random_keys(edit rng, count).filter(key => range.has(key))).keys()
    if samples.size < 2 { continue }

    parts = split(alphabet, range, samples.size, samples)
    extra = rng.between(1, 40)
    pieces = deal(extra, List.filled(parts.size, 1), rooms_in(case.scheme, parts, extra))
    expect split(alphabet, range, samples.size + extra, samples)
      == divide_each(alphabet, parts, pieces)
  }
}

test "further pieces are dealt one at a time by weight, and each part is divided evenly" (
  seed: u64,
) {
  var rng = random.new(seed)
  for _ in 0..10 {
    case = model.random_case(edit rng)
    (alphabet, range) = (case.scheme.alphabet(), Range(case.low, case.high))
    (extra, count) = (rng.between(1, 40), rng.below(30))
    keys = case.random_keys(edit rng, count)
    samples = model.weigh_at_random(edit rng, keys)
    weights = case.remaining(samples).map(sample => sample.weight)
    if weights.size < 2 { continue }

    parts = split(alphabet, range, weights.size, keys)
    pieces = deal(extra, weights, rooms_in(case.scheme, parts, extra))
    expect weighted_split(alphabet, range, parts.size + extra, samples)
      == divide_each(alphabet, parts, pieces)
  }
}

test "a heavy part among many light ones takes their leftovers, and is still even" {
  (alphabet, extra) = (Alphabet(keyrange.decimal), each(1..120))
  samples = List.filled_by(40, index => Sample("{10 + 2 * index}", if index == 7 { 30 } else { 1 }))
  parts = weighted_split(alphabet, Range.all(), 40, samples)
  pieces = deal(extra, samples.map(sample => sample.weight), List.filled(40, extra))
  expect weighted_split(alphabet, Range.all(), 40 + extra, samples)
    == divide_each(alphabet, parts, pieces)
}

// The number of usable keys in each part. Counting stops once there are enough.
fn rooms_in(scheme: model.Scheme, parts: [Range], enough: Int) -> List<Int> {
  parts.map(part => {
    inner = model.Case { scheme, low: part.low, high: part.high }
    inner.keys_inside(found => found.size >= enough).size
  })
}

// Each part's number of pieces, where `rooms` has the number of keys inside each.
fn deal(extra: Int, weights: [Int], rooms: [Int]) -> List<Int> {
  var pieces = List.filled(rooms.size, 1)
  for _ in 0..extra {
    open = List.filled_by(rooms.size, at => at).filter(at => pieces[at] <= rooms[at])
    var best = open.first() else break
    for at in open {
      if i128(weights[at]) * pieces[best] > i128(weights[best]) * pieces[at] { best = at }
    }

    pieces[best] += 1
  }

  pieces
}

fn divide_each(alphabet: Alphabet, parts: [Range], pieces: [Int]) -> List<Range> {
  var ranges = List<Range>()
  for index, part in parts { ranges.append(split(alphabet, part, pieces[index])) }
  ranges
}
