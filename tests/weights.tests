import keyrange { Alphabet, Range, Sample, split, weighted_boundaries, weighted_split }
import random
import ./model

fn cuts_by_weight(
  pieces: Int,
  pairs: [(Str, Int)],
  low: Str = "",
  high: Str? = none,
) -> List<Text> {
  samples = pairs.map(((key, weight)) => Sample(key, weight))
  weighted_boundaries(Alphabet(keyrange.decimal), Range(low, high), pieces, samples)
}

test "boundaries go where the weight is" {
  expect cuts_by_weight(2, [("1", 6), ("3", 2), ("5", 2), ("7", 2)]) == ["2"]
  expect cuts_by_weight(2, [("1", 7), ("3", 7), ("5", 7), ("7", 7)]) == ["4"]
}

test "repeats are added, and samples outside the range are ignored" {
  expect cuts_by_weight(2, [("1", 3), ("5", 2), ("3", 2), ("7", 2), ("1", 3), ("9", 50)], high: "8")
    == ["2"]
}

test "fewer than two different samples change nothing" {
  expect cuts_by_weight(4, [], high: "8") == ["2", "4", "6"]
  expect cuts_by_weight(4, [("1", 3), ("1", 5), ("8", 2)], high: "8") == ["2", "4", "6"]
}

test "the heaviest piece is as light as it can be, and every piece holds a sample" {
  expect cuts_by_weight(3, [("1", 2), ("3", 3), ("5", 5), ("7", 1), ("9", 1)]) == ["4", "6"]
  expect cuts_by_weight(3, [("1", 20), ("3", 1), ("5", 1), ("7", 1), ("9", 1)]) == ["2", "6"]
  expect cuts_by_weight(3, [("1", 1), ("3", 1), ("5", 1), ("7", 1), ("9", 20)]) == ["4", "8"]
}

// The boundaries of ten pieces of "00" to "99", where one weighs 1,000 and the others 1.
fn around_heavy(heavy: Int) -> List<Text> {
  samples = List.filled_by(100, at => Sample(at.zero_pad(2), if at == heavy { 1000 } else { 1 }))
  weighted_boundaries(Alphabet(keyrange.decimal), Range.all(), 10, samples)
}

test "one heavy sample doesn't starve the pieces beside it" {
  expect around_heavy(0) == ["01", "12", "23", "34", "45", "56", "67", "78", "89"]
  expect around_heavy(99) == ["11", "22", "33", "44", "55", "66", "77", "88", "99"]
  expect around_heavy(50) == ["11", "22", "33", "44", "5", "51", "67", "78", "89"]
}

test "a sample under the mean can be over the level, which needn't be whole" {
  light = ["3", "4", "5", "6", "7", "8", "9"].map(key => (key, 1))
  expect cuts_by_weight(4, light + [("1", 100), ("2", 10)]) == ["2", "3", "6"]
}

test "the level is found after repeats are added and samples outside the range are dropped" {
  others = [("0", 1000), ("3", 1), ("5", 1), ("7", 1), ("9", 1)]
  expect cuts_by_weight(3, List.filled(5, ("1", 4)) + others, low: "1") == ["2", "6"]
}

test "a further piece goes to the part with the most weight per piece, the earlier on a tie" {
  expect cuts_by_weight(6, [("2", 5), ("8", 1)]) == ["1", "2", "3", "4", "5"]
  expect cuts_by_weight(4, [("2", 2), ("8", 1)]) == ["16", "33", "5"]
}

test "a heavy part with no key left is passed over" {
  expect cuts_by_weight(4, [("19", 1), ("2", 100)], "1", "20") == ["133", "167", "2"]
}

test "asking for every piece ends when the keys run out, however uneven the weights" {
  alphabet = Alphabet.by_position(List.filled(5, "01"))
  samples = [Sample("1", 1), Sample("100", 10.pow(18) - 1)]
  expect weighted_boundaries(alphabet, Range("1", "10000"), Int.max_value(), samples)
    == ["10", "100", "1000"]
}

test "a weight below 1 is refused, even outside the range or for one piece" {
  (pieces, weight) = (each(1, 2), each(0, -1))
  expect cuts_by_weight(pieces, [("1", weight)]) fails keyrange.WeightError.below_one(0)
  expect cuts_by_weight(pieces, [("1", weight)], "2", "6") fails keyrange.WeightError.below_one(0)
}

test "the weights may total 10^18, and no more" {
  expect cuts_by_weight(2, [("1", 10.pow(18)), ("3", 1)]) fails keyrange.WeightError.total_too_large
  expect cuts_by_weight(2, [("1", 10.pow(18) - 1), ("3", 1)]) == ["2"]
}

test "a list with both faults is refused for its first weight below 1, by every call" {
  (decimal, range) = (Alphabet(keyrange.decimal), Range.all())
  samples = [Sample("1", 10.pow(18)), Sample("2", 1), Sample("3", 0), Sample("4", -1)]
  expect weighted_split(decimal, range, 2, samples) fails :below_one(2)
  expect weighted_boundaries(decimal, range, 2, samples) fails :below_one(2)
  expect keyrange.Gauge.weighted(decimal, range, samples) fails :below_one(2)
}

test "directories of sizes 9 to 1, sampled equally, are shared evenly" {
  var samples = List<Sample>()
  for number in 0..1000 {
    samples.append([Sample("a/{number.zero_pad(3)}", 9), Sample("b/{number.zero_pad(3)}", 1)])
  }

  pieces = weighted_split(Alphabet(keyrange.printable), Range.all(), 10, samples)
  expect pieces.size == 10 and pieces.all(piece => weight_of(piece, samples) < 1009)
}

fn weight_of(piece: Range, samples: [Sample]) -> Int {
  samples.sum(sample => if piece.has(sample.key) { sample.weight } else { 0 })
}

test "weights never cost a piece, or leave a gap or an overlap" (seed: u64) {
  var rng = random.new(seed)
  for _ in 0..10 {
    case = model.random_case(edit rng)
    (alphabet, range) = (case.scheme.alphabet(), Range(case.low, case.high))
    (wanted, count) = (rng.between(1, 20), rng.below(40))
    keys = case.random_keys(edit rng, count)
    samples = model.weigh_at_random(edit rng, keys)
    pieces = weighted_split(alphabet, range, wanted, samples)
    expect pieces.size == split(alphabet, range, wanted, keys).size
    expect pieces[1..].map(piece => piece.low)
      == weighted_boundaries(alphabet, range, wanted, samples)
    for key in keys + case.random_keys(edit rng, 10) {
      expect pieces.count(piece => piece.has(key)) == Int(range.has(key))
    }
  }
}

test "distinct samples of equal weight give the pieces that plain ones do" (seed: u64) {
  var rng = random.new(seed)
  for _ in 0..10 {
    case = model.random_case(edit rng)
    (alphabet, range) = (case.scheme.alphabet(), Range(case.low, case.high))
    keys = Set.of(case.random_keys(edit rng, 25)).keys()
    (wanted, weight) = (rng.between(1, 30), rng.between(1, 10.pow(rng.below(17))))
    expect weighted_split(alphabet, range, wanted, keys.map(key => Sample(key, weight)))
      == split(alphabet, range, wanted, keys)
  }
}

test "no other split has a lighter heaviest piece" (seed: u64) {
  var rng = random.new(seed)
  case = model.random_case(edit rng)
  keys = case.random_keys(edit rng, 12)
  samples = model.weigh_at_random(edit rng, keys)
  weights = case.remaining(samples).map(sample => sample.weight)
  for wanted in 1..=weights.size {
    pieces = weighted_split(case.scheme.alphabet(), Range(case.low, case.high), wanted, samples)
    loads = pieces.map(piece => weight_of(piece, samples))
    expect loads.size == wanted and not loads.has(0)
    expect loads.max() == lightest_heaviest(weights, wanted)
  }
}

// Tries every split.
fn lightest_heaviest(weights: [Int], pieces: Int) -> Int {
  var best = weights.sum()
  if pieces == 1 { return best }
  for gap in 1..weights.size {
    best = min(best, max(weights[..gap].sum(), lightest_heaviest(weights[gap..], pieces - 1)))
  }

  best
}
