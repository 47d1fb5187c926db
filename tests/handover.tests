import keyrange { Alphabet, Gauge, Range, Sample }
import random { Rng }
import ./model
import ./readings { expect_readings }

test "a scan hands over the later half of what's left, and is measured against the rest" {
  var gauge = Gauge(Alphabet(keyrange.decimal), Range.all())
  expect gauge.hand_over("2") == Range("6", none)
  expect gauge.range == Range("", "6")
  expect_readings(gauge, ["3", "45", "6", "7"], [0.5, 0.75, 1.0, 1.0])
}

test "a scan can hand over again" {
  var gauge = Gauge(Alphabet(keyrange.decimal), Range.all())
  _ = gauge.hand_over("2")
  expect gauge.hand_over("4") == Range("5", "6")
  expect_readings(gauge, ["4", "45", "5"], [0.8, 0.9, 1.0])
}

test "a handover follows plain samples" {
  var gauge = Gauge(Alphabet(keyrange.decimal), Range.all(), ["1", "3", "5", "7", "9"])
  expect gauge.hand_over("2") == Range("6", none)
  expect_readings(gauge, ["3", "5", "6"], [0.5, 5.0 / 6.0, 1.0])
}

test "a handover follows weights" {
  samples = [Sample("1", 2), Sample("3", 6), Sample("5", 2), Sample("7", 2), Sample("9", 2)]
  var gauge = Gauge.weighted(Alphabet(keyrange.decimal), Range.all(), samples)
  expect gauge.hand_over("2") == Range("4", none)
  expect_readings(gauge, ["3", "35", "4"], [0.625, 0.8125, 1.0])
}

test "a key before the low bound counts as the low bound" {
  var gauge = Gauge(Alphabet(keyrange.decimal), Range("2", "6"))
  expect gauge.hand_over("1") == Range("4", "6")
  expect gauge.range == Range("2", "4") and gauge.progress("3") == 0.5
}

test "nothing is handed over at or past the high bound" {
  var gauge = Gauge(Alphabet(keyrange.decimal), Range("2", "6"))
  expect gauge.hand_over(each("6", "7")) is none
  expect gauge.range == Range("2", "6")
}

test "nothing is handed over from an empty range" {
  var gauge = Gauge(Alphabet(keyrange.decimal), Range("2", "2"))
  expect gauge.hand_over(each("1", "2", "3")) is none
  expect gauge.range == Range("2", "2")
}

test "nothing is handed over if what's left can't be split" {
  var gauge = Gauge(Alphabet.by_position([keyrange.decimal]), Range("2", "6"))
  expect gauge.hand_over("5") is none
  expect gauge.range == Range("2", "6") and gauge.progress("5") == 0.75
}

test "a handover cuts at a key that ends in zero if no other kind is left" {
  var gauge = Gauge(Alphabet.by_position(List.filled(3, keyrange.decimal)), Range("1", "101"))
  expect gauge.hand_over("1") == Range("10", "101")
  expect gauge.hand_over("1") is none
  expect gauge.range == Range("1", "10")
}

test "a handover keeps a folder's name" {
  var gauge = Gauge(Alphabet(keyrange.hex), Range("objects/", "objects0"))
  expect gauge.hand_over("objects/8") == Range("objects/c", "objects0")
  expect gauge.progress("objects/9") == 0.75
}

test "progress waits where the kept range alone would make it fall" {
  var gauge = Gauge(Alphabet(keyrange.decimal), Range.all(), ["1", "9"])
  expect gauge.progress("1") == 0.25
  expect gauge.hand_over("1") == Range("5", none)
  expect_readings(gauge, ["", "05", "1", "11", "13", "5"], [0.0, 0.1, 0.25, 0.25, 0.26, 1.0])
}

test "progress goes on waiting through another handover" {
  samples = [Sample("1", 9), Sample("9", 1)]
  var gauge = Gauge.weighted(Alphabet(keyrange.decimal), Range.all(), samples)
  expect gauge.progress("1") == 0.45
  expect gauge.hand_over("1") == Range("5", none)
  expect gauge.hand_over("1") == Range("3", "5")
  expect_readings(gauge, ["1", "12", "15", "3"], [0.45, 0.45, 0.5, 1.0])
}

test "a late report counts as the furthest key that a handover was given" {
  var gauge = Gauge(Alphabet(keyrange.decimal), Range.all())
  expect gauge.hand_over("6") == Range("8", none)
  expect gauge.hand_over("2") == Range("7", "8")
  expect gauge.range == Range("", "7")
  expect_readings(gauge, ["6"], [6.0 / 7.0])
}

test "progress waits at the furthest key, and not at a late report's" {
  samples = [Sample("1", 9), Sample("9", 1)]
  var gauge = Gauge.weighted(Alphabet(keyrange.decimal), Range.all(), samples)
  expect gauge.hand_over("1") == Range("5", none)
  expect gauge.hand_over("0") == Range("3", "5")
  expect_readings(gauge, ["1", "15"], [0.45, 0.5])
}

test "a copy of a gauge has its furthest key, and then goes its own way" {
  var original = Gauge(Alphabet(keyrange.decimal), Range.all())
  _ = original.hand_over("2")
  var copied = copy original
  expect original.hand_over("4") == Range("5", "6")
  expect copied.range == Range("", "6")
  expect copied.hand_over("1") == Range("4", "6")
}

test "reading progress tells the scan nothing" {
  var gauge = Gauge(Alphabet(keyrange.decimal), Range.all())
  expect gauge.progress("6") == 0.6
  expect gauge.hand_over("2") == Range("6", none)
}

test "a key is remembered though what was left after it couldn't be split" {
  var gauge = Gauge(Alphabet.by_position([keyrange.decimal]), Range("2", "6"))
  expect gauge.hand_over("5") is none
  expect gauge.hand_over("2") is none
  expect gauge.range == Range("2", "6")
  expect_readings(gauge, ["3", "5"], [0.25, 0.75])
}

test "a handover that gives nothing doesn't move where progress waits" {
  var gauge = Gauge(Alphabet(keyrange.decimal), Range.all(), ["1", "9"])
  expect gauge.hand_over("1") == Range("5", none)
  expect gauge.hand_over("7") is none
  expect_readings(gauge, ["05", "1", "11", "13"], [0.1, 0.25, 0.25, 0.26])
}

test "a key is remembered though it was past the high bound" {
  var gauge = Gauge(Alphabet(keyrange.decimal), Range("2", "6"))
  expect gauge.hand_over("7") is none
  expect gauge.hand_over("3") is none
  expect gauge.range == Range("2", "6") and gauge.progress("3") == 0.25
}

test "a scan that's stuck at one key can hand over a thousand times" {
  var gauge = Gauge(Alphabet("01"), Range.all())
  for zeros in 0..1000 { expect gauge.hand_over("1")?.low == "1{"0".repeat(zeros)}1" }
}

test "in whatever order reports arrive, no work is given away or lost once it's done" (seed: u64) {
  var rng = random.new(seed)
  case = model.random_case(edit rng)
  (keys, count) = (case.random_keys(edit rng, 30), rng.below(30))
  samples = model.weigh_at_random(edit rng, keys[..count])
  var gauge = Gauge.weighted(case.scheme.alphabet(), Range(case.low, case.high), samples)
  reports = rng.sample(keys, 8)
  for at, report in reports {
    before = gauge
    given = gauge.hand_over(report) else continue
    expect reports[..at + 1].all(done => done < given.low)
    furthest = reports[..at + 1].max() else report
    expect before.progress(furthest) <= gauge.progress(furthest)
  }
}

test "handovers agree with splitting and measuring by hand" (seed: u64) {
  var rng = random.new(seed)
  case = model.random_case(edit rng)
  keys = case.random_keys(edit rng, 30)
  expect_handovers_as_by_hand(edit rng, case, keys)
}

test "handovers of long keys in large alphabets agree with those made by hand" (seed: u64) {
  var rng = random.new(seed)
  case = model.random_large_case(edit rng)
  keys = case.random_long_keys(edit rng, 30)
  expect_handovers_as_by_hand(edit rng, case, keys)
}

// Hands over at several keys, in order or not, beside a caller who kept the whole list of samples.
fn expect_handovers_as_by_hand(edit rng: Rng, case: model.Case, keys: [Text]) {
  alphabet = case.scheme.alphabet()
  count = rng.below(keys.size)
  samples = model.weigh_at_random(edit rng, keys[..count])
  var gauge = Gauge.weighted(alphabet, Range(case.low, case.high), samples)
  var stops = rng.sample(keys, 8)
  if rng.chance(0.5) { stops.sort() }
  for at, stop in stops {
    before = gauge
    given = gauge.hand_over(stop)
    reached = stops[..at + 1].max() else stop
    expect given == later_half(alphabet, before.range, samples, reached)
    piece = given else {
      expect gauge.range == before.range
      for key in keys { expect gauge.progress(key) == before.progress(key) }
      continue
    }

    expect gauge.range == Range(case.low, piece.low) and piece.high == before.range.high
    expect gauge.range.has(case.low) and piece.has(piece.low) and reached < piece.low
    fresh = Gauge.weighted(alphabet, gauge.range, samples)
    for key in keys {
      would_fall = reached <= key and fresh.progress(key) < before.progress(reached)
      expected = if would_fall { before.progress(reached) } else { fresh.progress(key) }
      expect gauge.progress(key) == expected
    }
  }
}

fn later_half(alphabet: Alphabet, range: Range, samples: [Sample], reached: Str) -> Range? {
  if range.high is some(high) and high <= reached { return none }
  left = if reached < range.low { range } else { Range(reached, range.high) }
  keyrange.weighted_split(alphabet, left, 2, samples).get(1)
}
