import keyrange { Alphabet, Gauge, Range, Sample }
import random
import ./model
import ./readings { expect_readings, expect_to_follow_the_model }

test "progress passes through the middle of each sample's weight" {
  gauge = Gauge.weighted(Alphabet(keyrange.decimal), Range.all(), [Sample("2", 3), Sample("4", 1)])
  expect_readings(gauge, ["", "1", "2", "3", "4", "7"], [0.0, 0.1875, 0.375, 0.625, 0.875, 0.9375])
}

test "a single sample changes nothing" {
  decimal = Alphabet(keyrange.decimal)
  expect Gauge.weighted(decimal, Range.all(), [Sample("2", 3)]).progress("2") == 0.2
  expect Gauge(decimal, Range("", "8"), ["2", "2", "8"]).progress("2") == 0.25
}

test "a sample at the low bound reads 0" {
  gauge = Gauge(Alphabet(keyrange.decimal), Range("2", "6"), ["4", "2", "4"])
  expect_readings(gauge, ["2", "3", "4", "5", "6"], [0.0, 0.375, 0.75, 0.875, 1.0])
}

test "progress keeps moving between samples that share a long start" {
  fives = "5".repeat(100)
  gauge = Gauge(Alphabet(keyrange.decimal), Range.all(), ["{fives}2", "{fives}6"])
  expect_readings(gauge, ["{fives}3"], [0.375])
}

test "outside the alphabet, progress steps from sample to sample" {
  gauge =
    Gauge(Alphabet(keyrange.lowercase), Range("user1000", "user9000"), ["user3000", "user7000"])
  expect_readings(
    gauge,
    ["user2000", "user3000", "user5000", "user7000", "user8000"],
    [0.0, 0.25, 0.25, 0.75, 0.75],
  )
}

test "a gauge refuses bad weights, in its range or not" {
  (decimal, range) = (Alphabet(keyrange.decimal), each(Range.all(), Range("2", "6")))
  expect Gauge.weighted(decimal, range, [Sample("1", each(0, -1))]) fails :below_one(0)
  expect Gauge.weighted(decimal, range, [
    Sample("1", 10.pow(18)),
    Sample("3", 1),
  ]) fails :total_too_large
}

test "progress never falls across samples too light for a float to show" {
  heavy = each(0..9)
  samples =
    List.filled_by(9, at => Sample("{at + 1}", if at == heavy { 10.pow(18) - 8 } else { 1 }))
  gauge = Gauge.weighted(Alphabet(keyrange.decimal), Range.all(), samples)
  readings = List.filled_by(1000, number => gauge.progress(number.zero_pad(3)))
  for at in 1..1000 { expect 0.0 <= readings[at - 1] <= readings[at] <= 1.0 }
}

test "distinct samples of equal weight give the very readings that plain ones do" (seed: u64) {
  var rng = random.new(seed)
  case = model.random_case(edit rng)
  (alphabet, range) = (case.scheme.alphabet(), Range(case.low, case.high))
  keys = Set.of(case.random_keys(edit rng, 20)).keys()
  weight = [1, 3, 1001, 10.pow(18) / keys.size][rng.below(4)]
  plain = Gauge(alphabet, range, keys)
  weighted = Gauge.weighted(alphabet, range, keys.map(key => Sample(key, weight)))
  for key in keys + case.random_keys(edit rng, 20) {
    expect weighted.progress(key) == plain.progress(key)
  }
}

test "progress with samples never falls, and agrees with whole fractions" (seed: u64) {
  var rng = random.new(seed)
  case = model.random_case(edit rng)
  keys = case.random_keys(edit rng, 40)
  count = rng.below(25)
  expect_to_follow_the_model(case, keys, model.weigh_at_random(edit rng, keys[..count]))
}

test "progress follows the model for long samples and large alphabets" (seed: u64) {
  var rng = random.new(seed)
  case = model.random_large_case(edit rng)
  keys = case.random_long_keys(edit rng, 20)
  expect_to_follow_the_model(case, keys, model.weigh_at_random(edit rng, keys[..12]))
}
