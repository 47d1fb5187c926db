import keyrange { Alphabet, Gauge, Range }
import random
import ./model
import ./readings { expect_to_follow_the_model, step }

test "progress is the key's share of the way from low to high" {
  gauge = Gauge(Alphabet(keyrange.decimal), Range("2", "6"))
  expect ["", "2", "3", "35", "4", "6", "9"].map(key => gauge.progress(key))
    == [0.0, 0.0, 0.25, 0.375, 0.5, 1.0, 1.0]
}

test "with no high bound, progress runs to the end of the alphabet" {
  gauge = Gauge(Alphabet(keyrange.hex), Range.all())
  expect gauge.progress("8") == 0.5 and gauge.progress("zebra") == 1.0
}

test "the start that the bounds share needn't be in the alphabet" {
  gauge = Gauge(Alphabet(keyrange.hex), Range("фото/0", "фото/8"))
  expect gauge.progress("фото/2") == 0.25
  expect Gauge(Alphabet(keyrange.hex), Range("фото/", "фото0")).progress("фото/4") == 0.25
}

test "bounds that differ early but are very close are still measured" {
  nines = "9".repeat(500)
  zeros = "0".repeat(500)
  gauge = Gauge(Alphabet(keyrange.decimal), Range("1{nines}8", "2{zeros}2"))
  expect ["1{nines}9", "2", "2{zeros}1"].map(key => gauge.progress(key)) == [0.25, 0.5, 0.75]
}

test "a range with no width stays at 0 until it's done" {
  gauge = Gauge(Alphabet(keyrange.decimal), Range("1", "1000"))
  expect gauge.progress("100") == 0.0 and gauge.progress("1000") == 1.0
  expect Gauge(Alphabet(keyrange.decimal), Range("1", "1")).progress("1") == 1.0
}

test "progress moves in steps of 2^-41" {
  gauge = Gauge(Alphabet("01"), Range.all())
  expect gauge.progress("{"0".repeat(40)}1") == step
  expect gauge.progress("1".repeat(41)) == 1.0 - step
}

test "a key's length doesn't change its place" {
  gauge = Gauge(Alphabet(keyrange.decimal), Range("2", "6"))
  for zeros in 0..1000 { expect gauge.progress("3{"0".repeat(zeros)}") == 0.25 }
}

test "progress never falls, and agrees with whole fractions" (seed: u64) {
  var rng = random.new(seed)
  case = model.random_case(edit rng)
  expect_to_follow_the_model(case, case.random_keys(edit rng, 30))
}

test "progress follows the model for long keys and large alphabets" (seed: u64) {
  var rng = random.new(seed)
  case = model.random_large_case(edit rng)
  expect_to_follow_the_model(case, case.random_long_keys(edit rng, 12))
}
