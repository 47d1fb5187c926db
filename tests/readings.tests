// Checks of a gauge's readings, for the tests of progress and of handovers.

import keyrange { Gauge, Range, Sample }
import ./model

// The largest step that progress takes without samples.
pub const step = 1.0 / F64(1 << 41)

pub fn expect_readings(gauge: Gauge, keys: [Str], expected: [F64]) {
  expect keys.size == expected.size
  for index, key in keys { expect (gauge.progress(key) - expected[index]).abs() <= 1e-9 }
}

// Reads the keys in order, from a gauge with the samples and from one without.
pub fn expect_to_follow_the_model(case: model.Case, keys: [Text], samples: [Sample] = []) {
  (alphabet, range) = (case.scheme.alphabet(), Range(case.low, case.high))
  (gauge, unsampled) = (Gauge.weighted(alphabet, range, samples), Gauge(alphabet, range))
  remaining = case.remaining(samples)
  var before = 0.0
  for key in keys.sorted() {
    progress = gauge.progress(key)
    expect before <= progress <= 1.0
    before = progress
    if remaining.size >= 2 and case.is_inside(key) {
      expect (progress - reading_inside(case, remaining, key)).abs() <= 1e-9
      continue
    }

    expect progress == unsampled.progress(key)
    if case.is_inside(key) {
      expect (progress - (case.share_before(key) else 0.0)).abs() <= step + 1e-15
    }
  }
}

// Closes in on the key's two neighbors, and goes from one's reading to the other's.
fn reading_inside(case: model.Case, samples: [Sample], key: Str) -> F64 {
  total = F64(samples.sum(sample => sample.weight))
  var low = case.low, high = case.high, from = 0.0, to = 1.0
  for index, sample in samples {
    reading =
      (F64(samples[..index].sum(earlier => earlier.weight)) + F64(sample.weight) / 2.0) / total
    if sample.key > key {
      (high, to) = (sample.key, reading)
      break
    }

    if sample.key != case.low { (low, from) = (sample.key, reading) }
  }

  from + (to - from) * (model.Case { ..case, low, high }.share_before(key) else 0.0)
}
