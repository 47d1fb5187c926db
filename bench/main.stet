// Times each call on large inputs.

import keyrange { Alphabet, Gauge, Range, Sample }
import random

const million = 1_000_000

// `work` returns a number, which is printed so that the work can't be optimized away.
fn time<E>(name: Str, work: fn() -> Int fails E) fails E {
  start = Clock.monotonic()
  answer = work()
  Console.print("{name.pad_end(48)} {Clock.monotonic() - start}  ({answer})")
}

fn main() {
  alphabet = Alphabet(keyrange.hex)
  range = Range("objects/0", "objects/g")
  var rng = random.new(1), keys = List<Text>()
  for _ in 0..million { keys.push("objects/{rng.next().hex(16)}") }
  sorted = keys.sorted()

  time("a million boundaries", () => keyrange.boundaries(alphabet, range, million).size)
  time("a million pieces", () => keyrange.split(alphabet, range, million).size)
  time(
    "1,000 pieces from a million samples",
    () => keyrange.split(alphabet, range, 1000, keys).size,
  )
  time("the same, already sorted", () => keyrange.split(alphabet, range, 1000, sorted).size)
  time(
    "a million pieces from a million samples",
    () => keyrange.split(alphabet, range, million, keys).size,
  )
  time("a million keys between neighbors", () => {
    var found = 0
    for index in 1..million {
      found += Int(keyrange.between(alphabet, sorted[index - 1], sorted[index]) is not none)
    }

    found
  })

  gauge = Gauge(alphabet, range)
  time("a million estimates", () => keys.count(key => gauge.progress(key) < 0.5))

  samples = keys.map(key => Sample(key, rng.between(1, 10.pow(12))))
  for pieces in [1000, million / 2, million, 2 * million] {
    time(
      "{pieces.with_commas()} pieces from a million weights",
      () => keyrange.weighted_split(alphabet, range, pieces, samples).size,
    )
  }

  time(
    "a gauge from a million weights",
    () => Int(Gauge.weighted(alphabet, range, samples).progress("objects/4") < 0.5),
  )
  var weighted = Gauge.weighted(alphabet, range, samples)
  time(
    "a million estimates from it, in order",
    () => sorted.count(key => weighted.progress(key) < 0.5),
  )
  time("the same, in no order", () => keys.count(key => weighted.progress(key) < 0.5))

  // It's slowest near the end, where the scan keeps nearly all of its samples.
  time("a handover from it", () => Int(weighted.hand_over(sorted[million - 10]) is not none))

  close = Range("1{"f".repeat(million)}", "2")
  time("100 pieces between bounds of a megabyte", () => keyrange.split(alphabet, close, 100).size)
}
