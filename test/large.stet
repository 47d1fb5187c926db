// Tries sizes that generated tests never reach.

import keyrange { Alphabet, Gauge, Range, Sample }
import random

const million = 1_000_000

data CheckFailed { rule: Text }

fn check(rule: Str, holds: Bool) {
  if not holds { fail CheckFailed { rule } }
}

fn main() {
  many_pieces()
  many_samples()
  many_full_parts()
  many_weights()
  many_heavy_samples()
  many_handovers()
  one_heavy_part()
  heavy_full_parts()
  long_bounds()
  every_character()
}

fn many_pieces() {
  alphabet = Alphabet(keyrange.hex)
  keys = keyrange.boundaries(alphabet, Range.all(), million)
  check("a million pieces are all there", keys.size == million - 1)
  gauge = Gauge(alphabet, Range.all())
  for index, key in keys {
    pieces_off = (gauge.progress(key) * F64(million) - F64(index + 1)).abs()
    check("a million pieces are even and short", pieces_off <= 0.05 and key.size <= 6)
  }
}

fn many_samples() {
  var rng = random.new(1), samples = List<Text>()
  for index in 0..million { samples.push("{rng.below(1 << rng.below(40))}/{index}") }
  keys = keyrange.boundaries(Alphabet(keyrange.decimal), Range.all(), 1000, samples)
  samples.sort()
  check("lopsided samples give every piece", keys.size == 999)
  for index, key in keys {
    before = samples.partition_point(sample => sample < key)
    check("each piece has a thousand samples", before == (index + 1) * 1000)
  }
}

// Every key up to "9" is a sample, so the extra pieces have to pass over a million full parts.
fn many_full_parts() {
  alphabet = Alphabet.by_position(List.filled(6, keyrange.decimal))
  var samples = keyrange.boundaries(alphabet, Range("", "9"), 2 * million)
  samples.append(["", "9"])
  spread = keyrange.boundaries(alphabet, Range.all(), samples.size + 2, samples)
  check("the one part with room takes every share", spread.last_items(3) == ["9", "933", "967"])
}

fn many_weights() {
  var rng = random.new(1), samples = List<Sample>()
  for _ in 0..million {
    samples.push(Sample(rng.next().hex(16), rng.between(1, 10.pow(12))))
  }

  alphabet = Alphabet(keyrange.hex)
  keys = keyrange.weighted_boundaries(alphabet, Range.all(), 1000, samples)
  gauge = Gauge.weighted(alphabet, Range.all(), samples)
  check("weighted samples give every piece", keys.size == 999)

  samples.sort_by(sample => sample.key[..])
  total = samples.sum(sample => sample.weight)
  var loads = List.filled(1000, 0), before = 0
  for sample in samples {
    loads[keys.partition_point(key => key <= sample.key)] += sample.weight
    reading = F64(2 * before + sample.weight) / F64(2 * total)
    check("each sample has its reading", (gauge.progress(sample.key) - reading).abs() <= 1e-9)
    before += sample.weight
  }

  check(
    "no piece is a whole sample over the mean",
    loads.all(load => load < total / 1000 + 10.pow(12)),
  )
}

// The heavy samples' weights halve from one to the next, so the level takes several passes to find.
fn many_heavy_samples() {
  var samples = List.filled_by(million, index => Sample("1{index.zero_pad(6)}", 1))
  for bits in 10..59 { samples.push(Sample("0{bits}", 1 << bits)) }
  keys = keyrange.weighted_boundaries(Alphabet(keyrange.decimal), Range.all(), 49 + 1000, samples)
  check("heavy samples leave every piece", keys.size == 49 + 999)
  for index, key in keys[48..] {
    before = samples[..million].partition_point(sample => sample.key < key)
    check("the light samples are shared evenly", before == index * 1000)
  }
}

// Ten handovers at one key each halve the samples that are left after it.
fn many_handovers() {
  alphabet = Alphabet(keyrange.decimal)
  samples = List.filled_by(million, index => Sample(index.pow(2).zero_pad(12), 10.pow(12)))
  var gauge = Gauge.weighted(alphabet, Range.all(), samples), left = 1 << 19
  done = million - left
  for _ in 0..10 {
    given = gauge.hand_over(samples[done].key) else fail CheckFailed { rule: "there's a handover" }
    left /= 2
    check("half is handed over", samples.count(sample => given.has(sample.key)) == left)
    reading = F64(2 * done + 1) / F64(2 * (done + left))
    check("the rest is measured", (gauge.progress(samples[done].key) - reading).abs() <= 1e-9)
  }
}

// The first part's proportion is about half of the further pieces, and it wins the rest one by one.
fn one_heavy_part() {
  alphabet = Alphabet(keyrange.decimal)
  var samples = List.filled_by(million, index => Sample(index.zero_pad(6), 1))
  samples[0].weight = million
  keys = keyrange.weighted_boundaries(alphabet, Range.all(), 2 * million, samples)
  even = keyrange.boundaries(alphabet, Range("", "000001"), million + 1)
  check(
    "a heavy part takes every further piece",
    keys.size == 2 * million - 1 and keys[..million] == even,
  )
}

// Parts run out of keys in order of weight, and each leaves a little more to all the lighter ones.
fn heavy_full_parts() {
  alphabet = Alphabet.by_position(List.filled(6, keyrange.decimal))
  samples = List.filled_by(10_000, index => Sample(index.zero_pad(4), (index + 1).pow(3)))
  keys = keyrange.weighted_boundaries(alphabet, Range.all(), million, samples)
  later = keyrange.boundaries(alphabet, Range("2", none), Int.max_value())
  check(
    "the heavy parts use every key",
    keys.size == million - 1 and keys.last_items(later.size) == later,
  )
}

fn long_bounds() {
  alphabet = Alphabet(keyrange.decimal)
  (nines, zeros) = ("9".repeat(million), "0".repeat(million))
  range = Range("1{nines}8", "2{zeros}2")
  keys = keyrange.boundaries(alphabet, range, 4)
  check("a carry crosses a million digits", keys == ["1{nines}9", "2", "2{zeros}1"])
  check("long bounds are measured", Gauge(alphabet, range).progress("2") == 0.5)
  check(
    "long bounds have a short key between",
    keyrange.between(alphabet, range.low, range.high) == "2",
  )

  padded = keyrange.boundaries(alphabet, Range("1", "1{zeros}"), 3)
  check("a million zeros have keys between", padded == ["10", "100"])

  lasts = "\u{10ffff}".repeat(million)
  check("a long start is kept", keyrange.between(alphabet, "a{lasts}", "b") == "a{lasts}5")
}

// The largest radix brings the arithmetic nearest to overflow, and most of all from a width that's
// just under the limit.
fn every_character() {
  var chars = ""
  for code in 0..0x11_0000 {
    if Char.of(u32(code)) is some(char) { chars.push_char(char) }
  }

  keys = keyrange.boundaries(Alphabet(chars), Range.all(), 2 * million)
  check("all of Unicode splits", keys.size == 2 * million - 1)

  alphabet = Alphabet.by_position(List.filled(41, "01"), rest: chars)
  gauge = Gauge(alphabet, Range("", "1".repeat(41)))
  check("the widest ruler measures", (gauge.progress("1") - 0.5).abs() < 1e-9)
}
