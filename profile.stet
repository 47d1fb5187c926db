// How much of the samples' weight lies before each key of a range.
//
// Readings are whole numbers, so that rounding can't make one fall where two stretches meet.

part proofs/profile

import ./alphabet { Alphabet }
import ./fraction { value_is_in_range, value_never_falls }
import ./range { Range, bounds_of_part, is_under }
import ./ruler { Ruler, max_resolution }
import ./tally { Tally, is_inside }

// The reading at the high bound.
internal const full_reading = 1 << 61

// The samples' keys cut a range into stretches. Each has its own ruler, so it's measured finely
// however long a start its ends share. Stretch n goes from reading n to the next.
// The samples keep their weights so that a handover can weigh part of the range.
internal type Profile { samples: Tally<Text>, rulers: List<Ruler>, readings: List<Int> }

internal fn Profile.new(alphabet: Alphabet, range: Range, samples: Tally) -> Profile {
  proved require is_inside(samples, range)
  claim result.fits(alphabet, range)

  kept = tally.owned(samples)
  var readings: List<Int> = [0]
  for index, key in kept.keys {
    invariant readings.size == index + 1 and are_readings(readings)
    invariant readings[index] <= if index == 0 { 0 } else { reading_at(samples, index - 1) }

    readings.push(if key == range.low { 0 } else { reading_at(samples, index) })
  }

  readings.push(full_reading)
  var rulers = List<Ruler>()
  for index in 0..kept.keys.size + 1 {
    (low, high) = bounds_of_part(range.low, range.high, kept.keys, index)
    rulers.push(Ruler(alphabet, low, high, max_resolution))
  }

  Profile { samples: kept, rulers, readings }
}

internal fn Profile.samples_in(self, range: Range) -> Tally {
  claim is_inside(result, range)

  tally.within(@samples, range)
}

// The weight of the earlier samples and half of this one's, as a share of the total.
fn reading_at(samples: Tally, index: Int) -> Int {
  proved require 0 <= index < samples.keys.size
  claim 0 <= result <= full_reading

  halves = samples.sums[index] + samples.sums[index + 1]
  Int(i128(halves) * (full_reading / 2) / samples.total())
}

internal fn Profile.reading(self, alphabet: Alphabet, range: Range, key: Str) -> Int {
  proved require @fits(alphabet, range), range.has(key)
  spec at = @stretch_of(key)
  claim @readings[at] <= result <= @readings[at + 1] and 0 <= result <= full_reading
  claim result == part_way(
    @readings[at],
    @readings[at + 1],
    @rulers[at].mark(alphabet, key),
    @rulers[at].width,
  )

  index = @stretch_of(key)
  (from, to) = (@readings[index], @readings[index + 1])
  ruler = @rulers[index]

  // A stretch has no width if the alphabet can't tell its keys apart.
  if ruler.width == 0 { return from }
  mark = ruler.mark_of(alphabet, key)
  from + Int(i128(to - from) * mark / ruler.width)
}

fn Profile.stretch_of(self, key: Str) -> Int {
  @samples.keys.partition_point(sample => sample <= key)
}
