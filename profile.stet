// How much of the samples' weight lies before each key of a range.
//
// Readings are whole numbers, so that rounding can't make one fall where two stretches meet.

import hint
import ./alphabet { Alphabet }
import ./range { Range, bounds_of_part }
import ./ruler { Ruler, max_resolution }
import ./tally { Tally }

// The reading at the high bound.
internal const full_reading = 1 << 61

// The samples' keys cut a range into stretches. Each has its own ruler, so it's measured finely
// however long a start its ends share. Stretch n goes from reading n to the next.
internal type Profile { keys: List<Text>, rulers: List<Ruler>, readings: List<Int> }

internal fn Profile.new(alphabet: Alphabet, range: Range, samples: Tally) -> Profile {
  proved require samples.is_inside(range)

  var keys = List<Text>(), readings: List<Int> = [0]
  for index, key in samples.keys {
    keys.push(key)
    readings.push(if key == range.low { 0 } else { reading_at(samples, index) })
  }

  readings.push(full_reading)
  var rulers = List<Ruler>()
  for index in 0..keys.size + 1 {
    (low, high) = bounds_of_part(range.low, range.high, keys, index)
    rulers.push(Ruler(alphabet, low, high, max_resolution))
  }

  Profile { keys, rulers, readings }
}

// The weight of the earlier samples and half of this one's, as a share of the total.
fn reading_at(samples: Tally, index: Int) -> Int {
  proved require 0 <= index < samples.keys.size

  halves = samples.sums[index] + samples.sums[index + 1]
  Int(i128(halves) * (full_reading / 2) / samples.total())
}

internal fn Profile.reading(self, alphabet: Alphabet, key: Str) -> Int {
  // Inlined, this would slow down the estimates that have no samples.
  hint.no_inline()

  index = @keys.partition_point(sample => sample <= key)
  (from, to) = (@readings[index], @readings[index + 1])
  ruler = @rulers[index]

  // A stretch has no width if the alphabet can't tell its keys apart.
  if ruler.width == 0 { return from }
  from + Int(i128(to - from) * ruler.mark_of(alphabet, key) / ruler.width)
}
