// Why a profile's readings never fall.

part of profile

// Whether the profile was made for this alphabet and range, and its readings never fall.
internal spec fn Profile.fits(self, alphabet: Alphabet, range: Range) -> Bool {
  @rulers.size == @samples.keys.size + 1
    and @readings.size == @samples.keys.size + 2
    and are_readings(@readings)
    and every index, ruler in @rulers { measures(ruler, alphabet, range, @samples.keys, index) }
}

spec fn are_readings(readings: [Int]) -> Bool {
  (every reading in readings { 0 <= reading <= full_reading }) and every j in 0..readings.size {
    every i in 0..j { readings[i] <= readings[j] }
  }
}

// Whether a ruler was made for one of the stretches that some keys cut a range into.
spec fn measures(ruler: Ruler, alphabet: Alphabet, range: Range, keys: [Text], index: Int) -> Bool {
  opaque
  ruler.fits(alphabet)
    and ruler.low == range.piece_low(keys, index)
    and ruler.high == range.piece_high(keys, index)
}

spec fn part_way(from: Int, to: Int, mark: Int, width: Int) -> Int {
  if width == 0 { from } else { from + (to - from) * mark / width }
}

internal proof fn reading_never_falls(
  profile: Profile,
  alphabet: Alphabet,
  range: Range,
  earlier: Str,
  later: Str,
) {
  require profile.fits(alphabet, range), range.has(earlier), range.has(later), earlier <= later
  claim profile.reading(alphabet, range, earlier) <= profile.reading(alphabet, range, later)

  index = profile.stretch_of(earlier)
  if index < profile.stretch_of(later) { return }

  ruler = profile.rulers[index]
  value_is_in_range(alphabet, ruler.low, ruler.high, earlier, ruler.end())
  value_is_in_range(alphabet, ruler.low, ruler.high, later, ruler.end())
  value_never_falls(alphabet, earlier, later, ruler.start, ruler.end())

  // Within a stretch, a later mark never gets a lower reading.
  part_way_keeps_order(
    profile.readings[index],
    profile.readings[index + 1],
    ruler.mark(alphabet, earlier),
    ruler.mark(alphabet, later),
    ruler.width,
  )
}

proof fn part_way_keeps_order(from: Int, to: Int, smaller: Int, larger: Int, width: Int) {
  require from <= to, 0 <= smaller <= larger <= width
  claim from <= part_way(from, to, smaller, width) <= part_way(from, to, larger, width) <= to
}
