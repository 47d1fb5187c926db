// Estimates how far a scan has come through a range, and hands over half of what's left.

import ./alphabet { Alphabet }
import ./divide
import ./fraction {
  is_flat_from, is_in_place, offset_to, radix_at, value_is_in_range, value_never_falls, width_to,
}
import ./shared_start { is_usable, shared_start_length }
import ./profile { Profile, full_reading, reading_never_falls }
import ./range { Range, is_before }
import ./ruler { Ruler, max_resolution }
import ./tally { Sample, Tally, WeightError, are_allowed, is_inside }

// One scan of a range. A handover that gives a piece away narrows the range, and makes the scale
// and the floor afresh. Every handover, even one that gives nothing, can advance the furthest key.
pub type Gauge {
  alphabet: Alphabet,
  pub readonly range: Range,
  scale: Scale,
  floor: Floor?,

  // The furthest key that any handover was given. No key up to it may be handed over.
  furthest: Text,
}
  claim @scale.fits(@alphabet, @range)
  claim if @floor is some(floor) {
    0.0 <= floor.progress <= 1.0 and (@range.low < floor.start or floor.progress == 0.0)
  }
  claim if @floor is some(floor) { floor.start <= @furthest }

// What keys are measured against. It depends on the range and its samples, and not on the scan.
//
// The bounds are subtracted once, in the ruler, so that each estimate only has to read its key.
// With two or more samples in the range, there's a profile to read it against instead.
type Scale { ruler: Ruler, profile: Profile? }

// The least that progress reads from `start` on. A new scale can read lower than the scan had come
// to, as when only one sample is kept, and progress must never fall.
//
// It starts at what was the furthest key when a piece was last given away. A handover that gives
// nothing mustn't change progress, so it leaves the floor where it is while that key moves on.
type Floor { start: Text, progress: F64 }

// With samples, estimates follow them instead of the alphabet. They may come in any order. Repeats
// count once, samples outside the range are ignored, and if fewer than two remain they change
// nothing.
pub fn Gauge.new(take alphabet: Alphabet, take range: Range, samples: [Str] = []) -> Gauge {
  claim terminates
  claim result.range == old range and identical(result.alphabet, old alphabet)
  claim if samples.size < 2 { not result.follows_samples() }
  claim every key: Text { result.floor_at(key) == 0.0 }
  claim result.furthest == ""

  // It reads enough digits to tell 2^41 steps apart, unless more digits would add nothing.
  claim result.steps() >= 1 << 41
    or radix_at(alphabet, result.depth()) == 0
    or is_flat_from(alphabet, range.low, range.high, result.depth())

  inside = tally.plain(range, samples)
  Gauge.starting(alphabet, range, inside)
}

// The same for weighted samples, which are added up or refused as in `weighted_split`.
pub fn Gauge.weighted(take alphabet: Alphabet, take range: Range, samples: [Sample]) -> Gauge
    fails WeightError {
  claim terminates
  claim succeeds == are_allowed(samples)
  claim if succeeds {
    result.range == old range and identical(result.alphabet, old alphabet)
  }

  claim if succeeds {
    every key: Text { result.floor_at(key) == 0.0 }
  }

  claim if succeeds { result.furthest == "" }

  inside = tally.weighted(range, samples)
  Gauge.starting(alphabet, range, inside)
}

fn Gauge.starting(take alphabet: Alphabet, take range: Range, samples: Tally) -> Gauge {
  proved require is_inside(samples, range)

  scale = Scale(alphabet, range, samples)
  Gauge { alphabet, range, scale, floor: none, furthest: "" }
}

fn Scale.new(alphabet: Alphabet, range: Range, samples: Tally) -> Scale {
  proved require is_inside(samples, range)

  ruler = Ruler(alphabet, range.low, range.high, max_resolution)
  profile: Profile? = if samples.keys.size < 2 { none } else { Profile(alphabet, range, samples) }
  Scale { ruler, profile }
}

spec fn Scale.fits(self, alphabet: Alphabet, range: Range) -> Bool {
  @ruler.low == range.low
    and @ruler.high == range.high
    and @ruler.fits(alphabet)
    and if @profile is some(profile) { profile.fits(alphabet, range) }
}

// A lone sample isn't kept, since it changes neither a cut nor an estimate.
fn Scale.samples_in(self, range: Range) -> Tally {
  if @profile is some(profile) { profile.samples_in(range) } else { tally.plain(range, []) }
}

pub spec fn Gauge.follows_samples(self) -> Bool { @scale.profile is not none }

// The number of a key's characters that an estimate depends on, without samples.
pub spec fn Gauge.depth(self) -> Int { @scale.ruler.end() }

// The number of steps from the low bound to the high one.
pub spec fn Gauge.steps(self) -> Int { width_to(@alphabet, @range.low, @range.high, @depth()) }

// The number of steps from the low bound to a key.
pub spec fn Gauge.steps_to(self, key: Str) -> Int {
  offset_to(@alphabet, @range.low, @range.high, key, @depth())
}

// The least that a key can read. It's 0 until there has been a handover.
pub spec fn Gauge.floor_at(self, key: Str) -> F64 {
  if @floor is some(floor) and floor.start <= key { floor.progress } else { 0.0 }
}

// The share of the range, or of its samples' weight, that lies before a key, from 0 to 1. It never
// falls as the key advances. A key just short of the high bound can read as 1, so use `Range.has`
// to tell when a scan is done.
pub fn Gauge.progress(self, key: Str) -> F64 {
  claim terminates
  claim 0.0 <= result <= 1.0
  claim if not is_before(key, @range.high) { result == 1.0 }
  claim if key <= @range.low and is_before(key, @range.high) { result == 0.0 }
  claim if @range.has(key) and not @follows_samples() {
    share = if @steps() == 0 { 0.0 } else { F64(@steps_to(key)) / F64(@steps()) }
    0 <= @steps_to(key) <= @steps() < 1 << 62 and result == max(share, @floor_at(key))
  }

  share = @share_before(key)
  if @floor is some(floor) and share < floor.progress and floor.start <= key {
    return floor.progress
  }

  share
}

// Progress by the range and the samples alone.
fn Gauge.share_before(self, key: Str) -> F64 {
  if not is_before(key, @range.high) { return 1.0 }
  proof if @range.low <= key {
    value_is_in_range(@alphabet, @range.low, @range.high, key, @depth())
  }

  proof if @steps() > 0 { shares_keep_order(0, 0, @steps()) }

  if key <= @range.low { return 0.0 }
  if @scale.profile is some(profile) {
    reading = profile.reading(@alphabet, @range, key)
    return F64(reading) / F64(full_reading)
  }

  // A range has no width if the alphabet can't tell its keys apart.
  if @scale.ruler.width == 0 { return 0.0 }
  F64(@scale.ruler.mark_of(@alphabet, key)) / F64(@scale.ruler.width)
}

// Cuts what's left after the scan's furthest key, as a split into two would, and returns the later
// piece for another worker. The gauge's range then ends at the cut, and its progress is measured
// against that, but doesn't fall below what it had come to. If what's left can't be split, it
// returns none and leaves the range and the progress as they were.
//
// `reached` is one report of a key that the scan has reached. Reports can arrive late, so it
// becomes the furthest key only if no handover was given a later one. Reading progress tells the
// gauge nothing.
pub fn Gauge.hand_over(edit self, reached: Str) -> Range? {
  spec had = old @range
  spec furthest = if reached < old @furthest { (old @furthest)[..] } else { reached }
  spec from = if furthest < had.low { had.low[..] } else { furthest }

  claim terminates
  claim identical(@alphabet, old @alphabet) and @furthest == furthest

  // The two pieces make up just the range that it had, and neither is empty.
  claim if result is some(given) {
    @range.low == had.low and @range.high == given.low and given.high == had.high
  }

  claim if result is some(given) {
    every key: Text { had.is_covered_at(key, [@range, given]) }
  }

  claim if result is some(given) { @range.has(@range.low) and given.has(given.low) }

  // No key that the scan has come to is handed over, and its progress doesn't fall.
  claim if result is some(given) {
    every key: Text {
      if key <= furthest { not given.has(key) }
    }
  }

  claim every key: Text {
    if furthest <= key { (old self).progress(furthest) <= @progress(key) }
  } by {
    if furthest <= key { progress_never_falls(self, furthest, key) }
  }

  // The kept range is measured as finely as a new gauge's, and the floor is no higher than needed.
  claim if result is not none {
    @steps() >= 1 << 41
      or radix_at(@alphabet, @depth()) == 0
      or is_flat_from(@alphabet, @range.low, @range.high, @depth())
  }

  claim if result is not none {
    every key: Text {
      @floor_at(key) == if furthest <= key { (old self).progress(furthest) } else { 0.0 }
    }
  }

  // It returns none only if no usable key is left to cut at, and then it only remembers the key.
  claim if not is_before(furthest, had.high) { result is none }
  claim if result is none { identical(self, Gauge { ..old self, furthest: @furthest }) }
  claim if result is none {
    every key: Text { not is_usable(@alphabet, from, had.high, key) }
  }

  // Without samples, the cut is halfway through what's left.
  claim if result is some(given) and not (old self).follows_samples() {
    is_in_place(@alphabet, from, had.high, given.low, 1, 2) and not @follows_samples()
  }

  if @furthest < reached { @furthest = reached }
  left = try @range.rest_from(@furthest)
  [cut] = divide.by_samples(@alphabet, left, 2, @scale.samples_in(left)) else return none
  pieces = @range.cut_at([cut])

  // The floor is read from the old scale, before that's replaced.
  @floor = Floor { start: @furthest, progress: @progress(@furthest) }
  @scale = Scale(@alphabet, pieces[0], @scale.samples_in(pieces[0]))
  @range = pieces[0]
  pieces[1]
}

// This holds for any two keys, whether or not they're in the range or the alphabet.
pub proof fn progress_never_falls(gauge: Gauge, earlier: Str, later: Str) {
  require earlier <= later
  claim gauge.progress(earlier) <= gauge.progress(later)

  (low, high) = (gauge.range.low, gauge.range.high)
  if gauge.range.has(earlier) and gauge.range.has(later) {
    if gauge.scale.profile is some(profile) {
      reading_never_falls(profile, gauge.alphabet, gauge.range, earlier, later)
      shares_keep_order(
        profile.reading(gauge.alphabet, gauge.range, earlier),
        profile.reading(gauge.alphabet, gauge.range, later),
        full_reading,
      )
      return
    }

    value_is_in_range(gauge.alphabet, low, high, earlier, gauge.depth())
    value_is_in_range(gauge.alphabet, low, high, later, gauge.depth())
    value_never_falls(gauge.alphabet, earlier, later, shared_start_length(low, high), gauge.depth())
    if gauge.steps() > 0 {
      shares_keep_order(gauge.steps_to(earlier), gauge.steps_to(later), gauge.steps())
    }
  }
}

// Rounding to floats can make two shares equal, but can't swap them.
proof fn shares_keep_order(smaller: Int, larger: Int, whole: Int) {
  require 0 <= smaller <= larger <= whole, 0 < whole < 1 << 62
  claim 0.0 <= F64(smaller) / F64(whole) <= F64(larger) / F64(whole) <= 1.0
  claim if smaller == 0 { F64(smaller) / F64(whole) == 0.0 }
}
