// Estimates how far a scan has come through a range.

import ./alphabet { Alphabet }
import ./range { Range, is_before }
import ./ruler { Ruler, max_resolution }

// The bounds are subtracted once, here, so that each estimate only has to read its key.
pub type Gauge { alphabet: Alphabet, pub readonly range: Range, ruler: Ruler }

pub fn Gauge.new(take alphabet: Alphabet, take range: Range) -> Gauge {
  claim result.range == old range

  ruler = Ruler(alphabet, range.low, range.high, max_resolution)
  Gauge { alphabet, range, ruler }
}

// The share of the range that lies before a key, from 0 to 1. It never falls as the key advances.
// A key just short of the high bound can read as 1, so use `Range.has` to tell when a scan is done.
pub fn Gauge.progress(self, key: Str) -> F64 {
  claim if not is_before(key, @range.high) { result == 1.0 }
  claim if key <= @range.low and is_before(key, @range.high) { result == 0.0 }

  if not is_before(key, @range.high) { return 1.0 }

  // A range has no width if the alphabet can't tell its keys apart.
  if key <= @range.low or @ruler.width == 0 { return 0.0 }
  F64(@ruler.mark_of(@alphabet, key)) / F64(@ruler.width)
}
