// Finds a short key between two others.

import ./alphabet { Alphabet, Digit }
import ./range { is_before }
import ./ruler { Ruler }

// Returns none only if the alphabet spells no key between the bounds.
internal fn key_between(alphabet: Alphabet, low: Str, high: Str?) -> Text? {
  require if high is some(end) { low <= end }

  // A width of 2 has a mark in the middle, so no shortest key needs more digits than that.
  ruler = Ruler(alphabet, low, high, 2)
  var digits = List<Digit>()

  // The marks at the two ends were rounded, so their keys may be on either side of their bounds.
  at_low = ruler.shortest_key(alphabet, 0, 0, edit digits)
  first = if at_low is some(key) and low < key { 0 } else { 1 }
  at_high = ruler.shortest_key(alphabet, ruler.width, ruler.width, edit digits)
  last = if at_high is some(key) and is_before(key, high) { ruler.width } else { ruler.width - 1 }
  if first <= last {
    return ruler.shortest_key(alphabet, first, last, edit digits)
  }

  // Any key that's left ends in zeros.
  next = try alphabet.key_after(low, ruler.start)
  if is_before(next, high) { next } else { none }
}
