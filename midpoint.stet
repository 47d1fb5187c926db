// Finds a short key between two others.

import ./alphabet { Alphabet, Digit }
import ./shared_start { is_usable, keys_have_shared_start }
import ./range { is_before }
import ./ruler { Ruler, mark_is_inside, plain_key_is_unique }

// Returns none only if there's no usable key between the bounds.
internal fn key_between(alphabet: Alphabet, low: Str, high: Str?) -> Text? {
  proved require if high is some(end) { low <= end }
  claim if result is some(key) { is_usable(alphabet, low, high, key) }
  claim if result is none {
    every key: Text { not is_usable(alphabet, low, high, key) }
  }

  // A width of 2 has a mark in the middle, so no shortest key needs more digits than that.
  ruler = Ruler(alphabet, low, high, 2)
  var digits = List<Digit>()

  // The marks at the two ends were rounded, so their keys may be on either side of their bounds.
  at_low = ruler.shortest_key(alphabet, 0, 0, edit digits)
  first = if at_low is some(key) and low < key { 0 } else { 1 }
  at_high = ruler.shortest_key(alphabet, ruler.width, ruler.width, edit digits)
  last = if at_high is some(key) and is_before(key, high) { ruler.width } else { ruler.width - 1 }
  if first <= last {
    middle = ruler.shortest_key(alphabet, first, last, edit digits)
    proof if middle is some(key) {
      mark_is_inside(ruler, alphabet, key)
      if at_low is some(other) { plain_key_is_unique(ruler, alphabet, key, other) }
      if at_high is some(other) { plain_key_is_unique(ruler, alphabet, key, other) }
    }

    return middle
  }

  // Any key that's left ends in zeros.
  prove every key: Text {
    if is_usable(alphabet, low, high, key) { alphabet.can_follow(low, ruler.start, key) }
  } by {
    keys_have_shared_start(low, high, key)
  }

  next = try alphabet.key_after(low, ruler.start)
  if is_before(next, high) { next } else { none }
}
