// Splits a range of text keys into even pieces without listing the keys, finds a short key between
// two others, and estimates how far a scan has come.

pub module

import ./alphabet as alphabets
import ./gauge as gauges
import ./midpoint
import ./range as ranges

pub type Alphabet = alphabets.Alphabet
pub type AlphabetError = alphabets.AlphabetError
pub type Gauge = gauges.Gauge
pub type Range = ranges.Range
pub type ReversedBounds = ranges.ReversedBounds

// Characters for some common alphabets.
pub const decimal = "0123456789"
pub const hex = "0123456789abcdef"
pub const lowercase = "abcdefghijklmnopqrstuvwxyz"
pub const printable: Text = List.filled_by(95, index => u8(32 + index)).utf8_lossy()

// Returns a short key that's strictly between two others, or none if the alphabet has no such key.
// If `high` is none, any key after `low` will do.
//
// It's the shortest key that doesn't end in its position's first character, and the middle one if
// several are as short. A key like "10" is the last resort, since nothing fits between it and "1".
pub fn between(alphabet: Alphabet, low: Str, high: Str?) -> Text? fails ReversedBounds {
  claim fails == (high is some(end) and end < low)
  claim if succeeds and result is some(key) { low < key and not (high is some(end) and end <= key) }

  if high is some(end) and end < low { fail ReversedBounds {} }
  key = try midpoint.key_between(alphabet, low, high)
  if key <= low or not ranges.is_before(key, high) { panic("the key isn't between its bounds") }
  key
}
