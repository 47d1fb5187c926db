// Splits a range of text keys into even pieces without listing the keys, finds a short key between
// two others, and estimates how far a scan has come.

pub module

import ./alphabet as alphabets
import ./gauge as gauges
import ./range as ranges

pub type Alphabet = alphabets.Alphabet
pub type AlphabetError = alphabets.AlphabetError
pub type Gauge = gauges.Gauge
pub type Range = ranges.Range
pub type ReversedBounds = ranges.ReversedBounds

// Characters for some common alphabets.
pub const decimal = "0123456789"
pub const hex = "0123456789abcdef"
pub const lowercase = "abcdefghijklmnopqrstuvwxyz"
pub const printable: Text = List.filled_by(95, index => u8(32 + index)).utf8_lossy()
