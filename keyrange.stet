// Splits a range of text keys into even pieces without listing the keys, finds a short key between
// two others, estimates how far a scan has come, and lets it hand over half of what's left.

pub module

// This covers every module of the package, so each `panic` in them is proved to be unreachable.
must not panic

import ./alphabet as alphabets
import ./divide
import ./even
import ./fraction { is_in_place }
import ./gauge as gauges
import ./midpoint
import ./shared_start { is_usable, has_every_usable_key }
import ./range as ranges
import ./tally { Tally, are_allowed, is_lightest }

pub type Alphabet = alphabets.Alphabet
pub type AlphabetError = alphabets.AlphabetError
pub type Gauge = gauges.Gauge
pub type PieceCount = even.PieceCount
pub type Range = ranges.Range
pub type ReversedBounds = ranges.ReversedBounds
pub type Sample = tally.Sample
pub type WeightError = tally.WeightError

// Characters for some common alphabets.
pub const decimal = "0123456789"
pub const hex = "0123456789abcdef"
pub const lowercase = "abcdefghijklmnopqrstuvwxyz"
pub const printable: Text = List.filled_by(95, index => u8(32 + index)).utf8_lossy()

// Divides a range into pieces, in order. There are fewer than were asked for only if there are too
// few keys between the bounds, and there's always at least one.
//
// Without samples the pieces are equally wide. With them, they get equal shares of the samples,
// which may come in any order. Repeats count once, and samples outside the range are ignored.
pub fn split(
  alphabet: Alphabet,
  range: Range,
  pieces: PieceCount,
  samples: [Str] = [],
) -> List<Range> {
  claim terminates
  claim 1 <= result.size <= pieces
  claim result[0].low == range.low and result[result.size - 1].high == range.high
  claim every index in 1..result.size { result[index - 1].high == result[index].low }
  claim every key: Text { range.is_covered_at(key, result) }
  claim if range.has(range.low) {
    every piece in result { piece.has(piece.low) }
  }

  // Without samples, the pieces are equally wide.
  claim if samples.is_empty() and pieces <= 1 << 31 {
    every index in 1..result.size {
      is_in_place(alphabet, range.low, range.high, result[index].low, index, pieces)
    }
  }

  // There are fewer pieces only if every usable key already starts one.
  claim if result.size < pieces {
    every key: Text {
      if is_usable(alphabet, range.low, range.high, key) {
        any piece in result { piece.low == key }
      }
    }
  }

  range.cut_at(boundaries(alphabet, range, pieces, samples))
}

// The keys at which `split` cuts the range. The range's own bounds aren't among them, so there's
// one fewer than there are pieces.
pub fn boundaries(
  alphabet: Alphabet,
  range: Range,
  pieces: PieceCount,
  samples: [Str] = [],
) -> List<Text> {
  claim terminates
  claim result.size < pieces and range.is_divided_by(result)
  claim if result.size < pieces - 1 {
    has_every_usable_key(alphabet, range.low, range.high, result)
  }

  claim if samples.is_empty() {
    every key in result { is_usable(alphabet, range.low, range.high, key) }
  }

  claim if samples.is_empty() and pieces <= 1 << 31 {
    every index, key in result {
      is_in_place(alphabet, range.low, range.high, key, index + 1, pieces)
    }
  }

  divide.by_samples(alphabet, range, pieces, tally.plain(range, samples))
}

// Like `split`, for samples that each stand for their own amount of work. With at least as many
// samples as pieces, the heaviest piece is as light as it can be. With fewer, the heavier samples'
// parts of the range get more pieces.
//
// A repeated key's weights are added, and samples outside the range are ignored. But every weight
// has to be at least 1, and the whole list can't total more than 10^18.
pub fn weighted_split(
  alphabet: Alphabet,
  range: Range,
  pieces: PieceCount,
  samples: [Sample],
) -> List<Range> fails WeightError {
  claim terminates
  claim succeeds == are_allowed(samples)
  claim if succeeds { 1 <= result.size <= pieces }
  claim if succeeds {
    result[0].low == range.low and result[result.size - 1].high == range.high
  }

  claim if succeeds {
    every index in 1..result.size { result[index - 1].high == result[index].low }
  }

  claim if succeeds {
    every key: Text { range.is_covered_at(key, result) }
  }

  claim if succeeds and range.has(range.low) {
    every piece in result { piece.has(piece.low) }
  }

  // Weights never cost a piece.
  claim if succeeds and result.size < pieces {
    every key: Text {
      if is_usable(alphabet, range.low, range.high, key) {
        any piece in result { piece.low == key }
      }
    }
  }

  range.cut_at(weighted_boundaries(alphabet, range, pieces, samples))
}

// The keys at which `weighted_split` cuts the range.
pub fn weighted_boundaries(
  alphabet: Alphabet,
  range: Range,
  pieces: PieceCount,
  samples: [Sample],
) -> List<Text> fails WeightError {
  claim terminates
  claim succeeds == are_allowed(samples)
  claim if succeeds { result.size < pieces and range.is_divided_by(result) }
  claim if succeeds and result.size < pieces - 1 {
    has_every_usable_key(alphabet, range.low, range.high, result)
  }

  claim if succeeds { is_lightest(samples, range, pieces, result) }

  inside = tally.weighted(range, samples)
  keys = divide.by_samples(alphabet, range, pieces, inside)
  proof divide.balanced_is_lightest(inside, range, samples, pieces, keys)
  keys
}

// Returns a short key that's strictly between two others, or none if the alphabet has no such key.
// If `high` is none, any key after `low` will do.
//
// It's the shortest key that doesn't end in its position's first character, and the middle one if
// several are as short. A key like "10" is the last resort, since nothing fits between it and "1".
pub fn between(alphabet: Alphabet, low: Str, high: Str?) -> Text? fails ReversedBounds {
  claim terminates
  claim fails == (high is some(end) and end < low)
  claim if succeeds and result is some(key) { low < key and not (high is some(end) and end <= key) }
  claim if succeeds and result is some(key) { is_usable(alphabet, low, high, key) }
  claim if succeeds and result is none {
    every key: Text { not is_usable(alphabet, low, high, key) }
  }

  if high is some(end) and end < low { fail ReversedBounds {} }
  midpoint.key_between(alphabet, low, high)
}
