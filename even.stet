// Divides a range into pieces that are equally wide.

part proofs/even

import ./alphabet { Alphabet, Digit }
import ./codes { agree, length }
import ./fraction {
  high_value, is_in_place, later_digits_are_small, later_high_digits_are_small, offset_to, one,
  reaches, value, value_past_the_end, width_to,
}
import ./shared_start {
  is_usable, has_every_usable_key, skips_no_usable_key, keys_have_shared_start, shared_start_length,
}
import ./range { bounds_of_part, divides, is_before, last_of }
import ./ruler { Ruler, mark_is_inside, marks_keep_order, max_resolution }

pub type PieceCount = Int where it >= 1

// With this many marks to a piece, rounding to a mark is small beside the leeway.
const marks_per_piece = 1024

// A boundary may move by one part in this many of a piece, to reach a shorter key.
const leeway_parts = 20

// Returns the boundaries of pieces that are equally wide. There are fewer than `pieces - 1` only if
// they're all the usable keys between the bounds.
internal fn evenly(alphabet: Alphabet, low: Str, high: Str?, pieces: PieceCount) -> List<Text> {
  proved require if high is some(end) { low <= end }
  claim result.size < pieces and divides(low, high, result)
  claim every key in result { is_usable(alphabet, low, high, key) }
  claim if result.size < pieces - 1 { has_every_usable_key(alphabet, low, high, result) }
  claim if pieces <= 1 << 31 {
    every index, key in result { is_in_place(alphabet, low, high, key, index + 1, pieces) }
  }

  resolution = min(pieces, max_resolution / marks_per_piece) * marks_per_piece
  ruler = Ruler(alphabet, low, high, resolution)
  proof if pieces <= 1 << 31 { near_marks_are_in_place(alphabet, ruler, pieces) }
  if ruler.width >= pieces { return divide_width(alphabet, ruler, pieces) }

  // There are too few marks, so every one is used, and the keys between them make up the rest.
  marks = keys_of_marks(alphabet, ruler, high)
  var boundaries = List<Text>(), missing = pieces - 1 - marks.size
  for index in 0..=marks.size {
    invariant missing >= 0 and boundaries.size + missing + marks.size - index == pieces - 1

    // Each pass takes up from the last mark that was used.
    invariant divides(low, high, boundaries)
      and last_of(low, boundaries) == last_of(low, marks[..index])

    // No key is skipped while some are still wanted.
    invariant if missing > 0 { skips_no_usable_key(alphabet, low, high, boundaries) }

    (start, end) = bounds_of_part(low, high, marks, index)
    var key: Text = start
    proof keys_have_shared_start(low, high, key)
    while missing > 0
        and alphabet.key_after(key, ruler.start) is some(next)
        and is_before(next, end) {
      invariant divides(low, high, boundaries) and last_of(low, boundaries) == key
      invariant agree(low, key, ruler.start) and ruler.start <= length(key) and low <= key
      invariant index == marks.size or key < marks[index]
      invariant if missing > 0 { skips_no_usable_key(alphabet, low, high, boundaries) }

      proof { follows_in_range(alphabet, low, high, key) }

      boundaries.push(next)
      key = next
      missing -= 1
    }

    proof follows_in_range(alphabet, low, high, key)
    if index < marks.size { boundaries.push(marks[index]) }
  }

  boundaries
}

// The key of each mark after the low bound's. The high bound's mark was rounded, so its key may be
// inside the range too, as "12" is when "125" is cut off after two digits.
fn keys_of_marks(alphabet: Alphabet, ruler: Ruler, high: Str?) -> List<Text> {
  proved require ruler.fits(alphabet), ruler.high == high
  claim result.size <= ruler.width and divides(ruler.low, high, result)
  claim every key in result { is_usable(alphabet, ruler.low, high, key) }

  var keys = List<Text>(), digits = List<Digit>()
  keys.reserve(ruler.width)
  for mark in 1..ruler.width + 1 {
    spec last = last_of(ruler.low, keys)

    invariant agree(ruler.low, last, ruler.start) and ruler.mark(alphabet, last) < mark

    if ruler.shortest_key(alphabet, mark, mark, edit digits) is some(key) and is_before(key, high) {
      proof marks_keep_order(ruler, alphabet, last, key)
      keys.push(key)
    }
  }

  keys
}

fn divide_width(alphabet: Alphabet, ruler: Ruler, pieces: PieceCount) -> List<Text> {
  proved require ruler.fits(alphabet), pieces <= ruler.width
  claim result.size == pieces - 1 and divides(ruler.low, ruler.high, result)
  claim every key in result { is_usable(alphabet, ruler.low, ruler.high, key) }
  claim every index, key in result { is_near_mark(alphabet, ruler, key, index + 1, pieces) }

  (step, remainder) = (ruler.width / pieces, ruler.width % pieces)

  // Cutting off the bounds' digits and rounding the mark can each cost a mark of the leeway.
  leeway = max(step / leeway_parts - 2, 0)

  // Boundary n belongs at n * width / pieces. Carrying the remainder gives that without a product
  // that could overflow, and starting it at a half rounds to the nearest mark.
  var boundaries = List<Text>(), digits = List<Digit>(), mark = 0, carried = pieces / 2
  boundaries.reserve(pieces - 1)
  for number in 1..pieces {
    spec last = last_of(ruler.low, boundaries)

    // The mark and the carried remainder are exactly the last boundary's place, plus a half.
    invariant mark * pieces + carried == (number - 1) * ruler.width + pieces / 2
    invariant agree(ruler.low, last, ruler.start) and ruler.mark(alphabet, last) <= mark + leeway

    mark += step
    carried += remainder
    if carried >= pieces { (mark, carried) = (mark + 1, carried - pieces) }
    proof leaves_a_step(ruler.width, pieces, number, mark, carried)
    key = ruler.shortest_key(alphabet, mark - leeway, mark + leeway, edit digits)
      else panic("a mark before the high bound's has a key")
    proof {
      marks_keep_order(ruler, alphabet, last_of(ruler.low, boundaries), key)
      mark_is_inside(ruler, alphabet, key)
      leeway_leaves_room(ruler.width, pieces, number, mark, carried, ruler.mark(alphabet, key))
    }

    boundaries.push(key)
  }

  boundaries
}
