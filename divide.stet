// Chooses the boundaries that divide a range into pieces.

part proofs/divide

import ./alphabet { Alphabet, Digit }
import ./codes { agree, length }
import ./midpoint { key_between }
import ./prefix { exists_between, has_every_key, prefix_is_shared, prefix_length, shared_prefix }
import ./range { Range, is_before, is_under }
import ./ruler { Ruler, mark_is_inside, marks_keep_order, max_resolution }

pub type PieceCount = Int where it >= 1

// With this many marks to a piece, rounding to a mark is small beside the leeway.
const marks_per_piece = 1024

// A boundary may move by one part in this many of a piece, to reach a shorter key.
const leeway_parts = 20

// Returns the boundaries of pieces that are equally wide. There are fewer than `pieces - 1` only if
// they're all the keys that the alphabet spells between the bounds.
fn evenly(alphabet: Alphabet, low: Str, high: Str?, pieces: PieceCount) -> List<Text> {
  proved require if high is some(end) { low <= end }
  claim result.size < pieces and divides(low, high, result)
  claim every key in result { exists_between(alphabet, low, high, key) }
  claim if result.size < pieces - 1 { has_every_key(alphabet, low, high, result) }

  resolution = min(pieces, max_resolution / marks_per_piece) * marks_per_piece
  ruler = Ruler(alphabet, low, high, resolution)
  if ruler.width >= pieces { return divide_width(alphabet, ruler, pieces) }

  // There are too few marks, so every one is used, and the keys between them make up the rest.
  marks = if ruler.width == 0 { List<Text>() } else { divide_width(alphabet, ruler, ruler.width) }
  var boundaries = List<Text>(), missing = pieces - 1 - marks.size
  for index in 0..=marks.size {
    invariant missing >= 0 and boundaries.size + missing + marks.size - index == pieces - 1
    invariant divides(low, high, boundaries)
      and last_of(low, boundaries) == last_of(low, marks[..index])
    invariant every key in boundaries { exists_between(alphabet, low, high, key) }
    invariant if missing > 0 { has_keys_so_far(alphabet, low, high, boundaries) }

    (start, end) = bounds_of_part(low, high, marks, index)
    var key: Text = start
    proof prefix_is_shared(low, high, key)
    while missing > 0
        and alphabet.key_after(key, ruler.start) is some(next)
        and is_before(next, end) {
      invariant missing >= 0 and boundaries.size + missing + marks.size - index == pieces - 1
      invariant divides(low, high, boundaries) and last_of(low, boundaries) == key
      invariant agree(low, key, ruler.start) and ruler.start <= length(key) and low <= key
      invariant index == marks.size or key < marks[index]
      invariant every found in boundaries { exists_between(alphabet, low, high, found) }
      invariant if missing > 0 { has_keys_so_far(alphabet, low, high, boundaries) }

      proof {
        push_boundary(low, high, boundaries, next)
        follows_in_range(alphabet, low, high, key)
        push_next_key(alphabet, low, high, boundaries, next)
        prefix_is_shared(low, high, next)
      }

      boundaries.push(next)
      key = next
      missing -= 1
    }

    proof follows_in_range(alphabet, low, high, key)
    prove if missing > 0 { has_no_key(alphabet, low, high, key, end) }
    if index < marks.size {
      proof {
        push_boundary(low, high, boundaries, marks[index])
        if missing > 0 { push_next_key(alphabet, low, high, boundaries, marks[index]) }
      }

      boundaries.push(marks[index])
    }
  }

  boundaries
}

fn divide_width(alphabet: Alphabet, ruler: Ruler, pieces: PieceCount) -> List<Text> {
  proved require ruler.fits(alphabet), pieces <= ruler.width
  claim result.size == pieces - 1 and divides(ruler.low, ruler.high, result)
  claim every key in result { exists_between(alphabet, ruler.low, ruler.high, key) }

  (step, remainder) = (ruler.width / pieces, ruler.width % pieces)

  // Cutting off the bounds' digits and rounding the mark can each cost a mark of the leeway.
  leeway = max(step / leeway_parts - 2, 0)

  // Boundary n belongs at n * width / pieces. Carrying the remainder gives that without a product
  // that could overflow, and starting it at a half rounds to the nearest mark.
  var boundaries = List<Text>(), digits = List<Digit>(), mark = 0, carried = pieces / 2
  boundaries.reserve(pieces - 1)
  for number in 1..pieces {
    spec last = last_of(ruler.low, boundaries)

    invariant boundaries.size == number - 1 and divides(ruler.low, ruler.high, boundaries)
    invariant every key in boundaries { exists_between(alphabet, ruler.low, ruler.high, key) }
    invariant 0 <= carried < pieces
      and 0 <= mark
      and mark * pieces + carried == (number - 1) * ruler.width + pieces / 2
    invariant agree(ruler.low, last, ruler.start) and ruler.mark(alphabet, last) <= mark + leeway

    mark += step
    carried += remainder
    if carried >= pieces { (mark, carried) = (mark + 1, carried - pieces) }
    proof leaves_a_step(ruler.width, pieces, number, mark, carried)
    key = ruler.shortest_key(alphabet, mark - leeway, mark + leeway, edit digits)
      else panic("a mark before the high bound's has a key")
    proof {
      marks_keep_order(ruler, alphabet, last_of(ruler.low, boundaries), key)
      mark_is_inside(ruler, alphabet, key)
      push_boundary(ruler.low, ruler.high, boundaries, key)
    }

    boundaries.push(key)
  }

  boundaries
}

// Returns the boundaries of pieces that have equal shares of the range's samples. If there are more
// pieces than samples, each sample's part of the range is divided evenly in turn.
internal fn by_samples(
  alphabet: Alphabet,
  range: Range,
  pieces: PieceCount,
  samples: [Str],
) -> List<Text> {
  var keys = samples.filter(key => range.has(key))
  keys.sort_by(key => key)
  keys.dedup()

  groups = min(pieces, keys.size)
  if groups <= 1 { return evenly(alphabet, range.low, range.high, pieces) }

  var boundaries = List<Text>()
  for group in 1..groups {
    first = Int(i128(group) * keys.size / groups)
    boundaries.push(separator(alphabet, keys[first - 1], keys[first]))
  }

  // A part with too few keys passes its share on to the later parts. If they can't take it either,
  // it's offered to every part again, so that no key is left unused.
  boundaries =
    subdivide(alphabet, range, boundaries, pieces, (missing, parts) => missing.ceil_div(parts))
  subdivide(alphabet, range, boundaries, pieces, (missing, _) => missing)
}

// A short key that's after `before`, and no later than `after`.
fn separator(alphabet: Alphabet, before: Str, after: Str) -> Text {
  require before < after

  // No separator is shorter than `after`, cut off at the first character that differs.
  shared = shared_prefix(before, after).size
  (_, char_size) =
    after.bytes.decode_char(shared) else panic("the later key goes on past the shared prefix")
  shortest = after[..shared + char_size]

  // The middle of the gap is a better guess, if it's as short.
  if key_between(alphabet, before, after) is some(middle)
      and middle.char_count() == shortest.char_count() {
    return middle
  }

  shortest
}

// Adds boundaries inside the existing parts, from left to right, until there are enough pieces.
// `share` says how many to try for in a part, given how many are missing and how many parts are
// left.
fn subdivide(
  alphabet: Alphabet,
  range: Range,
  take existing: List<Text>,
  pieces: PieceCount,
  share: fn(Int, Int) -> Int,
) -> List<Text> {
  var missing = pieces - 1 - existing.size
  if missing == 0 { return existing }

  var boundaries = List<Text>()
  for index in 0..=existing.size {
    if missing > 0 {
      (low, high) = bounds_of_part(range.low, range.high, existing, index)
      added = evenly(alphabet, low, high, 1 + share(missing, existing.size + 1 - index))
      missing -= added.size
      boundaries.append(added)
    }

    if index < existing.size { boundaries.push(existing[index]) }
  }

  boundaries
}

// The bounds of one of the parts that some boundaries divide a range into.
fn bounds_of_part(low: Str, high: Str?, boundaries: [Text], index: Int) -> (Str, Str?) {
  proved require 0 <= index <= boundaries.size

  from: Str = if index == 0 { low } else { boundaries[index - 1] }
  to: Str? = if index == boundaries.size { high } else { boundaries[index] }
  (from, to)
}
