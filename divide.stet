// Chooses the boundaries that divide a range into pieces.

import ./alphabet { Alphabet, Digit }
import ./range { is_before }
import ./ruler { Ruler, max_resolution }

pub type PieceCount = Int where it >= 1

// With this many marks to a piece, rounding to a mark is small beside the leeway.
const marks_per_piece = 1024

// A boundary may move by one part in this many of a piece, to reach a shorter key.
const leeway_parts = 20

// Returns the boundaries of pieces that are equally wide. There are fewer than `pieces - 1` only if
// they're all the keys that the alphabet spells between the bounds.
internal fn evenly(alphabet: Alphabet, low: Str, high: Str?, pieces: PieceCount) -> List<Text> {
  require if high is some(end) { low <= end }

  resolution = min(pieces, max_resolution / marks_per_piece) * marks_per_piece
  ruler = Ruler(alphabet, low, high, resolution)
  if ruler.width >= pieces { return divide_width(alphabet, ruler, pieces) }

  // There are too few marks, so every one is used, and the keys between them make up the rest.
  marks = if ruler.width == 0 { List<Text>() } else { divide_width(alphabet, ruler, ruler.width) }
  var boundaries = List<Text>(), missing = pieces - 1 - marks.size
  for index in 0..=marks.size {
    var key: Text = if index == 0 { low } else { marks[index - 1] }
    end: Str? = if index == marks.size { high } else { marks[index] }
    while missing > 0
        and alphabet.key_after(key, ruler.start) is some(next)
        and is_before(next, end) {
      boundaries.push(next)
      key = next
      missing -= 1
    }

    if index < marks.size { boundaries.push(marks[index]) }
  }

  boundaries
}

fn divide_width(alphabet: Alphabet, ruler: Ruler, pieces: PieceCount) -> List<Text> {
  require pieces <= ruler.width

  (step, remainder) = (ruler.width / pieces, ruler.width % pieces)

  // Cutting off the bounds' digits and rounding the mark can each cost a mark of the leeway.
  leeway = max(step / leeway_parts - 2, 0)

  // Boundary n belongs at n * width / pieces. Carrying the remainder gives that without a product
  // that could overflow, and starting it at a half rounds to the nearest mark.
  var boundaries = List<Text>(), digits = List<Digit>(), mark = 0, carried = pieces / 2
  boundaries.reserve(pieces - 1)
  for _ in 1..pieces {
    mark += step
    carried += remainder
    if carried >= pieces { (mark, carried) = (mark + 1, carried - pieces) }
    key = ruler.shortest_key(alphabet, mark - leeway, mark + leeway, edit digits)
    boundaries.push(key else panic("a mark before the high bound's has a key"))
  }

  boundaries
}
