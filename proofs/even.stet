// Why an even split skips no key that it needs, and puts each boundary near its place.

part of even

// `key_after` can reach each of the range's later keys.
proof fn follows_in_range(alphabet: Alphabet, low: Str, high: Str?, from: Str) {
  spec start = shared_start_length(low, high)

  require (if high is some(end) { low <= end }), agree(low, from, start)

  claim every key: Text {
    if is_usable(alphabet, low, high, key) and from < key { alphabet.can_follow(from, start, key) }
  } by {
    keys_have_shared_start(low, high, key)
  }
}

// Each boundary's mark is at least a step before the high bound's.
proof fn leaves_a_step(width: Int, pieces: Int, number: Int, mark: Int, carried: Int) {
  require 1 <= number < pieces <= width, 0 <= carried
  require mark * pieces + carried == number * width + pieces / 2
  claim mark + width / pieces <= width
}

// Whether a key's mark is within a twentieth of a piece of its place, with a mark and a half to
// spare. A ruler with too few marks promises nothing.
spec fn is_near_mark(alphabet: Alphabet, ruler: Ruler, key: Str, number: Int, pieces: Int) -> Bool {
  ruler.width < 1024 * pieces
    or 0 < number < pieces
      and length(key) <= ruler.end()
      and is_near(ruler.width, pieces, number, ruler.mark(alphabet, key))
}

spec fn is_near(width: Int, pieces: Int, number: Int, mark: Int) -> Bool {
  30 * pieces - width <= 20 * (mark * pieces - number * width) <= width - 30 * pieces
}

// Any mark within the leeway of a boundary's rounded place is still near its exact place.
proof fn leeway_leaves_room(
  width: Int,
  pieces: Int,
  number: Int,
  mark: Int,
  carried: Int,
  chosen: Int,
) {
  spec leeway = max(width / pieces / 20 - 2, 0)

  require 0 <= carried < pieces <= width, mark * pieces + carried == number * width + pieces / 2
  require mark - leeway <= chosen <= mark + leeway

  claim if width >= 1024 * pieces { is_near(width, pieces, number, chosen) }
}

// The digits that a ruler cut off can't use up the room that was spared.
proof fn near_marks_are_in_place(alphabet: Alphabet, ruler: Ruler, pieces: Int) {
  require pieces >= 1, ruler.fits(alphabet), ruler.has_resolution(alphabet, 1024 * pieces)
  claim every key: Text {
    every number in 1..pieces {
      if is_near_mark(alphabet, ruler, key, number, pieces) {
        is_in_place(alphabet, ruler.low, ruler.high, key, number, pieces)
      }
    }
  } by {
    near_mark_is_in_place(alphabet, ruler, key, number, pieces)
  }
}

proof fn near_mark_is_in_place(
  alphabet: Alphabet,
  ruler: Ruler,
  key: Str,
  number: Int,
  pieces: Int,
) {
  require pieces >= 1, ruler.fits(alphabet), ruler.has_resolution(alphabet, 1024 * pieces)
  require is_near_mark(alphabet, ruler, key, number, pieces)
  claim is_in_place(alphabet, ruler.low, ruler.high, key, number, pieces)

  (low, high, start, at) = (ruler.low, ruler.high, ruler.start, ruler.end())
  prove every end: Size {
    width = width_to(alphabet, low, high, end)
    if reaches(alphabet, start, end) and width >= 1024 * pieces {
      -width <= 20 * (offset_to(alphabet, low, high, key, end) * pieces - number * width) <= width
    }
  } by {
    stays_in_place(alphabet, ruler, key, number, pieces, end)
  }
}

proof fn stays_in_place(
  alphabet: Alphabet,
  ruler: Ruler,
  key: Str,
  number: Int,
  pieces: Int,
  end: Int,
) {
  spec (low, high, start, at) = (ruler.low, ruler.high, ruler.start, ruler.end())

  require ruler.fits(alphabet), length(key) <= at <= end, 0 < number < pieces
  require is_near(ruler.width, pieces, number, ruler.mark(alphabet, key))

  spec width = width_to(alphabet, low, high, end)
  spec offset = offset_to(alphabet, low, high, key, end)
  claim -width <= 20 * (offset * pieces - number * width) <= width

  value_past_the_end(alphabet, key, start, at, end)
  later_digits_are_small(alphabet, low, start, at, end)
  later_high_digits_are_small(alphabet, low, high, at, end)
  unit = one(alphabet, at, end)
  low_rest = value(alphabet, low, start, end) - value(alphabet, low, start, at) * unit
  high_rest = high_value(alphabet, low, high, end) - high_value(alphabet, low, high, at) * unit
  stays_near(
    high_value(alphabet, low, high, at) - value(alphabet, low, start, at),
    pieces,
    number,
    ruler.mark(alphabet, key),
    unit,
    low_rest,
    high_rest,
  )
}

proof fn stays_near(
  width: Int,
  pieces: Int,
  number: Int,
  mark: Int,
  unit: Int,
  low_rest: Int,
  high_rest: Int,
) {
  require 0 < number < pieces, is_near(width, pieces, number, mark)
  require 0 <= low_rest <= unit, 0 <= high_rest <= unit

  spec fine_width = width * unit + high_rest - low_rest
  claim -fine_width <= 20 * ((mark * unit - low_rest) * pieces - number * fine_width) <= fine_width
}
