// Chooses the boundaries that divide a range into pieces.

part proofs/divide, proofs/lightest

import ./alphabet { Alphabet, Digit }
import ./balance { are_lightest_cuts, can_cut, lightest_cuts, limit_is_at_least }
import ./codes { agree, char_at_offset, cut_between_chars, fork, length, order_at, order_of }
import ./fraction {
  high_value, is_in_place, later_digits_are_small, later_high_digits_are_small, offset_to, one,
  reaches, value, value_past_the_end, width_to,
}
import ./midpoint { key_between }
import ./prefix {
  exists_between, has_every_key, part_keeps_prefix, prefix_is_shared, prefix_length, shared_prefix,
}
import ./queue { Queue, Turn }
import ./range { Range, bounds_of_part, divides, is_before, is_under }
import ./ruler { Ruler, mark_is_inside, marks_keep_order, max_resolution }
import ./tally { Sample, Tally, is_lightest, keeps_within, weighs_piece, weight_between }

pub type PieceCount = Int where it >= 1

// With this many marks to a piece, rounding to a mark is small beside the leeway.
const marks_per_piece = 1024

// A boundary may move by one part in this many of a piece, to reach a shorter key.
const leeway_parts = 20

// A part that has been divided this often starts to look ahead. Equal weights seldom get that far.
const exact_divisions = 3

// Returns the boundaries of pieces that are equally wide. There are fewer than `pieces - 1` only if
// they're all the keys that the alphabet spells between the bounds.
fn evenly(alphabet: Alphabet, low: Str, high: Str?, pieces: PieceCount) -> List<Text> {
  proved require if high is some(end) { low <= end }
  claim result.size < pieces and divides(low, high, result)
  claim every key in result { exists_between(alphabet, low, high, key) }
  claim if result.size < pieces - 1 { has_every_key(alphabet, low, high, result) }
  claim if pieces <= 1 << 31 {
    every index, key in result { is_in_place(alphabet, low, high, key, index + 1, pieces) }
  }

  resolution = min(pieces, max_resolution / marks_per_piece) * marks_per_piece
  ruler = Ruler(alphabet, low, high, resolution)
  proof if pieces <= 1 << 31 { near_marks_are_in_place(alphabet, ruler, pieces) }
  if ruler.width >= pieces { return divide_width(alphabet, ruler, pieces) }

  // There are too few marks, so every one is used, and the keys between them make up the rest.
  marks = keys_of_marks(alphabet, ruler, high)
  var boundaries = List<Text>(), missing = pieces - 1 - marks.size
  for index in 0..=marks.size {
    invariant missing >= 0 and boundaries.size + missing + marks.size - index == pieces - 1
    invariant divides(low, high, boundaries)
      and last_of(low, boundaries) == last_of(low, marks[..index])

    // No key is skipped while some are still wanted.
    invariant if missing > 0 { has_keys_so_far(alphabet, low, high, boundaries) }

    (start, end) = bounds_of_part(low, high, marks, index)
    var key: Text = start
    proof prefix_is_shared(low, high, key)
    while missing > 0
        and alphabet.key_after(key, ruler.start) is some(next)
        and is_before(next, end) {
      invariant divides(low, high, boundaries) and last_of(low, boundaries) == key
      invariant agree(low, key, ruler.start) and ruler.start <= length(key) and low <= key
      invariant index == marks.size or key < marks[index]
      invariant if missing > 0 { has_keys_so_far(alphabet, low, high, boundaries) }

      proof { follows_in_range(alphabet, low, high, key) }

      boundaries.push(next)
      key = next
      missing -= 1
    }

    proof follows_in_range(alphabet, low, high, key)
    if index < marks.size { boundaries.push(marks[index]) }
  }

  boundaries
}

// The key of each mark after the low bound's. The high bound's mark was rounded, so its key may be
// inside the range too, as "12" is when "125" is cut off after two digits.
fn keys_of_marks(alphabet: Alphabet, ruler: Ruler, high: Str?) -> List<Text> {
  proved require ruler.fits(alphabet), ruler.high == high
  claim result.size <= ruler.width and divides(ruler.low, high, result)
  claim every key in result { exists_between(alphabet, ruler.low, high, key) }

  var keys = List<Text>(), digits = List<Digit>()
  keys.reserve(ruler.width)
  for mark in 1..ruler.width + 1 {
    spec last = last_of(ruler.low, keys)

    invariant keys.size < mark and divides(ruler.low, high, keys)
    invariant agree(ruler.low, last, ruler.start) and ruler.mark(alphabet, last) < mark

    if ruler.shortest_key(alphabet, mark, mark, edit digits) is some(key) and is_before(key, high) {
      proof marks_keep_order(ruler, alphabet, last, key)
      keys.push(key)
    }
  }

  keys
}

fn divide_width(alphabet: Alphabet, ruler: Ruler, pieces: PieceCount) -> List<Text> {
  proved require ruler.fits(alphabet), pieces <= ruler.width
  claim result.size == pieces - 1 and divides(ruler.low, ruler.high, result)
  claim every key in result { exists_between(alphabet, ruler.low, ruler.high, key) }
  claim every index, key in result { is_near_mark(alphabet, ruler, key, index + 1, pieces) }

  (step, remainder) = (ruler.width / pieces, ruler.width % pieces)

  // Cutting off the bounds' digits and rounding the mark can each cost a mark of the leeway.
  leeway = max(step / leeway_parts - 2, 0)

  // Boundary n belongs at n * width / pieces. Carrying the remainder gives that without a product
  // that could overflow, and starting it at a half rounds to the nearest mark.
  var boundaries = List<Text>(), digits = List<Digit>(), mark = 0, carried = pieces / 2
  boundaries.reserve(pieces - 1)
  for number in 1..pieces {
    spec last = last_of(ruler.low, boundaries)

    // The mark and the carried remainder are exactly the last boundary's place, plus a half.
    invariant mark * pieces + carried == (number - 1) * ruler.width + pieces / 2
    invariant agree(ruler.low, last, ruler.start) and ruler.mark(alphabet, last) <= mark + leeway

    mark += step
    carried += remainder
    if carried >= pieces { (mark, carried) = (mark + 1, carried - pieces) }
    proof leaves_a_step(ruler.width, pieces, number, mark, carried)
    key = ruler.shortest_key(alphabet, mark - leeway, mark + leeway, edit digits)
      else panic("a mark before the high bound's has a key")
    proof {
      marks_keep_order(ruler, alphabet, last_of(ruler.low, boundaries), key)
      mark_is_inside(ruler, alphabet, key)
      leeway_leaves_room(ruler.width, pieces, number, mark, carried, ruler.mark(alphabet, key))
    }

    boundaries.push(key)
  }

  boundaries
}

// Returns the boundaries of pieces that share the weight of the range's samples. If there are more
// pieces than samples, each sample's part of the range is divided evenly in turn.
internal fn by_samples(
  alphabet: Alphabet,
  range: Range,
  pieces: PieceCount,
  samples: Tally,
) -> List<Text> {
  proved require samples.is_inside(range)
  claim result.size < pieces and divides(range.low, range.high, result)
  claim if result.size < pieces - 1 { has_every_key(alphabet, range.low, range.high, result) }
  claim is_balanced(samples, range, pieces, result)
  claim if samples.keys.is_empty() {
    every key in result { exists_between(alphabet, range.low, range.high, key) }
  }

  claim if samples.keys.is_empty() and pieces <= 1 << 31 {
    every index, key in result {
      is_in_place(alphabet, range.low, range.high, key, index + 1, pieces)
    }
  }

  keys = samples.keys
  groups = min(pieces, keys.size)
  if groups <= 1 {
    even = evenly(alphabet, range.low, range.high, pieces)
    proof one_group_is_balanced(samples, range, pieces, even)
    return even
  }

  cuts = lightest_cuts(samples.sums, groups)
  var boundaries = List<Text>()
  for group in 1..groups {
    invariant boundaries.size == group - 1 and divides(range.low, range.high, boundaries)
    invariant are_at_cuts(samples, cuts, boundaries)
    invariant cuts[group - 1] < keys.size
      and last_of(range.low, boundaries) <= keys[cuts[group - 1]]

    gap = cuts[group]

    // Sorted keys are scattered in memory, and with many pieces the next one is needed at once.
    if keys.get(gap + 1) is some(next) { next.bytes.prefetch(0) }
    boundaries.push(separator(alphabet, keys[gap - 1], keys[gap]))
  }

  if groups == pieces { return boundaries }

  parts = divide_parts(alphabet, range, samples, boundaries, pieces - groups)
  joined = join_parts(alphabet, range, boundaries, parts)
  proof lone_samples_are_balanced(samples, range, pieces, cuts, boundaries, joined)
  joined
}

// A short key that's after `before`, and no later than `after`.
fn separator(alphabet: Alphabet, before: Str, after: Str) -> Text {
  proved require before < after
  claim before < result <= after

  // No separator is shorter than `after`, cut off at the first character that differs.
  shared = shared_prefix(before, after).size
  proof cut_after_fork(before, after, shared)
  (_, char_size) =
    after.bytes.decode_char(shared) else panic("the later key goes on past the shared prefix")
  shortest = after[..shared + char_size]

  // The middle of the gap is a better guess, if it's as short.
  if key_between(alphabet, before, after) is some(middle)
      and middle.char_count() == shortest.char_count() {
    return middle
  }

  shortest
}

// One sample's part of a range, and its share of the extra boundaries. It holds more boundaries
// than that if it has looked ahead. It's full once it has been offered one that it has no key for.
type Part { share: Int = 0, boundaries: List<Text> = [], divisions: Int = 0, is_full: Bool = false }

// Raises the share to `wanted`, or as near as the part's keys allow. It will never be asked for
// more than `most`.
fn Part.grow(edit self, alphabet: Alphabet, low: Str, high: Str?, wanted: Int, most: Int) {
  proved require (if high is some(end) { low <= end }), @fits(alphabet, low, high)
  proved require @share < wanted <= most < Int.max_value()
  claim @fits(alphabet, low, high)
  claim old @share <= @share <= wanted and @is_full == (@share < wanted)

  if wanted > @boundaries.size {
    // A heavy part can get its share one boundary at a time, and dividing it for each would take
    // quadratic time. So one that keeps coming back finds out whether it has twice the keys.
    var ahead = 0
    if @divisions < exact_divisions { @divisions += 1 } else { ahead = min(wanted, most - wanted) }
    boundaries = evenly(alphabet, low, high, 1 + wanted + ahead)
    proof if boundaries.size < wanted { subset_is_no_longer(low, high, @boundaries, boundaries) }
    @boundaries = boundaries
  }

  @share = min(wanted, @boundaries.size)
  @is_full = @share < wanted
}

// Shares `extra` boundaries between the samples' parts, which the separators make, and divides each
// part evenly. Each goes to the part with the most weight per piece so far, of those with a key
// left.
fn divide_parts(
  alphabet: Alphabet,
  range: Range,
  samples: Tally,
  separators: [Text],
  extra: Int,
) -> List<Part> {
  proved require samples.keys.size == separators.size + 1,
    divides(range.low, range.high, separators)
  proved require 0 <= extra <= Int.max_value() - samples.keys.size
  claim are_parts(alphabet, range, separators, result)
  claim boundary_count(result) <= extra
  claim if boundary_count(result) < extra { result.all(part => part.is_full) }

  var parts = share_out(alphabet, range, samples, separators, extra)
  for index in 0..parts.size {
    invariant are_parts(alphabet, range, separators, parts) and share_count(parts) <= extra
    invariant every at in 0..index { parts[at].boundaries.size == parts[at].share }

    if parts[index].boundaries.size == parts[index].share { continue }

    // The part is divided afresh, since dropping some of its boundaries would make it uneven.
    (low, high) = bounds_of_part(range.low, range.high, separators, index)
    boundaries = evenly(alphabet, low, high, 1 + parts[index].share)
    proof if boundaries.size < parts[index].share {
      subset_is_no_longer(low, high, parts[index].boundaries, boundaries)
    }

    parts[index].boundaries = boundaries
  }

  parts
}

// Settles each part's share. Dividing a part is how it finds out whether that part has the keys.
fn share_out(
  alphabet: Alphabet,
  range: Range,
  samples: Tally,
  separators: [Text],
  extra: Int,
) -> List<Part> {
  proved require samples.keys.size == separators.size + 1,
    divides(range.low, range.high, separators)
  proved require 0 <= extra <= Int.max_value() - samples.keys.size
  claim are_parts(alphabet, range, separators, result) and share_count(result) <= extra
  claim if share_count(result) < extra { result.all(part => part.is_full) }

  var parts = List.filled(samples.keys.size, Part {}), queue = Queue()
  for index in 0..parts.size {
    invariant weight_of(queue.turns()) == samples.sums[index] and queue.turns().size == index
    invariant every turn in queue.turns() { 0 <= turn.index < index }
    invariant every at in 0..parts.size { turns_of(queue.turns(), at) == Int(at < index) }

    spec earlier = queue.turns()
    turn = Turn { index, weight: samples.weight(index), pieces: 1 }
    queue.push(turn)
    proof one_more_turn(earlier, turn, queue.turns())
  }

  // The parts that aren't full have `open_extra` boundaries to share, and weigh `open_weight`.
  var missing = extra, open_extra = extra, open_weight = samples.total()

  // Each turn places a boundary or finds a full part, so it's proved that there are enough.
  // Counting them lets `stet add` see that the loop ends.
  for turns in 0..extra + parts.size {
    spec waiting = queue.turns()

    invariant are_parts(alphabet, range, separators, parts)
    invariant are_waiting(parts, waiting) and open_weight == weight_of(waiting)
    invariant 0 <= missing <= extra and share_count(parts) + missing == extra
    invariant 0 <= open_extra <= extra and full_share_count(parts) + open_extra == extra
    invariant missing + waiting.size <= extra + parts.size - turns

    if missing == 0 { break }
    turn = queue.pop() else break
    spec others = queue.turns()
    proof one_more_turn(others, turn, waiting)
    prove not parts[turn.index].is_full
    (low, high) = bounds_of_part(range.low, range.high, separators, turn.index)
    had = parts[turn.index].share

    // One at a time, a part is sure to be offered its proportion, rounded down. So it can take all
    // of that now, and no part ends up with a different share.
    due = Int(i128(open_extra) * turn.weight / open_weight)
    parts[turn.index].grow(alphabet, low, high, due.clamp(had + 1, had + missing), had + missing)

    share = parts[turn.index].share
    missing -= share - had
    if parts[turn.index].is_full {
      prove full_share_count(parts) <= share_count(parts)
      open_extra -= share
      open_weight -= turn.weight
    } else {
      next = Turn { ..turn, pieces: 1 + share }
      queue.push(next)
      proof one_more_turn(others, next, queue.turns())
    }
  }

  parts
}

// Lists the parts' boundaries in order, with the separators between them.
fn join_parts(
  alphabet: Alphabet,
  range: Range,
  separators: [Text],
  take parts: List<Part>,
) -> List<Text> {
  proved require divides(range.low, range.high, separators),
    are_parts(alphabet, range, separators, parts)
  spec are_full = (old parts).all(part => part.is_full)
  claim result.size == separators.size + boundary_count(old parts)
    and divides(range.low, range.high, result)
  claim every key in separators { result.has(key) }
  claim if are_full { has_every_key(alphabet, range.low, range.high, result) }

  var boundaries = List<Text>()
  for index, part in take parts {
    invariant boundaries.size == min(index, separators.size) + boundary_count((old parts)[..index])
    invariant divides(range.low, range.high, boundaries)
    invariant every at in 0..min(index, separators.size) { boundaries.has(separators[at]) }
    invariant if are_full { has_keys_so_far(alphabet, range.low, range.high, boundaries) }
    invariant if index <= separators.size {
      last_of(range.low, boundaries) == last_of(range.low, separators[..index])
    } else if are_full {
      has_every_key(alphabet, range.low, range.high, boundaries)
    }

    spec high = bounds_of_part(range.low, range.high, separators, index).1
    added = take part.boundaries
    proof {
      append_part(range.low, range.high, boundaries, high, added)
      if are_full {
        append_whole_part(alphabet, range.low, range.high, boundaries, high, added)
      }
    }

    boundaries.append(added)
    if index < separators.size { boundaries.push(separators[index]) }
  }

  boundaries
}
