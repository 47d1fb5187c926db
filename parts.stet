// Shares further pieces among the samples' parts of a range, when there are more pieces than
// samples.

part proofs/parts

import ./alphabet { Alphabet }
import ./even { evenly }
import ./shared_start {
  is_usable, has_every_usable_key, skips_no_usable_key, part_keeps_shared_start,
}
import ./queue { Queue, Turn }
import ./range { Range, bounds_of_part, divides, is_under, last_of }
import ./tally { Tally }

// A part that has been divided this often starts to look ahead. Equal weights seldom get that far.
const exact_divisions = 3

// One sample's part of a range, and its share of the extra boundaries. It holds more boundaries
// than that if it has looked ahead. It's full once it has been offered one that it has no key for.
type Part { share: Int = 0, boundaries: List<Text> = [], divisions: Int = 0, is_full: Bool = false }

// Returns the separators, which give each sample a part of the range, with up to `extra` more
// boundaries among them. Each goes to the part with the most weight per piece so far, of those with
// a key left, and each part is divided evenly.
internal fn divide_further(
  alphabet: Alphabet,
  range: Range,
  samples: Tally,
  separators: [Text],
  extra: Int,
) -> List<Text> {
  proved require samples.keys.size == separators.size + 1, range.is_divided_by(separators)
  proved require 0 <= extra <= Int.max_value() - samples.keys.size
  claim result.size <= separators.size + extra and range.is_divided_by(result)
  claim every key in separators { result.has(key) }
  claim if result.size < separators.size + extra {
    has_every_usable_key(alphabet, range.low, range.high, result)
  }

  parts = divide_parts(alphabet, range, samples, separators, extra)
  join_parts(alphabet, range, separators, parts)
}

// Divides each part evenly, at just its share of the extra boundaries.
fn divide_parts(
  alphabet: Alphabet,
  range: Range,
  samples: Tally,
  separators: [Text],
  extra: Int,
) -> List<Part> {
  proved require samples.keys.size == separators.size + 1, range.is_divided_by(separators)
  proved require 0 <= extra <= Int.max_value() - samples.keys.size
  claim are_parts(alphabet, range, separators, result)
  claim boundary_count(result) <= extra
  claim if boundary_count(result) < extra { result.all(part => part.is_full) }

  var parts = share_out(alphabet, range, samples, separators, extra)
  for index in 0..parts.size {
    invariant are_parts(alphabet, range, separators, parts) and share_count(parts) <= extra
    invariant every at in 0..index { parts[at].boundaries.size == parts[at].share }

    if parts[index].boundaries.size == parts[index].share { continue }

    // The part is divided afresh, since dropping some of its boundaries would make it uneven.
    (low, high) = bounds_of_part(range.low, range.high, separators, index)
    boundaries = evenly(alphabet, low, high, 1 + parts[index].share)
    proof if boundaries.size < parts[index].share {
      subset_is_no_longer(low, high, parts[index].boundaries, boundaries)
    }

    parts[index].boundaries = boundaries
  }

  parts
}

// Settles each part's share. Dividing a part is how it finds out whether that part has the keys.
fn share_out(
  alphabet: Alphabet,
  range: Range,
  samples: Tally,
  separators: [Text],
  extra: Int,
) -> List<Part> {
  proved require samples.keys.size == separators.size + 1, range.is_divided_by(separators)
  proved require 0 <= extra <= Int.max_value() - samples.keys.size
  claim are_parts(alphabet, range, separators, result) and share_count(result) <= extra
  claim if share_count(result) < extra { result.all(part => part.is_full) }

  var parts = List.filled(samples.keys.size, Part {}), queue = Queue()
  for index in 0..parts.size {
    invariant weight_of(queue.turns()) == samples.sums[index] and queue.turns().size == index
    invariant every turn in queue.turns() { 0 <= turn.index < index }
    invariant every at in 0..parts.size { turns_of(queue.turns(), at) == Int(at < index) }

    spec earlier = queue.turns()
    turn = Turn { index, weight: samples.weight(index), pieces: 1 }
    queue.push(turn)
    proof one_more_turn(earlier, turn, queue.turns())
  }

  // The parts that aren't full have `open_extra` boundaries to share, and weigh `open_weight`.
  var missing = extra, open_extra = extra, open_weight = samples.total()

  // Each turn places a boundary or finds a full part, so it's proved that there are enough.
  // Counting them lets `stet add` see that the loop ends.
  for turns in 0..extra + parts.size {
    spec waiting = queue.turns()

    invariant are_parts(alphabet, range, separators, parts)
    invariant are_waiting(parts, waiting) and open_weight == weight_of(waiting)
    invariant 0 <= missing <= extra and share_count(parts) + missing == extra
    invariant 0 <= open_extra <= extra and full_share_count(parts) + open_extra == extra
    invariant missing + waiting.size <= extra + parts.size - turns

    if missing == 0 { break }
    turn = queue.pop() else break
    spec others = queue.turns()
    proof one_more_turn(others, turn, waiting)
    prove not parts[turn.index].is_full
    (low, high) = bounds_of_part(range.low, range.high, separators, turn.index)
    had = parts[turn.index].share

    // One at a time, a part is sure to be offered its proportion, rounded down. So it can take all
    // of that now, and no part ends up with a different share.
    due = Int(i128(open_extra) * turn.weight / open_weight)
    parts[turn.index].grow(alphabet, low, high, due.clamp(had + 1, had + missing), had + missing)

    share = parts[turn.index].share
    missing -= share - had
    if parts[turn.index].is_full {
      prove full_share_count(parts) <= share_count(parts)
      open_extra -= share
      open_weight -= turn.weight
    } else {
      next = Turn { ..turn, pieces: 1 + share }
      queue.push(next)
      proof one_more_turn(others, next, queue.turns())
    }
  }

  parts
}

// Raises the share to `wanted`, or as near as the part's keys allow. It will never be asked for
// more than `most`.
fn Part.grow(edit self, alphabet: Alphabet, low: Str, high: Str?, wanted: Int, most: Int) {
  proved require (if high is some(end) { low <= end }), @fits(alphabet, low, high)
  proved require @share < wanted <= most < Int.max_value()
  claim @fits(alphabet, low, high)
  claim old @share <= @share <= wanted and @is_full == (@share < wanted)

  if wanted > @boundaries.size {
    // A heavy part can get its share one boundary at a time, and dividing it for each would take
    // quadratic time. So one that keeps coming back finds out whether it has twice the keys.
    var ahead = 0
    if @divisions < exact_divisions { @divisions += 1 } else { ahead = min(wanted, most - wanted) }
    boundaries = evenly(alphabet, low, high, 1 + wanted + ahead)
    proof if boundaries.size < wanted { subset_is_no_longer(low, high, @boundaries, boundaries) }
    @boundaries = boundaries
  }

  @share = min(wanted, @boundaries.size)
  @is_full = @share < wanted
}

// Lists the parts' boundaries in order, with the separators between them.
fn join_parts(
  alphabet: Alphabet,
  range: Range,
  separators: [Text],
  take parts: List<Part>,
) -> List<Text> {
  proved require range.is_divided_by(separators), are_parts(alphabet, range, separators, parts)
  spec are_full = (old parts).all(part => part.is_full)
  claim result.size == separators.size + boundary_count(old parts) and range.is_divided_by(result)
  claim every key in separators { result.has(key) }
  claim if are_full {
    has_every_usable_key(alphabet, range.low, range.high, result)
  }

  var boundaries = List<Text>()
  for index, part in take parts {
    invariant boundaries.size == min(index, separators.size) + boundary_count((old parts)[..index])

    // What's been joined is in order, and has every separator so far.
    invariant range.is_divided_by(boundaries)
      and every at in 0..min(index, separators.size) { boundaries.has(separators[at]) }

    // Full parts leave out none of the range's usable keys.
    invariant if are_full {
      skips_no_usable_key(alphabet, range.low, range.high, boundaries)
    }

    invariant if index <= separators.size {
      last_of(range.low, boundaries) == last_of(range.low, separators[..index])
    } else if are_full {
      has_every_usable_key(alphabet, range.low, range.high, boundaries)
    }

    spec high = range.piece_high(separators, index)
    added = take part.boundaries
    proof {
      append_part(range.low, range.high, boundaries, high, added)
      if are_full {
        append_whole_part(alphabet, range.low, range.high, boundaries, high, added)
      }
    }

    boundaries.append(added)
    if index < separators.size { boundaries.push(separators[index]) }
  }

  boundaries
}
