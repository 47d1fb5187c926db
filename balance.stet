// Cuts a row of samples into pieces, so that the heaviest is as light as it can be.
//
// It works on a tally's sums alone. A piece that runs from one gap to another weighs the difference
// of their sums.

part proofs/balance

import ./level { even_cuts }
import ./tally { are_sums }

// Whether the samples before a gap fit in some number of pieces, with none heavier than a limit.
internal spec fn can_cut(sums: [Int], end: Int, pieces: Int, limit: Int) -> Bool {
  require 0 <= end < sums.size
  decreases pieces

  end == 0
    or pieces >= 1 and any start in 0..end + 1 {
      sums[end] - sums[start] <= limit and can_cut(sums, start, pieces - 1, limit)
    }
}

// Whether each piece holds a sample, and they keep within every limit that any cuts can.
internal spec fn are_lightest_cuts(sums: [Int], pieces: Int, cuts: [Int]) -> Bool {
  1 <= pieces < sums.size
    and cuts.size == pieces + 1
    and cuts[0] == 0
    and cuts[pieces] == sums.size - 1
    and (every number in 1..pieces + 1 { 0 <= cuts[number - 1] < cuts[number] < sums.size })
    and every limit: Int {
      if can_cut(sums, sums.size - 1, pieces, limit) {
        every number in 1..pieces + 1 { sums[cuts[number]] - sums[cuts[number - 1]] <= limit }
      }
    }
}

// Returns the gap at which each piece starts, and then the last gap.
//
// Of the gaps that still allow the lightest split, each boundary takes the latest that has at most
// its share of the total before it, or else the earliest. For those shares alone, a sample counts
// as at most the level.
internal fn lightest_cuts(sums: [Int], pieces: Int) -> List<Int> {
  proved require are_sums(sums), 1 <= pieces < sums.size
  claim are_lightest_cuts(sums, pieces, result)

  end = sums.size - 1
  limit = lightest_limit(sums, pieces)
  earliest = fill_from_end(sums, pieces, limit)
  even = even_cuts(sums, pieces)
  proof limit_is_at_least(sums, end, pieces, limit)
  var cuts: List<Int> = [0]
  for number in 1..pieces {
    invariant earliest[pieces - number + 1] <= cuts[number - 1] < end - (pieces - number)
    invariant every at in 1..number {
      0 <= cuts[at - 1] < cuts[at] < end and sums[cuts[at]] - sums[cuts[at - 1]] <= limit
    }

    (start, later) = (cuts[number - 1], pieces - number)
    proof filling_moves_on(sums, earliest, limit, limit, later)

    // This piece needs a sample, and so does each of the later ones.
    var gap = max(start + 1, earliest[later])
    while gap < min(end - later, even[number]) and sums[gap + 1] - sums[start] <= limit {
      invariant start < gap <= end - later
        and earliest[later] <= gap
        and sums[gap] - sums[start] <= limit

      gap += 1
    }

    cuts.push(gap)
  }

  prove is_filled(sums, earliest[1], earliest[0], limit)
  cuts.push(end)
  cuts
}

// The least that the heaviest piece can weigh.
fn lightest_limit(sums: [Int], pieces: Int) -> Int {
  proved require are_sums(sums), 1 <= pieces < sums.size
  claim 1 <= result <= 2 * sums[sums.size - 1] and can_cut(sums, sums.size - 1, pieces, result)
  claim every lower: Int {
    if can_cut(sums, sums.size - 1, pieces, lower) { result <= lower }
  }

  spec end = sums.size - 1
  var heaviest = 1
  for gap in 1..sums.size {
    invariant heaviest == 1 or any at in 1..gap { sums[at] - sums[at - 1] == heaviest }

    heaviest = max(heaviest, sums[gap] - sums[gap - 1])
  }

  // It's less than one sample over the mean, so plain samples leave nothing to search.
  mean = sums[sums.size - 1].ceil_div(pieces)
  var least = max(mean, heaviest), enough = mean + heaviest - 1
  prove every lower: Int {
    if can_cut(sums, end, pieces, lower) { least <= lower }
  } by {
    limit_is_at_least(sums, end, pieces, lower)
  }

  proof filling_moves_on(sums, fill_from_end(sums, pieces, enough), enough, heaviest, pieces)
  while least < enough {
    decreases enough - least

    limit = least + (enough - least) / 2
    if fill_from_end(sums, pieces, limit)[pieces] == 0 { enough = limit } else { least = limit + 1 }
  }

  enough
}

// Fills each piece as far as a limit allows, from the last piece to the first. So item n of the
// result is the earliest gap at which the last n pieces can start.
fn fill_from_end(sums: [Int], pieces: Int, limit: Int) -> List<Int> {
  proved require are_sums(sums), 1 <= pieces < sums.size, limit >= 1
  claim terminates
  claim result.size == pieces + 1 and are_filled(sums, result, limit)
  claim if result[pieces] == 0 { can_cut(sums, sums.size - 1, pieces, limit) }
  claim every lower: Int {
    if lower <= limit and can_cut(sums, sums.size - 1, pieces, lower) { result[pieces] == 0 }
  }

  var gap = sums.size - 1
  var starts = List.filled(pieces + 1, gap)
  for count in 1..pieces + 1 {
    invariant starts.size == pieces + 1 and starts[0] == sums.size - 1 and gap == starts[count - 1]
    invariant every at in 1..count { is_filled(sums, starts[at], starts[at - 1], limit) }

    until = sums[gap]
    while gap > 0 and until - sums[gap - 1] <= limit { gap -= 1 }

    starts[count] = gap
  }

  proof if starts[pieces] == 0 { filled_pieces_are_a_split(sums, starts, limit, 0) }
  prove every lower: Int {
    if lower <= limit and can_cut(sums, sums.size - 1, pieces, lower) { starts[pieces] == 0 }
  } by {
    filling_keeps_ahead(sums, starts, limit, 0, sums.size - 1, lower)
  }

  starts
}
