// Why no split of a range has a lighter heaviest piece. Any split cuts the row of samples at some
// gaps, so it's no lighter than the lightest cuts.

part of divide

spec fn piece_weight(tally: Tally, range: Range, boundaries: [Text], index: Int) -> Int {
  tally.sums[gap_of(tally, range.piece_high(boundaries, index))]
    - tally.sums[gap_of(tally, range.piece_low(boundaries, index))]
}

// Whether the pieces keep within every limit that some cuts between the samples do.
internal spec fn is_balanced(tally: Tally, range: Range, pieces: Int, boundaries: [Text]) -> Bool {
  opaque
  every limit: Int {
    every index in 0..boundaries.size + 1 {
      if limit >= 0 and can_cut(tally.sums, tally.keys.size, pieces, limit) {
        piece_weight(tally, range, boundaries, index) <= limit
      }
    }
  }
}

// Whether each boundary is in the gap that was chosen for it.
spec fn are_at_cuts(tally: Tally, cuts: [Int], boundaries: [Text]) -> Bool {
  boundaries.size < cuts.size
    and every index, key in boundaries { gap_of(tally, key) == cuts[index + 1] }
}

// With one piece or one sample, some piece has all of the weight.
proof fn one_group_is_balanced(tally: Tally, range: Range, pieces: Int, boundaries: [Text]) {
  require pieces == 1 or tally.keys.size <= 1
  claim is_balanced(tally, range, pieces, boundaries)

  prove every limit: Int {
    if limit >= 0 and can_cut(tally.sums, tally.keys.size, pieces, limit) {
      tally.sums[tally.keys.size] <= limit
    }
  } by {
    limit_is_at_least(tally.sums, tally.keys.size, pieces, limit)
  }
}

// With a separator in every gap, no piece has more than one sample.
proof fn lone_samples_are_balanced(
  tally: Tally,
  range: Range,
  pieces: Int,
  cuts: [Int],
  separators: [Text],
  boundaries: [Text],
) {
  require separators.size + 1 == tally.keys.size,
    are_lightest_cuts(tally.sums, tally.keys.size, cuts),
    are_at_cuts(tally, cuts, separators)
  require range.is_divided_by(boundaries), every key in separators { boundaries.has(key) }
  claim is_balanced(tally, range, pieces, boundaries)

  prove every index in 0..boundaries.size + 1 {
    gap_of(tally, range.piece_high(boundaries, index))
      <= gap_of(tally, range.piece_low(boundaries, index)) + 1
  } by {
    gap = gap_of(tally, range.piece_low(boundaries, index))
    if gap < separators.size {
      cuts_move_on(cuts, 0, gap + 1)
      cuts_move_on(cuts, gap + 1, tally.keys.size)
    }
  }

  prove every limit: Int {
    every index in 0..boundaries.size + 1 {
      if limit >= 0 and can_cut(tally.sums, tally.keys.size, pieces, limit) {
        piece_weight(tally, range, boundaries, index) <= limit
      }
    }
  } by {
    limit_is_at_least(tally.sums, tally.keys.size, pieces, limit)
  }
}

proof fn cuts_move_on(cuts: [Int], from: Int, to: Int) {
  require 0 <= from <= to < cuts.size, every at in 1..cuts.size { cuts[at - 1] < cuts[at] }
  decreases to - from
  claim cuts[to] - cuts[from] >= to - from

  if from < to { cuts_move_on(cuts, from, to - 1) }
}

internal proof fn balanced_is_lightest(
  tally: Tally,
  range: Range,
  samples: [Sample],
  pieces: Int,
  boundaries: [Text],
) {
  require is_inside(tally, range), weighs(tally, range, samples)
  require range.is_divided_by(boundaries), is_balanced(tally, range, pieces, boundaries)
  claim is_lightest(samples, range, pieces, boundaries)

  pieces_are_weighed(tally, range, samples, boundaries)
  prove every other: List<Text> {
    every limit: Int {
      if other.size < pieces
          and range.is_divided_by(other)
          and keeps_within(samples, range, other, limit) {
        keeps_within(samples, range, boundaries, limit)
      }
    }
  } by {
    split_makes_cuts(tally, range, samples, pieces, other, limit)
  }
}

proof fn pieces_are_weighed(tally: Tally, range: Range, samples: [Sample], boundaries: [Text]) {
  require weighs(tally, range, samples), range.is_divided_by(boundaries)
  claim every index in 0..boundaries.size + 1 {
    weight_between(samples, range.piece_low(boundaries, index), range.piece_high(boundaries, index))
      == piece_weight(tally, range, boundaries, index)
  } by {
    weighs_piece(
      tally,
      range,
      samples,
      range.piece_low(boundaries, index),
      range.piece_high(boundaries, index),
    )
  }
}

proof fn split_makes_cuts(
  tally: Tally,
  range: Range,
  samples: [Sample],
  pieces: Int,
  other: [Text],
  limit: Int,
) {
  require is_inside(tally, range), weighs(tally, range, samples)
  require other.size < pieces,
    range.is_divided_by(other),
    keeps_within(samples, range, other, limit)
  claim limit >= 0 and can_cut(tally.sums, tally.keys.size, pieces, limit)

  pieces_are_weighed(tally, range, samples, other)
  first_pieces_make_cuts(tally, range, pieces, other, limit, other.size)
}

proof fn first_pieces_make_cuts(
  tally: Tally,
  range: Range,
  pieces: Int,
  other: [Text],
  limit: Int,
  last: Int,
) {
  require gap_of(tally, range.low) == 0,
    range.is_divided_by(other),
    0 <= last <= other.size,
    last < pieces
  require every index in 0..other.size + 1 { piece_weight(tally, range, other, index) <= limit }
  decreases last
  claim limit >= 0
    and can_cut(tally.sums, gap_of(tally, range.piece_high(other, last)), pieces, limit)

  if last > 0 {
    first_pieces_make_cuts(tally, range, pieces - 1, other, limit, last - 1)
  }
}
