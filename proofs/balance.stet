// Why filling pieces from the end finds the lightest limit.

part of balance

// Whether no sample weighs more than a limit.
internal spec fn has_none_over(sums: [Int], limit: Int) -> Bool {
  every gap in 1..sums.size { sums[gap] - sums[gap - 1] <= limit }
}

// Whether a piece is within a limit, and has no room for the sample before it.
spec fn is_filled(sums: [Int], start: Int, end: Int, limit: Int) -> Bool {
  0 <= start <= end < sums.size
    and sums[end] - sums[start] <= limit
    and (start == 0 or sums[end] - sums[start - 1] > limit)
}

spec fn are_filled(sums: [Int], starts: [Int], limit: Int) -> Bool {
  starts.size >= 1
    and starts[0] == sums.size - 1
    and (every start in starts { 0 <= start < sums.size })
    and every count in 1..starts.size { is_filled(sums, starts[count], starts[count - 1], limit) }
}

// If any split keeps within a limit, then filled pieces reach the first sample too.
proof fn filling_keeps_ahead(
  sums: [Int],
  starts: [Int],
  limit: Int,
  count: Int,
  end: Int,
  lower: Int,
) {
  require are_sums(sums), are_filled(sums, starts, limit), 0 <= count < starts.size, lower <= limit
  require starts[count] <= end < sums.size, can_cut(sums, end, starts.size - 1 - count, lower)
  decreases starts.size - count
  claim starts[starts.size - 1] == 0

  if count == starts.size - 1 { return }
  start = last_start(sums, end, starts.size - 1 - count, lower)
  filling_keeps_ahead(sums, starts, limit, count + 1, start, lower)
}

// Where the last piece can start, in a split that keeps within a limit.
spec fn last_start(sums: [Int], end: Int, pieces: Int, limit: Int) -> Int {
  opaque

  require 0 <= end < sums.size, can_cut(sums, end, pieces, limit)
  claim 0 <= result <= end and can_cut(sums, result, pieces - 1, limit)
  claim end == 0 or pieces >= 1 and sums[end] - sums[result] <= limit

  range_list(0, end + 1).find_where(
    start => 0 <= start <= end
      and sums[end] - sums[start] <= limit
      and can_cut(sums, start, pieces - 1, limit)
  ) else 0
}

// A limit can't be below the mean piece, or below any sample.
internal proof fn limit_is_at_least(sums: [Int], end: Int, pieces: Int, limit: Int) {
  require are_sums(sums), 0 <= end < sums.size, can_cut(sums, end, pieces, limit)
  decreases pieces
  claim if end > 0 { limit >= 1 and sums[end] <= pieces * limit }
  claim every gap in 1..end + 1 { sums[gap] - sums[gap - 1] <= limit }

  if end == 0 { return }
  limit_is_at_least(sums, last_start(sums, end, pieces, limit), pieces - 1, limit)
}

// Until they reach the first sample, filled pieces each hold one, and are within one of the limit.
proof fn filling_moves_on(sums: [Int], starts: [Int], limit: Int, heaviest: Int, count: Int) {
  require are_sums(sums), are_filled(sums, starts, limit), 0 <= count < starts.size
  require has_none_over(sums, heaviest), heaviest <= limit
  decreases count
  claim starts[count] == 0 or starts[count] <= sums.size - 1 - count
  claim starts[count] == 0
    or sums[sums.size - 1] - sums[starts[count]] >= count * (limit - heaviest + 1)

  if count == 0 { return }
  filling_moves_on(sums, starts, limit, heaviest, count - 1)
}

proof fn filled_pieces_are_a_split(sums: [Int], starts: [Int], limit: Int, count: Int) {
  require are_filled(sums, starts, limit), 0 <= count < starts.size, starts[starts.size - 1] == 0
  decreases starts.size - count
  claim can_cut(sums, starts[count], starts.size - 1 - count, limit)

  if count == starts.size - 1 { return }
  filled_pieces_are_a_split(sums, starts, limit, count + 1)
}
