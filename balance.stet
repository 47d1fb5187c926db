// Cuts a row of samples into pieces, so that the heaviest is as light as it can be.
//
// It works on a tally's sums alone. A piece that runs from one gap to another weighs the difference
// of their sums.

import ./tally { are_sums }

// Returns the gap at which each piece starts, and then the last gap.
//
// Of the gaps that still allow the lightest split, each boundary takes the latest that has at most
// its share of the total before it, or else the earliest.
internal fn lightest_cuts(sums: [Int], pieces: Int) -> List<Int> {
  proved require are_sums(sums), 1 <= pieces < sums.size

  end = sums.size - 1
  limit = lightest_limit(sums, pieces)
  earliest = fill_from_end(sums, pieces, limit)
  var cuts: List<Int> = [0]
  for number in 1..pieces {
    (start, later) = (cuts[number - 1], pieces - number)
    share = Int(i128(number) * sums[end] / pieces)
    most = min(share, sums[start] + limit)

    // This piece needs a sample, and so does each of the later ones.
    var gap = max(start + 1, earliest[later])
    while gap < end - later and sums[gap + 1] <= most { gap += 1 }
    cuts.push(gap)
  }

  cuts.push(end)
  cuts
}

// The least that the heaviest piece can weigh.
fn lightest_limit(sums: [Int], pieces: Int) -> Int {
  proved require are_sums(sums), 1 <= pieces < sums.size

  var heaviest = 1
  for gap in 1..sums.size { heaviest = max(heaviest, sums[gap] - sums[gap - 1]) }

  // It's less than one sample over the mean, so plain samples leave nothing to search.
  mean = sums[sums.size - 1].ceil_div(pieces)
  var least = max(mean, heaviest), enough = mean + heaviest - 1
  while least < enough {
    limit = least + (enough - least) / 2
    if fill_from_end(sums, pieces, limit)[pieces] == 0 { enough = limit } else { least = limit + 1 }
  }

  enough
}

// Fills each piece as far as a limit allows, from the last piece to the first. So item n of the
// result is the earliest gap at which the last n pieces can start.
fn fill_from_end(sums: [Int], pieces: Int, limit: Int) -> List<Int> {
  proved require are_sums(sums), 1 <= pieces < sums.size

  var gap = sums.size - 1
  var starts = List.filled(pieces + 1, gap)
  for count in 1..pieces + 1 {
    until = sums[gap]
    while gap > 0 and until - sums[gap - 1] <= limit { gap -= 1 }
    starts[count] = gap
  }

  starts
}
