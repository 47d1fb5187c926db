import random

fn sums_of(weights: [Int]) -> List<Int> {
  List.filled_by(weights.size + 1, gap => weights[..gap].sum())
}

test "the heaviest piece comes before each boundary's share" {
  expect lightest_cuts(sums_of([2, 3, 5, 1, 1]), 3) == [0, 2, 3, 5]
}

test "every piece holds a sample, wherever a heavy one is" {
  expect lightest_cuts(sums_of([20, 1, 1, 1, 1]), 3) == [0, 1, 2, 5]
  expect lightest_cuts(sums_of([1, 1, 1, 1, 20]), 3) == [0, 3, 4, 5]
}

test "equal weights are cut at each boundary's share of the samples, rounded down" {
  weight = each(1, 7, 10.pow(16))
  for count in 1..40 {
    for pieces in 1..=count {
      expect lightest_cuts(sums_of(List.filled(count, weight)), pieces)
        == List.filled_by(pieces + 1, number => number * count / pieces)
    }
  }
}

test "the cuts are those that trying every split would choose" (seed: u64) {
  var rng = random.new(seed), weights = List<Int>()
  most = [2, 5, 30, 10.pow(17)][rng.below(4)]
  for _ in 0..rng.between(1, 10) {
    weights.push(if rng.chance(0.3) { 1 } else { rng.between(1, most) })
  }

  sums = sums_of(weights)
  for pieces in 1..sums.size {
    expect lightest_cuts(sums, pieces) == try_every_split(sums, pieces)
  }
}

fn try_every_split(sums: [Int], pieces: Int) -> List<Int> {
  end = sums.size - 1
  splits = every_split(end, pieces)
  lightest = splits.map(cuts => heaviest_piece(sums, cuts)).min()
  var left = splits.filter(cuts => heaviest_piece(sums, cuts) == lightest)
  for number in 1..pieces {
    possible = left.map(cuts => cuts[number])
    in_share = possible.filter(gap => i128(sums[gap]) * pieces <= i128(sums[end]) * number)
    chosen = in_share.max() else possible.min()
    left.retain(cuts => cuts[number] == chosen)
  }

  left[0]
}

// Every way to cut the samples before a gap into pieces that each hold one.
fn every_split(end: Int, pieces: Int) -> List<List<Int>> {
  if pieces == 1 { return [[0, end]] }

  var splits = List<List<Int>>()
  for start in pieces - 1..end {
    for cuts in every_split(start, pieces - 1) { splits.push(cuts + [end]) }
  }

  splits
}

fn heaviest_piece(sums: [Int], cuts: [Int]) -> Int {
  var heaviest = 0
  for at in 1..cuts.size {
    heaviest = max(heaviest, sums[cuts[at]] - sums[cuts[at - 1]])
  }

  heaviest
}
