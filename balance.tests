import random { Rng }

fn sums_of(weights: [Int]) -> List<Int> {
  List.filled_by(weights.size + 1, gap => weights[..gap].sum())
}

test "the heaviest piece comes before each boundary's share" {
  expect lightest_cuts(sums_of([2, 3, 5, 1, 1]), 3) == [0, 2, 3, 5]
}

test "every piece holds a sample, wherever a heavy one is" {
  expect lightest_cuts(sums_of([20, 1, 1, 1, 1]), 3) == [0, 1, 3, 5]
  expect lightest_cuts(sums_of([1, 1, 1, 1, 20]), 3) == [0, 2, 4, 5]
}

test "equal weights are cut at each boundary's share of the samples, rounded down" {
  weight = each(1, 7, 10.pow(16))
  for count in 1..40 {
    for pieces in 1..=count {
      expect lightest_cuts(sums_of(List.filled(count, weight)), pieces)
        == List.filled_by(pieces + 1, number => number * count / pieces)
    }
  }
}

test "equal samples share their pieces evenly, whatever heavy ones are at the ends" (seed: u64) {
  var rng = random.new(seed)
  (before, count, after) = (rng.below(4), rng.between(1, 60), rng.below(4))
  (weight, shares) = (rng.between(1, 1000), rng.between(1, count))
  var weights = List.filled(count, weight)
  for at in 0..before + after {
    heavy = count * weight * rng.between(1, 10.pow(rng.below(13)))
    weights.insert(if at < before { 0 } else { weights.size }, heavy)
  }

  cuts = lightest_cuts(sums_of(weights), before + shares + after)
  for piece in before..before + shares {
    expect count / shares <= cuts[piece + 1] - cuts[piece] <= count.ceil_div(shares)
  }
}

test "the cuts are those that trying every split would choose" (seed: u64) {
  var rng = random.new(seed)
  for weights in [often_tied_weights(edit rng), far_apart_weights(edit rng)] {
    sums = sums_of(weights)
    for pieces in 1..sums.size {
      expect lightest_cuts(sums, pieces) == try_every_split(sums, pieces)
    }
  }
}

fn often_tied_weights(edit rng: Rng) -> List<Int> {
  var weights = List<Int>()
  most = [2, 5, 30, 10.pow(17)][rng.below(4)]
  for _ in 0..rng.between(1, 10) {
    weights.push(if rng.chance(0.3) { 1 } else { rng.between(1, most) })
  }

  weights
}

fn far_apart_weights(edit rng: Rng) -> List<Int> {
  var weights = List<Int>()
  bits = [4, 8, 57][rng.below(3)]
  for _ in 0..rng.between(1, 10) { weights.push(rng.between(1, 1 << rng.below(bits))) }
  weights
}

fn try_every_split(sums: [Int], pieces: Int) -> List<Int> {
  end = sums.size - 1
  splits = every_split(end, pieces)
  lightest = splits.map(cuts => heaviest_piece(sums, cuts)).min()
  var left = splits.filter(cuts => heaviest_piece(sums, cuts) == lightest)
  weights = List.filled_by(end, at => sums[at + 1] - sums[at])
  level = try_every_level(weights, pieces)
  for number in 1..pieces {
    possible = left.map(cuts => cuts[number])
    in_share = possible.filter(
      gap => counted(weights[..gap], level) * pieces <= counted(weights, level) * number
    )
    chosen = in_share.max() else possible.min()
    left.retain(cuts => cuts[number] == chosen)
  }

  left[0]
}

// Levels are counted in this many parts of a unit, which makes them whole for up to ten pieces.
const parts = 2520

// The total when each weight counts as at most the level.
fn counted(weights: [Int], level: i128) -> i128 {
  var total = i128(0)
  for weight in weights { total += min(i128(weight) * parts, level) }
  total
}

// Any level is what some of the lightest samples weigh, over some number of pieces.
fn try_every_level(weights: [Int], pieces: Int) -> i128 {
  var largest = i128(0)
  for sum in sums_of(weights.sorted()) {
    for shares in 1..=pieces {
      level = i128(sum) * parts / shares
      if counted(weights, level) == level * pieces { largest = max(largest, level) }
    }
  }

  largest
}

// Every way to cut the samples before a gap into pieces that each hold one.
fn every_split(end: Int, pieces: Int) -> List<List<Int>> {
  if pieces == 1 { return [[0, end]] }

  var splits = List<List<Int>>()
  for start in pieces - 1..end {
    for cuts in every_split(start, pieces - 1) { splits.push(cuts + [end]) }
  }

  splits
}

fn heaviest_piece(sums: [Int], cuts: [Int]) -> Int {
  var heaviest = 0
  for at in 1..cuts.size {
    heaviest = max(heaviest, sums[cuts[at]] - sums[cuts[at - 1]])
  }

  heaviest
}
