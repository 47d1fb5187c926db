// Finds where each boundary belongs if the pieces are to share the samples' weight evenly.
//
// A sample can't be cut, so however heavy it is, it only fills one piece. It therefore counts as at
// most the level: the largest number for which the weights, counted that way, add up to one level
// for each piece.

import ./tally { are_sums, max_total }

// The level needn't be whole. It's the weight of the samples that aren't over it, divided by the
// pieces that the others leave for them.
type Level { weight: Int, pieces: Size } where 0 <= weight <= max_total and pieces >= 1

// Item n of the result is the latest gap that has at most n levels before it.
internal fn even_cuts(sums: [Int], pieces: Int) -> List<Int> {
  proved require are_sums(sums), 1 <= pieces < sums.size
  claim result.size == pieces

  level = Level(sums, pieces)
  var cuts: List<Int> = [0], gap = 0, room = i128(0)
  for number in 1..pieces {
    invariant 0 <= room <= number * max_total

    room += level.weight
    while gap < sums.size - 1 {
      counted = level.count(sums[gap + 1] - sums[gap])
      if counted > room { break }
      room -= counted
      gap += 1
    }

    cuts.push(gap)
  }

  cuts
}

// Starts at the mean piece. Giving each sample over it a piece of its own lowers the mean of the
// rest, which can put more samples over it. Each pass halves either the pieces that are left or the
// excess over their mean, so there are few passes.
fn Level.new(sums: [Int], pieces: Int) -> Level {
  proved require are_sums(sums), 1 <= pieces < sums.size

  var light = weights_of(sums), level = Level { weight: sums[sums.size - 1], pieces }
  loop {
    invariant level.weight == light.sum() and every weight in light { weight >= 1 }
    decreases level.pieces

    mean = level.weight / level.pieces
    var heavy = 0, rest = level.weight
    for at, weight in light {
      invariant rest == light[..at].filter(other => other <= mean).sum() + light[at..].sum()
      invariant 0 <= heavy <= at and 0 <= rest <= level.weight - heavy * (mean + 1)

      if weight > mean { (heavy, rest) = (heavy + 1, rest - weight) }
    }

    if heavy == 0 { return level }
    light.retain(weight => weight <= mean)
    level = Level { weight: rest, pieces: level.pieces - heavy }
  }
}

// What a sample counts as, multiplied by `pieces` to keep it whole.
fn Level.count(self, weight: Int) -> i128 { min(i128(weight) * @pieces, i128(@weight)) }

fn weights_of(sums: [Int]) -> List<Int> {
  proved require are_sums(sums)
  claim result.sum() == sums[sums.size - 1] and every weight in result { weight >= 1 }

  var weights = List<Int>()
  weights.reserve(sums.size - 1)
  for gap in 1..sums.size { weights.push(sums[gap] - sums[gap - 1]) }
  weights
}
