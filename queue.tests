import random

test "the most weight per piece goes first, and the earlier part on a tie" (seed: u64) {
  var rng = random.new(seed), queue = Queue(), waiting = List<Turn>()
  for index in rng.sample(List.filled_by(60, at => at), 60) {
    turn = Turn { index, weight: rng.between(1, 6), pieces: rng.between(1, 4) }
    queue.push(turn)
    waiting.push(turn)
    waiting.sort_by(other => (12 * other.weight / other.pieces, -other.index))
    while rng.chance(0.45) { expect queue.pop() == waiting.pop() }
  }
}

test "weights that a float can't tell apart are still compared" {
  lighter = Turn { index: 0, weight: 10.pow(17), pieces: 1000 }
  heavier = Turn { index: 1, weight: 3 * 10.pow(17) + 1, pieces: 3000 }
  expect goes_first(heavier, lighter) and not goes_first(lighter, heavier)
}
