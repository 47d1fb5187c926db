// Shares a directory of staff between four workers, first knowing nothing about its names, and then
// knowing one in a hundred. Then it follows one worker's scan.

import keyrange { Alphabet, Gauge, Range }
import random

const workers = 4

fn main() {
  names = directory()
  alphabet = Alphabet(keyrange.lowercase)
  staff = Range("staff/", "staff0")

  Console.print("Without samples:")
  print_pieces(keyrange.split(alphabet, staff, workers), names)

  var rng = random.new(2)
  samples = rng.sample(names, names.size / 100)
  pieces = keyrange.split(alphabet, staff, workers, samples)
  Console.print("With {samples.size} samples:")
  print_pieces(pieces, names)

  Console.print("The third worker's scan:")
  gauge = Gauge(alphabet, pieces[2], samples)
  for batch in names.filter(name => gauge.range.has(name)).chunks(5_000) {
    name = batch[batch.size - 1]
    Console.print("  {name} {(100.0 * gauge.progress(name)).to_fixed(0).pad_start(3)}%")
  }
}

fn print_pieces(pieces: [Range], names: [Text]) {
  for piece in pieces {
    bounds = "{piece.low.pad_end(10)} to {(piece.high else "the end").pad_end(10)}"
    Console.print(
      "  {bounds} {names.count(name => piece.has(name)).with_commas().pad_start(6)} names"
    )
  }
}

// Made-up names in order, of which most start with "s".
fn directory() -> List<Text> {
  var rng = random.new(1), names = List<Text>()
  for _ in 0..100_000 {
    var name = if rng.chance(0.7) { "staff/s" } else { "staff/" }
    while name.size < 14 { name.push_char(Char(keyrange.lowercase[rng.below(26)])) }
    names.push(name)
  }

  names.sorted()
}
