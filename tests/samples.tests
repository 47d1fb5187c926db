import keyrange { Alphabet, Range, boundaries, split }
import random
import ./model

fn cuts_by_samples(pieces: Int, samples: [Str]) -> List<Text> {
  boundaries(Alphabet(keyrange.lowercase), Range("b", "y"), pieces, samples)
}

test "boundaries go where the samples are" {
  samples = ["mabel", "mack", "madge", "mae", "mark", "martha", "marvin", "wendy"]
  expect cuts_by_samples(4, samples) == ["mad", "mal", "maru"]
}

test "order, repeats and samples outside the range make no difference" {
  expect cuts_by_samples(2, ["z", "h", "c", "c", "c", "a", "y", "f", "d"])
    == cuts_by_samples(2, ["c", "d", "f", "h"])
  expect cuts_by_samples(5, ["a", "y", "z"]) == cuts_by_samples(5, [])
}

test "with more pieces than samples, each sample's part is divided evenly" {
  expect boundaries(Alphabet(keyrange.decimal), Range.all(), 4, ["1", "3"]) == ["1", "2", "6"]
}

test "the earlier parts take the pieces that are left over" {
  decimal = Alphabet(keyrange.decimal)
  expect boundaries(decimal, Range("", "6"), 3, ["1", "5"]) == ["15", "3"]
  expect boundaries(decimal, Range("", "6"), 8, ["1", "3", "5"])
    == ["066", "133", "2", "266", "333", "4", "5"]
}

test "the middle of a gap is used if it has as few characters, whatever their bytes" {
  expect boundaries(Alphabet("aé€"), Range.all(), 2, ["a", "€"]) == ["é"]
  expect boundaries(Alphabet("abé"), Range.all(), 2, ["b", "é"]) == ["é"]
}

test "samples outside the alphabet are still told apart" {
  expect cuts_by_samples(4, ["josé/c", "josé/g", "josê", "josë1"]) == ["josé/e", "josê", "josë"]
}

test "a part with too few keys gives its share to the others, on either side" {
  decimal = Alphabet(keyrange.decimal)
  expect boundaries(decimal, Range("1", "2"), 4, ["1", "10"]) == ["10", "133", "167"]
  expect boundaries(decimal, Range("1", "20"), 4, ["19", "2"]).size == 3
}

test "a share that a part has no keys for is spread evenly over the other parts" {
  decimal = Alphabet(keyrange.decimal)
  expect boundaries(decimal, Range("1", "20"), 4, ["19", "2"]) == ["133", "167", "2"]

  // Nothing lies between "5" and "50", so the parts on either side get five pieces each.
  expect boundaries(decimal, Range.all(), 11, ["4", "5", "50"])
    == ["1", "2", "3", "4", "5", "50", "6", "7", "8", "9"]

  // No key comes after "ö", so the other three parts get six pieces each.
  names = ["anna", "mark", "émile", "östen"]
  expect boundaries(Alphabet(keyrange.lowercase), Range.all(), 19, names)[..12]
    == ["b", "c", "d", "e", "f", "g", "ie", "ki", "mn", "or", "qv", "t"]
}

test "samples never cost a piece, and are shared out equally" (seed: u64) {
  var rng = random.new(seed)
  for _ in 0..10 {
    case = model.random_case(edit rng)
    wanted = rng.between(1, 20)
    count = rng.below(40)
    samples = case.random_keys(edit rng, count)
    range = Range(case.low, case.high)
    pieces = split(case.scheme.alphabet(), range, wanted, samples)
    available = case.keys_inside(found => found.size >= wanted).size
    expect min(wanted, available + 1) <= pieces.size <= wanted

    for piece in pieces {
      expect piece.has(piece.low) or piece.high == case.low == case.high
    }

    inside = case.remaining_keys(samples)
    for piece in pieces {
      held = inside.count(key => piece.has(key))
      expect inside.size / wanted <= held <= inside.size.ceil_div(wanted)
    }

    for key in samples {
      expect pieces.count(piece => piece.has(key)) == Int(inside.has(key))
    }
  }
}

test "boundaries keep to the alphabet if the bounds and the samples do" (seed: u64) {
  var rng = random.new(seed)
  for _ in 0..10 {
    case = model.random_case(edit rng)
    if not case.spells(case.low) { continue }
    if case.high is some(high) and high.starts_with(case.shared_start()) and not case.spells(high) {
      continue
    }

    samples = case.random_keys(edit rng, 20).filter(key => case.spells(key))
    wanted = rng.between(1, 20)
    keys = boundaries(case.scheme.alphabet(), Range(case.low, case.high), wanted, samples)
    expect keys.all(key => case.spells(key))
    expect keys.size == min(wanted - 1, case.keys_inside(found => found.size >= wanted).size)
  }
}

test "long samples get equal shares, between boundaries that are as short as can be" (seed: u64) {
  var rng = random.new(seed)
  case = model.random_large_case(edit rng)
  samples = case.random_long_keys(edit rng, 30)
  inside = case.remaining_keys(samples)
  if inside.size < 2 { return }

  wanted = rng.between(2, inside.size)
  pieces = split(case.scheme.alphabet(), Range(case.low, case.high), wanted, samples)
  expect pieces.size == wanted
  expect pieces[1..].map(piece => piece.low)
    == boundaries(case.scheme.alphabet(), Range(case.low, case.high), wanted, samples)
  for index, piece in pieces {
    held = inside.filter(key => piece.has(key))
    expect inside.size / wanted <= held.size <= inside.size.ceil_div(wanted)
    if index > 0 {
      before = inside[inside.count(key => key < piece.low) - 1]
      expect piece.low.char_count() == before.common_prefix(held[0]).char_count() + 1
    }
  }
}
