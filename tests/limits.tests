// The limits that README.md gives, and what it says to do about them.

import keyrange { Alphabet, Gauge, Range, boundaries, split }

fn id(number: Int) -> Text { number.zero_pad(20) }

fn ids_in(range: Range?) -> Int {
  piece = range else panic("there's a handover")
  List.filled_by(10_000, number => id(number)).count(key => piece.has(key))
}

fn scan_of_ids(range: Range, step: Int) -> Gauge {
  samples = List.filled_by(10_000 / step, at => id(at * step + step / 2))
  Gauge(Alphabet(keyrange.decimal), range, samples)
}

test "with few samples left, a handover can hold no work" {
  var gauge = scan_of_ids(Range.all(), 1000)
  for _ in 0..55 {
    expect gauge.hand_over(id(8600)) is some(given) and id(9999) < given.low
  }

  expect ids_in(gauge.hand_over(id(8600))) > 0
}

test "a close high bound or more samples make it half of the work" {
  var bounded = scan_of_ids(Range("", id(10_000)), 1000), sampled = scan_of_ids(Range.all(), 100)
  expect ids_in(bounded.hand_over(id(8600))) == 700
  expect ids_in(sampled.hand_over(id(8600))) == 700
}

fn dates_in(piece: Range) -> Int {
  var count = 0
  for month, days in [31, 29, 31, 30, 31, 30, 31, 31, 30, 31, 30, 31] {
    for day in 1..=days {
      count += Int(piece.has("2024-{(month + 1).zero_pad(2)}-{day.zero_pad(2)}"))
    }
  }

  count
}

test "a year gives every piece, though all of its dates are in the first" {
  pieces = split(Alphabet(keyrange.decimal), Range("2024-01-01", "2025-01-01"), 4)
  expect pieces.map(piece => dates_in(piece)) == [366, 0, 0, 0]
}

test "a sample for each month shares the dates evenly" {
  (decimal, year) = (Alphabet(keyrange.decimal), Range("2024-01-01", "2025-01-01"))
  months = List.filled_by(12, index => "2024-{(index + 1).zero_pad(2)}-01")
  expect boundaries(decimal, year, 4, months) == ["2024-04", "2024-07", "2024-1"]
  expect split(decimal, year, 4, months).map(piece => dates_in(piece)) == [91, 91, 92, 92]
}

test "a range outside the alphabet is one piece, with no progress and nothing to hand over" {
  (lowercase, users) = (Alphabet(keyrange.lowercase), Range("user1000", "user9000"))
  expect split(lowercase, users, 4) == [users]

  var gauge = Gauge(lowercase, users)
  expect gauge.progress("user5000") == 0.0
  expect gauge.hand_over("user2000") is none
}

test "samples let a range outside the alphabet be split and handed over" {
  (lowercase, users) = (Alphabet(keyrange.lowercase), Range("user1000", "user9000"))
  samples = ["user3000", "user7000"]
  expect split(lowercase, users, 4, samples)
    == [Range("user1000", "user7"), Range("user7", "user9000")]

  var gauge = Gauge(lowercase, users, samples)
  expect gauge.hand_over("user2000") == Range("user7", "user9000")
}

fn hex_positions(count: Size) -> Alphabet { Alphabet.by_position(List.filled(count, keyrange.hex)) }

test "a folder's name uses up an alphabet's positions" {
  objects = Range("objects/", "objects0")
  expect split(hex_positions(8), objects, 4) == [objects]
  expect boundaries(hex_positions(9), objects, 4) == ["objects/4", "objects/8", "objects/c"]
  expect split(hex_positions(9), objects, 100).size == 17
}
