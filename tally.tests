test "plain samples weigh 1 each, and their repeats count once" {
  tally = plain(Range("2", "6"), ["4", "6", "2", "4", "1"])
  expect tally.keys == ["2", "4"] and tally.sums == [0, 1, 2]
}

test "weighted samples with the same key are added, and those outside the range are ignored" {
  samples = [Sample("4", 3), Sample("6", 50), Sample("2", 2), Sample("4", 4), Sample("1", 9)]
  tally = weighted(Range("2", "6"), samples)
  expect tally.keys == ["2", "4"] and tally.sums == [0, 2, 9]
  expect weighted(Range("7", "8"), samples).total() == 0
}

test "a narrower range keeps its own samples, with their weights" {
  samples = [Sample("1", 2), Sample("3", 6), Sample("5", 1), Sample("7", 4)]
  whole = owned(weighted(Range.all(), samples))
  tally = within(whole, Range(each("2", "3"), each("6", "7")))
  expect tally.keys == ["3", "5"] and tally.sums == [0, 6, 7]
  expect within(whole, Range.all()).sums == [0, 2, 8, 9, 13]
  expect within(whole, each(Range("", "1"), Range("3", "3"), Range("8", none))).sums == [0]
}

test "a weight below 1 is refused, in the range or not" {
  samples = [Sample("3", each(1, Int.max_value())), Sample("1", each(0, -1, Int.min_value()))]
  expect weighted(each(Range.all(), Range("2", "6")), samples) fails :below_one(1)
}

test "a total over 10^18 is refused, in the range or not" {
  samples = [Sample("3", 1), Sample("1", each(10.pow(18), Int.max_value()))]
  expect weighted(each(Range.all(), Range("2", "6")), samples) fails :total_too_large
  expect weighted(Range.all(), [Sample("1", 10.pow(18) - 1), Sample("3", 1)]).total() == 10.pow(18)
}

test "a refusal says what's wrong" {
  expect "{WeightError.below_one(2)}" == "sample 2 has a weight below 1"
  expect "{WeightError.total_too_large}" == "the samples' weights total more than 10^18"
}
