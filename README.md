# keyrange
A Stet package that splits a range of text keys into even pieces, without listing the keys. Use it
to share a huge sorted directory, bucket or table between workers. It also finds a short key between
two others, estimates how far a scan has come, and lets a slow scan hand over half of what's left.

It reads a key as the digits of a fraction. In hex, "8" is one half and "4" is a quarter, so ranges
can be subtracted and divided like numbers, however long their keys are.

## Using it
Add this folder to your project with `stet add PATH local/keyrange`.

```stet
import local/keyrange { Alphabet, Gauge, Range, Sample }

fn main() {
  hex = Alphabet(keyrange.hex)

  // Every key that starts with "objects/", since "0" is the character after "/".
  objects = Range("objects/", "objects0")
  for piece in keyrange.split(hex, objects, 3) {
    Console.print("{piece.low} up to {piece.high else "the end"}")
  }

  // If the keys are bunched up, samples put the boundaries where the keys are.
  samples = ["objects/a01f", "objects/a2c4", "objects/a7e0", "objects/a913"]
  Console.print("{keyrange.boundaries(hex, objects, 2, samples)}")

  // A weight says how much work a sample stands for. Pieces and progress can both follow it.
  rows = [Sample("objects/2", 600), Sample("objects/6", 100), Sample("objects/a", 100)]
  Console.print("{keyrange.weighted_boundaries(hex, objects, 2, rows)}")
  Console.print("{Gauge.weighted(hex, objects, rows).progress("objects/6")}")

  Console.print(keyrange.between(hex, "a", "b") else "no room")
  Console.print("{Gauge(hex, objects).progress("objects/c0")}")
}
```
```text
objects/ up to objects/55
objects/55 up to objects/aa
objects/aa up to objects0
["objects/a5"]
["objects/4"]
0.8125
a8
0.75
```

demo/main.stet shares a lopsided directory between four workers, and follows one's scan.

| Call | What it gives |
|-|-|
| `Alphabet(chars)` | The same characters at every position. They can be any Unicode, in any order, with repeats. `keyrange.decimal`, `hex`, `lowercase` and `printable` (ASCII) are ready to use. |
| `Alphabet.by_position(["AB", "-", "123"], rest: chars)` | Characters for each position, counted from the key's start. Without `rest`, keys end there. |
| `Range(low, high)`, `Range.all()` | The keys from `low` up to but not including `high`, in byte order. A `high` of `none` is no limit. `range.has(key)` tests a key. |
| `split(alphabet, range, pieces, samples)` | A list of ranges. `samples` can be left out. |
| `boundaries(alphabet, range, pieces, samples)` | Just the keys between those ranges. |
| `weighted_split(…)`, `weighted_boundaries(…)` | The same two, for a list of `Sample(key, weight)`. A weight is a whole number, such as rows or bytes. |
| `between(alphabet, low, high)` | The shortest key strictly between two, or none if there isn't one. It avoids a key like "10", which leaves no room after "1", unless there's no other. |
| `Gauge(alphabet, range, samples).progress(key)` | How much of the range is before the key, from 0 to 1. Make the gauge once for a scan. `samples` can be left out. |
| `Gauge.weighted(alphabet, range, samples)` | A gauge that follows weighted samples. |
| `gauge.hand_over(key)` | The later half of what's left after the key, as a range for another worker, or none. `gauge.range` is then what the scan keeps. |

Reversed bounds fail with `ReversedBounds`, and an unusable alphabet with `AlphabetError`. `pieces`
has to be at least 1: check a number from outside with `PieceCount.of(n)`. The pieces are returned
all at once, so they have to fit in memory.

Samples may come in any order. Plain ones weigh 1 each and their repeats count once, while a
repeated key's weights are added. Those outside the range are ignored, so every worker can be given
the same list, and if fewer than two remain they change nothing. A weight below 1, or a list that
totals more than 10^18, fails with `WeightError`, whether or not those samples are in the range.

## Handing over
When one worker falls behind, give its gauge the key that it has reached. What's left is cut as a
split into two would cut it, with the gauge's samples, and you get the later piece.

```stet
import local/keyrange { Alphabet, Gauge, Range }

fn main() {
  var gauge = Gauge(Alphabet(keyrange.hex), Range("objects/", "objects0"))
  if gauge.hand_over("objects/8") is some(given) {
    Console.print("another worker takes {given.low} up to {given.high else "the end"}")
  }

  // The scan has to stop at its new high bound, so test each key with `gauge.range.has(key)`.
  Console.print("this one keeps {gauge.range.low} up to {gauge.range.high else "the end"}")
  Console.print("{gauge.progress("objects/9")}")
}
```
```text
another worker takes objects/c up to objects0
this one keeps objects/ up to objects/c
0.75
```

A scan can hand over any number of times, and its reports may arrive late: a key before the furthest
one that any of its handovers was given counts as that furthest key. A key before the low bound
counts as the low bound. If the key is at or past the high bound, or what's left can't be split, you
get none. The range and the progress then stay as they were, but the key is still remembered.

Once a piece is given away, progress is measured against the kept range, with the same samples.
Where that would read lower than the scan had come to, as it can when only one sample is kept, it
waits at its last reading.

## What to expect
- **Without samples, pieces are equally wide.** Each boundary may move by a twentieth of a piece to
  be shorter, or to the nearest key if the alphabet's positions run out.
- **With plain samples, pieces hold equal numbers of them,** to within one. Take them at random, and
  take plenty: a hundred for each piece typically evens the real work to about 10%.
- **With weights, the heaviest piece is as light as it can be.** Within that, boundaries aim at
  equal shares of the weight, and a very heavy sample counts as just one share. So the other pieces
  share the rest, though those next to it can be uneven. With more pieces than samples, each sample
  gets a part of the range, and each further piece goes to the part with the most weight per piece.
- **With samples, progress follows them.** At a sample it reads the weight of the earlier ones and
  half of its own, over the total, though the low bound always reads 0. From one to the next it
  moves as it would in a range with those two as its bounds.
- **There are fewer pieces only if the keys run out.** In decimal, only "10" and "100" lie between
  "1" and "1000", so that range has at most three pieces.
- **Keys needn't keep to the alphabet.** Every key is still in exactly one piece, and progress still
  never falls. But pieces and estimates are only as even as the real keys are spread over the
  alphabet, so choose the narrowest one that fits. If it spells no key in the range, as with
  "user1000" to "user9000" in lowercase, you get one piece unless you give samples.
- **With few samples left, a handover can be far from half of the work, or hold none.** With fewer
  than two, it halves the width that's left, wherever your keys are. Take the ids 0 to 9,999, padded
  to 20 digits, with samples at 500, 1,500 and so on. In `Range.all()`, a scan at 8,600 hands over
  55 times before it gives away an id. So end the range just past your last key: with the padded
  10,000 as its high bound, the first handover gives 700 of the 1,400 ids. More samples help too,
  until the scan comes to the last few of them.
- **Getting all your pieces doesn't show that the alphabet fits.** In decimal, "2024-01-01" to
  "2025-01-01" gives four pieces, with every date in the first, since "-" comes before the digits.
  To find out, count some real keys in each piece with `piece.has(key)`. To share those dates, give
  samples that are spread as they are. One for each month makes pieces of 91, 91, 92 and 92 days:

```stet
import local/keyrange { Alphabet, Range }

fn main() {
  year = Range("2024-01-01", "2025-01-01")
  months = List.filled_by(12, index => "2024-{(index + 1).zero_pad(2)}-01")
  Console.print("{keyrange.boundaries(Alphabet(keyrange.decimal), year, 4, months)}")
}
```
```text
["2024-04", "2024-07", "2024-1"]
```

## Speed
These are from bench/main.stet, on one core, with keys of 24 bytes.

| Job | Time |
|-|-|
| A million boundaries | 0.1 s |
| 1,000 pieces from a million unsorted samples | 0.2 s |
| A million calls of `between` | 0.2 s |
| A million estimates | 0.03 s |
| 1,000 pieces from a million weighted samples | 0.2 s |
| A million pieces from them | 0.8 s |
| A gauge from them | 0.4 s |
| A million estimates from that gauge, in order | 0.3 s |
| The same, in no order | 2 s |
| A handover from that gauge | 0.25 s |

## How sure it is
Below, a key is *usable* if it's strictly between the bounds, and the alphabet spells all of it
after the range's *shared start*, which is the longest text that all of the range's keys begin with.
In lowercase, "user1000" to "user9000" has no usable key, however many of your keys it holds.

**Proved,** for every alphabet and for keys of any length, in the alphabet or not:
- No call panics, overflows or loops forever. That leaves out running out of memory, and passing a
  `pieces` below 1, which is checked in your own code.
- Boundaries are strictly increasing in byte order, and strictly between the bounds.
- The pieces of `split` and `weighted_split` start at the low bound, end at the high one, and meet
  end to end. Every key in the range is in exactly one piece, and no other key is in any. No piece
  is empty unless the range is.
- Every key in a range begins with the start that's kept. Unless the range is empty, they don't all
  begin with any longer text.
- There are never more pieces than were asked for, and fewer only if every usable key is already a
  boundary.
- Without samples, every boundary is a usable key, within a twentieth of a piece of where an exactly
  even split would put it.
- No other split into as many pieces has a lighter heaviest piece than `weighted_boundaries` gives.
  A piece's weight is that of the samples in it, added up from the list that you passed.
- Weights are refused exactly when one is below 1, or they total more than 10^18.
- `between` returns a usable key, and none only if there isn't one.
- With any samples and weights, progress stays between 0 and 1, and never falls as the key advances.
  It's 1 from the high bound on, and otherwise 0 up to the low bound.
- Without samples, progress inside the range is the key's share of the way, except while it waits
  after a handover. It's measured in at least 2^41 steps, unless the alphabet's positions run out or
  the bounds are the same fraction.
- What a scan keeps and what it hands over make up just the range that it had, and neither is empty.
- A scan never hands over a key that you've passed to any of its handovers, or one before it. From
  the furthest of those keys on, progress is then at least what it was at that key.
- A handover gives none if that furthest key is at or past the high bound, and otherwise only if
  what's left has no usable key. When it gives none, the range and the progress are unchanged.
- Without samples, a handover cuts what's left in half, to within a twentieth of a half.
- An alphabet has just the characters that it was given. It's refused exactly when a position has
  none, or the part that repeats has fewer than two.
- `Range` and `between` refuse bounds exactly when they're reversed.

Those proofs have two limits:
- **Evenness,** of a split or a handover, is proved only for up to 2^31 pieces, each at least 1,024
  steps wide at the alphabet's last position. So four hex positions, which make 65,536 steps, are
  covered for up to 64 pieces of all keys. An alphabet that doesn't end always has enough steps,
  unless the bounds are the same fraction, like "1" and "1000" in decimal.
- **A gauge knows only the keys that you pass to `hand_over`.** Reading progress tells it nothing.
  If the scan is already past all of those keys, it can hand over keys that it has done, and its
  progress can fall. So pass the latest key that the scan has reached.

The claims are in keyrange.stet, gauge.stet, alphabet.stet, range.stet and shared_start.stet. What they
mean by a key's fraction is defined in fraction.stet, and by weight in tally.stet. None of them
rests on a check at run time.

**Only tested,** by examples, against a plain model that uses big integers and tries every spelling,
and at large sizes in test/large.stet:
- With plain samples, pieces get equal shares of them, and boundaries keep to the alphabet if the
  bounds and the samples do.
- With no more pieces than samples, every piece holds one, and the choice among equally light splits
  is the one in NOTES.md. Equal samples share their pieces evenly if the heavy ones are at the ends.
- With more pieces than samples, each sample's part is divided evenly. The parts share the pieces by
  weight as far as their keys allow, and the earlier one wins a tie.
- With samples, progress inside the range is within 10^-9 of the readings described above.
- Distinct samples of equal weight give just the answers that plain ones do, and fewer than two
  samples in the range change nothing.
- Where the alphabet has too few positions for the proof of evenness, pieces are as even as those
  positions allow. A longer bound is first cut off where the alphabet ends.
- Boundaries are short, and the key from `between` is the shortest, and then the middle one.
- Without samples, keys that end in their position's first character are the last resort.
- `split` cuts at the very keys that `boundaries` returns, and the same goes for the weighted calls.
- A handover cuts at the very key that a split of what's left would. With samples, progress is then
  that of a new gauge for the kept range, except where it would fall.
