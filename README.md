# keyrange
keyrange is a Stet package that splits a range of text keys into even pieces, without listing the
keys. Use it to share a huge sorted directory, bucket or table between workers. It can also estimate
how far a worker's scan has come, let a slow scan hand over half of what's left, and find a short
key between two others.

It reads a key as the digits of a fraction. In hex, "8" is one half and "4" is a quarter, so ranges
can be subtracted and divided like numbers, however long their keys are.

## Splitting a range between workers
In an empty folder, make a program and add this package to it. PATH is this package's folder.

```sh
stet new . tool empty
stet add PATH local/keyrange
```

Replace src/main.stet with this:

```stet
import local/keyrange { Alphabet, Range }

fn main() {
  hex = Alphabet(keyrange.hex)

  // This is every key that starts with "objects/", since "0" is the character after "/".
  objects = Range("objects/", "objects0")

  for worker, piece in keyrange.split(hex, objects, 3) {
    Console.print("worker {worker} scans from {piece.low} up to {piece.high else "the end"}")
  }
}
```

Then `stet run` prints:

```text
worker 0 scans from objects/ up to objects/55
worker 1 scans from objects/55 up to objects/aa
worker 2 scans from objects/aa up to objects0
```

The *alphabet* is the characters that your keys are made of. A *range* is the keys from its low
bound up to but not including its high bound, in byte order, and each piece is a range too.

A range's *shared start* is the longest text that all of its keys begin with, which here is
"objects/". It's kept as it is, so it needn't be in the alphabet. A key is *usable* if it's strictly
between the bounds, and the alphabet spells all of it after the shared start. The pieces above meet
at usable keys, and the keys where pieces meet are called *boundaries*.

## Splitting keys that are bunched up
Pieces of equal width hold equal work only if your keys are spread evenly. If they aren't, pass some
of them as *samples*, and the boundaries go where the keys are. A sample can also have a *weight*,
which says how much work it stands for.

```stet
import local/keyrange { Alphabet, Range, Sample }

fn main() {
  (hex, objects) = (Alphabet(keyrange.hex), Range("objects/", "objects0"))

  samples = ["objects/a01f", "objects/a2c4", "objects/a7e0", "objects/a913"]
  Console.print("by samples, cut at {keyrange.boundaries(hex, objects, 2, samples)}")

  rows = [Sample("objects/2", 600), Sample("objects/6", 100), Sample("objects/a", 100)]
  Console.print("by weight, cut at {keyrange.weighted_boundaries(hex, objects, 2, rows)}")
}
```
```text
by samples, cut at ["objects/a5"]
by weight, cut at ["objects/4"]
```

Samples may come in any order. Plain ones weigh 1 each and their repeats count once, while a
repeated key's weights are added. Those outside the range are ignored, so every worker can be given
the same list. If fewer than two different keys remain, they change nothing.

- **Without samples, pieces are equally wide.** Each boundary may move by a twentieth of a piece to
  be shorter, or to the nearest key if the alphabet's positions run out.
- **With plain samples, pieces hold equal numbers of them,** to within one. Take them at random, and
  take plenty: a hundred for each piece typically evens the real work to about 10%.
- **With weights, the heaviest piece is as light as it can be.** Within that, boundaries aim at
  equal shares of the weight, and a very heavy sample counts as just one share. So the other pieces
  share the rest, though those next to it can be uneven.
- **With more pieces than samples, each sample gets a part of the range,** and one piece. Each
  further piece goes to the part with the most weight per piece so far, of those with a key left.

demo/main.stet shares a lopsided directory between four workers, and follows one's scan.

## Following a scan, and handing over
A *gauge* estimates a scan's progress, from 0 to 1. When a worker falls behind, pass the key that it
has reached to its gauge's `hand_over`. What's left is cut as a split into two would cut it, with
the gauge's samples, and you get the later piece for another worker.

```stet
import local/keyrange { Alphabet, Gauge, Range }

fn main() {
  var gauge = Gauge(Alphabet(keyrange.hex), Range("objects/", "objects0"))
  Console.print("progress at objects/8 is {gauge.progress("objects/8")}")
  if gauge.hand_over("objects/8") is some(given) {
    Console.print("another worker takes {given.low} up to {given.high else "the end"}")
  }

  // The scan has to stop at its new high bound, so test each key with `gauge.range.has(key)`.
  Console.print("this one keeps {gauge.range.low} up to {gauge.range.high else "the end"}")
  Console.print("progress at objects/9 is now {gauge.progress("objects/9")}")
}
```
```text
progress at objects/8 is 0.5
another worker takes objects/c up to objects0
this one keeps objects/ up to objects/c
progress at objects/9 is now 0.75
```

With samples, progress follows them. At a sample it reads the weight of the earlier ones and half of
its own, over the total in the range, though the low bound always reads 0. From one sample or bound
to the next, it moves as it would in a range with those two as its bounds and no samples.

A scan can hand over any number of times, and its reports may arrive late. So the gauge remembers
the *furthest key* that any of its handovers was given. What's left runs from that key, or from the
low bound if that's later. If the furthest key is at or past the high bound, or what's left can't be
split, you get none. The range and the progress then stay as they were, but the key is remembered.

Once a piece is given away, progress is measured against the kept range, with the same samples. That
can read lower than the scan had come to, as when only one sample is kept. So from the furthest key
on, progress waits at the reading that this key had just before, until the new measure passes it.

## The calls
| Call | What it does |
|-|-|
| `Alphabet(chars)` | It makes an alphabet with the same characters at every position. They can be any Unicode, in any order, with repeats. `keyrange.decimal`, `hex`, `lowercase` and `printable` (ASCII) are ready to use. |
| `Alphabet.by_position(["AB", "-", "123"], rest: chars)` | It gives each position its own characters, counting from the key's start. Without `rest`, keys end there. |
| `Range(low, high)`, `Range.all()` | They make a range. A `high` of `none` is no limit. `range.has(key)` tests a key. |
| `split(alphabet, range, pieces, samples)` | It returns the pieces in order. `samples` can be left out. |
| `boundaries(alphabet, range, pieces, samples)` | It returns just the keys between those pieces. |
| `weighted_split(…)`, `weighted_boundaries(…)` | They do the same for a list of `Sample(key, weight)`. A weight is a whole number, such as rows or bytes. |
| `between(alphabet, low, high)` | It returns the shortest usable key between two others, or none if there isn't one. In hex, "a" and "b" give "a8". It avoids a key like "10", which leaves no room after "1", unless there's no other. |
| `Gauge(alphabet, range, samples)` | It makes a gauge, which you keep for the whole scan. `samples` can be left out. |
| `Gauge.weighted(alphabet, range, samples)` | It makes a gauge that follows weighted samples. |
| `gauge.progress(key)` | It estimates how much of the range is before the key. |
| `gauge.hand_over(reached)` | It returns the later half of what's left, or none. `gauge.range` is then what the scan keeps. |

Reversed bounds fail with `ReversedBounds`. An alphabet fails with `AlphabetError` if a position has
no characters, or the part that repeats has fewer than two different ones. A weight below 1, or a
list that totals more than 10^18, fails with `WeightError`, whether or not those samples are in the
range. `pieces` has to be at least 1, so check a number from outside with `PieceCount.of(n)`.

## Limits, and what to do about them
- **The pieces have to fit in memory,** since they're returned all at once. The package sets no
  limit on their number, and asking for billions stops the program. So cap a number from outside
  yourself.
- **There are fewer pieces if the usable keys run out.** In decimal, only "10" and "100" lie between
  "1" and "1000", so that range has at most three pieces. Go by the size of the list that you get.
- **Pieces and estimates are only as even as your keys are spread over the alphabet,** so choose the
  narrowest one that fits. Keys needn't keep to it: every key is still in exactly one piece, and
  progress still never falls.
- **A range with no usable key isn't refused,** however many of your keys it holds. In lowercase,
  "user1000" to "user9000" is one piece, its progress stays at 0, and it hands over nothing. Give
  samples, or choose an alphabet that has those characters.
- **The shared start uses up an alphabet's positions.** With eight hex positions and no more,
  "objects/" to "objects0" is one piece. List positions for the whole key, or give a `rest`.
- **A gauge knows only the keys that you pass to `hand_over`.** Reading progress tells it nothing.
  If the scan is already past all of those keys, it can hand over keys that it has done, and its
  progress can fall. So pass the latest key that the scan has reached.
- **With few samples left, a handover can be far from half of the work, or hold none.** With fewer
  than two, it halves the width that's left, wherever your keys are. Take the ids 0 to 9,999, padded
  to 20 digits, with samples at 500, 1,500 and so on. In `Range.all()`, a scan at 8,600 hands over
  55 times before it gives away an id. So end the range just past your last key: with the padded
  10,000 as its high bound, the first handover gives 700 of the 1,400 ids. More samples help too,
  until the scan comes to the last few of them.
- **Getting all your pieces doesn't show that the alphabet fits.** In decimal, "2024-01-01" to
  "2025-01-01" gives four pieces, with every date in the first, since "-" comes before the digits.
  To find out, count some real keys in each piece with `piece.has(key)`. To share those dates, give
  samples that are spread as they are. One for each month makes pieces of 91, 91, 92 and 92 days:

```stet
import local/keyrange { Alphabet, Range }

fn main() {
  year = Range("2024-01-01", "2025-01-01")
  months = List.filled_by(12, index => "2024-{(index + 1).zero_pad(2)}-01")
  Console.print("{keyrange.boundaries(Alphabet(keyrange.decimal), year, 4, months)}")
}
```
```text
["2024-04", "2024-07", "2024-1"]
```

## Speed
These times are from bench/main.stet, on one core, with keys of 24 bytes.

| Job | Time |
|-|-|
| A million boundaries | 0.1 s |
| 1,000 pieces from a million unsorted samples | 0.2 s |
| A million calls of `between` | 0.2 s |
| A million estimates | 0.03 s |
| 1,000 pieces from a million weighted samples | 0.2 s |
| A million pieces from them | 0.8 s |
| A gauge from them | 0.4 s |
| A million estimates from that gauge, in order | 0.3 s |
| The same, in no order | 2 s |
| A handover from that gauge | 0.25 s |

## What is proved
These hold for every alphabet and for keys of any length, in the alphabet or not. None of them rests
on a check at run time. The names in parentheses are the ones to search for in the code.

No call panics, overflows or loops forever. That leaves out running out of memory, and passing a
`pieces` below 1, which is checked in your own code.

The claims about splitting and `between` are in keyrange.stet:
- Boundaries are strictly increasing in byte order, and strictly between the bounds
  (`is_divided_by`).
- The pieces of `split` and `weighted_split` start at the low bound, end at the high one, and meet
  end to end. Every key in the range is in exactly one piece, and no other key is in any
  (`is_covered_at`). No piece is empty unless the range is.
- There are never more pieces than were asked for, and fewer only if every usable key is already a
  boundary (`has_every_usable_key`).
- Without samples, every boundary is a usable key (`is_usable`), within a twentieth of a piece of
  where an exactly even split would put it (`is_in_place`).
- No other split into as many pieces has a lighter heaviest piece than `weighted_boundaries` gives
  (`is_lightest`). A piece's weight is that of the samples in it, added up from your list.
- Weights are refused exactly when one is below 1, or they total more than 10^18 (`are_allowed`).
- `between` returns a usable key, and none only if there isn't one (`is_usable`). It refuses bounds
  exactly when they're reversed.

The claims about scans are in gauge.stet:
- With any samples and weights, progress stays between 0 and 1, and never falls as the key advances
  (`progress_never_falls`). It's 1 from the high bound on, and otherwise 0 up to the low bound.
- Without samples, progress inside the range is the key's share of the way, except while it waits
  after a handover (`floor_at`). It's measured in at least 2^41 steps (`steps`), unless the
  alphabet's positions run out or the bounds are the same fraction.
- What a scan keeps and what it hands over make up just the range that it had (`is_covered_at`), and
  neither is empty.
- A scan never hands over its furthest key (`furthest`), or one before it. From that key on,
  progress after a handover is at least what it was at that key.
- A handover gives none if the furthest key is at or past the high bound, and otherwise only if
  what's left has no usable key (`is_usable`). The range and the progress are then unchanged.
- Without samples, a handover cuts what's left in half, to within a twentieth of a half
  (`is_in_place`).

The others are in shared_start.stet, alphabet.stet and range.stet:
- Every key in a range begins with the shared start (`keys_have_shared_start`). Unless the range is
  empty, they don't all begin with any longer text (`shared_start_is_longest`).
- An alphabet has just the characters that it was given (`has_just`). It's refused exactly when a
  position has none, or the part that repeats has fewer than two (`has_two_chars`).
- `Range` refuses bounds exactly when they're reversed (`Range.new`).

Evenness, of a split or a handover, is proved only for up to 2^31 pieces, each at least 1,024 steps
wide at the alphabet's last position. So four hex positions, which make 65,536 steps, are covered
for up to 64 pieces of all keys. An alphabet that doesn't end always has enough steps, unless the
bounds are the same fraction, like "1" and "1000" in decimal. What the claims mean by a key's
fraction is defined in fraction.stet, and what they mean by weight is defined in tally.stet.

## What is only tested
These are tested by examples, against a plain model that uses big integers and tries every spelling,
and at large sizes in test/large.stet.
- With plain samples, pieces get equal shares of them.
- After the shared start, boundaries keep to the alphabet if the bounds and the samples do.
- With no more pieces than samples, every piece holds one, and the choice among equally light splits
  is the one in NOTES.md. Equal samples share their pieces evenly if the heavy ones are at the ends.
- With more pieces than samples, each sample's part is divided evenly. The parts share the pieces by
  weight as far as their keys allow, and the earlier one wins a tie.
- With samples, progress inside the range is within 10^-9 of the readings described above.
- Distinct samples of equal weight give just the answers that plain ones do, and fewer than two
  samples in the range change nothing.
- Where the alphabet has too few positions for the proof of evenness, pieces are as even as those
  positions allow. A longer bound is first cut off where the alphabet ends.
- Boundaries are short, and the key from `between` is the shortest, and then the middle one.
- Without samples, keys that end in their position's first character are the last resort.
- `split` cuts at the very keys that `boundaries` returns, and the same goes for the weighted calls.
- A handover cuts at the very key that a split of what's left would. With samples, progress is then
  that of a new gauge for the kept range, except where it would fall.
