# keyrange
A Stet package that splits a range of text keys into even pieces, without listing the keys. Use it
to share a huge sorted directory, bucket or table between workers. It also finds a short key between
two others, and estimates how far a scan has come.

It reads a key as the digits of a fraction. In hex, "8" is one half and "4" is a quarter, so ranges
can be subtracted and divided like numbers, however long their keys are.

## Using it
Add this folder to your project with `stet add PATH local/keyrange`.

```stet
import local/keyrange { Alphabet, Gauge, Range }

fn main() {
  hex = Alphabet(keyrange.hex)

  // Every key that starts with "objects/", since "0" is the character after "/".
  objects = Range("objects/", "objects0")
  for piece in keyrange.split(hex, objects, 3) {
    Console.print("{piece.low} up to {piece.high else "the end"}")
  }

  // If the keys are bunched up, samples put the boundaries where the keys are.
  samples = ["objects/a01f", "objects/a2c4", "objects/a7e0", "objects/a913"]
  Console.print("{keyrange.boundaries(hex, objects, 2, samples)}")

  Console.print(keyrange.between(hex, "a", "b") else "no room")
  Console.print("{Gauge(hex, objects).progress("objects/c0")}")
}
```
```text
objects/ up to objects/55
objects/55 up to objects/aa
objects/aa up to objects0
["objects/a5"]
a8
0.75
```

demo/main.stet shares a lopsided directory between four workers, and follows one's scan.

| Call | What it gives |
|-|-|
| `Alphabet(chars)` | The same characters at every position. They can be any Unicode, in any order, with repeats. `keyrange.decimal`, `hex`, `lowercase` and `printable` (ASCII) are ready to use. |
| `Alphabet.by_position(["AB", "-", "123"], rest: chars)` | Characters for each position, counted from the key's start. Without `rest`, keys end there. |
| `Range(low, high)`, `Range.all()` | The keys from `low` up to but not including `high`, in byte order. A `high` of `none` is no limit. `range.has(key)` tests a key. |
| `split(alphabet, range, pieces, samples)` | A list of ranges. `samples` can be left out. |
| `boundaries(alphabet, range, pieces, samples)` | Just the keys between those ranges. |
| `between(alphabet, low, high)` | The shortest key strictly between two, or none if there isn't one. It avoids a key like "10", which leaves no room after "1", unless there's no other. |
| `Gauge(alphabet, range).progress(key)` | How much of the range is before the key, from 0 to 1. Make the gauge once for a scan. |

Reversed bounds fail with `ReversedBounds`, and an unusable alphabet with `AlphabetError`. `pieces`
has to be at least 1: check a number from outside with `PieceCount.of(n)`. The pieces are returned
all at once, so they have to fit in memory.

## What to expect
- **Without samples, pieces are equally wide.** Each boundary may move by a twentieth of a piece to
  be shorter, or to the nearest key if the alphabet's positions run out.
- **With samples, pieces hold equal numbers of them,** to within one. Take them at random, and take
  plenty: a hundred for each piece typically evens the real work to about 10%.
- **There are fewer pieces only if the keys run out.** In decimal, only "10" and "100" lie between
  "1" and "1000", so that range has at most three pieces.
- **Keys needn't keep to the alphabet.** Every key is still in exactly one piece, and progress still
  never falls. But pieces and estimates are only as even as the real keys are spread over the
  alphabet, so choose the narrowest one that fits. If it spells no key in the range, as with
  "user1000" to "user9000" in lowercase, you get one piece unless you give samples.

## Speed
These are from bench/main.stet, on one core, with keys of 24 bytes.

| Job | Time |
|-|-|
| A million boundaries | 0.1 s |
| 1,000 pieces from a million unsorted samples | 0.2 s |
| A million calls of `between` | 0.2 s |
| A million estimates | 0.03 s |

## How sure it is
Below, a key *exists* if it's strictly between the bounds, and the alphabet spells all of it after
the start that the range's keys share.

**Proved,** for every alphabet and for keys of any length, in the alphabet or not:
- No call panics, overflows or loops forever. That leaves out running out of memory, and passing a
  `pieces` below 1, which is checked in your own code.
- Boundaries are strictly increasing in byte order, and strictly between the bounds.
- The pieces of `split` start at the low bound, end at the high one, and meet end to end. Every key
  in the range is in exactly one piece, and no other key is in any. No piece is empty unless the
  range is.
- There are never more pieces than were asked for, and fewer only if every key that exists is
  already a boundary.
- Without samples, every boundary is a key that exists, and is within a twentieth of a piece of its
  place. That distance is proved for up to 2^31 pieces, where the alphabet has enough positions to
  make a piece 1,024 units of its last digit wide.
- `between` returns a key that exists, and none only if there's no such key.
- Progress stays between 0 and 1, and never falls as the key advances. It's 1 from the high bound
  on, and otherwise 0 up to the low bound. Inside the range it's the key's share of the way, in at
  least 2^41 steps, unless the alphabet's positions run out or the bounds are the same fraction.
- An alphabet has just the characters that it was given. It's refused exactly when a position has
  none, or the part that repeats has fewer than two.
- `Range` and `between` refuse bounds exactly when they're reversed.

The claims are in keyrange.stet, gauge.stet, alphabet.stet and range.stet. What they mean by a key's
fraction is defined in fraction.stet, and by the shared start in prefix.stet. None of them rests on
a check at run time.

**Only tested,** by examples, against a plain model that uses big integers and tries every spelling,
and at large sizes in test/large.stet:
- With samples, pieces get equal shares of them, and boundaries keep to the alphabet if the bounds
  and the samples do. With more pieces than samples, each sample's part is divided evenly. The
  parts get equal shares of the pieces as far as their keys allow, and the earlier ones take any
  that are left over.
- Pieces are even where the alphabet has too few positions for the proof above.
- Boundaries are short, and the key from `between` is the shortest, and then the middle one.
- Without samples, keys that end in their position's first character are the last resort.
- `split` cuts at the very keys that `boundaries` returns.
