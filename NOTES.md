# Notes

## Rules that must always hold
They hold with any samples and weights. README.md defines their terms.

1. Every key in my range is in exactly one piece, and no other key is in any.
2. Boundaries are strictly increasing in byte order, and lie strictly between my bounds.
3. I get the number of pieces that I asked for, and fewer only when the usable keys have run out.
4. The pieces are even: in width, or in their shares of my samples' weight if I gave some. With at
   least as many samples as pieces, no other split into that many has a lighter heaviest piece.
5. A key between two others is really between them, and is found whenever there is one.
6. My progress stays between 0 and 1, and never falls as the key advances. That holds across a
   handover too, going by my scan's furthest key.
7. Distinct samples of equal weight give just the answers that plain ones do.
8. What I keep and what I hand over make up just the range that I had, and neither is empty.
9. I never hand over a key that I've given to any handover of this scan, or one before it.

## Other rules
- Any text that the alphabet spells, however short, counts as a key. So with three decimal
  positions, "1", "10" and "100" are three keys, and each can be a boundary.
- Bounds and samples needn't be in the alphabet, so a boundary can begin with characters outside it,
  copied from one of them.
- A character outside its position's alphabet counts as the next one that's in it, and the rest of
  that key is ignored. So is whatever comes after an alphabet's last position.
- A high bound that's cut off where the alphabet ends isn't rounded up. With two hex positions,
  "ffffffff" counts as "ff", and the keys after "ff" have no width.
- Equal bounds are an empty range. It splits into one empty piece, and progress is 1 at its bound.
- When a range has fewer distinct fractions than pieces, keys that end in their position's first
  character make up the number, lowest first. With samples that goes for each part by itself, and a
  boundary between two samples may end that way just to be shorter.
- Without samples, progress is already 1 for a key that's the same fraction as the high bound, as
  all keys from "g" on are in hex with no high bound. It stays at 0 in a range whose bounds are the
  same fraction.
- An alphabet with several faults is refused for its first empty position. A list of samples with
  several is refused for its first weight below 1, and not for its total.
- Of the splits with the lightest heaviest piece and a sample in every piece, the boundaries are
  chosen one at a time, from the first. Boundary j of n pieces takes the latest possible gap that
  has at most j/n of the range's total weight before it, or else the earliest.
- That total and the weight before the gap count each sample as at most the level. The level is the
  largest number, whole or not, for which the weights then add up to n times the level. Everything
  else uses the true weights.
