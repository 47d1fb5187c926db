# Notes

## Open questions about the spec
None.

## Rules that must always hold
1. Every key in my range is in exactly one piece, and no other key is in any.
2. Boundaries are strictly increasing in byte order, and lie strictly between my bounds.
3. I get the number of pieces that I asked for, and fewer only when the keys after my range's shared
   start have run out.
4. The pieces are even: in width, or in their shares of my samples' weight if I gave some. With at
   least as many samples as pieces, no other split into that many has a lighter heaviest piece.
5. A key between two others is really between them, and is found whenever there is one.
6. With any samples and weights, my progress stays between 0 and 1, and never falls as the key
   advances, even across a handover.
7. Weights never cost me a piece, or leave a gap or an overlap. Distinct samples of equal weight
   give just the answers that plain ones do.
8. What I keep and what I hand over make up just the range that I had, and neither is empty.
9. I never hand over a key that I've given to any handover of this scan, or one before it.

## Other rules
- Any text that the alphabet spells, however short, counts as a key. So with three decimal
  positions, "1", "10" and "100" are three keys, and each can be a boundary.
- A key that the alphabet doesn't spell is accepted as a bound, a sample or a scan's position. A
  boundary can then begin with such characters, copied from the bounds or a sample.
- A boundary may move by a twentieth of a piece to be shorter.
- A range that lies outside the alphabet, like "user1000" to "user9000" in lowercase, isn't refused.
  Without samples it comes back as one piece, and its progress stays at 0.
- A high bound is cut off where the alphabet ends, and isn't rounded up. With two hex positions,
  "ffffffff" counts as "ff", and the keys after "ff" have no width.
- There's no limit on pieces, so asking for billions stops the program when its memory runs out.
- Equal bounds are an empty range. It splits into one empty piece, and progress is 1 at its bound.
- The shared start of a range that isn't empty is the longest text that all of its keys begin with.
  It's kept as it is, and needn't be in the alphabet. That includes the slash of "logs/" to "logs0",
  and all of the low bound of "a\u{10ffff}" to "b". Positions still count from the key's start.
- If the bounds and the samples are in the alphabet after that start, so is every boundary.
- A character outside its position's alphabet counts as the next one that's in it, and the rest of
  that key is ignored. So is whatever comes after an alphabet's last position.
- When a range has fewer distinct fractions than pieces, keys that end in their position's first
  character make up the number, lowest first. With samples that goes for each part by itself, and a
  boundary between two samples may end that way just to be shorter.
- Without samples, progress moves in steps of at most 2^-41, unless the alphabet's positions run out
  first. It's already 1 for a key that's the same fraction as the high bound, as all keys from "g"
  on are in hex with no high bound. It stays at 0 in a range whose bounds are the same fraction.
- Every position needs a character, and the part of an alphabet that repeats needs two.

### Samples
- Weighted samples with the same key become one, with their weights added. Plain samples weigh 1
  each, and their repeats count once.
- Samples outside the range are ignored. If fewer than two different keys remain, they change
  nothing. "The total" is the weight of those that remain.
- A weight below 1 is refused, and so is a list that totals more than 10^18, whether or not those
  samples are in the range. A list with both faults is refused for its first weight below 1.
- With no more pieces than samples, every piece holds a sample. Of the splits with the lightest
  heaviest piece, the boundaries are chosen one at a time, from the first. Boundary j of n pieces
  takes the latest possible gap that has at most j/n of the total before it, or else the earliest.
- That total and the weight before the gap count each sample as at most the level. The level is the
  largest number, whole or not, for which the weights then add up to n times the level. Everything
  else uses the true weights.
- With more pieces than samples, each sample gets a part of the range, and one piece. Each further
  piece goes to the part with the most weight per piece so far, the earlier on a tie, passing over
  parts with no key left. Each part is divided evenly.
- At a sample, progress reads the weight of the earlier samples plus half of its own, over the
  total. Samples don't change it at or outside the bounds, so a sample at the low bound reads 0.
- Between two neighbors (samples or bounds), progress goes from one's reading to the other's, in
  proportion to the estimate without samples for a range with those two as its bounds. Readings may
  be off by 10^-9.

### Handovers
- The furthest key is the latest that any of the scan's handovers was given, even one that gave
  nothing. Reading progress tells the scan nothing, so across a handover rule 6 goes by that key.
- What's left runs from the furthest key, or the low bound if that's later, to the high bound. It's
  cut where a split into two cuts it, with the scan's samples, and the later piece is handed over.
- At or past the high bound, or if what's left can't be split, nothing is handed over, and the range
  and progress are unchanged.
- Afterward, progress is that of a new gauge for the kept range, with the same samples. But from the
  furthest key on, it's never less than it was at that key just before.
