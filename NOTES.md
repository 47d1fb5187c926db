# Notes

## Open questions about the spec
- **What are the sample keys for?** They're taken to show where the real keys lie, so pieces get
  equal shares of the samples and not equal shares of the alphabet. Progress doesn't use them.
- **Which keys "exist"?** Any text that the alphabet spells, however short, counts as a key. So with
  three decimal positions, "1", "10" and "100" are three keys, and each can be a boundary.
- **What of a key that the alphabet doesn't spell?** It's accepted as a bound, a sample or a scan's
  position, since real directories hold odd names. A boundary can then begin with such characters,
  copied from the bounds or a sample.
- **How even, and how short?** The two pull against each other. A boundary may move by a twentieth
  of a piece to be shorter.
- **Should a range that lies outside the alphabet be refused?** In lowercase, "user1000" to
  "user9000" has no key that exists, and nor has "objects/" onward in hex. Without samples, each
  comes back as one piece, with no error. Its progress stays at 0, with samples or without.
- **Should a high bound be rounded up where the alphabet ends?** It's cut off, so with two hex
  positions "ffffffff" counts as "ff", and the keys after "ff" have no width. In 128 pieces from
  "00000000", the last is then half as large again as the others. Giving the alphabet a `rest`
  avoids it.
- **Should there be a limit on pieces?** There's none, so asking for billions stops the program when
  its memory runs out. A limit would be a new failure for every caller to handle.

## Rules that must always hold
1. Every key in my range is in exactly one piece, and no other key is in any.
2. Boundaries are strictly increasing in byte order, and lie strictly between my bounds.
3. I get the number of pieces that I asked for, and fewer only when the keys have run out.
4. The pieces are even: in width, or in their shares of my samples if I gave some.
5. A key between two others is really between them, and is found whenever there is one.
6. Progress stays between 0 and 1, and never falls as the key advances.

## Other rules
- Equal bounds are an empty range. It splits into one empty piece, and progress is 1 at its bound.
- The start that every key in a range shares is kept as it is, and needn't be in the alphabet. That
  includes the slash of a range like "logs/" to "logs0". Positions still count from the key's start.
- If the bounds and the samples are in the alphabet after that start, so is every boundary.
- A character outside its position's alphabet counts as the next one that's in it, and the rest of
  that key is ignored. So is whatever comes after an alphabet's last position.
- Repeated samples count once, and samples outside the range are ignored. A single sample changes
  nothing.
- With more pieces than samples, each sample gets a part of the range, and each part is divided
  evenly. The earlier parts take any pieces that are left over. If a part has too few keys for its
  share, all the other parts share the rest in the same way.
- When a range has fewer distinct fractions than pieces, keys that end in their position's first
  character make up the number, lowest first. With samples that goes for each part by itself, and a
  boundary between two samples may end that way just to be shorter.
- Progress moves in steps of at most 2^-41, unless the alphabet's positions run out first. It's
  already 1 for a key that's the same fraction as the high bound, as all keys from "g" on are in hex
  with no high bound. It stays at 0 in a range whose bounds are the same fraction.
- Every position needs a character, and the part of an alphabet that repeats needs two.
