# Reviews

## 2027-01-07, at 0809601
**No bug found.** I tried these, from a separate program that added the package:
- The README's two examples, and the handover ticket's seven cases.
- 60,000 random cases against a new model in exact fractions, with no mismatch. It covered
  `between`, the lightest split and its ties, the sharing of further pieces, progress, and four
  handovers in a row. The cases had alphabets that end, positions of one character, NUL, the edges
  of Unicode, keys outside the alphabet, repeated samples and weights up to 9 * 10^16.
- A million samples that were binary, UUIDs, nearly all ties, very unevenly weighted, or alike for
  200 bytes. Also two million pieces, parts that run out of keys, and bounds of a megabyte. Each
  call that I timed took under a second, and the slowest handover took 0.6 s.

### For the owner to decide
Each of these follows from README.md or NOTES.md, but could hurt a user. The alphabet is decimal
and the range is all keys, unless it says otherwise.

1. **Should a gauge remember the furthest key that a handover was given?** After a handover at "6",
   one at "2" gives away "5" to "8". That includes "6", so keys are scanned twice. A key that lags
   behind the scan can also make progress fall. With the samples "1" and "9", progress at "1" is
   0.25, and after a handover at "0", progress at "11" is 0.22.
2. **Should a caller be told when the alphabet doesn't fit?** Today the work silently isn't shared.
   - "2024-01-01" to "2025-01-01" in four pieces is cut at "202425", "20245" and "202475". Every
     date in 2024 is in the first piece, and progress at "2024-12-31" is 0. A handover at
     "2024-06-01" succeeds, but gives away no date.
   - In lowercase, "user1000" to "user9000" is one piece, reads 0 at "user5000", and hands over
     nothing at "user2000".
   - In lowercase, `between` finds "user1n" between "user1" and "user2", but none between "user1"
     and "user3". The wider range is one piece, while the narrower one splits.
   - With two hex positions, "objects/" to "objects0" is one piece, since the folder's name uses up
     the positions.
3. **Should a high bound be rounded up where the alphabet ends?** With two hex positions, the last
   of 128 pieces of "00000000" to "ffffffff" starts at "fd", so it's 50% too large. The piece from
   "8" to "81" is half the size.
4. **Should there be a limit on pieces?** `Int.max_value()` stops the program, out of memory.
5. **May progress wait after a handover?** This is the open question in NOTES.md, and the wait can
   be long. With "01" weighing 99 and "9" weighing 1, a handover at "01" keeps the keys up to "4".
   Progress then stays at 0.495 for nearly half of that range.

## 2027-01-07, at b7e42b4
**One minor bug found.** I looked where the last review didn't, from separate programs:
- 25 whole scans of 100,000 keys, by 16 workers who take a handover whenever they're idle. The keys
  were object names, padded ids, UUIDs in time order and names in several scripts, with no, few or
  many samples. Every key was scanned exactly once, and no worker's progress fell.
- Samples that are hard to sort: 20,000 that each begin the next, and a million that were reversed,
  in a sawtooth, mostly NUL, Chinese, or a kilobyte long. Each boundary was in the right gap, and
  each sample had the right reading. With the kilobyte keys, a handover took 2.2 s and three million
  pieces took 8 s. No other handover took more than 1.2 s.
- Six ways to write a folder's bounds, the extreme weights, 10,000 handovers at one key, a gauge
  handed its own bounds, and copies of one gauge in 200 tasks.
- Changing a range's bounds from outside, which doesn't compile, and releasing a program that uses
  the package, which works.

### Bug
**A range's shared start is missed where Unicode has no next code point, so the range isn't split.**
Real keys are unlikely to meet this.
- Input: in decimal, `boundaries` of "a\u{d7ff}" to "a\u{e000}", for four pieces.
- Right answer: "a\u{d7ff}25", "a\u{d7ff}5" and "a\u{d7ff}75". No character lies between U+D7FF and
  U+E000, so every key in the range starts with "a\u{d7ff}". NOTES.md says that such a start is kept
  and needn't be in the alphabet. So those keys are usable as README.md defines it, and it calls it
  proved that there are fewer pieces only if every usable key is a boundary. The range just before,
  "a\u{d7fe}" to "a\u{d7ff}", does split that way.
- What it did: returned no boundary, so one piece. `between` gives none, and at "a\u{d7ff}5",
  progress is 0 instead of 0.5, and nothing is handed over.
- The same happens from "a\u{10ffff}" to "b", and from "\u{10ffff}" with no high bound.

### For the owner to decide
These follow from the ticket, README.md or NOTES.md, and add to the five above. Again the alphabet
is decimal and the range is all keys, unless it says otherwise.

6. **Should a handover give half of what the gauge says is left?** With "1" weighing 1,000, and "8"
   and "9" weighing 1, progress at "11" is 0.506. A handover there gives the keys from "9" on, where
   progress was 0.9995. By the gauge's own measure, that's a thousandth of what's left.
7. **Should a handover still use the samples when fewer than two are left?** Today it may give away
   no work, many times over. Take the ids 0 to 9,999, padded to 20 digits, with a sample at 500,
   1,500 and so on. At 8,600 a scan hands over the keys from "5" on, and only its 56th handover
   there gives away an id.
8. **Should the other pieces be even when one sample is very heavy?** Take the samples "00" to "99",
   where "00" weighs 1,000 and the others 1. Ten pieces are cut at "01" to "09", so after the heavy
   piece, eight weigh 1 and the last weighs 91. All nine could weigh 11.
9. **Should an alphabet be able to say that keys have a fixed length?** With three positions, in the
   range "199" to "200", a scan at "199" hands over "2" to "200", which has no key of three digits.
10. **Is `between` meant for adding keys at the end of a list?** Calling it on its last answer, with
    no high bound, gives a key of 2,500 characters after 10,000 calls. With six positions, it runs
    out of keys after 24.
