# Reviews

## 2027-01-07, at 0809601
**No bug found.** I tried these, from a separate program that added the package:
- The README's two examples, and the handover ticket's seven cases.
- 60,000 random cases against a new model in exact fractions, with no mismatch. It covered
  `between`, the lightest split and its ties, the sharing of further pieces, progress, and four
  handovers in a row. The cases had alphabets that end, positions of one character, NUL, the edges
  of Unicode, keys outside the alphabet, repeated samples and weights up to 9 * 10^16.
- A million samples that were binary, UUIDs, nearly all ties, very unevenly weighted, or alike for
  200 bytes. Also two million pieces, parts that run out of keys, and bounds of a megabyte. Each
  call that I timed took under a second, and the slowest handover took 0.6 s.

### For the owner to decide
Each of these follows from README.md or NOTES.md, but could hurt a user. The alphabet is decimal
and the range is all keys, unless it says otherwise.

1. **Should a gauge remember the furthest key that a handover was given?** After a handover at "6",
   one at "2" gives away "5" to "8". That includes "6", so keys are scanned twice. A key that lags
   behind the scan can also make progress fall. With the samples "1" and "9", progress at "1" is
   0.25, and after a handover at "0", progress at "11" is 0.22.
2. **Should a caller be told when the alphabet doesn't fit?** Today the work silently isn't shared.
   - "2024-01-01" to "2025-01-01" in four pieces is cut at "202425", "20245" and "202475". Every
     date in 2024 is in the first piece, and progress at "2024-12-31" is 0. A handover at
     "2024-06-01" succeeds, but gives away no date.
   - In lowercase, "user1000" to "user9000" is one piece, reads 0 at "user5000", and hands over
     nothing at "user2000".
   - In lowercase, `between` finds "user1n" between "user1" and "user2", but none between "user1"
     and "user3". The wider range is one piece, while the narrower one splits.
   - With two hex positions, "objects/" to "objects0" is one piece, since the folder's name uses up
     the positions.
3. **Should a high bound be rounded up where the alphabet ends?** With two hex positions, the last
   of 128 pieces of "00000000" to "ffffffff" starts at "fd", so it's 50% too large. The piece from
   "8" to "81" is half the size.
4. **Should there be a limit on pieces?** `Int.max_value()` stops the program, out of memory.
5. **May progress wait after a handover?** This is the open question in NOTES.md, and the wait can
   be long. With "01" weighing 99 and "9" weighing 1, a handover at "01" keeps the keys up to "4".
   Progress then stays at 0.495 for nearly half of that range.
