# Notes

## Open questions
SPEC.md is silent on these, and each changes what someone is paid. This is what's done today.

1. **Does a block that a top-up reaches still get a minimum of its own?** Yes. With a two-hour
   minimum, blocks at 07:00–07:30 and 08:30–09:00 are paid from 07:00 to 10:30. The other reading
   would join them, and pay until 09:00. On either reading, a lesson that joins two blocks or ends
   a long break can lower a day's pay, so an extra lesson's price can be negative.
2. **Is a short gap that's left after a top-up paid?** Yes, since a short gap is "always paid".
3. **Is travel paid after a long break,** when the instructor may have gone home? Yes, whenever
   two lessons in a row on one date are at different pools. Travel to the day's first pool isn't.
4. **Is the split-day premium paid once a day, or for each long break?** For each, unless the
   agreement gives a `max_per_day`.

## Rules that must always hold
1. Every minute that I teach is paid.
2. A gap at or below the agreed length is always paid.
3. No minute is paid twice, even when a top-up reaches into my next block or past midnight.
4. Whenever I'm called in, I'm paid for at least the minimum call.
5. A lesson canceled without enough notice pays as though I had taught it.
6. I get the premium for a long unpaid break in my day, and for nothing else.
7. Nobody is kept in the water past the limits without a warning, even by an extra lesson.

## Other rules
- Times are read off the wall clock. A change of the clocks during a block is ignored.
- The order of the lessons in a roster makes no difference.
