# Notes

## Open questions
SPEC.md is silent on these, and each changes what someone is paid. This is what's done today.
The amounts are for Ana, under the agreement in examples/roster.json.

1. **Does a block that a top-up reaches still get a minimum of its own?** Yes. With a two-hour
   minimum, blocks at 07:00–07:30 and 08:30–09:00 are paid from 07:00 to 10:30. The other reading
   would join them, and pay until 09:00. On either reading, a lesson that joins two blocks or ends
   a long break can lower a day's pay, so an extra lesson's price can be negative.
   So can a late cancellation: with half-hour lessons at 07:00 and 08:30, one at 07:45 that's
   canceled late leaves the day at 56.00, and one that's canceled in time leaves it at 84.00.
2. **Is a short gap that's left after a top-up paid?** Yes, since a short gap is "always paid".
3. **Is travel paid after a long break,** when the instructor may have gone home? Yes, whenever
   two lessons in a row on one date are at different pools. Travel to the day's first pool isn't.
4. **Is the split-day premium paid once a day, or for each long break?** For each, unless the
   agreement gives a `max_per_day`.
5. **Is the trip to a replacement paid, if it overlaps a lesson that was canceled late?** Not always.
   The canceled lesson counts as taught, so the trip is to whichever starts first, and from
   whichever ends last. After a morning at the Lido, a canceled 15:45 there and a replacement at the
   School at 16:00 pay no travel, and give no warning. The other reading would pay every trip that's
   really made, but a canceled lesson would then pay differently from a taught one.
6. **Does a day end at midnight, for someone who works through it?** Yes, in three ways. The other
   reading would end it at a long rest.
   - A trip across midnight isn't paid, so it doesn't shorten a gap. From a lesson that ends at 23:30
     at the Lido to one at 00:40 at the School, 50 minutes are unpaid. At noon they'd be paid.
   - Lessons at 23:30, 00:10 and 16:00 earn no premium, since the first block is the day before's.
   - A lesson from 23:59 counts wholly toward the day before, so the next date can have more than
     the daily limit in the water with no warning.
7. **Does a change of the clocks count?** No, times are read off the wall clock. A gap across the
   change is measured an hour too long or too short. Counting it would need the roster's time zone.

## Rules that must always hold
1. Every minute that I teach is paid.
2. A gap at or below the agreed length is always paid.
3. No minute is paid twice, even when a top-up reaches into my next block or past midnight.
4. Whenever I'm called in, I'm paid for at least the minimum call.
5. A lesson canceled without enough notice pays as though I had taught it.
6. I get the premium for a long unpaid break in my day, and for nothing else.
7. Nobody is kept in the water past the limits without a warning, even by an extra lesson.

## Other rules
- Neither the order of the lessons in a roster nor what the pools are called changes anyone's pay.
- Changing and travel are work. A gap is the time that's left after them, and they count toward the
  minimum call.
- Travel is placed just before changing for the next lesson, and is from the pool of the lesson that
  ended last. Where lessons are too close for changing and travel, only the time between is paid.
- Where lessons start together or end together, as a replacement does with a canceled one, the
  longest of the possible trips is paid.
- A block belongs to the date of its first lesson, even if it runs past midnight. Only a break
  between two blocks of one date can earn a premium, and it's measured from the end of any top-up.
- Exactly the required notice is enough. A late cancellation brings its changing, travel, gaps,
  top-up and premium with it, but is never time in the water or a clash.
- Wages are rounded once for each instructor and day, to the nearest cent, with half a cent going up.
- Every minute of a taught lesson is in the water, and no other minute is. A lesson counts toward
  the daily limit of the date on which it starts. Reaching a limit exactly is allowed.
- Lessons that overlap, or leave no time to travel, get a warning and are still paid, each minute
  once. Two pools with a travel time of 0 are one site, where lessons can be back to back.
- A lesson is checked for a clash with one earlier lesson: the one that ends last, or in a tie the
  one that starts last, and then the last by its pool's name. So an overlap that has a warning can
  hide a rushed trip until it's resolved.
- Warnings don't change the exit code. A quote lists only those that the lesson causes or changes.
- Warnings are listed by date. A stretch has the date of its first lesson, and an overlap or a rushed
  trip has the date of its second. Cancellations are listed in order of time.
- Quotes that tie are in the order in which the roster lists the instructors.
- Names are matched exactly, including case.
