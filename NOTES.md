# Notes

[README.md](README.md) explains the terms, and gives the roster's format and limits.

## Rules that must always hold
1. Every minute that I teach is paid.
2. A gap at or below the agreed length is always paid, even one that's left after a top-up.
3. No minute is paid twice, even when a top-up reaches into my next block or past midnight.
4. Whenever I'm called in, I'm paid for at least the minimum call.
5. A lesson canceled without enough notice pays as though I had taught it, with its changing,
   travel, gaps, top-up and premium.
6. I get the premium for a long unpaid break in my day, and for nothing else.
7. Nobody is kept in the water past the limits without a warning, even by an extra lesson.
8. Every paid minute is paid at the single rate that pays me most, of those that cover it, so rates
   never stack. Of two percentages the higher wins, even if my hourly rate is 0.00, and only that
   winner is compared with the flat rates.
9. Higher rates and overtime never lower my pay, or change which minutes are paid, the premiums or
   the warnings. A minute that none of them covers is "ordinary", and is paid at my hourly rate.
10. However the dates are divided into pay periods, my payroll totals add up to my pay, to the cent.
11. Every minute that's shown under a flat rate is paid at just that amount an hour, whoever works
    it.
12. Within its hours, a higher rate covers every day of the week and every date that it lists.
13. A trip from a lesson on another date is never paid, and never shortens a gap.

## Other rules

### Which minutes are paid
- Neither the order of the lessons in a roster nor what the pools are called changes anyone's pay.
- A gap is the time that's left after changing and travel, which count toward the minimum call.
- Every block has its own minimum, even one that a top-up reaches. With a two-hour minimum, blocks
  at 07:00–07:30 and 08:30–09:00 are paid from 07:00 to 10:30. So a lesson that joins two blocks or
  ends a long break can lower a day's pay, even if it's canceled late, and a quote can be negative.
- Travel is paid whenever two lessons in a row on one date are at different pools, even after a long
  break. Travel to the day's first pool isn't.
- Travel is placed just before changing for the next lesson, and is from the pool of the lesson that
  ended last. Where lessons are too close for changing and travel, only the time between is paid.
- Where lessons start together or end together, as a replacement does with a canceled one, the
  longest of the possible trips is paid.
- If a late cancellation and its replacement overlap, the trip is to whichever starts first and from
  whichever ends last, with no warning, even where that costs the replacement some travel.
- A block belongs to the date of its first lesson, even if it runs past midnight, and its minutes
  and money go to that day.
- Only a break between two blocks of one date can earn a premium, and it's measured from the end of
  any top-up. So lessons at 23:30, 00:10 and 16:00 earn none, since the first block is the day
  before's.

### What a minute is paid
- All paid minutes count alike: lessons, changing, travel, gaps, top-ups and late cancellations.
- A higher rate covers each minute that meets all its conditions. Its hours include `from` but not
  `until`, and wrap round midnight if `until` is earlier. A day or a date that's listed twice counts
  once.
- A minute's own date and time decide its rate and its week. So a rate for "Fri" from 19:00 until
  07:00 covers early Friday, and not early Saturday.
- Overtime counts a week's paid minutes in order of time, whatever their rate, from 00:00 on
  `week_starts`.
- Rates are compared exactly, so a flat 26.88 beats 125% of 21.50. A tie goes to the first listed,
  then to overtime, and last to the ordinary rate. So a flat rate that equals someone's own applies.
- Wages are rounded once for each instructor and day, to the nearest cent, with half a cent going
  up.
- A quote's cost is the whole change in pay, including overtime that it pushes onto later days.

### What's refused
- `null` is refused for a rate's `days` or `dates`, and for the lists `higher_rates` and `travel`.
  Any other optional field that's `null` counts as left out.
- A rate's `from` and `until` can't be the same time.
- A name can't be blank, and a rate can't be called "ordinary" or "overtime".

### Warnings
- Every minute of a taught lesson is in the water, and no other minute is. A lesson counts toward
  the daily limit of the date on which it starts, wholly, even if it starts at 23:59. Reaching a
  limit exactly is allowed.
- A canceled lesson causes no warning, even if it's paid.
- Lessons that overlap, or leave no time to travel, get a warning and are still paid. Two pools with
  a travel time of 0 are one site, where lessons can be back to back.
- A lesson is checked for a clash with one earlier lesson: the one that ends last, or in a tie the
  one that starts last, and then the last by its pool's name. So an overlap that has a warning can
  hide a rushed trip until it's resolved.
- Warnings don't change the exit code. A quote lists only those that the lesson causes or changes.

### What's printed
- A day with any minute that isn't ordinary has a `Rates:` line after its blocks. It gives the
  ordinary minutes, then the higher rates as listed, then overtime, leaving out any with none.
- `payroll` prints only CSV, with no warnings, for the days from `--from` to `--to`, both included.
  It has a row for every instructor in the roster's order. Paid minutes outside the range still
  count toward their week's overtime.
- Control characters, direction marks and line separators in names are replaced with U+FFFD when
  they're printed, by all three commands.
- In the CSV, a field with a comma or a double quote goes in double quotes, with inner ones doubled.
- Warnings are listed by date. A stretch has the date of its first lesson, and an overlap or a
  rushed trip has the date of its second. Cancellations are listed in order of time.
- Quotes that tie are in the order in which the roster lists the instructors.
