# Notes

## Open questions
1. **Should `null` count as left out for `higher_rates` and `travel`?** The owner says that any
   optional field but `days` and `dates` "still" does, but these two lists have always refused it.
   Today they still do, with a message that names the field, so nobody gets the wrong pay by it.

## Rules that must always hold
1. Every minute that I teach is paid.
2. A gap at or below the agreed length is always paid.
3. No minute is paid twice, even when a top-up reaches into my next block or past midnight.
4. Whenever I'm called in, I'm paid for at least the minimum call.
5. A lesson canceled without enough notice pays as though I had taught it.
6. I get the premium for a long unpaid break in my day, and for nothing else.
7. Nobody is kept in the water past the limits without a warning, even by an extra lesson.
8. Every paid minute is paid once, at the single highest rate that covers it.
9. Higher rates and overtime never lower my pay, or change which minutes are paid, the premiums or
   the warnings. Without them, every minute is paid at my hourly rate.
10. However the dates are divided into pay periods, my payroll totals add up to my pay, to the cent.
11. Every minute that's shown under a flat rate is paid at just that amount an hour, whoever works it.
12. In a roster with no flat rate, the percentages alone decide a minute's rate, whatever my hourly
    rate is, even 0.00.
13. Within its hours, a higher rate covers every day of the week and every date that it lists.
14. A trip from a lesson on another date is never paid, and never shortens a gap.

## Other rules

### Which minutes are paid
- Neither the order of the lessons in a roster nor what the pools are called changes anyone's pay.
- Changing and travel are work. A gap is the time that's left after them, and they count toward the
  minimum call.
- Every block has its own minimum, even one that a top-up reaches. With a two-hour minimum, blocks
  at 07:00–07:30 and 08:30–09:00 are paid from 07:00 to 10:30. So a lesson that joins two blocks or
  ends a long break can lower a day's pay, even if it's canceled late, and a quote can be negative.
- A short gap that's left after a top-up is paid.
- Travel is paid whenever two lessons in a row on one date are at different pools, even after a long
  break. Travel to the day's first pool isn't.
- Travel is placed just before changing for the next lesson, and is from the pool of the lesson that
  ended last. Where lessons are too close for changing and travel, only the time between is paid.
- Where lessons start together or end together, as a replacement does with a canceled one, the
  longest of the possible trips is paid. Of those that end together, only the ones with the next
  lesson's date count.
- A block belongs to the date of its first lesson, even if it runs past midnight. Only a break
  between two blocks of one date can earn a premium, and it's measured from the end of any top-up.
- Each long break earns a premium, unless the agreement gives a `max_per_day`.
- A day ends at midnight, even for someone who works through it. Lessons at 23:30, 00:10 and 16:00
  earn no premium, since the first block is the day before's.
- Times are read off the wall clock, and a change of the clocks is ignored.
- Exactly the required notice is enough. A late cancellation brings its changing, travel, gaps,
  top-up and premium with it, but is never time in the water or a clash.
- A late cancellation counts as taught, even where that costs its replacement some travel. If the
  two overlap, the trip is to whichever starts first and from whichever ends last, with no warning.

### What a minute is paid
- A higher rate covers each minute that meets all its conditions, so one with none covers them all.
  Its hours include `from` but not `until`, and wrap round midnight if `until` is earlier.
- Overtime covers an instructor's paid minutes in a week after the first `after_minutes`, counted in
  order of time, whatever their rate. A week begins at 00:00 on `week_starts`. Only the roster's
  lessons are counted, so a roster has to hold whole weeks for its overtime to be right.
- All paid minutes count alike: lessons, changing, travel, gaps, top-ups and late cancellations.
- A minute's own date and time decide its rate and its week, but its money goes to its block's day.
  So a rate for "Fri" from 19:00 until 07:00 covers early Friday, and not early Saturday.
- A higher rate is a `percent` of the instructor's own rate, or a flat `hourly_rate` in its place.
  Overtime is always a percentage.
- Rates never stack. A minute goes to whichever pays that instructor most, compared exactly, so a
  flat 26.88 beats 125% of 21.50. A tie goes to the first listed, with overtime last. A minute that no
  rate covers is "ordinary". Premiums aren't raised.
- Someone whose own rate is above a flat rate keeps their own, and those minutes aren't shown under
  the flat rate. One that's equal to their own applies.
- Of two percentages the higher wins, even on an hourly rate of 0.00, where both pay nothing. Only the
  winner is compared with the flat rates.
- Wages are rounded once for each instructor and day, to the nearest cent, with half a cent going up.
- A quote's cost is the whole change in pay, including overtime that it pushes onto later days.
- A roster is refused for a number out of range, a bad day, date or time, an empty `days` or `dates`,
  only one of `from` and `until`, or the two equal. So is a rate's name that's blank, repeated,
  "ordinary" or "overtime". A day or a date that's listed twice counts once.
- A roster is refused if a higher rate has both `percent` and `hourly_rate`, or neither.
- `null` is refused for a rate's `days` or `dates`, and for the lists `higher_rates` and `travel`.
  Any other optional field that's `null` counts as left out.
- A rate with both `days` and `dates` is refused, even if they coincide. Either may go with hours.

### Warnings
- Every minute of a taught lesson is in the water, and no other minute is. A lesson counts toward
  the daily limit of the date on which it starts, wholly, even if it starts at 23:59. Reaching a
  limit exactly is allowed.
- Lessons that overlap, or leave no time to travel, get a warning and are still paid, each minute
  once. Two pools with a travel time of 0 are one site, where lessons can be back to back.
- A lesson is checked for a clash with one earlier lesson: the one that ends last, or in a tie the
  one that starts last, and then the last by its pool's name. So an overlap that has a warning can
  hide a rushed trip until it's resolved.
- Warnings don't change the exit code. A quote lists only those that the lesson causes or changes.

### What's printed
- A day with any minute that isn't ordinary has a `Rates:` line after its blocks. It gives the
  ordinary minutes, then the higher rates as listed, then overtime, leaving out any with none. A flat
  rate is shown with two decimal places, as in `holiday 60 at 34.00 an hour`.
- `payroll` prints only CSV, with no warnings, for the days from `--from` to `--to`, both included.
  It has a column for every rate, and a row for every instructor in the roster's order. A block's
  minutes go with its day, and paid minutes outside the range still count toward their week's overtime.
- Control characters, direction marks and line separators in names are replaced with U+FFFD when
  they're printed, by all three commands.
- In the CSV, a field with a comma or a double quote goes in double quotes, with inner ones doubled.
- A name that starts with `=`, `+`, `-` or `@` goes into the CSV as it is, since the payroll program
  matches names exactly.
- Warnings are listed by date. A stretch has the date of its first lesson, and an overlap or a rushed
  trip has the date of its second. Cancellations are listed in order of time.
- Quotes that tie are in the order in which the roster lists the instructors.
- Names are matched exactly, including case. Only an instructor's is refused for white space at an
  end, and not a pool's or a rate's.
