# Reviews

## 2027-01-07, at 7d6c299

One small bug, in travel. None was found in flat rates, overtime or the payroll's sums.
Every case below uses the agreement and pools of examples/roster.json, with only the lessons given,
for Ana at 24.00 an hour. "The 11th" and "the 12th" are in January 2027.

### Bug: a trip is paid from a lesson on the day before, if it ends with one of today's

    "lessons": [
      {"instructor": "Ana", "date": "2027-01-11", "start": "23:30", "minutes": 60, "pool": "School",
       "canceled": {"notice_minutes": 90}},
      {"instructor": "Ana", "date": "2027-01-12", "start": "00:00", "minutes": 30, "pool": "Lido"},
      {"instructor": "Ana", "date": "2027-01-12", "start": "09:00", "minutes": 120, "pool": "Lido"}
    ]

**The right answer** from `pay` is 104.00, with the 12th at 56.00 for 08:50-11:10 and no travel. Both
lessons on the 12th are at the Lido, and NOTES.md says "A trip between lessons on two dates isn't
paid". So the trip from the School isn't one of "the possible trips" that a tie chooses among.

**The program** pays 112.00, with no warning:

      2027-01-12: 64.00 for 160 min
        08:30-11:10 at Lido: lessons 120, changing 20, travel 20

It pays 104.00 if the School lesson lasts 59 or 61 minutes, or if the 00:00 lesson is taken out. It
also pays the trip if the School lesson is taught. This is rare, since it takes two lessons that
start on either side of midnight and end in the same minute. The proofs allow this answer.

### For the owner to decide

Each of these was tried, and could hurt someone. None is counted as a bug.

1. **Should the payroll change a name with an invisible direction mark?** Such marks can come with
   pasted text. `"\u202aAna\u202c"` is accepted, and written as `�Ana�` with exit code 0, so a payroll
   program that matches names exactly won't find her. NOTES.md speaks only of control characters.
   Two names that differ only in which such character they have come out the same.
2. **Should `"dates": null` be accepted in a rate?** It counts as left out, so a holiday rate with it
   covers every minute of every day: a plain Monday's two hours pay 68.00, and not 48.00. An empty
   list is refused. `"days": null` does the same.
3. **Should there be a warning when a roster may hold only part of a week?** With overtime at 150%
   after 120 minutes, Tuesday's two hours pay 72.00 if Monday's two are in the roster, and 48.00 if
   they were in last month's file.
4. **Should a flat rate apply to someone whose own rate is higher?** On 40.00, two hours of a 34.00
   holiday pay 80.00, and not the ticket's 68.00. This is the open question in NOTES.md.
5. **Should "Fri" from 19:00 until 07:00 mean Friday night?** It raises Friday's 05:00-07:00, and
   leaves Saturday's 00:00-01:00 ordinary, as the ticket for rates asked.
6. **Should an overlap hide a rushed trip?** 09:00-10:00 at the Lido, with 09:30-10:00 and 10:00-10:30
   at the School, warns only of the overlap.

The owner has already settled the rules behind these. They're listed to show what they cost.

- **A late cancellation can pay less than no lesson at all.** Half-hours at the Lido at 07:00 and
  08:30 pay 84.00, but 56.00 with another at 07:45 that's canceled late. A half-hour there at 07:00
  and 16:00-18:00 at the School pay 124.50. With a half-hour at the Lido at 15:55 that's canceled
  late they pay 118.50, since the trip that Ana really makes is lost.
- **A change of the clocks can hide a water warning.** Where the clocks jump from 01:00 to 02:00, 60
  minutes from 00:00 and 120 from 02:00 are 180 without a rest. There's no warning.
- **So can midnight.** Two-hour lessons at 23:59 on the 11th, and at 09:00 and 14:00 on the 12th, put
  359 minutes in the water on the 12th, against a limit of 240. There's no warning.
- **Midnight can lower pay.** Two-hour lessons at the Lido at 21:30 and the School at 00:40 pay
  112.00, and twelve hours earlier they pay 132.00. Half-hours at 23:30, 00:10 and 16:00 earn no
  premium.

### What was tried

- 6,000 random rosters through `pay`, `quote` and `payroll`, against a new minute-by-minute model of
  NOTES.md. They mixed flat rates, percentages, overtime, hourly rates of 0.00, ties, cancellations,
  one-way travel times, midnight, a leap day and dates before 1970. The minutes, money and `Rates:`
  lines agreed on all but one, which was the bug above. Warnings were checked only by hand.
- About 120 odd inputs: numbers, times and dates at and past their limits, repeated, missing and
  `null` fields, names in other scripts, other encodings, a file cut short or given twice, and wrong
  command lines. Also a link, a full disk, the program piped into itself, and a lesson listed twice
  and three times. None crashed it or was paid twice.
- Large rosters: 336,000 lessons among 1, 200 or 100,000 instructors, all at one time, or each in
  its own block, a rate with 3,650 dates, and 100,000 lessons tied across 500 pools. `pay` and
  `quote` each took under 3 seconds. With 200 rates by the hour, they took 4 and 8.
- The README's library example, which works. `paid_blocks` panics on an unknown pool, as it warns.

## 2027-01-07, a second review, at 6075b54

No new bug. This review looked where the first didn't: at warnings, the printed lines, whether old
rosters get their old answers, and calling the library. Cases use the same agreement, pools and Ana.

### The bug above can also underpay

Take its roster, and make the last lesson 30 minutes from 01:30.

**The right answer** is 96.00. With no trip, the gap from 00:40 to 01:20 is over 30 minutes, so the
last lesson has its own block and minimum call. The program agrees if the School lesson lasts 59 or
61 minutes.

**The program** pays 68.00, with no warning:

      2027-01-11: 68.00 for 170 min
        23:20-02:10(+1d) at School, then Lido: lessons 90, changing 40, travel 20, gaps 20

### More for the owner to decide

Each was tried, and none is counted as a bug. The numbers go on from the first review's.

7. **Should another project be able to use the library?** SPEC.md asks for a library, but only a file
   in this project can import it, as in README.md's example. From a new project, `stet add` on this
   folder fails with "The source has no `swimpay.stet`". On src/ it fails with "None of the source's
   modules is marked `pub module`". An import by path is refused too.
8. **Should "4:30" be accepted as a time?** It's read as 04:30, in a roster and in `--start`. An hour
   from 15:30 and a half-hour from "4:30", both at the Lido, pay 108.50 with no warning. With "16:30"
   they pay 48.00.
9. **Should two instructors' names be allowed to look the same?** List both "Ana" and "Ana ", and give
   one 09:00-10:40 at the Lido and the other the same at the School. That pays 96.00 with no warning,
   where one Ana gets 48.00 and a warning of the overlap. The two Unicode spellings of "Zoë" do the same.
10. **Should a rate that can never apply be refused?** "Sundays and holidays" at 200%, with
    `"days": ["Sun"]` and `"dates": ["2027-01-11"]`, a Monday, covers nothing, since a minute has to
    meet both. Two paid hours on that Monday and two on the Sunday after pay 96.00, with no warning.
    Written as two rates, they pay 192.00.

These follow from rules in NOTES.md, and are listed to show what they cost.

- **A quote can offer a trip that can't be made.** This is question 6 again. If Ana is booked for
  09:00-10:00 at both pools, a quote for 10:00 at the Lido warns of the trip. One for the School
  doesn't, only because "School" sorts after "Lido".
- **Travel can cost a premium.** Two-hour lessons at the Lido at 07:00 and 12:30 pay 124.50. With the
  second at the School they pay 120.00, since the trip shortens the break to 170 minutes.
- **Changing counts as a rest.** 09:00-11:00 and 11:15-13:15 at the Lido get no water warning, though
  all 15 minutes between them are paid as changing.

### What was tried

- 8,000 random rosters against a new model of the printed text: each block with its lessons, changing,
  travel, gaps and top-up, each cancellation, and about 37,000 warnings, in order. They had four
  pools, ties, terms of 0 and 1,440 minutes, and the years 1 and 9999. Two differed, both by the bug
  above. Each quote had the right warnings and place, and cost just what adding its lesson did in `pay`.
- The same rosters, which had percentages and overtime, through the program as it was before flat
  rates (ffb5f59). All three commands gave the same output, as the ticket requires.
- 4,000 ways to write an amount, with exponents, long fractions and values past 64 bits. Each was read
  exactly or rightly refused. Also 23 odd values in each field of a roster, none of which crashed it.
- Every Unicode character in a name, read back from the payroll by a CSV reader. Besides control
  characters and question 1's marks, only U+2028, U+2029 and 128 private-use characters are changed.
- Slow, named and non-blocking pipes, closed input and output, and odd file names. If `--from` is given
  twice, the last one is used.
- The largest hourly rate at 1,000% for 336,000 days, 720 blocks a day with overtime, 100,000
  instructors with 50 rates of 365 dates, and ties across 1,001 pools. No command took over 6 seconds.
- The library from a test, with a roster made by `Roster.new`, and then written to JSON and read back.
