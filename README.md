# Swim Teachers' Broken Days

A library that turns scattered swimming lessons into paid blocks, and `swimpay`, a small command
that drives it. It pays short gaps, tops blocks up to a minimum call, adds a premium for long unpaid
breaks, and pays higher rates and overtime. It warns about too long in the water, prices an extra
lesson for each instructor, and adds up a pay period.
[NOTES.md](NOTES.md) has the finer rules, and any open questions.

## The command

Build it with `stet release -o out/swimpay`.

    $ out/swimpay pay examples/roster.json
    Ana, at 24.00 an hour
      2027-01-11: 112.00 for 280 min + 12.50 for 1 long break = 124.50
        06:50-08:50 at Lido: lessons 90, changing 20, top-up 10
        15:30-18:10 at School: lessons 75, changing 40, travel 20, gaps 25
      Canceled: 2027-01-11: 17:15-18:00 at School, too late, so paid
      Pay: 124.50
    ...

    $ out/swimpay quote examples/roster.json --date 2027-01-11 --start 16:30 --minutes 30 --pool School
    Ana: 0.00, for 0 more paid min
    Cleo: 44.00, for 120 more paid min
    Ben: 14.34, for 40 more paid min
      Warning: 2027-01-11: 165 min in the water without a rest, 14:00-17:00 (limit 120)

    $ out/swimpay payroll examples/roster.json --from 2027-01-11 --to 2027-01-17
    instructor,ordinary min,wages,premiums,total
    Ana,280,112.00,12.50,124.50
    Ben,160,57.33,0.00,57.33
    Cleo,0,0.00,0.00,0.00

The payroll keeps a name that starts with `=`, `+`, `-` or `@` as it is, since a payroll program
matches names exactly. A spreadsheet may take such a name for a formula.

Quotes with no new warning come first, and then the cheapest. Give `-` as the roster to read standard
input. The exit code is 1 for a roster or a pool that's refused, 2 for a wrong command line or a file
that can't be read, and 3 if output was lost. A closed pipe, as with `| head`, ends it quietly with 141.

## The roster

Start from [examples/roster.json](examples/roster.json). An unknown field is refused.

| Field | Meaning |
|-|-|
| `agreement.changing` | Paid minutes before and after a lesson |
| `agreement.paid_gap_minutes` | A gap of this length or less is paid |
| `agreement.minimum_call_minutes` | A shorter block is topped up to this |
| `agreement.required_notice_minutes` | A lesson that's canceled with less notice is paid |
| `agreement.split_day` | Each unpaid break longer than `break_over_minutes` earns `premium`, up to an optional `max_per_day` |
| `agreement.water` | The most lesson minutes in a stretch and in a day. A gap of `rest_minutes` ends a stretch |
| `agreement.higher_rates` | Optional. Each has a `name`, either a `percent` or a flat `hourly_rate`, perhaps `days` ("Mon" to "Sun") or `dates` but not both, and perhaps `from` with `until` |
| `agreement.overtime` | Optional. A week's paid minutes past `after_minutes` are paid at `percent`. A week begins on the day `week_starts` |
| `pools`, `travel` | Every two pools need a travel time. The way back is the same, unless it's listed too |
| `instructors` | Each has a `name` and an `hourly_rate` |
| `lessons` | Each has an `instructor`, `date`, `start`, `minutes` and `pool`, and perhaps `canceled` with its `notice_minutes` |

An instructor's name can't start or end with white space, as Unicode defines it, such as a tab or a
no-break space. Names are otherwise matched exactly. So names that only look alike, such as two
spellings of "Zoë", are two people: each is paid, with no warning if their lessons overlap.

A time is on the 24-hour clock, with two digits for the hour, in a roster and in `--start`. So
"04:30" is the morning, and "4:30" is refused.

Lengths of time are whole minutes up to 1,440, though notice may be longer, and `after_minutes` goes
up to 10,080. Hourly rates, flat or not, and premiums have up to two decimal places, and go up to
10,000,000. A `percent` is a whole number from 101 to 1,000.

A rate's `days` or `dates` can't be empty or `null`, and a rate with neither applies every day. So in
a month without holidays, leave out the whole holiday rate.

With these lines in the example's agreement,

    "higher_rates": [
      {"name": "evening", "percent": 125, "from": "19:00", "until": "07:00"},
      {"name": "weekend", "percent": 150, "days": ["Sat", "Sun"]}
    ],
    "overtime": {"after_minutes": 240, "percent": 150, "week_starts": "Mon"},

the payroll gains a column for each of the three rates, and Ana's day reads:

      2027-01-11: 121.00 for 280 min + 12.50 for 1 long break = 133.50
        06:50-08:50 at Lido: lessons 90, changing 20, top-up 10
        15:30-18:10 at School: lessons 75, changing 40, travel 20, gaps 25
        Rates: ordinary 230, evening 10 at 125%, overtime 40 at 150%

A flat rate pays the same amount an hour to everyone, in place of their own rate:

    {"name": "holiday", "hourly_rate": 34, "dates": ["2027-01-01"]}

It's shown as `holiday 60 at 34.00 an hour`. Each minute goes to whichever rate pays that instructor
most, so someone whose own rate is above 34.00 keeps it, and has no minutes under "holiday".

## The library

Everything in src/ but main.stet is the library, which reads and prints nothing itself. From a file
in src/:

```stet
import io
import time
import ./clock { ClockTime }
import ./lessons { Lesson }
import ./payroll { Period, payroll_for }
import ./quotes { quote_extra }
import ./roster { Roster }

fn main() {
  week = Roster.from_json(io.read("examples/roster.json"))  // Or Roster.new, from your own values.
  for statement in week.statements() {
    Console.print("{statement.instructor.name} earns {statement.total()}")
  }

  date = time.Date { year: 2027, month: 1, day: 11 }
  extra = Lesson { date, start: ClockTime { since_midnight: 9 * 60 }, minutes: 30, pool: "Lido" }
  for quote in quote_extra(week, extra) { Console.print("{quote.instructor} costs {quote.cost}") }

  for row in payroll_for(week, Period { from: date, to: date }) {
    Console.print("{row.instructor} is due {row.total()}")
  }
}
```

A day and a payroll row each have `minutes_by_rate`, with one number for each rate that
`rates.rates_of(agreement)` lists.

## What's proved, and what's tested

The proofs cover any lessons and any agreement, whenever the program gives an answer. They measure
the code against plain definitions of the minutes that are owed (src/owed.stet), of their rates
(src/owed_rates.stet) and of time in the water (src/water.stet). Three limits apply throughout:
- The definitions were written from the rules in NOTES.md, but aren't proved to match them.
- Times are read off the wall clock. Pay and warnings ignore a change of the clocks.
- Only the roster's lessons count, so overtime is right only if the roster holds whole weeks.

Proved of a time: it's read only from the text that it's printed as, so never from "4:30".

Proved of the roster, once its JSON has been read:
- It's accepted if each lesson names a listed instructor and pool, each trip joins two different
  listed pools, every two pools have a travel time, and no pool, trip, instructor or rate is listed
  twice. It's refused if two rates have the same name.
- Each lesson goes to its own instructor alone, with its time, pool and notice unchanged, and is at
  one of the pools. Each travel time is the roster's, in the direction that it's listed.
- The paid lessons are exactly those that weren't canceled with enough notice, and every minute of
  one is paid on its instructor's statement. A late cancellation leaves the blocks, wages and
  premiums just as if the lesson had been taught.

Proved of pay:
- No minute is gained or lost at midnight, even at the end of a month or a year.
- The changing around a paid lesson is paid, and so is the travel between two in a row on one date,
  as far as there's time for it. Two lessons are in a row if no other paid lesson, even a canceled
  one, takes any of the time between them.
- No other travel is paid or shortens a gap. So none is from a lesson on another date.
- A gap between two paid minutes is paid if it's no longer than the agreed length.
- From the start of each block, every minute of the minimum call is paid.
- No other minute is paid, and none is paid twice, over all the days of a statement. The order of
  the lessons doesn't change which minutes those are.
- Each block is in one day, which has the date of its first lesson, and each date has one day. A
  day's wages are its minutes at their rates, to the nearest cent, and there's one premium for
  each long break between its blocks, up to `max_per_day`.
- A block's minutes of lessons, changing, travel, gaps and top-up add up to its length.
- A statement's total is the owed minutes at their rates, to within half a cent a day, plus those
  premiums. When `swimpay pay` succeeds, it has printed each statement once, ending in that total as
  its `Pay:` line, and then their sum as `Total pay:`.

Proved of higher rates, overtime and the payroll:
- Every paid minute is counted once, on its block's day, under a rate that covers it by its own
  date, time and week. No other rate that covers it would pay that instructor more. Of two
  percentages the higher wins, even on an hourly rate of 0.00. Any other tie goes to the first
  listed, then to overtime, and last to the ordinary rate.
- Within its hours, a rate covers every day of the week and every date that it lists.
- Every minute that's counted under a flat rate adds just that amount an hour to its day's wages,
  before they're rounded, whatever the instructor's own rate.
- With no flat rate, each minute goes to its highest percentage, and is paid that share of the
  instructor's own rate.
- Compared with the same agreement without them, higher rates and overtime never lower a day's wages
  or a statement's total, and leave the blocks, premiums and warnings as they were. Without them, a
  day's wages are its minutes at the hourly rate, to the nearest cent.
- The payroll has a row for each instructor, in order, with the sums of their statement's days in
  the period. However the dates are divided into pay periods, an instructor's rows add up to their
  statement's total, to the cent.

Proved of warnings and quotes:
- Taught lessons that pass the limit for a stretch or a day get a warning with the right minutes,
  and there's no such warning unless a limit is passed. A lesson that runs past midnight counts
  wholly toward the day on which it starts.
- Each taught lesson is compared with one earlier one: the one that ends last. There's a warning
  just when the two overlap, or there's a trip between them with too little time to change and travel.
- Warnings are in date order, and cancellations are in order of time.
- Each instructor gets one quote. Its cost and minutes are the change in their statement, and its
  warnings are just the new ones. It warns whenever the lesson adds time in the water past a limit.
- Quotes with no new warning come first, and each group is cheapest first.

Only tested:
- Before the proofs start: reading the command line, the file and its JSON, with its dates,
  times and days of the week, and refusing a rate with both `percent` and `hourly_rate`, or
  neither, with both `days` and `dates`, or with `null` for one of those two.
- After they stop: the exit codes, and all that's printed but the `Pay:` and `Total pay:` lines. So
  it's only tested that each day, block, rate, cancellation, warning, quote and CSV row is shown,
  with the right figures and under the right name.
- That adding one more rate to an agreement that has some never lowers a day's wages.
- Whether a paid minute counts as a lesson, changing, travel, a gap or a top-up.
- That renaming the pools changes nobody's pay, and the order of quotes that tie.
- Which date a warning is listed under, and that no warning is repeated unless a lesson is.
- That a roster which was accepted causes no crash. The lower-level functions, such as `paid_blocks`
  and `Schedule.statement`, panic on travel to an unknown pool, and their proofs say nothing of such
  a call.
- The built program, on 336,000 lessons. That takes under a second, and about 150 MB. Time and
  memory grow with the number of higher rates: with 200, it's about 5 seconds and 270 MB, and a quote
  takes twice as long.

Checked at run time: every number's range and every name in a roster, and that no sum overflows.
