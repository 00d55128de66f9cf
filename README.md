# Swim Teachers' Broken Days

A swimming instructor may teach three lessons at breakfast and two after school, at different pools.
This project works out what such a day pays. A supervisor writes a *roster*, which is a JSON file
with the lessons, the travel times and the pay agreement. From it, the `swimpay` command prints each
instructor's pay, warns about too long in the water, prices an extra lesson and adds up a pay
period. The work is done by a library, which the command drives.

The pay is worked out in these terms:
- A **block** is one unbroken spell of paid time. It holds lessons, the changing and travel around
  them, and any **gap** between them that's short enough to be paid.
- The **minimum call** is the least time that an instructor is paid for coming in, such as two
  hours.
- A **top-up** is the paid time that's added to the end of a shorter block, to bring it up to the
  minimum call.
- A **premium** is a fixed sum that's paid for a long unpaid break between two blocks of one day.
- A **higher rate** pays more at certain times, such as evenings or holidays. **Overtime** pays more
  once an instructor has been paid for enough minutes in a week.

[NOTES.md](NOTES.md) has the finer rules.

## Running the command

Build the command from the top of the project. That runs the proofs and the tests too, so the first
build takes a few minutes.

    $ stet release -o out/swimpay

`pay` prints a statement for each instructor, with their days, blocks, cancellations and warnings.

    $ out/swimpay pay examples/roster.json
    Ana, at 24.00 an hour
      2027-01-11: 112.00 for 280 min + 12.50 for 1 long break = 124.50
        06:50-08:50 at Lido: lessons 90, changing 20, top-up 10
        15:30-18:10 at School: lessons 75, changing 40, travel 20, gaps 25
      Canceled: 2027-01-11: 17:15-18:00 at School, too late, so paid
      Pay: 124.50

    Ben, at 21.50 an hour
      2027-01-11: 57.33 for 160 min
        13:50-16:30 at School: lessons 135, changing 25
      Warning: 2027-01-11: 135 min in the water without a rest, 14:00-16:20 (limit 120)
      Pay: 57.33

    Cleo, at 22.00 an hour
      Canceled: 2027-01-11: 09:00-09:45 at Lido, in time, so not paid
      Pay: 0.00

    Total pay: 181.83

Ana's morning of three lessons and changing comes to 110 minutes, so it's topped up by 10 to the
two-hour minimum call. Her long break before the afternoon earns the premium of 12.50.

`quote` shows what one more lesson would cost with each instructor. Those who could take it with no
new warning come first, and each group is cheapest first.

    $ out/swimpay quote examples/roster.json --date 2027-01-11 --start 16:30 --minutes 30 --pool School
    Ana: 0.00, for 0 more paid min
    Cleo: 44.00, for 120 more paid min
    Ben: 14.34, for 40 more paid min
      Warning: 2027-01-11: 165 min in the water without a rest, 14:00-17:00 (limit 120)

`payroll` adds up a pay period as CSV, with a column of minutes for each rate.

    $ out/swimpay payroll examples/roster.json --from 2027-01-11 --to 2027-01-17
    instructor,ordinary min,wages,premiums,total
    Ana,280,112.00,12.50,124.50
    Ben,160,57.33,0.00,57.33
    Cleo,0,0.00,0.00,0.00

Give `-` as the roster to read standard input. The exit code is 1 for a roster or a pool that's
refused, 2 for a wrong command line or a file that can't be read, and 3 if output was lost. A closed
pipe, as with `| head`, ends the command quietly with 141.

## Limits

- Only the roster's lessons count toward overtime, so it's right only if the roster holds whole
  weeks.
- Times are read off the wall clock. Pay and warnings ignore a change of the clocks.
- Names are matched exactly, including case. So names that only look alike, such as two spellings of
  "Zoë", are two people. Each is paid, with no warning if their lessons overlap.
- The payroll keeps a name that starts with `=`, `+`, `-` or `@` as it is, since a payroll program
  matches names exactly. A spreadsheet may take such a name for a formula.
- A roster of 336,000 lessons takes under a second, and about 150 MB. Time and memory grow with the
  number of higher rates. With 200, it can take about 5 seconds and 270 MB, and a quote twice as
  long.

## Writing a roster

Start from [examples/roster.json](examples/roster.json).

| Field | Meaning |
|-|-|
| `agreement.changing` | These minutes are paid before and after each lesson. |
| `agreement.paid_gap_minutes` | A gap of this length or less is paid. |
| `agreement.minimum_call_minutes` | A shorter block is topped up to this. |
| `agreement.required_notice_minutes` | A lesson that's canceled with less notice is paid. |
| `agreement.split_day` | Each unpaid break longer than `break_over_minutes` earns `premium`, up to an optional `max_per_day`. |
| `agreement.water` | This limits the lesson minutes in a stretch and in a day. A gap of `rest_minutes` ends a stretch. |
| `agreement.higher_rates` | This optional list is described below. |
| `agreement.overtime` | If this is given, a week's paid minutes past `after_minutes` are paid at `percent`. A week begins on the day `week_starts`. |
| `pools`, `travel` | Every two pools need a travel time. The way back takes as long, unless it's listed too. |
| `instructors` | Each has a `name` and an `hourly_rate`. |
| `lessons` | Each has an `instructor`, `date`, `start`, `minutes` and `pool`, and perhaps `canceled` with its `notice_minutes`. |

A roster is refused if it has an unknown field, if it lists a pool, trip, instructor or rate twice,
or if it breaks one of these rules:
- A time is on the 24-hour clock, with two digits for the hour, in a roster and in `--start`. So
  "04:30" is the morning, and "4:30" is refused.
- Lengths of time are whole minutes up to 1,440, though notice may be longer, and `after_minutes`
  goes up to 10,080.
- Hourly rates, flat or not, and premiums have up to two decimal places, and go up to 10,000,000. A
  `percent` is a whole number from 101 to 1,000.
- An instructor's name can't start or end with white space, as Unicode defines it, such as a tab or
  a no-break space. A pool's or a rate's name can.

### Higher rates and overtime

A higher rate has a `name`, and either a `percent` of the instructor's own rate or a flat
`hourly_rate`. It may list `days` ("Mon" to "Sun") or `dates`, but not both, and with neither it
applies every day. The list can't be empty, so in a month without holidays, leave out the whole
holiday rate. To limit a rate to certain hours, give it both `from` and `until`.

Add these lines to the example's agreement, above `"water"`:

    "higher_rates": [
      {"name": "evening", "percent": 125, "from": "19:00", "until": "07:00"},
      {"name": "weekend", "percent": 150, "days": ["Sat", "Sun"]}
    ],
    "overtime": {"after_minutes": 240, "percent": 150, "week_starts": "Mon"},

The payroll then gains a column for each of the three rates, and Ana's day reads:

      2027-01-11: 121.00 for 280 min + 12.50 for 1 long break = 133.50
        06:50-08:50 at Lido: lessons 90, changing 20, top-up 10
        15:30-18:10 at School: lessons 75, changing 40, travel 20, gaps 25
        Rates: ordinary 230, evening 10 at 125%, overtime 40 at 150%

A flat rate pays the same amount an hour to everyone, in place of their own rate:

    {"name": "holiday", "hourly_rate": 34, "dates": ["2027-01-01"]}

It's shown with two decimal places, as in `holiday 60 at 34.00 an hour`. Someone whose own rate is
above 34.00 keeps it, and has no minutes under "holiday".

## Using the library

Everything in src/ but main.stet is the library, which reads and prints nothing itself. Only a
program in this project can import it. It isn't a package, so another project can't `stet add` it.

Save this example as src/week.stet:

```stet
import io
import time
import ./clock { ClockTime }
import ./lessons { Lesson }
import ./payroll { Period, payroll_for }
import ./quotes { quote_extra }
import ./roster { Roster }

fn main() {
  week = Roster.from_json(io.read("examples/roster.json"))  // Or Roster.new, from your own values.
  for statement in week.statements() {
    Console.print("{statement.instructor.name} earns {statement.total()}")
  }

  date = time.Date { year: 2027, month: 1, day: 11 }
  extra = Lesson { date, start: ClockTime { since_midnight: 9 * 60 }, minutes: 30, pool: "Lido" }
  for quote in quote_extra(week, extra) { Console.print("{quote.instructor} costs {quote.cost}") }

  for row in payroll_for(week, Period { from: date, to: date }) {
    Console.print("{row.instructor} is due {row.total()}")
  }
}
```

package.stet lists the files that each program may read, and the command may read only those that
are named on its command line. So the example would be refused in place of src/main.stet. Give it a
block of its own, at the end of package.stet:

    limits src/week.stet
      may read examples/roster.json

Then run it from the top of the project:

    $ stet run src/week.stet
    Ana earns 124.50
    Ben earns 57.33
    Cleo earns 0.00
    Ana costs 20.00
    Cleo costs 44.00
    Ben costs 50.17
    Ana is due 124.50
    Ben is due 57.33
    Cleo is due 0.00

A day and a payroll row each have `minutes_by_rate`, with one number for each rate that
`rates.rates_of(agreement)` lists.

## What's proved, and what's tested

### The main promises

These are proved for any lessons and any agreement, once the roster has been read, whenever the
program gives an answer:

1. **Every minute that's owed is paid once, and no other minute is.** That covers lessons, changing,
   travel, short gaps and minimum calls, even across midnight.
2. **A lesson that's canceled without enough notice pays as though it had been taught.**
3. **Each minute is paid at the one rate that pays its instructor most,** of those that cover it.
   Higher rates and overtime never leave anyone with less than they'd get with none.
4. **The money adds up.** A day's wages are its minutes at their rates, to the nearest cent, and
   each long break between its blocks earns one premium, up to `max_per_day`. However the dates are
   divided into pay periods, an instructor's payroll rows add up to their statement's total.
5. **Taught lessons that pass a limit on time in the water always get a warning,** with the right
   minutes, and there's no such warning unless a limit is passed.
6. **A quote is the change that the lesson would make to the instructor's statement.** It warns
   whenever the lesson adds time in the water past a limit.

The proofs measure the code against plain definitions of the minutes that are owed (src/owed.stet),
of their rates (src/owed_rates.stet) and of time in the water (src/water.stet). Those were written
from the rules in NOTES.md, but aren't proved to match them.

### What's only tested

- Reading the command line, the file and its JSON is only tested. So are most refusals, such as that
  of a rate with both `days` and `dates`.
- The exit codes are only tested, and so is all that's printed but the `Pay:` and `Total pay:`
  lines. That includes showing each day, block, rate, cancellation, warning, quote and CSV row with
  the right figures, and under the right name.
- Tests alone check whether a paid minute counts as a lesson, changing, travel, a gap or a top-up,
  which date a warning is listed under, and the order of quotes that tie.
- Tests alone show that renaming the pools changes nobody's pay, that adding a rate to an agreement
  that has some never lowers a day's wages, and that no warning is repeated unless a lesson is.
- It's only tested that a roster which was accepted causes no crash. Lower-level functions, such as
  `paid_blocks` and `Schedule.statement`, panic on travel to an unknown pool, and their proofs say
  nothing of such a call.

The range of each number and the form of each name in a roster are checked as the program runs, and
so is overflow in any sum.

### The finer points that are proved

`stet prove --list-claims` lists every claim. The rules about pay are in src/proved/, by subject.

- **The roster.** A time is read only from the text that it's printed as. A roster whose names all
  match, with a travel time for every two pools, no trip from a pool to itself and nothing listed
  twice, is accepted, and one with two rates of the same name is refused. Each lesson goes unchanged
  to its own instructor alone, and the rates and travel times are the ones that were read.
- **Travel.** The trip between two paid lessons in a row on one date is paid, as far as there's time
  for it. Two are in a row if no other paid lesson takes any of the time between them. No other trip
  is paid or shortens a gap.
- **Blocks.** Each is in the day of its first lesson, and its minutes of lessons, changing, travel,
  gaps and top-up add up to its length. The order of the lessons doesn't change which minutes are
  paid.
- **Rates.** A minute's own date, time and week decide which rates cover it, and ties go as NOTES.md
  says. Within its hours, a rate covers every day and date that it lists. A flat rate pays just its
  amount, before the day is rounded. Rates leave the blocks, premiums and warnings as they were.
- **Clashes.** Each taught lesson is compared with the earlier one that ends last. There's a warning
  just when the two overlap, or there's a trip between them with too little time to change and
  travel.
- **Order.** Warnings are by date, cancellations by time and payroll rows as in the roster. Each
  instructor gets one quote, with just its new warnings, in the order given above.
- **Printing.** When `pay` succeeds, it has printed each statement once, ending in its total as the
  `Pay:` line, and then their sum as `Total pay:`.

To run all the checks, use `stet prove --thorough` and then `stet test --thorough --scripts`.
