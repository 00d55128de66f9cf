import json
import ./agreement { HigherRate, WaterLimits }
import ./blocks { paid_blocks }
import ./payroll { Period, payroll_for }
import ./roster { Instructor, Roster, Schedule }
import ./sample_json { example_json }
import ./samples { canceled, date, flat, lesson, rate, taught, terms, town }

test "a block names its pools, and marks a time on another date" {
  lessons = [lesson("00:05"), lesson("23:00"), lesson("23:50", pool: "School")]
  expect paid_blocks(lessons, terms(changing: 10), town()).map(block => block_text(block)) == [
    "23:55(-1d)-01:55 at Lido: lessons 30, changing 20, top-up 70",
    "22:50-00:50(+1d) at Lido, then School: lessons 60, changing 40, top-up 20",
  ]
}

expect warning_text(:long_day(date(11), 250), terms())
  == "250 min in the water that day (limit 240)"

expect warning_text(:overlap(lesson("07:00"), lesson("07:15")), terms())
  == "07:00-07:30 at Lido overlaps 07:15-07:45 at Lido"

expect warning_text(:rushed_trip(lesson("07:00"), lesson("07:45", pool: "School"), 5), terms())
  == "5 min too little to change and travel from 07:00-07:30 at Lido to 07:45-08:15 at School"

test "a name can't forge a line" {
  var out = ""
  add_line(edit out, "Ana\n  Pay: 999")
  expect out.lines().size == 1
}

test "an instructor's or a pool's name adds no line to the statements or the quotes" {
  name = each("Ben", "School")
  forged = Roster.from_json(example_json().replace(name, name + `\n  Pay: 999`))
  extra = lesson("16:00")
  plain = Roster.from_json(example_json())
  expect statements_text(forged.statements(), terms()).lines().size
    == statements_text(plain.statements(), terms()).lines().size
  expect quotes_text(quotes.quote_extra(forged, extra), terms()).lines().size
    == quotes_text(quotes.quote_extra(plain, extra), terms()).lines().size
}

test "direction marks and line separators in a name are replaced, as control characters are" {
  mark = each('\u{1b}', '\u{200e}', '\u{202a}', '\u{202e}', '\u{2066}', '\u{2028}', '\u{2029}')
  week = Roster.from_json(example_json().replace(`"Ana"`, json.quote("A{mark}na")))
  rows = payroll_for(week, Period { from: date(11), to: date(11) })
  printed = each(
    statements_text(week.statements(), terms()),
    quotes_text(quotes.quote_extra(week, lesson("16:00")), terms()),
    payroll_csv(rows, terms()),
  )
  expect printed.contains("A\u{fffd}na") and not printed.contains("{mark}")
}

test "a rate's name adds no line to a statement" {
  forged = HigherRate { name: "late\n  Pay: 999", amount: :percent(125) }
  agreement = Agreement { ..terms(), higher_rates: [forged] }
  instructor = Instructor { name: "Ana", hourly_rate: 24 }
  statement =
    Schedule { instructor, bookings: taught([lesson("07:00")]) }.statement(agreement, town())
  expect statement_text(statement, agreement).lines()[3]
    == "    Rates: late\u{fffd}  Pay: 999 120 at 125%"
}

test "a flat rate is shown in its listed place, with two decimal places" {
  rates = rates_of(Agreement { ..terms(), higher_rates: [flat(34), rate(150)] })
  day = Day {
    date: date(11),
    blocks: [],
    paid_minutes: 120,
    minutes_by_rate: [40, 60, 20],
    wages: 62,
    premium_count: 0,
    premiums: 0,
  }

  expect rates_text(day, rates) == "ordinary 40, flat 60 at 34.00 an hour, special 20 at 150%"
}

test "a payroll field is quoted just for a comma or a double quote, and adds no line" {
  (name, field, heading) = each(
    ("Lee, Ben", `"Lee, Ben"`, `"Lee, Ben min"`),
    (`a "b"`, `"a ""b"""`, `"a ""b"" min"`),
    ("a\r\nb", "a\u{fffd}\u{fffd}b", "a\u{fffd}\u{fffd}b min"),
    (" =O'Neil; é", " =O'Neil; é", " =O'Neil; é min"),
  )
  agreement = Agreement { ..terms(), higher_rates: [HigherRate { name, amount: :percent(125) }] }
  row = Row { instructor: name, minutes_by_rate: [1000, 2], wages: 3000, premiums: 0.40 }
  expect payroll_csv([row], agreement)
    == "instructor,ordinary min,{heading},wages,premiums,total\n{field},1000,2,3000.00,0.40,3000.40\n"
}

test "a name that a spreadsheet may take for a formula stays as it is in the payroll" {
  name = each("=Ana", "+early", "-1", "@Dee")
  agreement = Agreement { ..terms(), higher_rates: [HigherRate { name, amount: :percent(125) }] }
  row = Row { instructor: name, minutes_by_rate: [60, 0], wages: 24, premiums: 0 }
  expect payroll_csv([row], agreement)
    == "instructor,ordinary min,{name} min,wages,premiums,total\n{name},60,0,24.00,0.00,24.00\n"
}

expect payroll_csv([], terms()) == "instructor,ordinary min,wages,premiums,total\n"

test "a statement shows every day, cancellation and warning, in order" {
  bookings = [
    canceled(lesson("09:00", day: 13), 1440),
    canceled(lesson("16:00", day: 12), 1439),
  ][..] + taught([lesson("07:00", day: 12), lesson("07:15", day: 12), lesson("07:00", 250)])
  schedule = Schedule { instructor: Instructor { name: "Ana", hourly_rate: 24 }, bookings }
  expect statements_text([schedule.statement(terms(), town())], terms()) == """
    Ana, at 24.00 an hour
      2027-01-11: 100.00 for 250 min
        07:00-11:10 at Lido: lessons 250
      2027-01-12: 96.00 for 240 min + 12.50 for 1 long break = 108.50
        07:00-09:00 at Lido: lessons 45, top-up 75
        16:00-18:00 at Lido: lessons 30, top-up 90
      Canceled: 2027-01-12: 16:00-16:30 at Lido, too late, so paid
      Canceled: 2027-01-13: 09:00-09:30 at Lido, in time, so not paid
      Warning: 2027-01-11: 250 min in the water without a rest, 07:00-11:10 (limit 120)
      Warning: 2027-01-11: 250 min in the water that day (limit 240)
      Warning: 2027-01-12: 07:00-07:30 at Lido overlaps 07:15-07:45 at Lido
      Pay: 208.50

    Total pay: 208.50

    """
}

// No two of the agreement's lengths are the same here, so that one can't be shown for another.
test "a statement shows every block and premium of a day, and every kind of warning" {
  water = WaterLimits { max_stretch_minutes: 100, rest_minutes: 15, max_daily_minutes: 200 }
  agreement = Agreement { ..terms(), water }
  bookings = taught([
    lesson("06:00"),
    lesson("06:40", pool: "School"),
    lesson("12:00", pool: "School"),
    lesson("22:00", 150, "School"),
    lesson("00:15", pool: "School", day: 12),
  ])
  schedule = Schedule { instructor: Instructor { name: "Ana", hourly_rate: 24 }, bookings }
  expect statement_text(schedule.statement(agreement, town()), agreement) == """
    Ana, at 24.00 an hour
      2027-01-11: 162.00 for 405 min + 25.00 for 2 long breaks = 187.00
        06:00-08:00 at Lido, then School: lessons 60, travel 10, top-up 50
        12:00-14:00 at School: lessons 30, top-up 90
        22:00-00:45(+1d) at School: lessons 165
      Warning: 2027-01-11: 10 min too little to change and travel from 06:00-06:30 at Lido to 06:40-07:10 at School
      Warning: 2027-01-11: 165 min in the water without a rest, 22:00-00:45(+1d) (limit 100)
      Warning: 2027-01-11: 240 min in the water that day (limit 200)
      Warning: 2027-01-12: 22:00(-1d)-00:30 at School overlaps 00:15-00:45 at School
      Pay: 187.00


    """
}

test "every quote is shown, whether it costs or saves, with its own warnings" {
  rushed = Warning.rushed_trip(lesson("07:00"), lesson("07:45", pool: "School"), 5)
  offers = [
    Quote { instructor: "Ana", cost: -36, paid_minutes: -90, new_warnings: [] },
    Quote { instructor: "Ben", cost: -0.50, paid_minutes: 30, new_warnings: [] },
    Quote { instructor: "Cleo", cost: 0, paid_minutes: 0, new_warnings: [rushed] },
  ]
  expect quotes_text(offers, terms()) == """
    Ana: -36.00, for 90 fewer paid min
    Ben: -0.50, for 30 more paid min
    Cleo: 0.00, for 0 more paid min
      Warning: 2027-01-11: 5 min too little to change and travel from 07:00-07:30 at Lido to 07:45-08:15 at School

    """
}

expect quotes_text([], terms()) == "The roster has no instructors.\n"

expect quotes_text(
  [Quote { instructor: "Ana", cost: -36, paid_minutes: -90, new_warnings: [] }],
  terms(),
) == "Ana: -36.00, for 90 fewer paid min\n"
