import ./agreement { Agreement, Overtime, Price }
import ./lessons { Lesson }
import ./roster { Instructor }
import ./samples { Draft, RatesDraft, date, lesson, roster_of, terms }

fn period(from: Int, to: Int) -> Period { Period { from: date(from), to: date(to) } }

// Ana teaches all the lessons, and Zoe, who is listed first, teaches none.
fn zoe_and_ana(lessons: [Lesson], agreement: Agreement, hourly_rate: Price = 24) -> Roster {
  instructors = ["Zoe", "Ana"].map(name => Instructor { name, hourly_rate })
  roster_of(instructors, lessons.map(taught => ("Ana", taught)), agreement)
}

test "a period has the days at both its ends, and everyone gets a row" {
  lessons = [11, 12, 13, 14].flat_map(day => [lesson("07:00", day: day), lesson("16:00", day: day)])
  expect payroll_for(zoe_and_ana(lessons, terms()), period(12, 13)) == [
    Row { instructor: "Zoe", minutes_by_rate: [0], wages: 0, premiums: 0 },
    Row { instructor: "Ana", minutes_by_rate: [480], wages: 192, premiums: 25 },
  ]
}

test "a block past midnight is all in the period that has its day" {
  week = zoe_and_ana([lesson("23:30")], terms())
  expect payroll_for(week, period(11, 11))[1].minutes_by_rate == [120]
  expect payroll_for(week, period(12, 12))[1].minutes_by_rate == [0]
}

test "minutes before the period count toward its overtime" {
  overtime = Overtime { after_minutes: 150, percent: 150, week_starts: :mon }
  week = zoe_and_ana([lesson("07:00"), lesson("07:00", day: 12)], Agreement { ..terms(), overtime })
  expect payroll_for(week, period(12, 12))[1]
    == Row { instructor: "Ana", minutes_by_rate: [30, 90], wages: 66, premiums: 0 }
}

test "two periods add up to the statement, to the cent" (
  drafts: List<Draft>,
  rates: RatesDraft,
  hourly_rate: Price,
) {
  var agreement = rates.terms(hourly_rate)
  for index, edit rate in agreement.higher_rates { rate.name = "rate {index}" }
  week = zoe_and_ana(drafts.map(draft => draft.lesson()), agreement, hourly_rate)
  statement = week.statements()[1]
  cut = each(10, 11, 12)
  rows = [period(1, cut), period(cut + 1, 31)].map(part => payroll_for(week, part)[1])
  expect rows.sum(row => row.total()) == statement.total()
  expect rows.sum(row => row.minutes_by_rate.sum()) == statement.days.sum(day => day.paid_minutes)
}
