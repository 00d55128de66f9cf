// Why the rows of several periods add up to the pay for all their days.
part of payroll

spec fn cents(days: [Day]) -> Int {
  days.sum(day => day.wages.units) + days.sum(day => day.premiums.units)
}

spec fn cents_in(periods: [Period], days: [Day]) -> Int {
  periods.sum(period => cents(days_in(days, period)))
}

proof fn rows_add_up(rows: [Row], periods: [Period], days: [Day]) {
  require rows.size == periods.size
  require every i in 0..rows.size {
    rows[i].wages.units + rows[i].premiums.units == cents(days_in(days, periods[i]))
  }

  claim rows.sum(row => row.wages.units + row.premiums.units) == cents_in(periods, days)

  last = rows.size - 1
  if last >= 0 { rows_add_up(rows[..last], periods[..last], days) }
}

proof fn each_day_counts_once(periods: [Period], days: [Day]) {
  require every day in days { times_included(periods, day) == 1 }

  claim cents_in(periods, days) == cents(days)

  if days.last() is some(day) {
    each_day_counts_once(periods, days[..days.size - 1])
    one_more_day(periods, days[..days.size - 1], day)
  }
}

proof fn one_more_day(periods: [Period], days: [Day], day: Day) {
  claim cents_in(periods, days + [day])
    == cents_in(periods, days)
      + times_included(periods, day) * (day.wages.units + day.premiums.units)

  if periods.size > 0 { one_more_day(periods[..periods.size - 1], days, day) }
}
