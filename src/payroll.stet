// Adds up each instructor's pay for a pay period.
import time
import ./agreement { Money }
import ./lessons { Name }
import ./pay { Day, minutes_at }
import ./rates { rates_of }
import ./roster { Roster, Statement }

part proofs/periods

// Both ends are included.
pub data Period { from: time.Date, to: time.Date } where from <= to

pub fn Period.has(self, date: time.Date) -> Bool { @from <= date <= @to }

pub data Row {
  instructor: Name,
  minutes_by_rate: List<Int>,  // One number for each of `rates_of(agreement)`.
  wages: Money,
  premiums: Money,
}

pub fn Row.total(self) -> Money {
  claim result.units == @wages.units + @premiums.units

  @wages + @premiums
}

spec fn days_in(days: [Day], period: Period) -> [Day] {
  days.filter(day => period.from <= day.date and day.date <= period.to)
}

// The row has the sums of the statement's days in the period.
spec fn is_row_for(row: Row, statement: Statement, period: Period, rate_count: Int) -> Bool {
  days = days_in(statement.days, period)
  row.instructor == statement.instructor.name
    and row.wages.units == days.sum(day => day.wages.units)
    and row.premiums.units == days.sum(day => day.premiums.units)
    and row.minutes_by_rate.size == rate_count
    and every i in 0..rate_count { row.minutes_by_rate[i] == minutes_at(days, i) }
}

// Returns one row for each instructor, in the order that they were listed. The days are picked from
// whole statements, so that minutes outside the period still count toward overtime.
pub fn payroll_for(roster: Roster, period: Period) -> List<Row> {
  spec statements = roster.statements()

  claim result.size == statements.size
  claim every i in 0..result.size {
    is_row_for(result[i], statements[i], period, rates_of(roster.agreement).size)
  }

  rate_count = rates_of(roster.agreement).size
  roster.statements().map(statement => row_for(statement, period, rate_count))
}

fn row_for(statement: Statement, period: Period, rate_count: Size) -> Row {
  claim is_row_for(result, statement, period, rate_count)

  days = statement.days.filter(day => period.has(day.date))
  Row {
    instructor: statement.instructor.name,
    minutes_by_rate: List.filled_by(
      rate_count,
      index => days.sum(day => day.minutes_by_rate[index]),
    ),
    wages: days.sum(day => day.wages),
    premiums: days.sum(day => day.premiums),
  }
}

// Take any periods, in any order, that have each of an instructor's days once. Their rows in those
// periods' payrolls add up to their statement's total.
pub proof fn periods_add_up_to_the_pay(roster: Roster, who: Int, periods: [Period], rows: [Row]) {
  require 0 <= who < roster.schedules.size, rows.size == periods.size
  require every i in 0..periods.size {
    payroll_for(roster, periods[i]) returns _
      and payroll_for(roster, periods[i]).get(who) == rows[i]
  }

  claim if roster.statements() returns statements
      and statements[who].total() returns total
      and every day in statements[who].days { times_included(periods, day) == 1 } {
    rows.sum(row => row.wages.units + row.premiums.units) == total.units
  }

  if roster.statements() returns statements {
    days = statements[who].days
    rows_add_up(rows, periods, days)
    if every day in days { times_included(periods, day) == 1 } {
      each_day_counts_once(periods, days)
    }
  }
}

spec fn times_included(periods: [Period], day: Day) -> Int {
  periods.count(period => period.from <= day.date and day.date <= period.to)
}
