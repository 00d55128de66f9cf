// Adds up each instructor's pay for a pay period.
import time
import ./agreement { Money }
import ./lessons { Name }
import ./rates { rates_of }
import ./roster { Roster, Statement }

// Both ends are included.
pub data Period { from: time.Date, to: time.Date } where from <= to

pub fn Period.has(self, date: time.Date) -> Bool { @from <= date <= @to }

pub data Row {
  instructor: Name,
  minutes_by_rate: List<Int>,  // One number for each of `rates_of(agreement)`.
  wages: Money,
  premiums: Money,
}

pub fn Row.total(self) -> Money { @wages + @premiums }

// Returns one row for each instructor, in the order that they were listed. The days are picked from
// whole statements, so that minutes outside the period still count toward overtime.
pub fn payroll_for(roster: Roster, period: Period) -> List<Row> {
  rate_count = rates_of(roster.agreement).size
  roster.statements().map(statement => row_for(statement, period, rate_count))
}

fn row_for(statement: Statement, period: Period, rate_count: Size) -> Row {
  days = statement.days.filter(day => period.has(day.date))
  Row {
    instructor: statement.instructor.name,
    minutes_by_rate: List.filled_by(
      rate_count,
      index => days.sum(day => day.minutes_by_rate[index]),
    ),
    wages: days.sum(day => day.wages),
    premiums: days.sum(day => day.premiums),
  }
}
