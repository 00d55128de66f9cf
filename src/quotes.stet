// Prices one extra lesson for each instructor.
import time
import ./agreement { Agreement, Money, WaterLimits }
import ./bookings { Booking, taught_lessons }
import ./clock { Instant }
import ./lessons { Lesson, Name, in_order }
import ./pools { Pools }
import ./roster { Roster, Schedule, Statement }
import ./warnings { Warning, is_past_a_limit, is_too_long, takes_in }
import ./water { wet_minutes, wet_minutes_on }

part proofs/extra

// What would change if one instructor took the lesson. The numbers can be negative, since a lesson
// may join two blocks that each had a minimum call, or end a long break.
pub data Quote { instructor: Name, cost: Money, paid_minutes: Int, new_warnings: List<Warning> }

// Each warning is listed once for every time that it comes up after, and didn't before.
spec fn are_added(added: [Warning], before: [Warning], after: [Warning]) -> Bool {
  every warning: Warning {
    added.count_of(warning) == max(after.count_of(warning) - before.count_of(warning), 0)
  }
}

// Nobody is offered more time in the water, past either limit, without a warning.
spec fn warns_of_added_water(
  warnings: [Warning],
  before: [Lesson],
  after: [Lesson],
  date: time.Date,
  limits: WaterLimits,
) -> Bool {
  that_day = wet_minutes_on(after, date)
  warns_of_day = any warning in warnings {
    warning is :long_day(on, minutes) and on == date and minutes == that_day
  }

  (warns_of_day or that_day <= max(wet_minutes_on(before, date), limits.max_daily_minutes))
    and every from: Instant {
      every to: Instant {
        if is_too_long(after, limits, from, to)
            and wet_minutes(after, from, to) > wet_minutes(before, from, to) {
          any warning in warnings {
            warning is :long_stretch(stretch) and takes_in(stretch, after, from, to)
          }
        }
      }
    }
}

spec fn may_come_before(first: Quote, second: Quote) -> Bool {
  if first.new_warnings.is_empty() == second.new_warnings.is_empty() {
    first.cost <= second.cost
  } else {
    first.new_warnings.is_empty()
  }
}

// Returns those who could take the lesson with no new warning first, and each group cheapest first.
pub fn quote_extra(roster: Roster, extra: Lesson) -> List<Quote> {
  claim fails == not roster.pools.has(extra.pool)
  claim if succeeds {
    is_permutation(
      result,
      roster.schedules.map(schedule => quote(schedule, extra, roster.agreement, roster.pools)),
    )
  }

  claim if succeeds {
    every j in 0..result.size {
      every i in 0..j { may_come_before(result[i], result[j]) }
    }
  }

  if not roster.pools.has(extra.pool) { fail pools.Problem.unknown_pool(extra.pool) }

  quotes = roster.schedules.map(schedule => quote(schedule, extra, roster.agreement, roster.pools))
  quotes.sorted_by(each_quote => (not each_quote.new_warnings.is_empty(), each_quote.cost.units))
}

// This compares whole statements, since a lesson can change another day's pay too, by being near
// midnight or by pushing that day into overtime.
fn quote(schedule: Schedule, extra: Lesson, agreement: Agreement, pools: Pools) -> Quote {
  spec now = schedule.statement(agreement, pools)
  spec with_extra = Schedule {
    ..schedule,
    bookings: schedule.bookings + [Booking { lesson: extra }],
  }.statement(agreement, pools)

  claim result.instructor == schedule.instructor.name
  claim now.total() + result.cost == with_extra.total()
  claim now.days.sum(day => day.paid_minutes) + result.paid_minutes
    == with_extra.days.sum(day => day.paid_minutes)
  claim are_added(result.new_warnings, now.warnings, with_extra.warnings)

  spec teaches = in_order(taught_lessons(schedule.bookings))
  spec would_teach = in_order(taught_lessons(schedule.bookings + [Booking { lesson: extra }]))

  claim warns_of_added_water(result.new_warnings, teaches, would_teach, extra.date, agreement.water)

  extended = Schedule { ..schedule, bookings: schedule.bookings + [Booking { lesson: extra }] }
  before = schedule.statement(agreement, pools)
  after = extended.statement(agreement, pools)
  new_warnings = added_warnings(before.warnings, after.warnings)
  proof extra_is_taught(schedule.bookings, extended.bookings, extra)
  proof added_water_is_new(
    new_warnings, before.warnings, after.warnings, teaches, would_teach, extra, agreement.water,
  )
  Quote {
    instructor: schedule.instructor.name,
    cost: after.total() - before.total(),
    paid_minutes: paid_minutes(after) - paid_minutes(before),
    new_warnings,
  }
}

fn paid_minutes(statement: Statement) -> Int { statement.days.sum(day => day.paid_minutes) }

// Warnings are counted, so that one more of a kind that was already there is still new.
fn added_warnings(before: [Warning], after: [Warning]) -> List<Warning> {
  claim are_added(result, before, after)

  var unmatched = Map<Warning, Int>(), added = List<Warning>()
  for index, warning in before {
    invariant every other: Warning {
      (unmatched.get(other) else 0) == before[..index].count_of(other)
    }

    unmatched.increment(warning)
  }

  for index, warning in after {
    invariant every other: Warning {
      (unmatched.get(other) else 0)
        == max(before.count_of(other) - after[..index].count_of(other), 0)
    }

    if edit unmatched.get(warning) is some(count) and count > 0 {
      count -= 1
    } else {
      added.push(warning)
    }
  }

  added
}
