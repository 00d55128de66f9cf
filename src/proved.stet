// The pay rules that span several blocks or calls, stated as an instructor would check them.
import ./agreement { Agreement, Price, SplitDay, is_plain }
import ./blocks {
  Block, are_blocks_for, are_in_order, covers, is_paid, minimum_end, paid_blocks, pays,
  is_topped_up,
}
import ./bookings { Booking, owed_lessons, paid_lessons }
import ./clock { Instant }
import ./lessons { Lesson, a_tie_goes_to_the_later_date, came_from, in_order }
import ./owed { Duty, bridges, duties_of, is_call, is_owed, owed_until, travel_before }
import ./owed_rates {
  applies, exact_wages, flat_amount_of, hourly_pay_of, is_flat, is_highest, is_highest_percentage,
  minutes_owed, percent_of,
}
import ./pay { Day, has_its_rates, is_priced, minutes_at, paid_days, plain_cents, premiums_owed }
import ./pools { Pools }
import ./rates { Rate, rates_of }
import ./roster { Entry, Input, Roster, Schedule }
import ./warnings { find_warnings }

part proofs/by_rate, proofs/flat, proofs/minutes, proofs/raises, proofs/totals

pub proof fn no_minute_is_paid_twice(
  lessons: [Lesson],
  agreement: Agreement,
  pools: Pools,
  minute: Instant,
) {
  claim paid_blocks(lessons, agreement, pools).count(block => pays(block, minute)) <= 1
}

// This covers a gap between any two paid minutes, whether of lessons, changing, travel or a top-up.
pub proof fn a_short_gap_is_paid(
  lessons: [Lesson],
  agreement: Agreement,
  pools: Pools,
  before: Instant,
  minute: Instant,
  after: Instant,
) {
  require before < minute < after, after - before - 1 <= agreement.paid_gap_minutes

  spec blocks = paid_blocks(lessons, agreement, pools)

  claim if is_paid(blocks, before) and is_paid(blocks, after) { is_paid(blocks, minute) }
}

pub proof fn every_call_is_paid_the_minimum(
  lessons: [Lesson],
  agreement: Agreement,
  pools: Pools,
  minute: Instant,
) {
  spec blocks = paid_blocks(lessons, agreement, pools)

  claim every block in blocks {
    if block.start <= minute < block.start + agreement.minimum_call_minutes {
      is_paid(blocks, minute)
    }
  }
}

// Between two lessons in a row on one date, the whole trip is paid, or all the time that there is.
// That holds even if other lessons end with the first, or start with the second.
pub proof fn travel_is_paid(
  lessons: [Lesson],
  agreement: Agreement,
  pools: Pools,
  from: Lesson,
  to: Lesson,
  minute: Instant,
) {
  require lessons.has(from), lessons.has(to), from.date == to.date
  require every other in lessons {
    other.ends_at() <= from.ends_at() or other.starts_at() >= to.starts_at()
  }

  require from.ends_at() <= minute < to.starts_at()
  require to.starts_at() - minute
    <= pools.trip_minutes(from.pool, to.pool) + agreement.changing.before_minutes

  claim if paid_blocks(lessons, agreement, pools) returns blocks { is_paid(blocks, minute) }

  // The trip is paid before the first of the lessons that start together.
  sorted = in_order(lessons)
  if sorted.find_where(lesson => lesson.starts_at() == to.starts_at()) is some(index) {
    prove sorted[..index].has(from)
    prove sorted[index..].has(to)
    prove came_from(sorted, index).ends_at() == from.ends_at()
    a_tie_goes_to_the_later_date(sorted, index, from)
    prove travel_before(sorted, index, pools) >= pools.trip_minutes(from.pool, to.pool)
    duty = duties_of(sorted, agreement, pools)[index]
    prove duty.start <= minute < duty.end
  }
}

// Ahead of its changing, a lesson brings no work but a trip between two lessons in a row on its own
// date. The paid minutes and the gaps are worked out from that work alone.
pub proof fn no_trip_is_from_another_date(
  lessons: [Lesson],
  agreement: Agreement,
  pools: Pools,
  index: Int,
) {
  require 0 <= index < lessons.size

  spec sorted = in_order(lessons)
  spec lesson = sorted[index]
  spec duty = duties_of(sorted, agreement, pools)[index]
  spec trip = lesson.starts_at() - agreement.changing.before_minutes - duty.start

  claim trip == 0 or any from in sorted {
    from.date == lesson.date
      and from.ends_at() <= duty.start
      and (every other in sorted {
        other.ends_at() <= from.ends_at() or other.starts_at() >= lesson.starts_at()
      })
      and any to in sorted {
        to.starts_at() == lesson.starts_at() and trip <= pools.trip_minutes(from.pool, to.pool)
      }
  }
}

// Nothing more is paid than is owed, and nothing less.
pub proof fn just_what_is_owed_is_paid(
  lessons: [Lesson],
  agreement: Agreement,
  pools: Pools,
  minute: Instant,
) {
  spec duties = duties_of(in_order(lessons), agreement, pools)

  claim if paid_blocks(lessons, agreement, pools) returns blocks {
    is_paid(blocks, minute) == is_owed(duties, agreement, minute)
  }

  if paid_blocks(lessons, agreement, pools) returns blocks {
    paid_is_owed(blocks, duties, agreement, minute)
    owed_is_paid(blocks, duties, agreement, minute)
  }
}

// Over all of a statement's days, a minute is paid once if it's owed, and otherwise not at all.
pub proof fn a_statement_pays_each_owed_minute_once(
  schedule: Schedule,
  agreement: Agreement,
  pools: Pools,
  minute: Instant,
) {
  spec lessons = paid_lessons(schedule.bookings, agreement)
  spec duties = duties_of(in_order(lessons), agreement, pools)

  claim if schedule.statement(agreement, pools) returns statement {
    statement.days.flat_map(day => day.blocks).count(block => pays(block, minute))
      == Int(is_owed(duties, agreement, minute))
  }

  if schedule.statement(agreement, pools) returns _ {
    no_minute_is_paid_twice(lessons, agreement, pools, minute)
    just_what_is_owed_is_paid(lessons, agreement, pools, minute)
  }
}

// Count the minutes that are owed, in a period that has them all, and compare the statement.
pub proof fn a_statement_totals_what_is_owed(
  schedule: Schedule,
  agreement: Agreement,
  pools: Pools,
  from: Instant,
  to: Instant,
) {
  spec lessons = paid_lessons(schedule.bookings, agreement)
  spec duties = duties_of(in_order(lessons), agreement, pools)

  require every minute: Instant {
    from <= minute < to or not is_owed(duties, agreement, minute)
  }

  spec minutes = range_list(from, to).count(minute => is_owed(duties, agreement, minute))
  spec split_day = agreement.split_day
  spec own_rate = schedule.instructor.hourly_rate

  // It has those minutes. With no higher rates or overtime, its total is those minutes at the
  // hourly rate, to within half a cent a day, and a premium for each long break.
  claim if schedule.statement(agreement, pools) returns statement
      and statement.total() returns total {
    days = statement.days
    rounding = (total.units - premium_cents(days, split_day)) * 60 - own_rate.units * minutes
    days.sum(day => day.paid_minutes) == minutes
      and if is_plain(agreement) { -29 * days.size <= rounding <= 30 * days.size }
  }

  // Under any agreement, each rate has just the owed minutes for which it's the highest.
  claim if schedule.statement(agreement, pools) returns statement
      and rates_of(agreement) returns rates {
    paid = statement.days.flat_map(day => day.blocks)
    every i in 0..rates.size {
      minutes_at(statement.days, i) == range_list(from, to).count(
        minute => is_owed(duties, agreement, minute)
          and is_highest(rates, own_rate, i, paid, minute)
      )
    }
  }

  // The total is those minutes at their rates, to within half a cent a day, and the premiums.
  claim if schedule.statement(agreement, pools) returns statement
      and statement.total() returns total
      and rates_of(agreement) returns rates {
    days = statement.days
    exact =
      range_list(0, rates.size).sum(i => minutes_at(days, i) * hourly_pay_of(rates[i], own_rate))
    rounding = (total.units - premium_cents(days, split_day)) * 6000 - exact
    -2999 * days.size <= rounding <= 3000 * days.size
  }

  if schedule.statement(agreement, pools) returns statement and rates_of(agreement) returns rates {
    days_add_up(statement.days, own_rate, rates, split_day)
    wages_add_up_by_rate(statement.days, rates, own_rate)
    if is_plain(agreement) { plain_days_add_up(statement.days, own_rate) }

    paid = statement.days.flat_map(day => day.blocks)
    prove every minute: Instant { is_paid(paid, minute) == is_owed(duties, agreement, minute) } by {
      just_what_is_owed_is_paid(lessons, agreement, pools, minute)
    }

    prove every block in paid { from <= block.start and block.paid_end <= to } by {
      prove is_paid(paid, block.start) and is_paid(paid, block.paid_end - 1)
    }

    lengths_count_the_minutes(paid, from, to)
    count_same(
      range_list(from, to),
      minute => is_paid(paid, minute),
      minute => is_owed(duties, agreement, minute),
    )
    prove every i in 0..rates.size {
      minutes_at(statement.days, i) == range_list(from, to).count(
        minute => is_owed(duties, agreement, minute)
          and is_highest(rates, own_rate, i, paid, minute)
      )
    } by {
      days_count_the_rate(statement.days, rates, own_rate, i, paid)
      blocks_count_the_rate(paid, rates, own_rate, i, paid, from, to)
      count_same(
        range_list(from, to),
        minute => is_paid(paid, minute) and is_highest(rates, own_rate, i, paid, minute),
        minute => is_owed(duties, agreement, minute)
          and is_highest(rates, own_rate, i, paid, minute),
      )
    }
  }
}

spec fn premium_cents(days: [Day], split_day: SplitDay) -> Int {
  split_day.premium.units * days.sum(day => premiums_owed(day.blocks, split_day))
}

// From the roster as the supervisor wrote it, to its instructor's statement.
pub proof fn only_enough_notice_takes_away_a_lessons_pay(
  input: Input,
  entry: Entry,
  minute: Instant,
) {
  require input.lessons.has(entry)
  require entry.canceled is not some(canceled)
    or canceled.notice_minutes < input.agreement.required_notice_minutes
  require 0 <= minute - clock.instant(entry.date, entry.start) < entry.minutes

  claim if Roster(input) returns week and week.statements() returns statements {
    any statement in statements {
      statement.instructor.name == entry.instructor
        and is_paid(statement.days.flat_map(day => day.blocks), minute)
    }
  }

  if Roster(input) returns week and week.statements() returns statements {
    if input.instructors.find_where(instructor => instructor.name == entry.instructor) is some(at) {
      schedule = week.schedules[at]
      lesson = Lesson {
        date: entry.date,
        start: entry.start,
        minutes: entry.minutes,
        pool: entry.pool,
      }

      prove schedule.instructor.name == entry.instructor
      prove any booking in schedule.bookings {
        booking.lesson == lesson and booking.is_paid(input.agreement)
      }

      prove owed_lessons(schedule.bookings, input.agreement).has(lesson)

      // The lesson is in a block, and every block is in one of the days.
      if paid_lessons(schedule.bookings, week.agreement) returns paid
          and paid_blocks(paid, week.agreement, week.pools) returns blocks {
        prove in_order(paid).has(lesson)
        prove is_paid(blocks, minute)
        prove statements[at].days.flat_map(day => day.blocks) == blocks
      }

      prove is_paid(statements[at].days.flat_map(day => day.blocks), minute)
    }
  }
}

pub proof fn the_order_of_lessons_changes_nothing_owed(
  some_order: [Booking],
  another: [Booking],
  agreement: Agreement,
  pools: Pools,
) {
  require is_permutation(some_order, another)

  claim if paid_lessons(some_order, agreement) returns a
      and paid_lessons(another, agreement) returns b {
    duties_of(in_order(a), agreement, pools) == duties_of(in_order(b), agreement, pools)
  }

  if paid_lessons(some_order, agreement) returns a and paid_lessons(another, agreement) returns b {
    lessons.the_order_given_is_ignored(a, b)
  }
}

// The two schedules differ only in that some lessons were canceled without enough notice.
spec fn differ_by_late_cancellations(
  planned: [Booking],
  actual: [Booking],
  agreement: Agreement,
) -> Bool {
  actual.size == planned.size and every i in 0..planned.size {
    actual[i].lesson == planned[i].lesson
      and (actual[i].status == planned[i].status
        or (planned[i].status is :taught
          and actual[i].status is :canceled(notice)
          and notice < agreement.required_notice_minutes))
  }
}

pub proof fn a_late_cancellation_pays_as_taught(
  planned: [Booking],
  actual: [Booking],
  own_rate: Price,
  agreement: Agreement,
  pools: Pools,
) {
  require differ_by_late_cancellations(planned, actual, agreement)

  claim paid_days(actual, own_rate, agreement, pools)
    == paid_days(planned, own_rate, agreement, pools)

  same_lessons_are_owed(planned, actual, agreement)
}

proof fn same_lessons_are_owed(planned: [Booking], actual: [Booking], agreement: Agreement) {
  require differ_by_late_cancellations(planned, actual, agreement)

  claim owed_lessons(actual, agreement) == owed_lessons(planned, agreement)

  last = planned.size - 1
  if last >= 0 {
    same_lessons_are_owed(planned[..last], actual[..last], agreement)
  }
}

spec fn differ_only_in_rates(a: Agreement, b: Agreement) -> Bool {
  identical(a, Agreement { ..b, higher_rates: a.higher_rates, overtime: a.overtime })
}

spec fn is_no_worse(day: Day, plain_day: Day) -> Bool {
  day.date == plain_day.date
    and day.blocks == plain_day.blocks
    and day.premiums == plain_day.premiums
    and day.wages >= plain_day.wages
}

// Compares an instructor's statement with the one that they'd get with no higher rates or overtime.
pub proof fn rates_only_raise_wages(
  schedule: Schedule,
  agreement: Agreement,
  plain: Agreement,
  pools: Pools,
) {
  require differ_only_in_rates(agreement, plain), is_plain(plain)

  claim if schedule.statement(agreement, pools) returns raised
      and schedule.statement(plain, pools) returns base {
    raised.warnings == base.warnings
      and raised.days.size == base.days.size
      and every i in 0..base.days.size { is_no_worse(raised.days[i], base.days[i]) }
  }

  claim if schedule.statement(agreement, pools) returns raised
      and schedule.statement(plain, pools) returns base {
    raised.total() >= base.total()
  }

  if schedule.statement(agreement, pools) returns raised
      and schedule.statement(plain, pools) returns base {
    rates_change_no_block(schedule.bookings, agreement, plain, pools)
    rates_change_no_warning(schedule.bookings, agreement, plain, pools)
    prove raised.days.map(day => day.blocks) == base.days.map(day => day.blocks)
    prove every i in 0..base.days.size { is_no_worse(raised.days[i], base.days[i]) } by {
      prove raised.days[i].blocks == base.days[i].blocks
      prove raised.days[i].paid_minutes == base.days[i].paid_minutes
      prove raised.days[i].premium_count == base.days[i].premium_count
    }

    no_worse_days_add_up(raised.days, base.days)
  }
}

// Whichever rate a minute goes to, no other that covers it would have paid the instructor more.
pub proof fn no_other_rate_would_pay_more(
  rates: [Rate],
  own_rate: Price,
  index: Int,
  other: Int,
  paid: [Block],
  minute: Instant,
) {
  require is_highest(rates, own_rate, index, paid, minute)
  require 0 <= other < rates.size, applies(rates[other], paid, minute)

  claim hourly_pay_of(rates[other], own_rate) <= hourly_pay_of(rates[index], own_rate)

  if not is_flat(rates[other]) { one_percentage_is_highest(rates, other, paid, minute) }
}

// Whatever the instructor's own rate, each minute that a day has under a flat rate adds just that
// amount an hour to what its other minutes earn, before the day is rounded.
pub proof fn a_flat_rate_pays_just_its_amount(
  schedule: Schedule,
  agreement: Agreement,
  pools: Pools,
  listed: Int,
  amount: Price,
) {
  require 0 <= listed < agreement.higher_rates.size,
    agreement.higher_rates[listed].amount == :flat(amount)

  spec own_rate = schedule.instructor.hourly_rate

  claim if schedule.statement(agreement, pools) returns statement
      and rates_of(agreement) returns rates {
    every day in statement.days {
      others = wages_apart_from(listed + 1, day.minutes_by_rate, rates, own_rate)
      flat = day.minutes_by_rate[listed + 1] * amount.units * 100
      -3000 < day.wages.units * 6000 - others - flat <= 3000
    }
  }

  if schedule.statement(agreement, pools) returns statement and rates_of(agreement) returns rates {
    prove every day in statement.days {
      exact_wages(day.minutes_by_rate, rates, own_rate)
        == wages_apart_from(listed + 1, day.minutes_by_rate, rates, own_rate)
          + day.minutes_by_rate[listed + 1] * amount.units * 100
    } by {
      one_rate_splits_off(listed + 1, day.minutes_by_rate, rates, own_rate)
    }
  }
}

spec fn wages_apart_from(index: Int, minutes: [Int], rates: [Rate], own_rate: Price) -> Int {
  range_list(0, rates.size).sum(i => if i == index {
    0
  } else {
    (minutes.get(i) else 0) * hourly_pay_of(rates[i], own_rate)
  })
}

// With no flat rate, a minute goes to its highest percentage, and is paid that share of the
// instructor's own rate. That holds even for 0.00, of which every percentage is the same.
pub proof fn without_flat_rates_the_percentages_decide(
  agreement: Agreement,
  own_rate: Price,
  paid: [Block],
  minute: Instant,
) {
  require every rate in agreement.higher_rates { rate.amount is :percent(_) }

  claim if rates_of(agreement) returns rates {
    every i in 0..rates.size {
      not is_flat(rates[i])
        and is_highest(rates, own_rate, i, paid, minute)
          == is_highest_percentage(rates, i, paid, minute)
        and hourly_pay_of(rates[i], own_rate) == own_rate.units * percent_of(rates[i])
    }
  }
}
