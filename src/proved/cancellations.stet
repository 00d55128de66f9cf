// What a canceled lesson is paid.
part of proved

// From the roster as the supervisor wrote it, to its instructor's statement.
pub proof fn only_enough_notice_takes_away_a_lessons_pay(
  input: Input,
  entry: Entry,
  minute: Instant,
) {
  require input.lessons.has(entry)
  require entry.canceled is not some(canceled)
    or canceled.notice_minutes < input.agreement.required_notice_minutes
  require 0 <= minute - clock.instant(entry.date, entry.start) < entry.minutes

  claim if Roster(input) returns week and week.statements() returns statements {
    any statement in statements {
      statement.instructor.name == entry.instructor
        and is_paid(statement.days.flat_map(day => day.blocks), minute)
    }
  }

  if Roster(input) returns week and week.statements() returns statements {
    if input.instructors.find_where(instructor => instructor.name == entry.instructor) is some(at) {
      schedule = week.schedules[at]
      lesson = Lesson {
        date: entry.date,
        start: entry.start,
        minutes: entry.minutes,
        pool: entry.pool,
      }

      prove schedule.instructor.name == entry.instructor
      prove any booking in schedule.bookings {
        booking.lesson == lesson and booking.is_paid(input.agreement)
      }

      prove owed_lessons(schedule.bookings, input.agreement).has(lesson)

      // The lesson is in a block, and every block is in one of the days.
      if paid_lessons(schedule.bookings, week.agreement) returns paid
          and paid_blocks(paid, week.agreement, week.pools) returns blocks {
        prove in_order(paid).has(lesson)
        prove is_paid(blocks, minute)
        prove statements[at].days.flat_map(day => day.blocks) == blocks
      }
    }
  }
}

pub proof fn a_late_cancellation_pays_as_taught(
  planned: [Booking],
  actual: [Booking],
  own_rate: Price,
  agreement: Agreement,
  pools: Pools,
) {
  require differ_by_late_cancellations(planned, actual, agreement)

  claim paid_days(actual, own_rate, agreement, pools)
    == paid_days(planned, own_rate, agreement, pools)

  same_lessons_are_owed(planned, actual, agreement)
}

// The two schedules differ only in that some lessons were canceled without enough notice.
spec fn differ_by_late_cancellations(
  planned: [Booking],
  actual: [Booking],
  agreement: Agreement,
) -> Bool {
  actual.size == planned.size and every i in 0..planned.size {
    actual[i].lesson == planned[i].lesson
      and (actual[i].status == planned[i].status
        or (planned[i].status is :taught
          and actual[i].status is :canceled(notice)
          and notice < agreement.required_notice_minutes))
  }
}
