// What a statement adds up to.
part of proved

// Count the minutes that are owed, in a period that has them all, and compare the statement.
pub proof fn a_statement_totals_what_is_owed(
  schedule: Schedule,
  agreement: Agreement,
  pools: Pools,
  from: Instant,
  to: Instant,
) {
  spec lessons = paid_lessons(schedule.bookings, agreement)
  spec duties = duties_of(in_order(lessons), agreement, pools)

  require every minute: Instant {
    from <= minute < to or not is_owed(duties, agreement, minute)
  }

  spec minutes = range_list(from, to).count(minute => is_owed(duties, agreement, minute))
  spec split_day = agreement.split_day
  spec own_rate = schedule.instructor.hourly_rate

  // It has those minutes. With no higher rates or overtime, its total is those minutes at the
  // hourly rate, to within half a cent a day, and a premium for each long break.
  claim if schedule.statement(agreement, pools) returns statement
      and statement.total() returns total {
    days = statement.days
    rounding = (total.units - premium_cents(days, split_day)) * 60 - own_rate.units * minutes
    days.sum(day => day.paid_minutes) == minutes
      and if is_plain(agreement) { -29 * days.size <= rounding <= 30 * days.size }
  }

  // Under any agreement, each rate has just the owed minutes for which it's the highest.
  claim if schedule.statement(agreement, pools) returns statement
      and rates_of(agreement) returns rates {
    paid = statement.days.flat_map(day => day.blocks)
    every i in 0..rates.size {
      minutes_at(statement.days, i) == range_list(from, to).count(
        minute => is_owed(duties, agreement, minute)
          and is_highest(rates, own_rate, i, paid, minute)
      )
    }
  }

  // The total is those minutes at their rates, to within half a cent a day, and the premiums.
  claim if schedule.statement(agreement, pools) returns statement
      and statement.total() returns total
      and rates_of(agreement) returns rates {
    days = statement.days
    exact =
      range_list(0, rates.size).sum(i => minutes_at(days, i) * hourly_pay_of(rates[i], own_rate))
    rounding = (total.units - premium_cents(days, split_day)) * 6000 - exact
    -2999 * days.size <= rounding <= 3000 * days.size
  }

  if schedule.statement(agreement, pools) returns statement and rates_of(agreement) returns rates {
    days_add_up(statement.days, own_rate, rates, split_day)
    wages_add_up_by_rate(statement.days, rates, own_rate)
    if is_plain(agreement) { plain_days_add_up(statement.days, own_rate) }

    paid = statement.days.flat_map(day => day.blocks)
    prove every minute: Instant { is_paid(paid, minute) == is_owed(duties, agreement, minute) } by {
      just_what_is_owed_is_paid(lessons, agreement, pools, minute)
    }

    prove every block in paid { from <= block.start and block.paid_end <= to } by {
      prove is_paid(paid, block.start) and is_paid(paid, block.paid_end - 1)
    }

    lengths_count_the_minutes(paid, from, to)
    count_same(
      range_list(from, to),
      minute => is_paid(paid, minute),
      minute => is_owed(duties, agreement, minute),
    )
    prove every i in 0..rates.size {
      minutes_at(statement.days, i) == range_list(from, to).count(
        minute => is_owed(duties, agreement, minute)
          and is_highest(rates, own_rate, i, paid, minute)
      )
    } by {
      days_count_the_rate(statement.days, rates, own_rate, i, paid)
      blocks_count_the_rate(paid, rates, own_rate, i, paid, from, to)
      count_same(
        range_list(from, to),
        minute => is_paid(paid, minute) and is_highest(rates, own_rate, i, paid, minute),
        minute => is_owed(duties, agreement, minute)
          and is_highest(rates, own_rate, i, paid, minute),
      )
    }
  }
}

spec fn premium_cents(days: [Day], split_day: SplitDay) -> Int {
  split_day.premium.units * days.sum(day => premiums_owed(day.blocks, split_day))
}
