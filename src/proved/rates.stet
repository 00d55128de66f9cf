// What higher rates, flat rates and overtime do to pay.
part of proved

// Compares an instructor's statement with the one that they'd get with no higher rates or overtime.
pub proof fn rates_only_raise_wages(
  schedule: Schedule,
  agreement: Agreement,
  plain: Agreement,
  pools: Pools,
) {
  require differ_only_in_rates(agreement, plain), is_plain(plain)

  claim if schedule.statement(agreement, pools) returns raised
      and schedule.statement(plain, pools) returns base {
    raised.warnings == base.warnings
      and raised.days.size == base.days.size
      and every i in 0..base.days.size { is_no_worse(raised.days[i], base.days[i]) }
  }

  claim if schedule.statement(agreement, pools) returns raised
      and schedule.statement(plain, pools) returns base {
    raised.total() >= base.total()
  }

  if schedule.statement(agreement, pools) returns raised
      and schedule.statement(plain, pools) returns base {
    rates_change_no_block(schedule.bookings, agreement, plain, pools)
    rates_change_no_warning(schedule.bookings, agreement, plain, pools)
    prove raised.days.map(day => day.blocks) == base.days.map(day => day.blocks)
    prove every i in 0..base.days.size { is_no_worse(raised.days[i], base.days[i]) } by {
      prove raised.days[i].blocks == base.days[i].blocks
      prove raised.days[i].paid_minutes == base.days[i].paid_minutes
      prove raised.days[i].premium_count == base.days[i].premium_count
    }

    no_worse_days_add_up(raised.days, base.days)
  }
}

spec fn differ_only_in_rates(a: Agreement, b: Agreement) -> Bool {
  identical(a, Agreement { ..b, higher_rates: a.higher_rates, overtime: a.overtime })
}

spec fn is_no_worse(day: Day, plain_day: Day) -> Bool {
  day.date == plain_day.date
    and day.blocks == plain_day.blocks
    and day.premiums == plain_day.premiums
    and day.wages >= plain_day.wages
}

// Whichever rate a minute goes to, no other that covers it would have paid the instructor more.
pub proof fn no_other_rate_would_pay_more(
  rates: [Rate],
  own_rate: Price,
  index: Int,
  other: Int,
  paid: [Block],
  minute: Instant,
) {
  require is_highest(rates, own_rate, index, paid, minute)
  require 0 <= other < rates.size, applies(rates[other], paid, minute)

  claim hourly_pay_of(rates[other], own_rate) <= hourly_pay_of(rates[index], own_rate)

  if not is_flat(rates[other]) { one_percentage_is_highest(rates, other, paid, minute) }
}

// Whatever the instructor's own rate, each minute that a day has under a flat rate adds just that
// amount an hour to what its other minutes earn, before the day is rounded.
pub proof fn a_flat_rate_pays_just_its_amount(
  schedule: Schedule,
  agreement: Agreement,
  pools: Pools,
  listed: Int,
  amount: Price,
) {
  require 0 <= listed < agreement.higher_rates.size,
    agreement.higher_rates[listed].amount == :flat(amount)

  spec own_rate = schedule.instructor.hourly_rate

  claim if schedule.statement(agreement, pools) returns statement
      and rates_of(agreement) returns rates {
    every day in statement.days {
      others = wages_apart_from(listed + 1, day.minutes_by_rate, rates, own_rate)
      flat = day.minutes_by_rate[listed + 1] * amount.units * 100
      -3000 < day.wages.units * 6000 - others - flat <= 3000
    }
  }

  if schedule.statement(agreement, pools) returns statement and rates_of(agreement) returns rates {
    prove every day in statement.days {
      exact_wages(day.minutes_by_rate, rates, own_rate)
        == wages_apart_from(listed + 1, day.minutes_by_rate, rates, own_rate)
          + day.minutes_by_rate[listed + 1] * amount.units * 100
    } by {
      one_rate_splits_off(listed + 1, day.minutes_by_rate, rates, own_rate)
    }
  }
}

spec fn wages_apart_from(index: Int, minutes: [Int], rates: [Rate], own_rate: Price) -> Int {
  range_list(0, rates.size).sum(i => if i == index {
    0
  } else {
    (minutes.get(i) else 0) * hourly_pay_of(rates[i], own_rate)
  })
}

// With no flat rate, a minute goes to its highest percentage, and is paid that share of the
// instructor's own rate. That holds even for 0.00, of which every percentage is the same.
pub proof fn without_flat_rates_the_percentages_decide(
  agreement: Agreement,
  own_rate: Price,
  paid: [Block],
  minute: Instant,
) {
  require every rate in agreement.higher_rates { rate.amount is :percent(_) }

  claim if rates_of(agreement) returns rates {
    every i in 0..rates.size {
      not is_flat(rates[i])
        and is_highest(rates, own_rate, i, paid, minute)
          == is_highest_percentage(rates, i, paid, minute)
        and hourly_pay_of(rates[i], own_rate) == own_rate.units * percent_of(rates[i])
    }
  }
}
