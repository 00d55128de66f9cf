// Says which rate a minute is owed, straight from the rules and a minute at a time. Only claims use
// this, and it mustn't call the code that they check.
import time
import ./agreement { HigherRate, Hours, Overtime, Price }
import ./blocks { Block, is_paid }
import ./clock { ClockTime, Weekday }
import ./rates { Rate }

// Monday is 0. Minutes are counted from January 1, 1970, which was a Thursday.
pub spec fn weekday_number(minute: Int) -> Int { (minute.floor_div(1440) + 3).floor_mod(7) }

spec fn is_in_hours(rate: HigherRate, since_midnight: Int) -> Bool {
  Hours { from, until } = rate.hours else return true
  if until.since_midnight < from.since_midnight {
    not (until.since_midnight <= since_midnight < from.since_midnight)
  } else {
    from.since_midnight <= since_midnight < until.since_midnight
  }
}

pub spec fn meets(rate: HigherRate, minute: Int) -> Bool {
  (rate.days is not :weekdays(days) or any day in days { Int(day) == weekday_number(minute) })
    and (rate.days is not :dates(dates)
      or any date in dates { date.day_number() == minute.floor_div(1440) })
    and is_in_hours(rate, minute.floor_mod(1440))
}

pub proof fn a_rate_goes_by_the_calendar(rate: HigherRate, date: time.Date, at: ClockTime) {
  claim meets(rate, clock.instant(date, at))
    == ((rate.days is not :weekdays(days) or any day in days { Int(day) + 1 == date.weekday() })
      and (rate.days is not :dates(dates) or dates.has(date))
      and is_in_hours(rate, at.since_midnight))
}

// Within its hours, a rate covers every day of the week and every date that it lists.
pub proof fn a_rate_covers_all_that_it_lists(rate: HigherRate, date: time.Date, at: ClockTime) {
  require is_in_hours(rate, at.since_midnight)

  claim if rate.days is :weekdays(days) and any day in days { Int(day) + 1 == date.weekday() } {
    meets(rate, clock.instant(date, at))
  }

  claim if rate.days is :dates(dates) and dates.has(date) { meets(rate, clock.instant(date, at)) }
}

pub spec fn week_began(minute: Int, first_day: Weekday) -> Int {
  claim result <= minute < result + 7 * 1440
  claim result.floor_mod(1440) == 0 and weekday_number(result) == Int(first_day)

  (minute.floor_div(1440) - (weekday_number(minute) - Int(first_day)).floor_mod(7)) * 1440
}

pub spec fn count_paid(paid: [Block], from: Int, to: Int) -> Int {
  range_list(from, to).count(minute => is_paid(paid, minute))
}

pub spec fn is_overtime(overtime: Overtime, paid: [Block], minute: Int) -> Bool {
  count_paid(paid, week_began(minute, overtime.week_starts), minute) >= overtime.after_minutes
}

pub spec fn applies(rate: Rate, paid: [Block], minute: Int) -> Bool {
  match rate {
    :ordinary => true
    :higher(higher) => meets(higher, minute)
    :overtime(overtime) => is_overtime(overtime, paid, minute)
  }
}

pub spec fn flat_amount_of(rate: Rate) -> Price? {
  if rate is :higher(higher) and higher.amount is :flat(amount) { amount } else { none }
}

pub spec fn is_flat(rate: Rate) -> Bool { flat_amount_of(rate) is not none }

// A flat rate pays no share of the instructor's own rate.
pub spec fn percent_of(rate: Rate) -> Int {
  match rate {
    :ordinary => 100
    :higher(higher) => if higher.amount is :percent(percent) { percent } else { 0 }
    :overtime(overtime) => overtime.percent
  }
}

// In hundredths of a cent.
pub spec fn hourly_pay_of(rate: Rate, own_rate: Price) -> Int {
  if flat_amount_of(rate) is some(amount) {
    amount.units * 100
  } else {
    own_rate.units * percent_of(rate)
  }
}

// The rate at `index` is a percentage that covers the minute. Any other that does is lower, or as
// high and listed later.
pub spec fn is_highest_percentage(rates: [Rate], index: Int, paid: [Block], minute: Int) -> Bool {
  0 <= index < rates.size
    and not is_flat(rates[index])
    and applies(rates[index], paid, minute)
    and every other in 0..rates.size {
      if not is_flat(rates[other]) and applies(rates[other], paid, minute) {
        percent_of(rates[other]) < percent_of(rates[index])
          or (percent_of(rates[other]) == percent_of(rates[index]) and other >= index)
      }
    }
}

// A minute can go to any flat rate that covers it, or to its highest percentage.
pub spec fn competes(rates: [Rate], index: Int, paid: [Block], minute: Int) -> Bool {
  if is_flat(rates[index]) {
    applies(rates[index], paid, minute)
  } else {
    is_highest_percentage(rates, index, paid, minute)
  }
}

// Ties go in the order listed, and the ordinary rate, which is at 0, comes after all the others.
spec fn place_in_a_tie(rates: [Rate], index: Int) -> Int {
  if index == 0 { rates.size } else { index }
}

// The rate at `index` competes for the minute. Any other that does pays less, or loses the tie.
pub spec fn is_highest(
  rates: [Rate],
  own_rate: Price,
  index: Int,
  paid: [Block],
  minute: Int,
) -> Bool {
  0 <= index < rates.size
    and competes(rates, index, paid, minute)
    and every other in 0..rates.size {
      if competes(rates, other, paid, minute) {
        hourly_pay_of(rates[other], own_rate) < hourly_pay_of(rates[index], own_rate)
          or (hourly_pay_of(rates[other], own_rate) == hourly_pay_of(rates[index], own_rate)
            and place_in_a_tie(rates, other) >= place_in_a_tie(rates, index))
      }
    }
}

pub spec fn count_highest(
  rates: [Rate],
  own_rate: Price,
  index: Int,
  paid: [Block],
  from: Int,
  to: Int,
) -> Int {
  range_list(from, to).count(minute => is_highest(rates, own_rate, index, paid, minute))
}

// The wages for each rate's number of minutes, in 6,000ths of a cent.
pub spec fn exact_wages(minutes: [Int], rates: [Rate], own_rate: Price) -> Int {
  range_list(0, rates.size).sum(i => (minutes.get(i) else 0) * hourly_pay_of(rates[i], own_rate))
}

// No minute is counted under a rate that pays less than the instructor's own.
pub spec fn pays_no_less(minutes: [Int], rates: [Rate], own_rate: Price) -> Bool {
  minutes.size == rates.size and every i in 0..rates.size {
    minutes[i] == 0 or hourly_pay_of(rates[i], own_rate) >= own_rate.units * 100
  }
}

// How many of the blocks' minutes are owed the rate at `index`.
pub spec fn minutes_owed(
  rates: [Rate],
  own_rate: Price,
  index: Int,
  paid: [Block],
  blocks: [Block],
) -> Int {
  blocks.sum(block => count_highest(rates, own_rate, index, paid, block.start, block.paid_end))
}
