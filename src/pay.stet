// Turns one instructor's bookings into each day's pay.
import time
import ./agreement { Agreement, Money, Price, SplitDay, is_plain }
import ./blocks { Block, are_in_order, paid_blocks }
import ./bookings { Booking, paid_lessons }
import ./dates
import ./owed_rates { exact_wages, hourly_pay_of, minutes_owed, pays_no_less }
import ./pools { Pools }
import ./rates { Rate, minutes_by_rate, rates_of }

pub data Day {
  date: time.Date,
  blocks: List<Block>,
  paid_minutes: Int,
  minutes_by_rate: List<Int>,  // One number for each of `rates_of(agreement)`.
  wages: Money,
  premium_count: Int,
  premiums: Money,
}

pub fn Day.total(self) -> Money { @wages + @premiums }

// The wages are for the blocks' minutes, to the nearest cent, and the premiums for their breaks.
pub spec fn is_priced(day: Day, own_rate: Price, rates: [Rate], split_day: SplitDay) -> Bool {
  day.blocks.size > 0
    and day.paid_minutes == day.blocks.sum(block => block.paid_end - block.start)
    and day.minutes_by_rate.size == rates.size
    and day.minutes_by_rate.sum() == day.paid_minutes
    and -3000 < day.wages.units * 6000 - exact_wages(day.minutes_by_rate, rates, own_rate) <= 3000
    and day.premium_count == premiums_owed(day.blocks, split_day)
    and day.premiums.units == split_day.premium.units * day.premium_count
}

// Each of the day's minutes is counted under the highest rate that covers it.
pub spec fn has_its_rates(day: Day, own_rate: Price, rates: [Rate], all_blocks: [Block]) -> Bool {
  day.minutes_by_rate.size == rates.size and every i in 0..rates.size {
    day.minutes_by_rate[i] == minutes_owed(rates, own_rate, i, all_blocks, day.blocks)
  }
}

pub spec fn minutes_at(days: [Day], rate_index: Int) -> Int {
  days.sum(day => day.minutes_by_rate.get(rate_index) else 0)
}

// The wages for these minutes at the hourly rate alone, to the nearest cent.
pub spec fn plain_cents(minutes: Int, own_rate: Price) -> Int {
  (own_rate.units * minutes + 30).floor_div(60)
}

// Returns the days on which a block starts, in order. Every lesson has to be at one of the pools.
pub fn paid_days(
  bookings: [Booking],
  own_rate: Price,
  agreement: Agreement,
  pools: Pools,
) -> List<Day> {
  // Each block is in one day, and each date has one day.
  claim result.flat_map(day => day.blocks)
    == paid_blocks(paid_lessons(bookings, agreement), agreement, pools)
  claim every day in result {
    every block in day.blocks { block.date == day.date }
  }

  claim every j in 0..result.size {
    every i in 0..j { result[i].date < result[j].date }
  }

  claim every day in result {
    is_priced(day, own_rate, rates_of(agreement), agreement.split_day)
  }

  claim every day in result {
    has_its_rates(day, own_rate, rates_of(agreement), result.flat_map(other => other.blocks))
  }

  // No rate lowers a day's wages, and with none, they're just the minutes at the hourly rate.
  claim every day in result { day.wages.units >= plain_cents(day.paid_minutes, own_rate) }

  claim if is_plain(agreement) {
    every day in result { day.wages.units == plain_cents(day.paid_minutes, own_rate) }
  }

  blocks = paid_blocks(paid_lessons(bookings, agreement), agreement, pools)
  runs = blocks.chunks_by(block => block.date)
  rates = rates_of(agreement)
  days = runs.map(run => price_day(run, blocks, own_rate, rates, agreement.split_day))
  proof dates.runs_are_whole_days(blocks, block => block.date)
  proof flat_map_same(days, day => day.blocks, runs, run => run)
  days
}

fn price_day(
  blocks: [Block],
  all_blocks: [Block],
  own_rate: Price,
  rates: [Rate],
  split_day: SplitDay,
) -> Day {
  require not blocks.is_empty()
  require every block in blocks { block.start <= block.paid_end }
  proved require are_in_order(all_blocks)

  claim result.blocks == blocks and result.date == blocks[0].date
  claim is_priced(result, own_rate, rates, split_day)
    and has_its_rates(result, own_rate, rates, all_blocks)
  claim result.wages.units >= plain_cents(result.paid_minutes, own_rate)
  claim if rates.size == 1 {
    result.wages.units == plain_cents(result.paid_minutes, own_rate)
  }

  paid_minutes = blocks.sum(block => block.paid_end - block.start)
  minutes = minutes_by_rate(blocks, all_blocks, rates, own_rate)
  premium_count = count_premiums(blocks, split_day)
  Day {
    date: blocks[0].date,
    blocks,
    paid_minutes,
    minutes_by_rate: minutes,
    wages: wages_for(minutes, rates, own_rate),
    premium_count,
    premiums: split_day.premium * premium_count,
  }
}

// Rounds to the nearest cent, and half a cent goes to the instructor.
fn wages_for(minutes: [Int], rates: [Rate], own_rate: Price) -> Money {
  proved require minutes.size == rates.size, every count in minutes { count >= 0 }
  proved require pays_no_less(minutes, rates, own_rate)

  claim -3000 < result.units * 6000 - exact_wages(minutes, rates, own_rate) <= 3000
  claim result.units >= plain_cents(minutes.sum(), own_rate)
  claim if rates is [:ordinary] { result.units == plain_cents(minutes.sum(), own_rate) }

  // This is in 6,000ths of a cent. For a block that lasts for years, it's too large for an Int.
  var exact: i128 = 0
  for index, rate in rates {
    invariant exact
      == range_list(0, index).sum(i => (minutes.get(i) else 0) * hourly_pay_of(rates[i], own_rate))
    invariant exact >= 100 * own_rate.units * minutes[..index].sum() >= 0

    exact += i128(minutes[index]) * rate.hourly_pay(own_rate)
  }

  Money.units(Int((exact + 3000) / 6000))
}

spec fn long_breaks_in(blocks: [Block], longest_short: Int) -> Int {
  range_list(1, blocks.size).count(i => blocks[i].start > blocks[i - 1].paid_end + longest_short)
}

pub spec fn premiums_owed(blocks: [Block], split_day: SplitDay) -> Int {
  earned = long_breaks_in(blocks, split_day.break_over_minutes)
  min(earned, split_day.max_per_day else earned)
}

fn count_premiums(blocks: [Block], split_day: SplitDay) -> Int {
  claim result == premiums_owed(blocks, split_day)

  var long_breaks = 0
  for index in 1..blocks.size {
    unpaid = blocks[index].start - blocks[index - 1].paid_end
    if unpaid > split_day.break_over_minutes { long_breaks += 1 }
  }

  if split_day.max_per_day is some(most) { min(long_breaks, most) } else { long_breaks }
}
