// Turns one instructor's bookings into each day's pay.
import time
import ./agreement { Agreement, Money, Price, SplitDay }
import ./blocks { Block, paid_blocks }
import ./bookings { Booking, paid_lessons }
import ./dates
import ./pools { Pools }
import ./rates { Rate, minutes_by_rate, rates_of }

pub data Day {
  date: time.Date,
  blocks: List<Block>,
  paid_minutes: Int,
  minutes_by_rate: List<Int>,  // One number for each of `rates_of(agreement)`.
  wages: Money,
  premium_count: Int,
  premiums: Money,
}

pub fn Day.total(self) -> Money { @wages + @premiums }

// The wages are for the blocks' minutes, to the nearest cent, and the premiums for their breaks.
pub spec fn is_priced(day: Day, hourly_rate: Price, split_day: SplitDay) -> Bool {
  day.blocks.size > 0
    and day.paid_minutes == day.blocks.sum(block => block.paid_end - block.start)
    and -30 < day.wages.units * 60 - hourly_rate.units * day.paid_minutes <= 30
    and day.premium_count == premiums_owed(day.blocks, split_day)
    and day.premiums.units == split_day.premium.units * day.premium_count
}

// Returns the days on which a block starts, in order. Every lesson has to be at one of the pools.
pub fn paid_days(
  bookings: [Booking],
  hourly_rate: Price,
  agreement: Agreement,
  pools: Pools,
) -> List<Day> {
  // Each block is in one day, and each date has one day.
  claim result.flat_map(day => day.blocks)
    == paid_blocks(paid_lessons(bookings, agreement), agreement, pools)
  claim every day in result {
    every block in day.blocks { block.date == day.date }
  }

  claim every j in 0..result.size {
    every i in 0..j { result[i].date < result[j].date }
  }

  claim every day in result { is_priced(day, hourly_rate, agreement.split_day) }

  blocks = paid_blocks(paid_lessons(bookings, agreement), agreement, pools)
  runs = blocks.chunks_by(block => block.date)
  rates = rates_of(agreement)
  days = runs.map(run => price_day(run, blocks, hourly_rate, rates, agreement.split_day))
  proof dates.runs_are_whole_days(blocks, block => block.date)
  proof flat_map_same(days, day => day.blocks, runs, run => run)
  days
}

fn price_day(
  blocks: [Block],
  all_blocks: [Block],
  hourly_rate: Price,
  rates: [Rate],
  split_day: SplitDay,
) -> Day {
  require not blocks.is_empty()
  require every block in blocks { block.start <= block.paid_end }

  claim result.blocks == blocks and result.date == blocks[0].date
  claim is_priced(result, hourly_rate, split_day)

  paid_minutes = blocks.sum(block => block.paid_end - block.start)
  minutes = minutes_by_rate(blocks, all_blocks, rates)
  premium_count = count_premiums(blocks, split_day)
  Day {
    date: blocks[0].date,
    blocks,
    paid_minutes,
    minutes_by_rate: minutes,
    wages: wages_for(minutes, rates, hourly_rate),
    premium_count,
    premiums: split_day.premium * premium_count,
  }
}

// Rounds to the nearest cent, and half a cent goes to the instructor.
fn wages_for(minutes: [Int], rates: [Rate], hourly_rate: Price) -> Money {
  var percent_minutes = 0
  for index, rate in rates { percent_minutes += minutes[index] * rate.percent() }

  // For a block that lasts for years, the product is too large for an Int.
  Money.units(Int((i128(hourly_rate.units) * percent_minutes + 3000) / 6000))
}

spec fn long_breaks_in(blocks: [Block], longest_short: Int) -> Int {
  range_list(1, blocks.size).count(i => blocks[i].start > blocks[i - 1].paid_end + longest_short)
}

pub spec fn premiums_owed(blocks: [Block], split_day: SplitDay) -> Int {
  earned = long_breaks_in(blocks, split_day.break_over_minutes)
  min(earned, split_day.max_per_day else earned)
}

fn count_premiums(blocks: [Block], split_day: SplitDay) -> Int {
  claim result == premiums_owed(blocks, split_day)

  var long_breaks = 0
  for index in 1..blocks.size {
    unpaid = blocks[index].start - blocks[index - 1].paid_end
    if unpaid > split_day.break_over_minutes { long_breaks += 1 }
  }

  if split_day.max_per_day is some(most) { min(long_breaks, most) } else { long_breaks }
}
