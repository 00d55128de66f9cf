// Why a statement's days add up to the pay for the minutes in its blocks.
part of proved

proof fn days_add_up(days: [Day], own_rate: Price, rates: [Rate], split_day: SplitDay) {
  require every day in days { is_priced(day, own_rate, rates, split_day) }

  spec minutes = days.sum(day => day.paid_minutes)

  claim minutes == days.flat_map(day => day.blocks).sum(block => block.paid_end - block.start)
  claim -2999 * days.size
    <= days.sum(day => day.wages.units) * 6000
      - days.sum(day => exact_wages(day.minutes_by_rate, rates, own_rate))
    <= 3000 * days.size
  claim days.sum(day => day.premiums.units)
    == split_day.premium.units * days.sum(day => premiums_owed(day.blocks, split_day))

  if days.size > 0 {
    days_add_up(days[..days.size - 1], own_rate, rates, split_day)
  }
}

proof fn plain_days_add_up(days: [Day], own_rate: Price) {
  require every day in days { day.wages.units == plain_cents(day.paid_minutes, own_rate) }

  claim -29 * days.size
    <= days.sum(day => day.wages.units) * 60 - own_rate.units * days.sum(day => day.paid_minutes)
    <= 30 * days.size

  if days.size > 0 { plain_days_add_up(days[..days.size - 1], own_rate) }
}

proof fn lengths_count_the_minutes(blocks: [Block], from: Int, to: Int) {
  require are_in_order(blocks),
    every block in blocks { from <= block.start and block.paid_end <= to }

  claim blocks.sum(block => block.paid_end - block.start)
    == range_list(from, to).count(minute => is_paid(blocks, minute))

  if blocks.last() is some(last) {
    earlier = blocks[..blocks.size - 1]
    lengths_count_the_minutes(earlier, from, last.start)
    count_same(
      range_list(from, last.start),
      minute => is_paid(blocks, minute),
      minute => is_paid(earlier, minute),
    )
    range_list_join(from, last.start, to)
    range_list_join(last.start, last.paid_end, to)
    prove range_list(last.start, last.paid_end).count(minute => is_paid(blocks, minute))
      == last.paid_end - last.start
  }
}
