// Why a statement's days add up to the minutes that are owed at each rate.
part of proved

proof fn days_count_the_rate(days: [Day], rates: [Rate], index: Int, paid: [Block]) {
  require 0 <= index < rates.size, every day in days { has_its_rates(day, rates, paid) }

  claim minutes_at(days, index)
    == minutes_owed(rates, index, paid, days.flat_map(day => day.blocks))

  if days.size > 0 {
    days_count_the_rate(days[..days.size - 1], rates, index, paid)
  }
}

proof fn blocks_count_the_rate(
  blocks: [Block],
  rates: [Rate],
  index: Int,
  paid: [Block],
  from: Int,
  to: Int,
) {
  require are_in_order(blocks),
    every block in blocks { from <= block.start and block.paid_end <= to }

  decreases blocks.size

  claim minutes_owed(rates, index, paid, blocks) == range_list(from, to)
    .count(minute => is_paid(blocks, minute) and is_highest(rates, index, paid, minute))

  if blocks.last() is some(last) {
    earlier = blocks[..blocks.size - 1]
    blocks_count_the_rate(earlier, rates, index, paid, from, last.start)
    count_same(
      range_list(from, last.start),
      minute => is_paid(blocks, minute) and is_highest(rates, index, paid, minute),
      minute => is_paid(earlier, minute) and is_highest(rates, index, paid, minute),
    )
    count_same(
      range_list(last.start, last.paid_end),
      minute => is_paid(blocks, minute) and is_highest(rates, index, paid, minute),
      minute => is_highest(rates, index, paid, minute),
    )
    range_list_join(from, last.start, to)
    range_list_join(last.start, last.paid_end, to)
  }
}

proof fn weights_add_up(days: [Day], rates: [Rate]) {
  claim days.sum(day => weighted(day.minutes_by_rate, rates))
    == range_list(0, rates.size).sum(i => minutes_at(days, i) * percent_of(rates[i]))

  decreases rates.size

  last = rates.size - 1
  if last >= 0 {
    weights_add_up(days, rates[..last])
    last_rate_adds_its_weight(days, rates)
  }
}

proof fn last_rate_adds_its_weight(days: [Day], rates: [Rate]) {
  require rates.size > 0

  spec last = rates.size - 1

  claim days.sum(day => weighted(day.minutes_by_rate, rates))
    == days.sum(day => weighted(day.minutes_by_rate, rates[..last]))
      + minutes_at(days, last) * percent_of(rates[last])

  if days.last() is some(final) {
    last_rate_adds_its_weight(days[..days.size - 1], rates)
    sum_same(
      range_list(0, last),
      i => (final.minutes_by_rate.get(i) else 0) * percent_of(rates[i]),
      i => (final.minutes_by_rate.get(i) else 0) * percent_of(rates[..last][i]),
    )
  }
}
