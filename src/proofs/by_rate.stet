// Why a statement's minutes and wages can be added up one rate at a time.
part of proved

proof fn days_count_the_rate(
  days: [Day],
  rates: [Rate],
  own_rate: Price,
  index: Int,
  paid: [Block],
) {
  require 0 <= index < rates.size, every day in days { has_its_rates(day, own_rate, rates, paid) }

  claim minutes_at(days, index)
    == minutes_owed(rates, own_rate, index, paid, days.flat_map(day => day.blocks))

  if days.size > 0 {
    days_count_the_rate(days[..days.size - 1], rates, own_rate, index, paid)
  }
}

proof fn blocks_count_the_rate(
  blocks: [Block],
  rates: [Rate],
  own_rate: Price,
  index: Int,
  paid: [Block],
  from: Int,
  to: Int,
) {
  require are_in_order(blocks),
    every block in blocks { from <= block.start and block.paid_end <= to }

  decreases blocks.size

  claim minutes_owed(rates, own_rate, index, paid, blocks) == range_list(from, to)
    .count(minute => is_paid(blocks, minute) and is_highest(rates, own_rate, index, paid, minute))

  if blocks.last() is some(last) {
    earlier = blocks[..blocks.size - 1]
    blocks_count_the_rate(earlier, rates, own_rate, index, paid, from, last.start)
    count_same(
      range_list(from, last.start),
      minute => is_paid(blocks, minute) and is_highest(rates, own_rate, index, paid, minute),
      minute => is_paid(earlier, minute) and is_highest(rates, own_rate, index, paid, minute),
    )
    count_same(
      range_list(last.start, last.paid_end),
      minute => is_paid(blocks, minute) and is_highest(rates, own_rate, index, paid, minute),
      minute => is_highest(rates, own_rate, index, paid, minute),
    )
    range_list_join(from, last.start, to)
    range_list_join(last.start, last.paid_end, to)
  }
}

proof fn wages_add_up_by_rate(days: [Day], rates: [Rate], own_rate: Price) {
  claim days.sum(day => exact_wages(day.minutes_by_rate, rates, own_rate))
    == range_list(0, rates.size).sum(i => minutes_at(days, i) * hourly_pay_of(rates[i], own_rate))

  decreases rates.size

  last = rates.size - 1
  if last >= 0 {
    wages_add_up_by_rate(days, rates[..last], own_rate)
    last_rate_adds_its_wages(days, rates, own_rate)
  }
}

proof fn last_rate_adds_its_wages(days: [Day], rates: [Rate], own_rate: Price) {
  require rates.size > 0

  spec last = rates.size - 1

  claim days.sum(day => exact_wages(day.minutes_by_rate, rates, own_rate))
    == days.sum(day => exact_wages(day.minutes_by_rate, rates[..last], own_rate))
      + minutes_at(days, last) * hourly_pay_of(rates[last], own_rate)

  if days.last() is some(final) {
    last_rate_adds_its_wages(days[..days.size - 1], rates, own_rate)
    sum_same(
      range_list(0, last),
      i => (final.minutes_by_rate.get(i) else 0) * hourly_pay_of(rates[i], own_rate),
      i => (final.minutes_by_rate.get(i) else 0) * hourly_pay_of(rates[..last][i], own_rate),
    )
  }
}

proof fn one_rate_splits_off(index: Int, minutes: [Int], rates: [Rate], own_rate: Price) {
  require 0 <= index < rates.size

  claim exact_wages(minutes, rates, own_rate)
    == wages_apart_from(index, minutes, rates, own_rate)
      + (minutes.get(index) else 0) * hourly_pay_of(rates[index], own_rate)

  // The two sums have the same terms, but for the one at `index`.
  sum_differs_at(
    range_list(0, rates.size),
    index,
    i => (minutes.get(i) else 0) * hourly_pay_of(rates[i], own_rate),
    i => if i == index { 0 } else { (minutes.get(i) else 0) * hourly_pay_of(rates[i], own_rate) },
  )
}
