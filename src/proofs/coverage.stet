// Why a whole run of minutes can be priced at once.
part of rates

spec fn overlap(block: Block, from: Int, to: Int) -> Int {
  max(min(block.paid_end, to) - max(block.start, from), 0)
}

proof fn overlaps_count_the_minutes(paid: [Block], from: Int, to: Int) {
  require are_in_order(paid), from <= to

  decreases paid.size

  claim paid.sum(block => overlap(block, from, to)) == count_paid(paid, from, to)

  if paid.last() is some(last) {
    earlier = paid[..paid.size - 1]
    start = min(max(last.start, from), to)
    end = min(max(last.paid_end, from), to)
    overlaps_count_the_minutes(earlier, from, start)
    sum_same(earlier, block => overlap(block, from, to), block => overlap(block, from, start))
    count_same(
      range_list(from, start),
      minute => is_paid(paid, minute),
      minute => is_paid(earlier, minute),
    )
    range_list_join(from, start, to)
    range_list_join(start, end, to)
    prove count_paid(paid, start, end) == end - start
  }
}

proof fn only_these_overlap(paid: [Block], first: Int, last: Int, from: Int, to: Int) {
  require are_in_order(paid), from <= to, 0 <= first <= last <= paid.size
  require every i in 0..first { paid[i].paid_end <= from }
  require every i in first..last { paid[i].paid_end > from and paid[i].start < to }
  require every i in last..paid.size { paid[i].start >= to }

  claim paid[first..last].sum(block => min(block.paid_end, to) - max(block.start, from))
    == count_paid(paid, from, to)

  overlaps_count_the_minutes(paid, from, to)
  prove identical(paid, paid[..first] + paid[first..last] + paid[last..])
}

proof fn the_count_grows_a_minute_at_a_time(paid: [Block], from: Int, at: Int, later: Int) {
  require from <= at <= later

  claim 0 <= count_paid(paid, from, later) - count_paid(paid, from, at) <= later - at
}

proof fn a_run_has_one_rate(
  rates: [Rate],
  own_rate: Price,
  index: Int,
  paid: [Block],
  from: Int,
  at: Int,
  until: Int,
) {
  require from <= at <= until
  require every minute in at..until { is_highest(rates, own_rate, index, paid, minute) }

  claim every i in 0..rates.size {
    count_highest(rates, own_rate, i, paid, from, until)
      == count_highest(rates, own_rate, i, paid, from, at) + if i == index { until - at } else { 0 }
  } by {
    prove count_highest(rates, own_rate, i, paid, at, until)
      == if i == index { until - at } else { 0 }
  }
}
