// Why higher rates and overtime change nothing but the wages.
part of proved

proof fn rates_change_no_block(bookings: [Booking], a: Agreement, b: Agreement, pools: Pools) {
  require differ_only_in_rates(a, b)

  claim paid_blocks(paid_lessons(bookings, a), a, pools)
    == paid_blocks(paid_lessons(bookings, b), b, pools)
}

proof fn rates_change_no_warning(bookings: [Booking], a: Agreement, b: Agreement, pools: Pools) {
  require differ_only_in_rates(a, b)

  claim find_warnings(bookings, a, pools) == find_warnings(bookings, b, pools)
}

proof fn no_worse_days_add_up(days: [Day], plain_days: [Day]) {
  require days.size == plain_days.size,
    every i in 0..days.size { is_no_worse(days[i], plain_days[i]) }

  claim days.sum(day => day.wages.units) >= plain_days.sum(day => day.wages.units)
  claim days.sum(day => day.premiums.units) == plain_days.sum(day => day.premiums.units)

  last = days.size - 1
  if last >= 0 { no_worse_days_add_up(days[..last], plain_days[..last]) }
}
