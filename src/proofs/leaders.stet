// What `highest_rate` knows of its leaders, as it goes through the rates.
part of rates

// Each leader is one of the rates, and has that rate's amount.
spec fn are_among(leaders: Leaders, rates: [Rate]) -> Bool {
  percentage = leaders.percentage
  0 <= percentage.index < rates.size
    and percentage.percent == percent_of(rates[percentage.index])
    and if leaders.flat is some(flat) {
      0 < flat.index < rates.size and flat_amount_of(rates[flat.index]) == flat.amount
    }
}

spec fn are_highest(leaders: Leaders, rates: [Rate], paid: [Block], minute: Int) -> Bool {
  is_highest_percentage(rates, leaders.percentage.index, paid, minute)
    and is_highest_flat(rates, leaders.flat?.index, paid, minute)
}

// Of the flat rates that cover the minute, `best` is the first of the highest, or none if none
// does.
spec fn is_highest_flat(rates: [Rate], best: Int?, paid: [Block], minute: Int) -> Bool {
  index = best else return every other in 0..rates.size {
    not (is_flat(rates[other]) and applies(rates[other], paid, minute))
  }

  0 <= index < rates.size
    and flat_amount_of(rates[index]) is some(amount)
    and applies(rates[index], paid, minute)
    and every other in 0..rates.size {
      if flat_amount_of(rates[other]) is some(offered) and applies(rates[other], paid, minute) {
        offered < amount or (offered == amount and other >= index)
      }
    }
}
