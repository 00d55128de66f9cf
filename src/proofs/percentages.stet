// Why one percentage is the highest, wherever any covers a minute.
part of proved

proof fn one_percentage_is_highest(rates: [Rate], covering: Int, paid: [Block], minute: Int) {
  require 0 <= covering < rates.size,
    not is_flat(rates[covering]),
    applies(rates[covering], paid, minute)

  decreases (1000 - percent_of(rates[covering]), covering)

  claim any best in 0..rates.size { is_highest_percentage(rates, best, paid, minute) }

  percent = percent_of(rates[covering])
  better = range_list(0, rates.size).find_where(
    i => not is_flat(rates[i])
      and applies(rates[i], paid, minute)
      and (percent_of(rates[i]) > percent or (percent_of(rates[i]) == percent and i < covering))
  )
  if better is some(index) { one_percentage_is_highest(rates, index, paid, minute) }
}
