// Finds the rate at which each paid minute is paid.
import ./agreement { Agreement, Amount, Days, HigherRate, Overtime, Price }
import ./blocks { Block, are_in_order, is_paid }
import ./clock { Instant, minutes_per_day, minutes_per_week }
import ./owed_rates {
  applies, count_highest, count_paid, hourly_pay_of, is_highest, is_overtime, meets, minutes_owed,
  pays_no_less, percent_of, flat_amount_of, is_flat, is_highest_percentage, week_began,
}

part proofs/coverage, proofs/leaders

pub type Rate = ordinary | higher(HigherRate) | overtime(Overtime)

pub fn Rate.name(self) -> Str {
  match self {
    :ordinary => "ordinary"
    :higher(higher) => higher.name
    :overtime(_) => "overtime"
  }
}

// The ordinary rate has none, since it pays the instructor's own rate as it is.
pub fn Rate.amount(self) -> Amount? {
  match self {
    :ordinary => none
    :higher(higher) => higher.amount
    :overtime(overtime) => :percent(overtime.percent)
  }
}

// What an hour pays an instructor at this rate. It's in hundredths of a cent, and so is exact.
pub fn Rate.hourly_pay(self, own_rate: Price) -> Int {
  claim result == hourly_pay_of(self, own_rate)

  match @amount() {
    none => own_rate.units * 100
    some(:percent(percent)) => own_rate.units * percent
    some(:flat(amount)) => amount.units * 100
  }
}

// Where `rates_of` puts the ordinary rate, and so where a day or a row has its ordinary minutes.
pub const ordinary_index = 0

// Returns the agreement's rates in the order in which they're shown, which also settles ties
// among the higher rates and overtime.
pub fn rates_of(agreement: Agreement) -> List<Rate> {
  spec listed = agreement.higher_rates

  claim result.size == 1 + listed.size + Int(agreement.overtime is not none)
  claim result[ordinary_index] == :ordinary
  claim every i in 0..listed.size { result[i + 1] == :higher(listed[i]) }
  claim if agreement.overtime is some(overtime) { result[listed.size + 1] == :overtime(overtime) }

  var rates: List<Rate> = [:ordinary]
  for higher in agreement.higher_rates { rates.push(:higher(higher)) }
  if agreement.overtime is some(overtime) { rates.push(:overtime(overtime)) }
  rates
}

// Returns how many of a day's minutes are paid at each of the rates. Overtime depends on the
// rest of the week, so `paid` has all of the instructor's blocks, in order. Their own hourly rate
// decides whether a flat rate pays them most.
pub fn minutes_by_rate(day: [Block], paid: [Block], rates: [Rate], own_rate: Price) -> List<Int> {
  require rates.first() is some(:ordinary)
  proved require are_in_order(paid), every block in day { block.start <= block.paid_end }

  claim result.size == rates.size
  claim every i in 0..rates.size { result[i] == minutes_owed(rates, own_rate, i, paid, day) }
  claim every count in result { count >= 0 }
  claim pays_no_less(result, rates, own_rate)
  claim result.sum() == day.sum(block => block.paid_end - block.start)

  var minutes = List.filled(rates.size, 0)
  for done, block in day {
    invariant minutes.sum() == day[..done].sum(other => other.paid_end - other.start)

    var at = block.start
    while at < block.paid_end {
      invariant every i in 0..rates.size {
        minutes[i]
          == minutes_owed(rates, own_rate, i, paid, day[..done])
            + count_highest(rates, own_rate, i, paid, block.start, at)
      }

      invariant minutes.sum()
        == day[..done].sum(other => other.paid_end - other.start) + at - block.start

      run = highest_rate(rates, own_rate, paid, at, block.paid_end)
      proof a_run_has_one_rate(rates, own_rate, run.rate_index, paid, block.start, at, run.until)
      minutes[run.rate_index] += run.until - at
      at = run.until
    }
  }

  minutes
}

// The minutes up to `until`, which are all paid at one rate.
data Run { rate_index: Int, until: Instant }

// Returns the run that starts at `at`. It ends as soon as any rate may start or stop applying.
fn highest_rate(rates: [Rate], own_rate: Price, paid: [Block], at: Instant, end: Instant) -> Run {
  proved require rates.first() is some(:ordinary), are_in_order(paid), at < end

  claim 0 <= result.rate_index < rates.size and at < result.until <= end
  claim hourly_pay_of(rates[result.rate_index], own_rate) >= own_rate.units * 100
  claim every minute in at..result.until {
    is_highest(rates, own_rate, result.rate_index, paid, minute)
  }

  var leaders = Leaders {}, until = end
  for index in 1..rates.size {
    invariant are_among(leaders, rates[..index])

    // Among the rates so far, none starts or stops covering minutes before `until`.
    invariant every minute in at..until { are_highest(leaders, rates[..index], paid, minute) }

    coverage = rates[index].coverage(paid, at)
    until = min(until, coverage.until)
    if coverage.is_covered and rates[index].amount() is some(amount) {
      leaders.consider(index, amount)
    }
  }

  // Every rate has now been tried, so only the two leaders are left to compare.
  prove every minute in at..until { are_highest(leaders, rates, paid, minute) }

  Run { rate_index: leaders.winner(rates, own_rate), until }
}

// The highest rate of each kind so far. Percentages are compared as such, and not by what they pay,
// since on an hourly rate of 0.00 they all pay the same.
data Leaders {
  percentage: Percentage = Percentage { index: ordinary_index, percent: 100 },
  flat: Flat? = none,
}

data Percentage { index: Int, percent: Int }
data Flat { index: Int, amount: Price }

// A rate has to be higher to take the lead, so a tie goes to the one that was considered first.
fn Leaders.consider(edit self, index: Int, offered: Amount) {
  match offered {
    :percent(percent) => if percent > @percentage.percent {
      @percentage = Percentage { index, percent }
    }
    :flat(amount) => if @flat is not some(leader) or amount > leader.amount {
      @flat = Flat { index, amount }
    }
  }
}

// Returns the index of the leader that pays this instructor more.
fn Leaders.winner(self, rates: [Rate], own_rate: Price) -> Int {
  if @flat is some(flat) and beats(rates, flat.index, @percentage.index, own_rate) {
    return flat.index
  }

  @percentage.index
}

// A tie goes to the first listed, but the ordinary rate isn't one that the agreement lists.
fn beats(rates: [Rate], index: Int, other: Int, own_rate: Price) -> Bool {
  lead = rates[index].hourly_pay(own_rate) - rates[other].hourly_pay(own_rate)
  lead > 0 or (lead == 0 and (other == ordinary_index or index < other))
}

// Whether a rate covers a minute. The answer is the same for each later minute before `until`.
data Coverage { is_covered: Bool, until: Instant }

fn Rate.coverage(self, paid: [Block], at: Instant) -> Coverage {
  proved require are_in_order(paid)

  claim result.until > at
  claim every minute in at..result.until { applies(self, paid, minute) == result.is_covered }

  match self {
    :ordinary => Coverage { is_covered: true, until: at + minutes_per_week }
    :higher(higher) => higher_coverage(higher, at)
    :overtime(overtime) => overtime_coverage(overtime, paid, at)
  }
}

fn higher_coverage(rate: HigherRate, at: Instant) -> Coverage {
  claim result.until > at
  claim every minute in at..result.until { meets(rate, minute) == result.is_covered }

  now = clock.time_at(at).since_midnight
  from = rate.hours?.from.since_midnight else 0
  until = rate.hours?.until.since_midnight else minutes_per_day
  is_in_hours = if from < until { from <= now < until } else { now >= from or now < until }
  next_change = min(
    if now < from { from } else { minutes_per_day },
    if now < until { until } else { minutes_per_day },
  )

  Coverage { is_covered: is_in_hours and has_day(rate.days, at), until: at - now + next_change }
}

fn has_day(days: Days, at: Instant) -> Bool {
  match days {
    :every_day => true
    :weekdays(weekdays) => weekdays.has(clock.weekday_at(at))
    :dates(dates) => clock.date_at(at) is some(date) and dates.has(date)
  }
}

fn overtime_coverage(overtime: Overtime, paid: [Block], at: Instant) -> Coverage {
  proved require are_in_order(paid)

  claim result.until > at
  claim every minute in at..result.until {
    is_overtime(overtime, paid, minute) == result.is_covered
  } by {
    prove week_began(minute, overtime.week_starts) == week_began(at, overtime.week_starts)
    the_count_grows_a_minute_at_a_time(paid, week_began(at, overtime.week_starts), at, minute)
  }

  week_start = clock.week_start(at, overtime.week_starts)
  week_end = week_start + minutes_per_week
  left = overtime.after_minutes - minutes_between(paid, week_start, at)
  if left <= 0 { return Coverage { is_covered: true, until: week_end } }
  Coverage { is_covered: false, until: min(at + left, week_end) }
}

fn minutes_between(paid: [Block], from: Instant, to: Instant) -> Int {
  proved require are_in_order(paid), from <= to

  claim result == count_paid(paid, from, to)

  first = paid.partition_point(block => block.paid_end <= from)
  last = paid.partition_point(block => block.start < to)
  proof only_these_overlap(paid, first, last, from, to)
  paid[first..last].sum(block => min(block.paid_end, to) - max(block.start, from))
}
