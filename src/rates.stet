// Finds the rate at which each paid minute is paid.
import ./agreement { Agreement, HigherRate, Overtime, Price }
import ./blocks { Block, are_in_order, is_paid }
import ./clock { Instant, minutes_per_day, minutes_per_week }
import ./owed_rates {
  applies, count_highest, count_paid, hourly_pay_of, is_highest, is_overtime, meets, minutes_owed,
  week_began,
}

part proofs/coverage

pub type Rate = ordinary | higher(HigherRate) | overtime(Overtime)

pub fn Rate.name(self) -> Str {
  match self {
    :ordinary => "ordinary"
    :higher(higher) => higher.name
    :overtime(_) => "overtime"
  }
}

pub fn Rate.percent(self) -> Int {
  match self {
    :ordinary => 100
    :higher(higher) => higher.percent
    :overtime(overtime) => overtime.percent
  }
}

// What an hour pays someone whose own rate is `own`. It's in hundredths of a cent, and so is exact.
pub fn Rate.hourly_pay(self, own: Price) -> Int {
  claim result == hourly_pay_of(self, own)

  own.units * @percent()
}

// Returns the agreement's rates in the order in which they're shown, which also settles ties.
pub fn rates_of(agreement: Agreement) -> List<Rate> {
  spec listed = agreement.higher_rates

  claim result.size == 1 + listed.size + Int(agreement.overtime is not none)
  claim result[0] == :ordinary
  claim every i in 0..listed.size { result[i + 1] == :higher(listed[i]) }
  claim if agreement.overtime is some(overtime) { result[listed.size + 1] == :overtime(overtime) }

  var rates: List<Rate> = [:ordinary]
  for higher in agreement.higher_rates { rates.push(:higher(higher)) }
  if agreement.overtime is some(overtime) { rates.push(:overtime(overtime)) }
  rates
}

// Returns how many of a day's minutes are paid at each of the rates. Overtime depends on the
// rest of the week, so `paid` has all of the instructor's blocks, in order.
pub fn minutes_by_rate(day: [Block], paid: [Block], rates: [Rate]) -> List<Int> {
  require rates.first() is some(:ordinary)
  proved require are_in_order(paid), every block in day { block.start <= block.paid_end }

  claim result.size == rates.size
  claim every i in 0..rates.size { result[i] == minutes_owed(rates, i, paid, day) }
  claim every count in result { count >= 0 }
  claim result.sum() == day.sum(block => block.paid_end - block.start)

  var minutes = List.filled(rates.size, 0)
  for done, block in day {
    invariant minutes.sum() == day[..done].sum(other => other.paid_end - other.start)

    var at = block.start
    while at < block.paid_end {
      invariant every i in 0..rates.size {
        minutes[i]
          == minutes_owed(rates, i, paid, day[..done])
            + count_highest(rates, i, paid, block.start, at)
      }

      invariant minutes.sum()
        == day[..done].sum(other => other.paid_end - other.start) + at - block.start

      (index, until) = highest_rate(rates, paid, at, block.paid_end)
      proof a_run_has_one_rate(rates, index, paid, block.start, at, until)
      minutes[index] += until - at
      at = until
    }
  }

  minutes
}

// Returns the position of the rate that's paid from `at`, and an instant up to which it lasts.
fn highest_rate(rates: [Rate], paid: [Block], at: Instant, end: Instant) -> (Int, Instant) {
  proved require rates.first() is some(:ordinary), are_in_order(paid), at < end

  claim 0 <= result.0 < rates.size and at < result.1 <= end
  claim every minute in at..result.1 { is_highest(rates, result.0, paid, minute) }

  var highest = 0, until = end
  for index in 1..rates.size {
    // Among the rates so far, none starts or stops covering minutes before `until`.
    invariant every minute in at..until { is_highest(rates[..index], highest, paid, minute) }

    coverage = rates[index].coverage(paid, at)
    if coverage.is_covered and rates[index].percent() > rates[highest].percent() { highest = index }
    until = min(until, coverage.until)
  }

  (highest, until)
}

// Whether a rate covers a minute. The answer is the same for each later minute before `until`.
data Coverage { is_covered: Bool, until: Instant }

fn Rate.coverage(self, paid: [Block], at: Instant) -> Coverage {
  proved require are_in_order(paid)

  claim result.until > at
  claim every minute in at..result.until { applies(self, paid, minute) == result.is_covered }

  match self {
    :ordinary => Coverage { is_covered: true, until: at + minutes_per_week }
    :higher(higher) => higher_coverage(higher, at)
    :overtime(overtime) => overtime_coverage(overtime, paid, at)
  }
}

fn higher_coverage(rate: HigherRate, at: Instant) -> Coverage {
  claim result.until > at
  claim every minute in at..result.until { meets(rate, minute) == result.is_covered }

  now = clock.time_at(at).since_midnight
  from = rate.from?.since_midnight else 0
  until = rate.until?.since_midnight else minutes_per_day
  is_in_hours = if from < until { from <= now < until } else { now >= from or now < until }
  next_change = min(
    if now < from { from } else { minutes_per_day },
    if now < until { until } else { minutes_per_day },
  )

  Coverage { is_covered: is_in_hours and covers_day(rate, at), until: at - now + next_change }
}

fn covers_day(rate: HigherRate, at: Instant) -> Bool {
  (rate.days is not some(days) or days.has(clock.weekday_at(at)))
    and (rate.dates is not some(dates) or (clock.date_at(at) is some(date) and dates.has(date)))
}

fn overtime_coverage(overtime: Overtime, paid: [Block], at: Instant) -> Coverage {
  proved require are_in_order(paid)

  claim result.until > at
  claim every minute in at..result.until {
    is_overtime(overtime, paid, minute) == result.is_covered
  } by {
    prove week_began(minute, overtime.week_starts) == week_began(at, overtime.week_starts)
    the_count_grows_a_minute_at_a_time(paid, week_began(at, overtime.week_starts), at, minute)
  }

  week_start = clock.week_start(at, overtime.week_starts)
  week_end = week_start + minutes_per_week
  left = overtime.after_minutes - minutes_between(paid, week_start, at)
  if left <= 0 { return Coverage { is_covered: true, until: week_end } }
  Coverage { is_covered: false, until: min(at + left, week_end) }
}

fn minutes_between(paid: [Block], from: Instant, to: Instant) -> Int {
  proved require are_in_order(paid), from <= to

  claim result == count_paid(paid, from, to)

  first = paid.partition_point(block => block.paid_end <= from)
  last = paid.partition_point(block => block.start < to)
  proof only_these_overlap(paid, first, last, from, to)
  paid[first..last].sum(block => min(block.paid_end, to) - max(block.start, from))
}
