// Finds the rate at which each paid minute is paid.
import ./agreement { Agreement, HigherRate, Overtime }
import ./blocks { Block }
import ./clock { Instant, minutes_per_day, minutes_per_week }

pub type Rate = ordinary | higher(HigherRate) | overtime(Overtime)

pub fn Rate.name(self) -> Str {
  match self {
    :ordinary => "ordinary"
    :higher(higher) => higher.name
    :overtime(_) => "overtime"
  }
}

pub fn Rate.percent(self) -> Int {
  match self {
    :ordinary => 100
    :higher(higher) => higher.percent
    :overtime(overtime) => overtime.percent
  }
}

// Returns the agreement's rates in the order in which they're shown, which also settles ties.
pub fn rates_of(agreement: Agreement) -> List<Rate> {
  var rates: List<Rate> = [:ordinary]
  for higher in agreement.higher_rates { rates.push(:higher(higher)) }
  if agreement.overtime is some(overtime) { rates.push(:overtime(overtime)) }
  rates
}

// Returns how many of a day's minutes are paid at each of the rates. Overtime depends on the
// rest of the week, so `paid` has all of the instructor's blocks, in order.
pub fn minutes_by_rate(day: [Block], paid: [Block], rates: [Rate]) -> List<Int> {
  var minutes = List.filled(rates.size, 0)
  for block in day {
    var at = block.start
    while at < block.paid_end {
      (index, until) = highest_rate(rates, paid, at, block.paid_end)
      minutes[index] += until - at
      at = until
    }
  }

  minutes
}

// Returns the position of the rate that's paid from `at`, and an instant up to which it lasts.
fn highest_rate(rates: [Rate], paid: [Block], at: Instant, end: Instant) -> (Int, Instant) {
  var highest = 0, until = end
  for index in 1..rates.size {
    coverage = rates[index].coverage(paid, at)
    if coverage.is_covered and rates[index].percent() > rates[highest].percent() { highest = index }
    until = min(until, coverage.until)
  }

  (highest, until)
}

// Whether a rate covers a minute. The answer is the same for each later minute before `until`.
data Coverage { is_covered: Bool, until: Instant }

fn Rate.coverage(self, paid: [Block], at: Instant) -> Coverage {
  match self {
    :ordinary => Coverage { is_covered: true, until: Int.max_value() }
    :higher(higher) => higher_coverage(higher, at)
    :overtime(overtime) => overtime_coverage(overtime, paid, at)
  }
}

fn higher_coverage(rate: HigherRate, at: Instant) -> Coverage {
  now = clock.time_at(at).since_midnight
  from = rate.from?.since_midnight else 0
  until = rate.until?.since_midnight else minutes_per_day
  is_in_hours = if from < until { from <= now < until } else { now >= from or now < until }
  next_change = min(
    if now < from { from } else { minutes_per_day },
    if now < until { until } else { minutes_per_day },
  )

  Coverage { is_covered: is_in_hours and covers_day(rate, at), until: at - now + next_change }
}

fn covers_day(rate: HigherRate, at: Instant) -> Bool {
  (rate.days is not some(days) or days.has(clock.weekday_at(at)))
    and (rate.dates is not some(dates) or (clock.date_at(at) is some(date) and dates.has(date)))
}

fn overtime_coverage(overtime: Overtime, paid: [Block], at: Instant) -> Coverage {
  week_start = clock.week_start(at, overtime.week_starts)
  week_end = week_start + minutes_per_week
  left = overtime.after_minutes - minutes_between(paid, week_start, at)
  if left <= 0 { return Coverage { is_covered: true, until: week_end } }
  Coverage { is_covered: false, until: min(at + left, week_end) }
}

fn minutes_between(paid: [Block], from: Instant, to: Instant) -> Int {
  later = paid[paid.partition_point(block => block.paid_end <= from)..]
  within = later[..later.partition_point(block => block.start < to)]
  within.sum(block => min(block.paid_end, to) - max(block.start, from))
}
