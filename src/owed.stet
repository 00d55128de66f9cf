// Says which minutes an instructor is owed, straight from the rules and with no blocks. Only claims
// use this, and it mustn't call the code that they check.
import ./agreement { Agreement }
import ./lessons { Lesson, came_from }
import ./pools { Pools }

// The work that one lesson brings: any travel, changing, the lesson itself and changing again.
pub spec data Duty { start: Int, end: Int }

// There's a trip between two lessons in a row on one date. If several end together or start
// together, it's the longest from any of the first on that date to any of the second.
pub spec fn travel_before(sorted: [Lesson], index: Int, pools: Pools) -> Int {
  require 0 <= index < sorted.size

  previous = came_from(sorted, index)
  lesson = sorted[index]
  if previous.ends_at() > lesson.starts_at() { return 0 }
  longest_between(
    sorted[..index].filter(
      other => other.ends_at() == previous.ends_at() and other.date == lesson.date
    ),
    sorted[index..].filter(other => other.starts_at() == lesson.starts_at()),
    pools,
  )
}

spec fn longest_between(origins: [Lesson], destinations: [Lesson], pools: Pools) -> Int {
  claim every from in origins {
    every to in destinations { pools.trip_minutes(from.pool, to.pool) <= result }
  }

  claim result == 0 or any from in origins {
    any to in destinations { pools.trip_minutes(from.pool, to.pool) == result }
  }

  from = origins.last() else return 0
  max(
    longest_between(origins[..origins.size - 1], destinations, pools),
    greatest(destinations.map(to => pools.trip_minutes(from.pool, to.pool))),
  )
}

spec fn greatest(lengths: [Int]) -> Int {
  claim every length in lengths { length <= result }
  claim result == 0 or lengths.has(result)

  last = lengths.last() else return 0
  max(greatest(lengths[..lengths.size - 1]), last)
}

pub spec fn duty_at(sorted: [Lesson], index: Int, agreement: Agreement, pools: Pools) -> Duty {
  require 0 <= index < sorted.size

  lesson = sorted[index]
  arrival = lesson.starts_at() - agreement.changing.before_minutes

  // Nobody sets off before the previous lesson is over.
  departure = max(arrival - travel_before(sorted, index, pools), came_from(sorted, index).ends_at())
  Duty { start: min(departure, arrival), end: lesson.ends_at() + agreement.changing.after_minutes }
}

pub spec fn duties_of(sorted: [Lesson], agreement: Agreement, pools: Pools) -> [Duty] {
  claim result.size == sorted.size
  claim every duty in result { duty.start < duty.end }
  claim every i in 0..sorted.size { result[i] == duty_at(sorted, i, agreement, pools) }

  range_list(0, sorted.size).map(index => duty_at(sorted, index, agreement, pools))
}

// The minute is in a duty, or in a short gap between two.
pub spec fn is_on_duty(duties: [Duty], agreement: Agreement, minute: Int) -> Bool {
  any first in duties {
    any second in duties {
      first.start <= minute < second.end and second.start - first.end <= agreement.paid_gap_minutes
    }
  }
}

// The instructor is called in for a duty unless it follows another with no more than a short gap.
pub spec fn is_call(duty: Duty, duties: [Duty], agreement: Agreement) -> Bool {
  every other in duties {
    other.start >= duty.start or duty.start - other.end > agreement.paid_gap_minutes
  }
}

pub spec fn owed_until(duty: Duty, duties: [Duty], agreement: Agreement) -> Int {
  if is_call(duty, duties, agreement) {
    max(duty.end, duty.start + agreement.minimum_call_minutes)
  } else {
    duty.end
  }
}

// The minute is in a duty or a minimum call, or in a short gap between two of those.
pub spec fn is_owed(duties: [Duty], agreement: Agreement, minute: Int) -> Bool {
  any first in duties {
    any second in duties { bridges(first, second, duties, agreement, minute) }
  }
}

// With the same duty twice, this says that the minute is in that duty or its minimum call.
pub spec fn bridges(
  first: Duty,
  second: Duty,
  duties: [Duty],
  agreement: Agreement,
  minute: Int,
) -> Bool {
  first.start <= minute < owed_until(second, duties, agreement)
    and second.start - owed_until(first, duties, agreement) <= agreement.paid_gap_minutes
}
