// Says which minutes an instructor is owed, straight from the rules and with no blocks. Only claims
// use this, and it mustn't call the code that they check.
import ./agreement { Agreement }
import ./lessons { Lesson, came_from }
import ./pools { Pools }

// The work that one lesson brings: any travel, changing, the lesson itself and changing again.
pub spec data Duty { start: Int, end: Int }

pub spec fn duty_at(sorted: [Lesson], index: Int, agreement: Agreement, pools: Pools) -> Duty {
  require 0 <= index < sorted.size

  lesson = sorted[index]
  previous = came_from(sorted, index)
  travel = if previous.date == lesson.date {
    pools.trip_minutes(previous.pool, lesson.pool)
  } else {
    0
  }

  arrival = lesson.starts_at() - agreement.changing.before_minutes

  // Nobody sets off before the previous lesson is over.
  departure = max(arrival - travel, previous.ends_at())
  Duty { start: min(departure, arrival), end: lesson.ends_at() + agreement.changing.after_minutes }
}

pub spec fn duties_of(sorted: [Lesson], agreement: Agreement, pools: Pools) -> [Duty] {
  claim result.size == sorted.size
  claim every duty in result { duty.start < duty.end }
  claim every i in 0..sorted.size { result[i] == duty_at(sorted, i, agreement, pools) }

  range_list(0, sorted.size).map(index => duty_at(sorted, index, agreement, pools))
}

// The minute is in a duty, or in a short gap between two.
pub spec fn is_on_duty(duties: [Duty], agreement: Agreement, minute: Int) -> Bool {
  any first in duties {
    any second in duties {
      first.start <= minute < second.end and second.start - first.end <= agreement.paid_gap_minutes
    }
  }
}

// The instructor is called in for a duty unless it follows another with no more than a short gap.
pub spec fn is_call(duty: Duty, duties: [Duty], agreement: Agreement) -> Bool {
  every other in duties {
    other.start >= duty.start or duty.start - other.end > agreement.paid_gap_minutes
  }
}

pub spec fn owed_until(duty: Duty, duties: [Duty], agreement: Agreement) -> Int {
  if is_call(duty, duties, agreement) {
    max(duty.end, duty.start + agreement.minimum_call_minutes)
  } else {
    duty.end
  }
}

// The minute is in a duty or a minimum call, or in a short gap between two of those.
pub spec fn is_owed(duties: [Duty], agreement: Agreement, minute: Int) -> Bool {
  any first in duties {
    any second in duties { bridges(first, second, duties, agreement, minute) }
  }
}

// With the same duty twice, this says that the minute is in that duty or its minimum call.
pub spec fn bridges(
  first: Duty,
  second: Duty,
  duties: [Duty],
  agreement: Agreement,
  minute: Int,
) -> Bool {
  first.start <= minute < owed_until(second, duties, agreement)
    and second.start - owed_until(first, duties, agreement) <= agreement.paid_gap_minutes
}
