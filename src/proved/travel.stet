// Which trips are paid.
part of proved

// Between two lessons in a row on one date, the whole trip is paid, or all the time that there is.
// That holds even if other lessons end with the first, or start with the second.
pub proof fn travel_is_paid(
  lessons: [Lesson],
  agreement: Agreement,
  pools: Pools,
  from: Lesson,
  to: Lesson,
  minute: Instant,
) {
  require lessons.has(from), lessons.has(to), from.date == to.date
  require every other in lessons {
    other.ends_at() <= from.ends_at() or other.starts_at() >= to.starts_at()
  }

  require from.ends_at() <= minute < to.starts_at()
  require to.starts_at() - minute
    <= pools.trip_minutes(from.pool, to.pool) + agreement.changing.before_minutes

  claim if paid_blocks(lessons, agreement, pools) returns blocks { is_paid(blocks, minute) }

  // The trip is paid before the first of the lessons that start together.
  sorted = in_order(lessons)
  if sorted.find_where(lesson => lesson.starts_at() == to.starts_at()) is some(index) {
    prove sorted[..index].has(from)
    prove sorted[index..].has(to)
    prove came_from(sorted, index).ends_at() == from.ends_at()
    a_tie_goes_to_the_later_date(sorted, index, from)
    prove travel_before(sorted, index, pools) >= pools.trip_minutes(from.pool, to.pool)
  }
}

// Ahead of its changing, a lesson brings no work but a trip between two lessons in a row on its own
// date. The paid minutes and the gaps are worked out from that work alone.
pub proof fn no_trip_is_from_another_date(
  lessons: [Lesson],
  agreement: Agreement,
  pools: Pools,
  index: Int,
) {
  require 0 <= index < lessons.size

  spec sorted = in_order(lessons)
  spec lesson = sorted[index]
  spec duty = duties_of(sorted, agreement, pools)[index]
  spec trip = lesson.starts_at() - agreement.changing.before_minutes - duty.start

  claim trip == 0 or any from in sorted {
    from.date == lesson.date
      and from.ends_at() <= duty.start
      and (every other in sorted {
        other.ends_at() <= from.ends_at() or other.starts_at() >= lesson.starts_at()
      })
      and any to in sorted {
        to.starts_at() == lesson.starts_at() and trip <= pools.trip_minutes(from.pool, to.pool)
      }
  }
}
