// Lessons, and their order in time.
import time
import ./clock { ClockTime, Instant }

// Names a pool or an instructor.
pub type Name = Text where not it.is_blank(), "can't be blank"

pub type Length = Int where 1 <= it <= clock.minutes_per_day

// A lesson belongs to the date on which it starts, and may run past midnight.
pub data Lesson { date: time.Date, start: ClockTime, minutes: Length, pool: Name }

pub fn Lesson.starts_at(self) -> Instant { clock.instant(@date, @start) }

pub fn Lesson.ends_at(self) -> Instant { @starts_at() + @minutes }

// Sorts lessons by their start. Ties are settled too, so the order given never changes anyone's
// pay.
pub fn in_order(lessons: [Lesson]) -> List<Lesson> {
  claim is_permutation(result, lessons) and is_in_order(result)

  lessons.sorted_by(lesson => (lesson.starts_at(), lesson.minutes, lesson.pool[..]))
}

pub spec fn is_in_order(lessons: [Lesson]) -> Bool {
  every j in 0..lessons.size {
    every i in 0..j {
      lessons[i].starts_at() <= lessons[j].starts_at() and lessons[i].date <= lessons[j].date
    }
  }
}

// The lesson that an instructor comes from to the one at `index`. That's the one that ends last
// among those before it, or the later one in a tie. For the first lesson, it's that lesson itself.
pub spec fn came_from(sorted: [Lesson], index: Int) -> Lesson {
  require 0 <= index <= sorted.size and sorted.size > 0

  claim any i in 0..max(index, 1) { sorted[i] == result }
  claim every i in 0..index { sorted[i].ends_at() <= result.ends_at() }

  if index <= 1 { return sorted[0] }
  earlier = came_from(sorted, index - 1)
  if earlier.ends_at() > sorted[index - 1].ends_at() { earlier } else { sorted[index - 1] }
}

pub proof fn a_tie_goes_to_the_later_date(sorted: [Lesson], index: Int, lesson: Lesson) {
  require is_in_order(sorted), 0 <= index <= sorted.size, sorted[..index].has(lesson)

  decreases index

  claim if came_from(sorted, index).ends_at() == lesson.ends_at() {
    came_from(sorted, index).date >= lesson.date
  }

  if sorted[..index - 1].has(lesson) { a_tie_goes_to_the_later_date(sorted, index - 1, lesson) }
}

// A lesson is only tied with a copy of itself.
spec fn is_before(a: Lesson, b: Lesson) -> Bool {
  (a.starts_at(), a.minutes, a.pool[..]) < (b.starts_at(), b.minutes, b.pool[..])
}

// Everything that's worked out from lessons starts from `in_order`.
pub proof fn the_order_given_is_ignored(some_order: [Lesson], another: [Lesson]) {
  require is_permutation(some_order, another)

  claim if in_order(some_order) returns a and in_order(another) returns b { a == b }

  if in_order(some_order) returns a and in_order(another) returns b {
    prove is_permutation(a, b)
    prove every i in 1..b.size { is_before(b[i - 1], b[i]) or identical(b[i - 1], b[i]) } by {
      clock.instants_follow_the_calendar(b[i - 1].date, b[i - 1].start, b[i].date, b[i].start)
      clock.instants_follow_the_calendar(b[i].date, b[i].start, b[i - 1].date, b[i - 1].start)
    }

    permutation_sorted(a, b, (x, y) => is_before(x, y))
  }
}
