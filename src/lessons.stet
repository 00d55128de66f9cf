// Lessons, and their order in time.
import time
import ./clock { ClockTime, Instant }

// Names a pool or an instructor.
pub type Name = Text where not it.is_blank(), "can't be blank"

pub type Length = Int where 1 <= it <= clock.minutes_per_day

// A lesson belongs to the date on which it starts, and may run past midnight.
pub data Lesson { date: time.Date, start: ClockTime, minutes: Length, pool: Name }

pub fn Lesson.starts_at(self) -> Instant { clock.instant(@date, @start) }

pub fn Lesson.ends_at(self) -> Instant { @starts_at() + @minutes }

// Sorts lessons by their start. Ties are settled too, so the order given never changes anyone's
// pay.
pub fn in_order(lessons: [Lesson]) -> List<Lesson> {
  lessons.sorted_by(lesson => (lesson.starts_at(), lesson.minutes, lesson.pool[..]))
}
