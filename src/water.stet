// Says what time in the water is, minute by minute. Only claims use this, and it mustn't call the
// code that they check.
import time
import ./clock { ClockTime }
import ./lessons { Lesson, is_in_order }

pub spec fn is_wet(lessons: [Lesson], minute: Int) -> Bool {
  any lesson in lessons { lesson.starts_at() <= minute < lesson.ends_at() }
}

pub spec fn wet_minutes(lessons: [Lesson], from: Int, to: Int) -> Int {
  range_list(from, to).count(minute => is_wet(lessons, minute))
}

// A lesson counts toward the date on which it starts, and is over by the end of the next.
pub spec fn wet_minutes_on(lessons: [Lesson], date: time.Date) -> Int {
  midnight = clock.instant(date, ClockTime { since_midnight: 0 })
  wet_minutes(
    lessons.filter(lesson => lesson.date == date),
    midnight,
    midnight + 2 * clock.minutes_per_day,
  )
}

// By the end of this minute, the instructor hasn't yet had a full rest since being in the water.
pub spec fn is_unrested(lessons: [Lesson], rest: Int, minute: Int) -> Bool {
  any lesson in lessons {
    lesson.starts_at() <= minute and minute + 1 - lesson.ends_at() < rest
  }
}

pub spec fn has_no_rest(lessons: [Lesson], rest: Int, from: Int, to: Int) -> Bool {
  every minute in from..to { is_unrested(lessons, rest, minute) }
}

pub proof fn wet_minutes_add_up(lessons: [Lesson], from: Int, middle: Int, to: Int) {
  require from <= middle <= to

  claim wet_minutes(lessons, from, to)
    == wet_minutes(lessons, from, middle) + wet_minutes(lessons, middle, to)
}

// Dry minutes on either side add nothing.
pub proof fn dry_ends_add_nothing(lessons: [Lesson], from: Int, start: Int, end: Int, to: Int) {
  require from <= start <= end <= to
  require every lesson in lessons { start <= lesson.starts_at() and lesson.ends_at() <= end }

  claim wet_minutes(lessons, from, to) == wet_minutes(lessons, start, end)

  wet_minutes_add_up(lessons, from, start, to)
  wet_minutes_add_up(lessons, start, end, to)
  prove wet_minutes(lessons, from, start) == 0
}

// The lessons before `index` are over at `end`, so the one at `index` adds just its part after
// that.
pub proof fn next_lesson_adds(sorted: [Lesson], index: Int, from: Int, end: Int) {
  require is_in_order(sorted), 0 <= index < sorted.size, from <= end
  require every i in 0..index { sorted[i].ends_at() <= end }

  spec start = max(sorted[index].starts_at(), end)
  spec to = max(sorted[index].ends_at(), end)

  claim wet_minutes(sorted, from, to) == wet_minutes(sorted, from, end) + to - start

  wet_minutes_add_up(sorted, end, start, to)
}

pub proof fn more_lessons_add_minutes(before: [Lesson], after: [Lesson], from: Int, to: Int) {
  require every lesson in before { after.has(lesson) }

  decreases to - from
  claim wet_minutes(after, from, to) >= wet_minutes(before, from, to)
  claim (wet_minutes(after, from, to) > wet_minutes(before, from, to))
    == any minute in from..to { is_wet(after, minute) and not is_wet(before, minute) }

  if from < to {
    more_lessons_add_minutes(before, after, from, to - 1)
    wet_minutes_add_up(before, from, to - 1, to)
    wet_minutes_add_up(after, from, to - 1, to)
  }
}
