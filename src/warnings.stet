// Finds what the supervisor should look at in one instructor's lessons. No warning affects pay.
import time
import ./agreement { Agreement, Changing, WaterLimits }
import ./bookings { Booking, taught_lessons }
import ./clock { Instant }
import ./dates
import ./lessons { Lesson, came_from, in_order, is_in_order }
import ./pools { Pools }
import ./water { has_no_rest, is_unrested, is_wet, wet_minutes, wet_minutes_on }

part proofs/stretches

// Lessons with no proper rest between them. `minutes` counts only the time in lessons.
pub data Stretch { date: time.Date, start: Instant, end: Instant, minutes: Int }

pub type Warning =
  | long_stretch(Stretch)
  | long_day(date: time.Date, minutes: Int)
  | overlap(first: Lesson, second: Lesson)
  | rushed_trip(first: Lesson, second: Lesson, minutes_short: Int)

pub fn Warning.date(self) -> time.Date {
  match self {
    :long_stretch(stretch) => stretch.date
    :long_day(date, _) => date
    :overlap(_, second) | :rushed_trip(_, second, _) => second.date
  }
}

// The warning is due for going from `first` to `second`.
spec fn is_clash(
  warning: Warning,
  first: Lesson,
  second: Lesson,
  changing: Changing,
  pools: Pools,
) -> Bool {
  travel = pools.trip_minutes(first.pool, second.pool)
  ready_at = first.ends_at() + changing.after_minutes + travel + changing.before_minutes
  match warning {
    :overlap(a, b) => a == first and b == second and second.starts_at() < first.ends_at()
    :rushed_trip(a, b, minutes_short) => a == first
      and b == second
      and travel > 0
      and first.ends_at() <= second.starts_at() < ready_at
      and minutes_short == ready_at - second.starts_at()
    :long_stretch(_) | :long_day(_, _) => false
  }
}

spec fn is_clash_in(warning: Warning, sorted: [Lesson], changing: Changing, pools: Pools) -> Bool {
  any i in 1..sorted.size {
    is_clash(warning, came_from(sorted, i), sorted[i], changing, pools)
  }
}

// The stretch runs from a lesson's start to a lesson's end with no rest, and has the right minutes.
pub spec fn is_stretch(stretch: Stretch, lessons: [Lesson], rest: Int) -> Bool {
  stretch.start < stretch.end
    and (any first in lessons {
      first.starts_at() == stretch.start and first.date == stretch.date
    })
    and (any last in lessons { last.ends_at() == stretch.end })
    and has_no_rest(lessons, rest, stretch.start, stretch.end)
    and stretch.minutes == wet_minutes(lessons, stretch.start, stretch.end)
}

spec fn is_in_a_stretch(lesson: Lesson, found: [Stretch]) -> Bool {
  any stretch in found {
    stretch.start <= lesson.starts_at() and lesson.ends_at() <= stretch.end
  }
}

spec fn have_rests_between(found: [Stretch], rest: Int) -> Bool {
  every j in 0..found.size {
    every i in 0..j { found[j].start - found[i].end >= rest }
  }
}

// Any time with no rest in it, and too many minutes in the water, has a warning that counts them
// all.
pub spec fn warns_of_long_stretches(
  warnings: [Warning],
  lessons: [Lesson],
  limits: WaterLimits,
) -> Bool {
  every from: Instant {
    every to: Instant {
      if is_too_long(lessons, limits, from, to) {
        any warning in warnings {
          warning is :long_stretch(stretch) and takes_in(stretch, lessons, from, to)
        }
      }
    }
  }
}

pub spec fn is_too_long(lessons: [Lesson], limits: WaterLimits, from: Int, to: Int) -> Bool {
  has_no_rest(lessons, limits.rest_minutes, from, to)
    and wet_minutes(lessons, from, to) > limits.max_stretch_minutes
}

pub spec fn takes_in(stretch: Stretch, lessons: [Lesson], from: Int, to: Int) -> Bool {
  stretch.minutes >= wet_minutes(lessons, from, to) and every minute in from..to {
    if is_wet(lessons, minute) { stretch.start <= minute < stretch.end }
  }
}

pub spec fn warns_of_long_days(
  warnings: [Warning],
  lessons: [Lesson],
  limits: WaterLimits,
) -> Bool {
  every lesson in lessons {
    if wet_minutes_on(lessons, lesson.date) > limits.max_daily_minutes {
      any warning in warnings { warning is :long_day(date, _) and date == lesson.date }
    }
  }
}

// The warning is about the water, and a limit really is passed.
pub spec fn is_past_a_limit(warning: Warning, lessons: [Lesson], limits: WaterLimits) -> Bool {
  match warning {
    :long_stretch(stretch) => is_stretch(stretch, lessons, limits.rest_minutes)
      and stretch.minutes > limits.max_stretch_minutes
    :long_day(date, minutes) => minutes == wet_minutes_on(lessons, date) > limits.max_daily_minutes
    :overlap(_, _) | :rushed_trip(_, _, _) => false
  }
}

// Returns the warnings by date. A canceled lesson causes none, even if it's paid.
pub fn find_warnings(bookings: [Booking], agreement: Agreement, pools: Pools) -> List<Warning> {
  spec taught = in_order(taught_lessons(bookings))

  claim every j in 0..result.size {
    every i in 0..j { result[i].date() <= result[j].date() }
  }

  claim every warning: Warning {
    if warning is :overlap(_, _) | :rushed_trip(_, _, _) {
      result.has(warning) == is_clash_in(warning, taught, agreement.changing, pools)
    }
  }

  claim warns_of_long_stretches(result, taught, agreement.water)
  claim warns_of_long_days(result, taught, agreement.water)
  claim every warning in result {
    if warning is :long_stretch(_) | :long_day(_, _) {
      is_past_a_limit(warning, taught, agreement.water)
    }
  }

  sorted = in_order(taught_lessons(bookings))
  warnings = clashes(sorted, agreement.changing, pools)
    + long_stretches(sorted, agreement.water)
    + long_days(sorted, agreement.water)
  warnings.sorted_by(warning => warning.date())
}

// Compares each lesson with the one that ends last among those before it.
fn clashes(sorted: [Lesson], changing: Changing, pools: Pools) -> List<Warning> {
  claim every warning: Warning {
    result.has(warning) == is_clash_in(warning, sorted, changing, pools)
  }

  var latest = sorted.first() else return []
  var warnings = List<Warning>()
  for index in 1..sorted.size {
    invariant latest == came_from(sorted, index)
    invariant every warning: Warning {
      warnings.has(warning) == any i in 1..index {
        is_clash(warning, came_from(sorted, i), sorted[i], changing, pools)
      }
    }

    lesson = sorted[index]
    if clash(latest, lesson, changing, pools) is some(warning) { warnings.push(warning) }
    if lesson.ends_at() >= latest.ends_at() { latest = lesson }
  }

  warnings
}

fn clash(first: Lesson, second: Lesson, changing: Changing, pools: Pools) -> Warning? {
  claim every warning: Warning {
    (result == warning) == is_clash(warning, first, second, changing, pools)
  }

  between = second.starts_at() - first.ends_at()
  if between < 0 { return :overlap(first, second) }

  // With nowhere to travel, there's no need to change.
  travel = pools.travel_minutes(first.pool, second.pool)
  needed = if travel == 0 { 0 } else { changing.total() + travel }
  if between < needed { :rushed_trip(first, second, needed - between) } else { none }
}

fn long_stretches(sorted: [Lesson], limits: WaterLimits) -> List<Warning> {
  proved require is_in_order(sorted)

  claim every warning in result { is_past_a_limit(warning, sorted, limits) }
  claim warns_of_long_stretches(result, sorted, limits)

  var warnings = List<Warning>()
  found = stretches(sorted, limits)
  for index, stretch in found {
    invariant every done in found[..index] {
      if done.minutes > limits.max_stretch_minutes { warnings.has(:long_stretch(done)) }
    }

    if stretch.minutes > limits.max_stretch_minutes { warnings.push(:long_stretch(stretch)) }
  }

  prove every from: Instant {
    every to: Instant {
      if is_too_long(sorted, limits, from, to) {
        any stretch in found { takes_in(stretch, sorted, from, to) }
      }
    }
  } by {
    one_stretch_takes_in(found, sorted, limits.rest_minutes, from, to)
  }

  warnings
}

fn long_days(sorted: [Lesson], limits: WaterLimits) -> List<Warning> {
  proved require is_in_order(sorted)

  claim every warning in result { is_past_a_limit(warning, sorted, limits) }
  claim warns_of_long_days(result, sorted, limits)

  var warnings = List<Warning>()
  days = sorted.chunks_by(lesson => lesson.date)
  proof dates.runs_are_whole_days(sorted, lesson => lesson.date)
  for index, day in days {
    invariant every warning in warnings { is_past_a_limit(warning, sorted, limits) }
    invariant every done in days[..index] {
      if wet_minutes_on(sorted, done[0].date) > limits.max_daily_minutes {
        any warning in warnings { warning is :long_day(date, _) and date == done[0].date }
      }
    }

    proof dates.run_is_its_date(sorted, lesson => lesson.date, index)
    prove is_in_order(day)
    minutes = minutes_in_day(day, limits)
    prove minutes == wet_minutes_on(sorted, day[0].date)
    if minutes > limits.max_daily_minutes { warnings.push(:long_day(day[0].date, minutes)) }
  }

  warnings
}

fn minutes_in_day(day: [Lesson], limits: WaterLimits) -> Int {
  proved require is_in_order(day) and day.size > 0
  proved require every lesson in day { lesson.date == day[0].date }

  spec midnight = clock.instant(day[0].date, clock.ClockTime { since_midnight: 0 })

  claim result == wet_minutes(day, midnight, midnight + 2 * clock.minutes_per_day)

  found = stretches(day, limits)
  proof water.dry_ends_add_nothing(
    day,
    midnight,
    day[0].starts_at(),
    found[found.size - 1].end,
    midnight + 2 * clock.minutes_per_day,
  )
  found.sum(stretch => stretch.minutes)
}

fn stretches(sorted: [Lesson], limits: WaterLimits) -> List<Stretch> {
  proved require is_in_order(sorted)

  claim every stretch in result { is_stretch(stretch, sorted, limits.rest_minutes) }
  claim every lesson in sorted { is_in_a_stretch(lesson, result) }
  claim have_rests_between(result, limits.rest_minutes)
  claim if result.last() is some(last) {
    result.sum(stretch => stretch.minutes) == wet_minutes(sorted, sorted[0].starts_at(), last.end)
  }

  var found = List<Stretch>()
  for index, lesson in sorted {
    invariant (found.size == 0) == (index == 0)
    invariant every stretch in found { is_stretch(stretch, sorted, limits.rest_minutes) }
    invariant every done in sorted[..index] { is_in_a_stretch(done, found) }
    invariant have_rests_between(found, limits.rest_minutes)
    invariant if found.last() is some(last) {
      last.start <= sorted[index - 1].starts_at()
        and every i in 0..index { sorted[i].ends_at() <= last.end }
    }

    invariant if found.last() is some(last) {
      found.sum(stretch => stretch.minutes) == wet_minutes(sorted, sorted[0].starts_at(), last.end)
    }

    spec reached = found.last()?.end else lesson.starts_at()
    proof water.next_lesson_adds(sorted, index, sorted[0].starts_at(), reached)
    proof water.next_lesson_adds(sorted, index, found.last()?.start else reached, reached)
    prove wet_minutes(sorted, lesson.starts_at(), lesson.ends_at()) == lesson.minutes
    start = lesson.starts_at()
    end = lesson.ends_at()
    if edit found.last() is some(stretch) and start - stretch.end < limits.rest_minutes {
      stretch.minutes += max(end - max(start, stretch.end), 0)
      stretch.end = max(stretch.end, end)
    } else {
      found.push(Stretch { date: lesson.date, start, end, minutes: lesson.minutes })
    }
  }

  found
}
