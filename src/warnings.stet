// Finds what the supervisor should look at in one instructor's lessons. No warning affects pay.
import time
import ./agreement { Agreement, Changing, WaterLimits }
import ./bookings { Booking, taught_lessons }
import ./clock { Instant }
import ./lessons { Lesson, in_order }
import ./pools { Pools }

// Lessons with no proper rest between them. `minutes` counts only the time in lessons.
pub data Stretch { date: time.Date, start: Instant, end: Instant, minutes: Int }

pub type Warning =
  | long_stretch(Stretch)
  | long_day(date: time.Date, minutes: Int)
  | overlap(first: Lesson, second: Lesson)
  | rushed_trip(first: Lesson, second: Lesson, minutes_short: Int)

pub fn Warning.date(self) -> time.Date {
  match self {
    :long_stretch(stretch) => stretch.date
    :long_day(date, _) => date
    :overlap(_, second) | :rushed_trip(_, second, _) => second.date
  }
}

// Returns the warnings by date. A canceled lesson causes none, even if it's paid.
pub fn find_warnings(bookings: [Booking], agreement: Agreement, pools: Pools) -> List<Warning> {
  sorted = in_order(taught_lessons(bookings))
  warnings = clashes(sorted, agreement.changing, pools) + water_warnings(sorted, agreement.water)
  warnings.sorted_by(warning => warning.date())
}

// Compares each lesson with the one that ends last among those before it.
fn clashes(sorted: [Lesson], changing: Changing, pools: Pools) -> List<Warning> {
  var latest = sorted.first() else return []
  var warnings = List<Warning>()
  for lesson in sorted[1..] {
    if clash(latest, lesson, changing, pools) is some(warning) { warnings.push(warning) }
    if lesson.ends_at() >= latest.ends_at() { latest = lesson }
  }

  warnings
}

fn clash(first: Lesson, second: Lesson, changing: Changing, pools: Pools) -> Warning? {
  between = second.starts_at() - first.ends_at()
  if between < 0 { return :overlap(first, second) }

  // With nowhere to travel, there's no need to change.
  travel = pools.travel_minutes(first.pool, second.pool)
  needed = if travel == 0 { 0 } else { changing.total() + travel }
  if between < needed { :rushed_trip(first, second, needed - between) } else { none }
}

fn water_warnings(sorted: [Lesson], limits: WaterLimits) -> List<Warning> {
  var warnings = List<Warning>()
  for stretch in stretches(sorted, limits) {
    if stretch.minutes > limits.max_stretch_minutes { warnings.push(:long_stretch(stretch)) }
  }

  for day in sorted.chunks_by(lesson => lesson.date) {
    minutes = stretches(day, limits).sum(stretch => stretch.minutes)
    if minutes > limits.max_daily_minutes { warnings.push(:long_day(day[0].date, minutes)) }
  }

  warnings
}

fn stretches(sorted: [Lesson], limits: WaterLimits) -> List<Stretch> {
  var found = List<Stretch>()
  for lesson in sorted {
    start = lesson.starts_at()
    end = lesson.ends_at()
    if edit found.last() is some(stretch) and start - stretch.end < limits.rest_minutes {
      stretch.minutes += max(end - max(start, stretch.end), 0)
      stretch.end = max(stretch.end, end)
    } else {
      found.push(Stretch { date: lesson.date, start, end, minutes: lesson.minutes })
    }
  }

  found
}
