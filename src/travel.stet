// Finds the trip that an instructor is paid for before each lesson.
import ./lessons { Lesson, came_from, is_in_order }
import ./owed { travel_before }
import ./pools { Pools }

// Returns the minutes of travel before each lesson. Where lessons start or end together, as a
// replacement does with a canceled one, the instructor may be at either pool, so the longest
// counts.
pub fn paid_trips(sorted: [Lesson], pools: Pools) -> List<Int> {
  proved require is_in_order(sorted)

  claim result.size == sorted.size
  claim every i in 0..sorted.size { result[i] == travel_before(sorted, i, pools) }

  // The instructor sets off from the lesson that ends last, which in an overlap may not be the
  // one that starts last. The origins are the pools of the lessons on its date that end with it.
  var latest = sorted.first() else return []
  var origins: List<Str> = [sorted[0].pool], trips: List<Int> = [0]
  for index in 1..sorted.size {
    invariant latest == came_from(sorted, index)
    invariant every i in 0..index {
      if sorted[i].ends_at() == latest.ends_at() { sorted[i].date <= latest.date }
    }

    invariant trips.size == index
    invariant every i in 0..index { trips[i] == travel_before(sorted, i, pools) }
    invariant every pool in origins {
      any i in 0..index {
        sorted[i].ends_at() == latest.ends_at()
          and sorted[i].date == latest.date
          and sorted[i].pool == pool
      }
    }

    invariant every i in 0..index {
      if sorted[i].ends_at() == latest.ends_at() and sorted[i].date == latest.date {
        any pool in origins { sorted[i].pool == pool }
      }
    }

    // Getting to a day's first lesson is a commute, and isn't paid.
    lesson = sorted[index]
    has_trip = latest.date == lesson.date and latest.ends_at() <= lesson.starts_at()
    trips.push(if has_trip { longest_trip(origins, sorted[index..], pools) } else { 0 })

    if lesson.ends_at() >= latest.ends_at() {
      if lesson.ends_at() > latest.ends_at() or lesson.date != latest.date { origins.clear() }
      latest = lesson
      origins.push_unique(lesson.pool)
    }
  }

  trips
}

// Returns the longest trip from one of the origins to one of the lessons that start next.
fn longest_trip(origins: [Str], upcoming: [Lesson], pools: Pools) -> Int {
  proved require is_in_order(upcoming)

  claim every lesson in upcoming {
    if lesson.starts_at() == upcoming[0].starts_at() {
      every origin in origins { pools.trip_minutes(origin, lesson.pool) <= result }
    }
  }

  claim result == 0 or any lesson in upcoming {
    lesson.starts_at() == upcoming[0].starts_at()
      and any origin in origins { pools.trip_minutes(origin, lesson.pool) == result }
  }

  var longest = 0
  for lesson in upcoming {
    if lesson.starts_at() > upcoming[0].starts_at() { break }
    for origin in origins {
      longest = max(longest, pools.travel_minutes(origin, lesson.pool))
    }
  }

  longest
}
