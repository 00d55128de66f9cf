// Finds the trip that an instructor is paid for before each lesson.
import time
import ./clock { Instant }
import ./lessons { Lesson, came_from, is_in_order }
import ./owed { travel_before }
import ./pools { Pools }

part proofs/departure

// Returns the minutes of travel before each lesson. Where lessons start or end together, as a
// replacement does with a canceled one, the instructor may be at either pool, so the longest
// counts.
pub fn paid_trips(sorted: [Lesson], pools: Pools) -> List<Int> {
  proved require is_in_order(sorted)

  claim result.size == sorted.size
  claim every i in 0..sorted.size { result[i] == travel_before(sorted, i, pools) }

  if sorted.is_empty() { return [] }
  var departure = Departure.after(sorted[0]), trips: List<Int> = [0]
  for index in 1..sorted.size {
    invariant is_departure_for(departure, sorted, index)
    invariant trips.size == index
    invariant every i in 0..index { trips[i] == travel_before(sorted, i, pools) }

    trips.push(departure.trip_to(sorted[index..], pools))
    departure.follow(sorted[index])
  }

  trips
}

// When and where an instructor sets off. That's at the end of the lesson that ends last, which in
// an overlap may not be the one that starts last. The origins are the pools of the lessons on its
// date that end with it.
data Departure { date: time.Date, at: Instant, origins: List<Str> }

fn Departure.after(lesson: Lesson) -> Departure {
  Departure { date: lesson.date, at: lesson.ends_at(), origins: [lesson.pool] }
}

// Takes in the next lesson to start.
fn Departure.follow(edit self, lesson: Lesson) {
  from lesson

  if lesson.ends_at() < @at { return }

  // Lessons from two dates can end together, just after midnight. That isn't a tie, since any trip
  // that follows is on the later date, and none is paid from a lesson on another.
  is_tied = lesson.ends_at() == @at and lesson.date == @date
  if not is_tied { @origins.clear() }
  @date = lesson.date
  @at = lesson.ends_at()
  @origins.push_unique(lesson.pool)
}

// Getting to a day's first lesson is a commute, and isn't paid. An overlap leaves no time for a
// trip.
fn Departure.trip_to(self, upcoming: [Lesson], pools: Pools) -> Int {
  proved require is_in_order(upcoming), upcoming.size > 0

  next = upcoming[0]
  if next.date != @date or next.starts_at() < @at { return 0 }
  longest_trip(@origins, upcoming, pools)
}

// Returns the longest trip from one of the origins to one of the lessons that start next.
fn longest_trip(origins: [Str], upcoming: [Lesson], pools: Pools) -> Int {
  proved require is_in_order(upcoming)

  claim every lesson in upcoming {
    if lesson.starts_at() == upcoming[0].starts_at() {
      every origin in origins { pools.trip_minutes(origin, lesson.pool) <= result }
    }
  }

  claim result == 0 or any lesson in upcoming {
    lesson.starts_at() == upcoming[0].starts_at()
      and any origin in origins { pools.trip_minutes(origin, lesson.pool) == result }
  }

  var longest = 0
  for lesson in upcoming {
    if lesson.starts_at() > upcoming[0].starts_at() { break }
    for origin in origins {
      longest = max(longest, pools.travel_minutes(origin, lesson.pool))
    }
  }

  longest
}
