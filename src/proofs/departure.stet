// What `paid_trips` knows of where the instructor sets off from, as it goes through the lessons.
part of travel

spec fn ends_at_departure(lesson: Lesson, departure: Departure) -> Bool {
  lesson.ends_at() == departure.at and lesson.date == departure.date
}

// It's the departure for the lesson at `index`, with just the pools of the lessons that end there.
spec fn is_departure_for(departure: Departure, sorted: [Lesson], index: Int) -> Bool {
  0 < index <= sorted.size
    and ends_at_departure(came_from(sorted, index), departure)
    and (every i in 0..index {
      if sorted[i].ends_at() == departure.at { sorted[i].date <= departure.date }
    })
    and (every pool in departure.origins {
      any i in 0..index {
        ends_at_departure(sorted[i], departure) and sorted[i].pool == pool
      }
    })
    and every i in 0..index {
      if ends_at_departure(sorted[i], departure) {
        any pool in departure.origins { sorted[i].pool == pool }
      }
    }
}
