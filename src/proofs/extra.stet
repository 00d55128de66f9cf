// Why an extra lesson that passes a limit gets a warning that wasn't there before.
part of quotes

proof fn extra_is_taught(bookings: [Booking], extended: [Booking], extra: Lesson) {
  require extended == bookings + [Booking { lesson: extra }]

  claim if taught_lessons(bookings) returns before and taught_lessons(extended) returns after {
    after.has(extra) and every lesson in before { after.has(lesson) }
  }
}

spec fn are_true(warnings: [Warning], lessons: [Lesson], limits: WaterLimits) -> Bool {
  every warning in warnings {
    if warning is :long_stretch(_) | :long_day(_, _) { is_past_a_limit(warning, lessons, limits) }
  }
}

proof fn added_water_is_new(
  added: [Warning],
  had: [Warning],
  would_have: [Warning],
  before: [Lesson],
  after: [Lesson],
  extra: Lesson,
  limits: WaterLimits,
) {
  require every warning in would_have { had.has(warning) or added.has(warning) }
  require after.has(extra), every lesson in before { after.has(lesson) }
  require are_true(had, before, limits), are_true(would_have, after, limits)
  require warnings.warns_of_long_days(would_have, after, limits)
  require warnings.warns_of_long_stretches(would_have, after, limits)

  claim warns_of_added_water(added, before, after, extra.date, limits)

  prove every warning in had {
    every from: Instant {
      every to: Instant {
        if warning is :long_stretch(stretch)
            and would_have.has(warning)
            and takes_in(stretch, after, from, to) {
          wet_minutes(after, from, to) <= wet_minutes(before, from, to)
        }
      }
    }
  } by {
    if warning is :long_stretch(stretch) {
      water.more_lessons_add_minutes(before, after, stretch.start, stretch.end)
    }
  }
}
