import ./samples { Draft, Tens, at, canceled, date, lesson, minutes_in_water, taught, terms, town }

fn warnings_of(lessons: [Lesson]) -> List<Warning> {
  find_warnings(taught(lessons), terms(changing: 10), town())
}

test "a stretch may reach the limit, but not pass it" {
  expect warnings_of([lesson("07:00", 60), lesson("08:00", 60)]).is_empty()
  expect warnings_of([lesson("07:00", 60), lesson("08:00", 61)]) == [
    :long_stretch(Stretch { date: date(11), start: at("07:00"), end: at("09:01"), minutes: 121 }),
  ]
}

test "only a full rest ends a stretch" {
  expect warnings_of([lesson("07:00", 90), lesson("08:45", 90)]).is_empty()
  expect warnings_of([lesson("07:00", 90), lesson("08:44", 90)])
    is [:long_stretch(Stretch { minutes: 180, .. })]
}

test "midnight doesn't end a stretch" {
  expect warnings_of([lesson("22:30", 90), lesson("00:00", 90, day: 12)]) is [:long_stretch(_)]
}

test "a day may reach the limit, but not pass it" {
  full_day: List<Lesson> = [lesson("07:00", 120), lesson("16:00", 120)]
  expect warnings_of(full_day + [lesson("07:00", day: 12)]).is_empty()
  expect warnings_of(full_day + [lesson("12:00", 1)]) == [:long_day(date(11), 241)]
}

test "a canceled lesson is paid time, but not time in the water" {
  expect find_warnings([canceled(lesson("07:00", 300), 0)], terms(), town()).is_empty()
}

test "each lesson that overlaps an earlier one is reported" {
  long = lesson("07:00", 120)
  expect warnings_of([lesson("08:30"), long, lesson("07:30")])
    == [:overlap(long, lesson("07:30")), :overlap(long, lesson("08:30"))]
}

test "a trip needs time to change, travel and change again" {
  first = lesson("07:00")
  second = lesson("08:09", pool: "School")
  expect warnings_of([first, second]) == [:rushed_trip(first, second, 1)]
  expect warnings_of([first, lesson("08:10", pool: "School")]).is_empty()
}

test "a trip is timed in the direction that it's made" {
  // It takes 20 minutes from the Annex to the School, and 35 back.
  expect warnings_of([lesson("07:00", pool: "Annex"), lesson("08:10", pool: "School")]).is_empty()

  first = lesson("07:00", pool: "School")
  second = lesson("08:24", pool: "Annex")
  expect warnings_of([first, second]) == [:rushed_trip(first, second, 1)]
  expect warnings_of([first, lesson("08:25", pool: "Annex")]).is_empty()
}

test "a trip starts from the lesson that ends last" {
  long = lesson("07:00", 120)
  inside = lesson("07:30", pool: "School")
  next = lesson("09:15", pool: "School")
  expect warnings_of([long, inside, next]) == [:overlap(long, inside), :rushed_trip(long, next, 25)]
}

test "warnings are in date order, whatever their kind" {
  lessons = [
    lesson("07:00", 250),
    lesson("07:00", 121, day: 12),
    lesson("07:00", day: 13),
    lesson("07:15", day: 13),
  ]
  warnings = warnings_of(lessons)
  expect warnings is [:long_stretch(_), :long_day(_, _), :long_stretch(_), :overlap(_, _)]
  expect warnings.map(warning => warning.date().day) == [11, 11, 12, 13]
}

test "a clash across midnight has the later date, and a stretch has the earlier one" {
  warnings = warnings_of([lesson("23:00", 120), lesson("00:30", 60, day: 12)])
  expect warnings is [:long_stretch(_), :overlap(_, _)]
  expect warnings.map(warning => warning.date().day) == [11, 12]
}

test "a rushed trip across midnight is given once, with the later date" {
  first = lesson("23:20")
  second = lesson("00:10", pool: "School", day: 12)
  warnings = warnings_of([first, second])
  expect warnings == [:rushed_trip(first, second, 20)]
  expect warnings[0].date() == date(12)
}

test "no warning is given twice for different lessons" (drafts: List<Draft>) {
  warnings = warnings_of(Set.of(drafts.map(draft => draft.lesson())).keys())
  expect Set.of(warnings).size == warnings.size
}

test "lessons on one site can be back to back" {
  expect warnings_of([lesson("07:00"), lesson("07:30", pool: each("Lido", "Annex"))]).is_empty()
}

test "a canceled lesson clashes with nothing" {
  bookings = [canceled(lesson("07:00"), 0), Booking { lesson: lesson("07:00", pool: "School") }]
  expect find_warnings(bookings, terms(), town()).is_empty()
}

test "the water warnings match a count made minute by minute" (
  drafts: List<Draft>,
  stretch_limit: Tens,
  rest: Tens,
  daily_limit: Tens,
) {
  lessons = drafts.map(draft => draft.lesson())
  limits = WaterLimits {
    max_stretch_minutes: stretch_limit * 10,
    rest_minutes: max(rest * 10, 1),
    max_daily_minutes: daily_limit * 30,
  }

  wet = minutes_in_water(lessons)
  var long_stretches = List<Int>(), since_rest = 0, dry_for = 0
  for minute in 0..3 * 1440 {
    if wet.has(minute) {
      since_rest += 1
      dry_for = 0
    } else {
      dry_for += 1
    }

    if dry_for == limits.rest_minutes {
      if since_rest > limits.max_stretch_minutes { long_stretches.push(since_rest) }
      since_rest = 0
    }
  }

  var long_days = List<Warning>()
  for day in [date(11), date(12)] {
    minutes = minutes_in_water(lessons.filter(each_lesson => each_lesson.date == day)).size
    if minutes > limits.max_daily_minutes { long_days.push(:long_day(day, minutes)) }
  }

  warnings = find_warnings(taught(lessons), Agreement { ..terms(), water: limits }, town())
  expect warnings.filter(warning => warning is :long_day(_, _)) == long_days
  expect long_stretches == warnings.filter_map(warning => {
    if warning is :long_stretch(stretch) { some(stretch.minutes) } else { none }
  })
}
