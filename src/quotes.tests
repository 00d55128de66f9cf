import ./roster { Instructor }
import ./sample_json { example_json }
import ./samples { Draft, date, lesson, minutes_in_water, roster_of, taught, terms, town }

fn quote_for(lessons: [Lesson], extra: Lesson) -> Quote {
  instructor = Instructor { name: "Ana", hourly_rate: 24 }
  quote(Schedule { instructor, bookings: taught(lessons) }, extra, terms(), town())
}

test "a lesson on a free day costs a minimum call" {
  expect quote_for([], lesson("07:00"))
    == Quote { instructor: "Ana", cost: 48, paid_minutes: 120, new_warnings: [] }
}

test "a lesson in time that's already paid costs nothing" {
  expect quote_for([lesson("07:00")], lesson("07:45")).cost == 0
}

test "a lesson that splits the day costs a call and the premium" {
  expect quote_for([lesson("07:00")], lesson("16:00")).cost == 60.50
}

test "a lesson that joins two calls lowers the pay" {
  joined = quote_for([lesson("07:00"), lesson("08:30")], lesson("07:45"))
  expect joined.paid_minutes == -90 and joined.cost == -36
}

test "a warning is new only if the lesson causes it or makes it worse" {
  too_long = [lesson("07:00", 130)]
  expect quote_for(too_long, lesson("16:00")).new_warnings.is_empty()
  expect quote_for(too_long, lesson("09:10")).new_warnings is [:long_stretch(_)]
  expect quote_for([lesson("07:00"), lesson("07:00")], lesson("07:00")).new_warnings.size == 1
}

test "a lesson that passes the daily limit, or goes further past it, is quoted with a warning" {
  nearly_full: List<Lesson> = [lesson("07:00", 120), lesson("16:00", 90)]
  expect quote_for(nearly_full, lesson("12:00", 30)).new_warnings.is_empty()
  expect quote_for(nearly_full, lesson("12:00", 31)).new_warnings == [:long_day(date(11), 241)]

  too_full = nearly_full + [lesson("12:00", 31)]
  expect quote_for(too_full, lesson("20:00")).new_warnings == [:long_day(date(11), 271)]
  expect quote_for(too_full, lesson("20:00", day: 12)).new_warnings.is_empty()
}

test "a quote warns just when the lesson adds time in the water past the daily limit" (
  drafts: List<Draft>,
  draft: Draft,
) {
  lessons = drafts.map(other => other.lesson())
  extra = draft.lesson()
  that_day = lessons.filter(other => other.date == extra.date)
  before = minutes_in_water(that_day).size
  after = minutes_in_water(that_day + [extra]).size
  long_days = quote_for(lessons, extra).new_warnings.filter(warning => warning is :long_day(_, _))
  if after > before and after > terms().water.max_daily_minutes {
    expect long_days == [:long_day(extra.date, after)]
  } else {
    expect long_days.is_empty()
  }
}

test "nobody looks free for a lesson while they're teaching" (drafts: List<Draft>, draft: Draft) {
  lessons = drafts.map(other => other.lesson())
  extra = draft.lesson()
  if lessons.any(
    other => other.starts_at() < extra.ends_at() and extra.starts_at() < other.ends_at()
  ) {
    expect not quote_for(lessons, extra).new_warnings.is_empty()
  }
}

test "those with no new warning come first, however cheap the others are" {
  quotes = quote_extra(Roster.from_json(example_json()), lesson("16:30", pool: "School"))
  expect quotes.map(offer => "{offer.instructor} {offer.cost} {offer.new_warnings.size}")
    == ["Ana 0.00 0", "Cleo 44.00 0", "Ben 14.34 1"]
}

// Dee is the cheapest of all, but would be in the water too long, and so would Ana. Cleo needs the
// fewest paid minutes, at the highest rate. Ben and Flo tie.
test "each group is in order of cost, and not of minutes or of the roster" {
  instructors = [("Ana", 30), ("Flo", 20), ("Cleo", 90), ("Dee", 10), ("Ben", 20), ("Eve", 15)].map(
    ((name, rate)) => Instructor { name, hourly_rate: Money.units(rate * 100) }
  )
  lessons = [
    ("Ana", lesson("07:00", 120)),
    ("Dee", lesson("07:00", 110)),
    ("Cleo", lesson("06:45", 120)),
  ]
  quotes = quote_extra(roster_of(instructors, lessons), lesson("09:00"))
  expect quotes.map(offer => "{offer.instructor} {offer.cost} {offer.paid_minutes}") == [
    "Eve 30.00 120",
    "Flo 40.00 120",
    "Ben 40.00 120",
    "Cleo 67.50 45",
    "Dee 5.00 30",
    "Ana 15.00 30",
  ]
}

expect quote_extra(
  Roster.from_json(example_json()),
  lesson("16:30", pool: "Sea"),
) fails :unknown_pool("Sea")
