import ./roster { Instructor }
import ./samples { Draft, example_json, lesson, taught, terms, town }

fn quote_for(lessons: [Lesson], extra: Lesson) -> Quote {
  instructor = Instructor { name: "Ana", hourly_rate: 24 }
  quote(Schedule { instructor, bookings: taught(lessons) }, extra, terms(), town())
}

test "a lesson on a free day costs a minimum call" {
  expect quote_for([], lesson("07:00"))
    == Quote { instructor: "Ana", cost: 48, paid_minutes: 120, new_warnings: [] }
}

test "a lesson in time that's already paid costs nothing" {
  expect quote_for([lesson("07:00")], lesson("07:45")).cost == 0
}

test "a lesson that splits the day costs a call and the premium" {
  expect quote_for([lesson("07:00")], lesson("16:00")).cost == 60.50
}

test "a lesson that joins two calls lowers the pay" {
  joined = quote_for([lesson("07:00"), lesson("08:30")], lesson("07:45"))
  expect joined.paid_minutes == -90 and joined.cost == -36
}

test "a warning is new only if the lesson causes it or makes it worse" {
  too_long = [lesson("07:00", 130)]
  expect quote_for(too_long, lesson("16:00")).new_warnings.is_empty()
  expect quote_for(too_long, lesson("09:10")).new_warnings is [:long_stretch(_)]
  expect quote_for([lesson("07:00"), lesson("07:00")], lesson("07:00")).new_warnings.size == 1
}

test "nobody looks free for a lesson while they're teaching" (drafts: List<Draft>, draft: Draft) {
  lessons = drafts.map(other => other.lesson())
  extra = draft.lesson()
  if lessons.any(
    other => other.starts_at() < extra.ends_at() and extra.starts_at() < other.ends_at()
  ) {
    expect not quote_for(lessons, extra).new_warnings.is_empty()
  }
}

test "those with no new warning come first, however cheap the others are" {
  quotes = quote_extra(Roster.from_json(example_json()), lesson("16:30", pool: "School"))
  expect quotes.map(offer => "{offer.instructor} {offer.cost} {offer.new_warnings.size}")
    == ["Ana 0.00 0", "Cleo 44.00 0", "Ben 14.34 1"]
}

expect quote_extra(
  Roster.from_json(example_json()),
  lesson("16:30", pool: "Sea"),
) fails :unknown_pool("Sea")
