import ./agreement { HigherRate }
import ./lessons { Lesson }
import ./pools { Trip }
import ./samples {
  Draft, Place, RatesDraft, Tens, canceled, date, flat, hours, lesson, rate, taught, terms, town,
}

fn days_of(lessons: [Lesson], agreement: Agreement = terms()) -> List<Day> {
  paid_days(taught(lessons), 24, agreement, town())
}

expect days_of([]).is_empty()

test "three lessons at breakfast and two after school" {
  morning = [lesson("07:00"), lesson("07:30"), lesson("08:00")]
  afternoon = [lesson("16:00", pool: "School"), lesson("17:15", 45, "School")]
  [day] = days_of(morning[..] + afternoon, terms(changing: 10)) else panic("not one day")

  // That's 06:50 to 08:50, and 15:30 to 18:10.
  expect day is Day { paid_minutes: 280, premium_count: 1, .. }
  expect day.wages == 112 and day.premiums == 12.50 and day.total() == 124.50
}

test "only the unpaid part of a break counts toward the premium" {
  expect days_of([lesson("07:00"), lesson("12:00")])[0].premiums == 0
  expect days_of([lesson("07:00"), lesson("12:01")])[0].premiums == 12.50
}

test "each long break earns a premium, up to the agreement's limit" {
  lessons = [lesson("06:00"), lesson("12:00"), lesson("18:00")]
  expect days_of(lessons)[0].premiums == 25

  var once_a_day = terms()
  once_a_day.split_day.max_per_day = 1
  expect days_of(lessons, once_a_day)[0].premiums == 12.50
}

test "the night between two days earns no premium" {
  days = days_of([lesson("07:00", day: 12), lesson("16:00")])
  expect days.map(day => day.date) == [date(11), date(12)]
  expect days.all(day => day.total() == 48)
}

test "wages are rounded once a day, to the nearest cent" {
  expect wages_for([1], [:ordinary], 0.29) == 0 and wages_for([1], [:ordinary], 0.30) == 0.01

  // Each of these blocks alone comes to 20.1868, which would round up twice to 40.38.
  lessons = [lesson("07:00", 121), lesson("10:00", 121)]
  expect paid_days(taught(lessons), 10.01, terms(), town())[0].wages == 40.37
}

test "wages at several rates are still rounded just once" {
  // The two hours come to 10.01 × 1.25 = 12.5125 and 10.01 × 1.33 = 13.3133.
  agreement = Agreement { ..terms(), higher_rates: [rate(125), hours("08:00", "09:00", 133)] }
  expect paid_days(taught([lesson("07:00")]), 10.01, agreement, town())[0].wages == 25.83
}

test "a flat rate pays the same whoever works it, but never less than their own rate" {
  (own_rate, wages): (Price, Money) = each((0, 68), (21.37, 68), (34, 68), (34.01, 68.02))
  agreement = Agreement { ..terms(), higher_rates: [flat(34)] }
  expect paid_days(taught([lesson("07:00")]), own_rate, agreement, town())[0].wages == wages
}

test "wages at a flat rate and a percentage are rounded together" {
  // A minute at 30.33 comes to 0.5055, and 119 minutes at 125% of 10.01 to 24.8165.
  first_minute = HigherRate { ..hours("07:00", "07:01"), amount: :flat(30.33) }

  agreement = Agreement { ..terms(), higher_rates: [rate(125), first_minute] }
  expect paid_days(taught([lesson("07:00")]), 10.01, agreement, town())[0].wages == 25.32
}

test "a block of twenty years, at the highest rate of all, doesn't overflow" {
  last = date(11).plus_days(7299) else panic("that's a date")
  lessons = date(11).through(last).map(on => Lesson { ..lesson("00:00", 1440), date: on })
  agreement = Agreement { ..terms(), higher_rates: [rate(1000)] }
  [day] = paid_days(taught(lessons), 10_000_000, agreement, town()) else panic("not one day")
  expect day.wages == 17_520_000_000_000
}

test "a higher rate raises every kind of paid minute, but not the premium" {
  bookings = [Booking { lesson: lesson("07:00") }, canceled(lesson("16:00", pool: "School"), 0)]
  agreement = Agreement { ..terms(changing: 10), higher_rates: [rate(200)] }
  [day] = paid_days(bookings, 24, agreement, town()) else panic("not one day")
  expect day.minutes_by_rate == [0, 240] and day.wages == 192 and day.premiums == 12.50
}

test "a minute on another date has that date's rate, and is paid on its block's day" {
  var agreement = Agreement { ..terms(changing: 10), higher_rates: [rate(200)] }
  agreement.higher_rates[0].days = :weekdays([:sun])
  days = days_of([lesson("23:40", day: 16), lesson("00:05", day: 25)], agreement)
  expect days.map(day => "{day.date} {day.minutes_by_rate} {day.wages}")
    == ["2027-01-16 [30, 90] 84.00", "2027-01-25 [115, 5] 50.00"]
}

// The middle lesson joins the other two, and brings travel there and back.
const three_lessons = [lesson("07:00"), lesson("08:15", pool: "School"), lesson("09:30")]

fn days_with_middle_canceled(notice_minutes: Int) -> List<Day> {
  var bookings = taught(three_lessons)
  bookings[1] = canceled(three_lessons[1], notice_minutes)
  paid_days(bookings, 24, terms(), town())
}

test "a lesson canceled without enough notice pays as though it had been taught" {
  expect days_with_middle_canceled(each(0, 1439)) == days_of(three_lessons)
}

test "a lesson canceled with enough notice pays as though it had never been booked" {
  others = [three_lessons[0], three_lessons[2]]
  expect days_with_middle_canceled(each(1440, 100_000)) == days_of(others)
}

test "a replacement in a canceled lesson's time isn't paid on top of it" {
  bookings = [canceled(lesson("07:00", 150), 60), Booking { lesson: lesson("07:00", 150) }]
  expect paid_days(bookings, 24, terms(), town())[0].paid_minutes == 150
}

fn paid_travel_minutes(bookings: [Booking]) -> Int {
  paid_days(bookings, 24, terms(), town())[0].blocks.sum(block => block.minutes.travel)
}

test "the trip to a replacement at another pool is paid" {
  (usual, other) = each(("Lido", "School"), ("School", "Lido"))
  afternoon =
    [canceled(lesson("16:00", pool: usual), 60)][..] + taught([lesson("16:00", pool: other)])
  expect paid_travel_minutes(taught([lesson("07:00", pool: usual)]) + afternoon) == 20
}

test "the trip back from a replacement at another pool is paid" {
  (usual, other) = each(("Lido", "School"), ("School", "Lido"))
  morning =
    [canceled(lesson("07:00", pool: usual), 60)][..] + taught([lesson("07:00", pool: other)])
  expect paid_travel_minutes(morning + taught([lesson("16:00", pool: usual)])) == 20
}

test "every block is paid once, on its own date" (drafts: List<Draft>) {
  lessons = drafts.map(draft => draft.lesson())
  days = days_of(lessons)
  expect days.flat_map(day => day.blocks) == paid_blocks(lessons, terms(), town())
  expect days.all(day => day.blocks.all(block => block.date == day.date))
  expect days.size <= 1 or days.map(day => day.date) == [date(11), date(12)]
}

// With so few times to choose from, lessons often start or end together.
data Slot { is_afternoon: Bool, is_later: Bool, is_long: Bool, place: Place }

// Returns each day's pay, if the Lido, the Annex and the School go by these names.
fn pay_with_names(names: [Str], slots: [Slot], trip_tens: [Tens; 3]) -> List<Money> {
  trips = List.filled_by(3, i => Trip {
    from: names[i],
    to: names[(i + 1) % 3],
    minutes: trip_tens[i] * 10,
  })

  pools = Pools(names.map(name => "{name}"), trips) catch _ { panic("every trip is listed") }
  lessons = slots.map(slot => {
    start =
      "{if slot.is_afternoon { "16" } else { "07" }}:{if slot.is_later { "30" } else { "00" }}"
    lesson(start, if slot.is_long { 150 } else { 120 }, names[Int(slot.place)])
  })

  paid_days(taught(lessons), 24, terms(changing: 10), pools).map(day => day.total())
}

test "what the pools are called makes no difference to pay" (
  slots: List<Slot>,
  trip_tens: [Tens; 3],
) {
  pay = pay_with_names(["A", "B", "C"], slots, trip_tens)
  expect pay_with_names(["C", "B", "A"], slots, trip_tens) == pay
  expect pay_with_names(["B", "C", "A"], slots, trip_tens) == pay
}

test "one more rate never lowers a day's wages, and changes nothing else" (
  drafts: List<Draft>,
  rates: RatesDraft,
  dropped: u8,
) {
  var fewer = rates.terms()
  index = Int(dropped) % (fewer.higher_rates.size + 1)
  if index < fewer.higher_rates.size {
    _ = fewer.higher_rates.remove(index)
  } else {
    fewer.overtime = none
  }

  lessons = drafts.map(draft => draft.lesson())
  before = days_of(lessons, fewer)
  after = days_of(lessons, rates.terms())
  expect after.size == before.size
  for i, day in after {
    expect day.wages >= before[i].wages
    expect Day { ..day, wages: before[i].wages, minutes_by_rate: before[i].minutes_by_rate }
      == before[i]
  }
}
