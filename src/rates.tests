import ./blocks { paid_blocks }
import ./clock { Weekday }
import ./lessons { Lesson }
import ./samples { date, flat, hours, lesson, rate, terms, town }

// January 11 is a Monday. With no minimum call, only the lessons' own minutes are paid.
fn split(
  higher_rates: List<HigherRate>,
  lessons: [Lesson],
  overtime: Overtime? = none,
  own_rate: Price = 24,
) -> List<Int> {
  agreement = Agreement { ..terms(), minimum_call_minutes: 0, higher_rates, overtime }
  paid = paid_blocks(lessons, agreement, town())
  minutes_by_rate(paid, paid, rates_of(agreement), own_rate)
}

expect split([], [lesson("07:00")]) == [30]

test "a rate with no conditions covers every minute" {
  expect split([rate(110)], [lesson("23:00", 120)]) == [0, 120]
}

test "a rate's hours include the first time but not the second" {
  (start, covered) = each(("08:59", 0), ("09:00", 1), ("09:59", 1), ("10:00", 0))
  expect split([hours("09:00", "10:00")], [lesson(start, 1)]) == [1 - covered, covered]
}

test "hours wrap round midnight" {
  expect split([hours("19:00", "07:00")], [lesson("12:00", 1440)]) == [720, 720]
  expect split([hours("19:00", "00:00")], [lesson("18:50", 320)]) == [20, 300]
}

test "a minute has to meet every condition, by its own date" {
  friday_night = HigherRate { ..hours("19:00", "07:00"), days: :weekdays([:fri]) }
  expect split([friday_night], [lesson("23:00", 90, day: 15)]) == [30, 60]
  expect split([friday_night], [lesson("23:00", 90, day: 14)]) == [60, 30]

  two_nights = HigherRate {
    ..hours("19:00", "07:00"),
    days: :dates([date(14), date(22), date(22)]),
  }

  evenings = [14, 15, 22].map(day => lesson("18:50", day: day))
  expect split([two_nights], evenings) == [50, 40]
}

test "a minute gets the highest rate alone, and a tie goes to the first listed" {
  morning = [lesson("08:00", 180)]
  expect split([hours("09:00", "10:00", 150), rate(125)], morning) == [0, 60, 120]
  expect split([rate(125), hours("09:00", "10:00", 150)], morning) == [0, 120, 60]
  expect split([hours("09:00", "10:00", 125), rate(125)], morning) == [0, 60, 120]
  expect split([rate(125), hours("09:00", "10:00", 125)], morning) == [0, 180, 0]
}

fn after(after_minutes: Int, week_starts: Weekday = :mon) -> Overtime {
  Overtime { after_minutes, percent: 150, week_starts }
}

test "overtime starts with the first minute past the limit" {
  (limit, over) = each((0, 60), (29, 31), (30, 30), (59, 1), (60, 0), (10_080, 0))
  expect split([], [lesson("07:00"), lesson("07:00", day: 17)], after(limit)) == [60 - over, over]
}

test "the count starts again at 00:00 on the week's first day, even within a block" {
  sunday_night = [lesson("23:00", 120, day: 17)]
  expect split([], sunday_night, after(40)) == [80, 40]
  expect split([], sunday_night, after(40, each(:sun, :tue))) == [40, 80]
}

test "minutes at a higher rate count toward overtime, which loses a tie" {
  morning = [lesson("08:00", 180)]
  expect split([hours("08:00", "10:00", 149)], morning, after(60)) == [0, 60, 120]
  expect split([hours("08:00", "10:00", each(150, 151))], morning, after(60)) == [0, 120, 60]
}

test "a block that lasts for weeks has overtime in each" {
  fortnight = List.filled_by(14, i => lesson("00:00", 1440, day: 11 + i))
  expect split([], fortnight, after(10_079)) == [2 * 10_079, 2]
  expect split([], fortnight, after(10_080)) == [2 * 10_080, 0]
}

const half_hour = [lesson("07:00")]

test "a flat rate and a percentage are compared exactly, for the instructor" {
  // 125% of 21.50 is 26.875, and 125% of 21.49 is 26.8625.
  expect split([rate(125), flat(26.88)], half_hour, own_rate: 21.50) == [0, 0, 30]
  expect split([flat(26.87), rate(125)], half_hour, own_rate: 21.50) == [0, 0, 30]
  expect split([rate(125), flat(26.87)], half_hour, own_rate: 21.49) == [0, 0, 30]
  expect split([flat(26.86), rate(125)], half_hour, own_rate: 21.49) == [0, 0, 30]
}

test "a tie with a flat rate goes to the first listed, with overtime last" {
  expect split([flat(36), rate(150)], half_hour) == [0, 30, 0]
  expect split([rate(150), flat(36)], half_hour) == [0, 30, 0]
  expect split([flat(35), flat(36), flat(36)], half_hour) == [0, 0, 30, 0]
  expect split([flat(36)], half_hour, after(10)) == [0, 30, 0]
  expect split([flat(35.99)], half_hour, after(10)) == [0, 10, 20]
}

test "a flat rate is passed over just when it's below the instructor's own" {
  expect split([flat(each(0, 23.99))], half_hour) == [30, 0]
  expect split([flat(each(24, 24.01))], half_hour) == [0, 30]
}

test "on an hourly rate of nothing, the higher of two percentages still wins" {
  expect split([rate(125), rate(150)], half_hour, own_rate: 0) == [0, 0, 30]
  expect split([rate(125)], half_hour, after(10), own_rate: 0) == [0, 10, 20]
  expect split([rate(1000), flat(0.01)], half_hour, own_rate: 0) == [0, 0, 30]
}

test "a flat rate of nothing ties with just the highest percentage of nothing" {
  expect split([flat(0)], half_hour, own_rate: 0) == [0, 30]
  expect split([flat(0), rate(150)], half_hour, own_rate: 0) == [0, 30, 0]
  expect split([rate(150), flat(0)], half_hour, own_rate: 0) == [0, 30, 0]
  expect split([rate(125), flat(0), rate(150)], half_hour, own_rate: 0) == [0, 0, 30, 0]
}
