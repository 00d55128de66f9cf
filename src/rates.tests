import ./blocks { paid_blocks }
import ./clock { Weekday }
import ./lessons { Lesson }
import ./samples { date, hours, lesson, rate, terms, town }

// January 11 is a Monday. With no minimum call, only the lessons' own minutes are paid.
fn split(
  higher_rates: List<HigherRate>,
  lessons: [Lesson],
  overtime: Overtime? = none,
) -> List<Int> {
  agreement = Agreement { ..terms(), minimum_call_minutes: 0, higher_rates, overtime }
  paid = paid_blocks(lessons, agreement, town())
  minutes_by_rate(paid, paid, rates_of(agreement))
}

expect split([], [lesson("07:00")]) == [30]

test "a rate with no conditions covers every minute" {
  expect split([rate(110)], [lesson("23:00", 120)]) == [0, 120]
}

test "a rate's hours include the first time but not the second" {
  (start, covered) = each(("08:59", 0), ("09:00", 1), ("09:59", 1), ("10:00", 0))
  expect split([hours("09:00", "10:00")], [lesson(start, 1)]) == [1 - covered, covered]
}

test "hours wrap round midnight" {
  expect split([hours("19:00", "07:00")], [lesson("12:00", 1440)]) == [720, 720]
  expect split([hours("19:00", "00:00")], [lesson("18:50", 320)]) == [20, 300]
}

test "a minute has to meet every condition, by its own date" {
  friday_night = HigherRate { ..hours("19:00", "07:00"), days: [:fri] }
  expect split([friday_night], [lesson("23:00", 90, day: 15)]) == [30, 60]
  expect split([friday_night], [lesson("23:00", 90, day: 14)]) == [60, 30]

  one_friday = HigherRate { ..friday_night, dates: [date(14), date(22), date(22)] }
  evenings = [14, 15, 22].map(day => lesson("18:50", day: day))
  expect split([one_friday], evenings) == [70, 20]
}

test "a minute gets the highest rate alone, and a tie goes to the first listed" {
  morning = [lesson("08:00", 180)]
  expect split([hours("09:00", "10:00", 150), rate(125)], morning) == [0, 60, 120]
  expect split([rate(125), hours("09:00", "10:00", 150)], morning) == [0, 120, 60]
  expect split([hours("09:00", "10:00", 125), rate(125)], morning) == [0, 60, 120]
  expect split([rate(125), hours("09:00", "10:00", 125)], morning) == [0, 180, 0]
}

fn after(after_minutes: Int, week_starts: Weekday = :mon) -> Overtime {
  Overtime { after_minutes, percent: 150, week_starts }
}

test "overtime starts with the first minute past the limit" {
  (limit, over) = each((0, 60), (29, 31), (30, 30), (59, 1), (60, 0), (10_080, 0))
  expect split([], [lesson("07:00"), lesson("07:00", day: 17)], after(limit)) == [60 - over, over]
}

test "the count starts again at 00:00 on the week's first day, even within a block" {
  sunday_night = [lesson("23:00", 120, day: 17)]
  expect split([], sunday_night, after(40)) == [80, 40]
  expect split([], sunday_night, after(40, each(:sun, :tue))) == [40, 80]
}

test "minutes at a higher rate count toward overtime, which loses a tie" {
  morning = [lesson("08:00", 180)]
  expect split([hours("08:00", "10:00", 149)], morning, after(60)) == [0, 60, 120]
  expect split([hours("08:00", "10:00", each(150, 151))], morning, after(60)) == [0, 120, 60]
}

test "a block that lasts for weeks has overtime in each" {
  fortnight = List.filled_by(14, i => lesson("00:00", 1440, day: 11 + i))
  expect split([], fortnight, after(10_079)) == [2 * 10_079, 2]
  expect split([], fortnight, after(10_080)) == [2 * 10_080, 0]
}
