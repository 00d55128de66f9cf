import ./blocks { paid_blocks }
import ./lessons { Lesson }
import ./samples { date, hours, lesson, rate, terms, town }

// January 11 is a Monday. With no minimum call, only the lessons' own minutes are paid.
fn split(higher_rates: List<HigherRate>, lessons: [Lesson]) -> List<Int> {
  agreement = Agreement { ..terms(), minimum_call_minutes: 0, higher_rates }
  minutes_by_rate(paid_blocks(lessons, agreement, town()), rates_of(agreement))
}

expect split([], [lesson("07:00")]) == [30]

test "a rate with no conditions covers every minute" {
  expect split([rate(110)], [lesson("23:00", 120)]) == [0, 120]
}

test "a rate's hours include the first time but not the second" {
  (start, covered) = each(("08:59", 0), ("09:00", 1), ("09:59", 1), ("10:00", 0))
  expect split([hours("09:00", "10:00")], [lesson(start, 1)]) == [1 - covered, covered]
}

test "hours wrap round midnight" {
  expect split([hours("19:00", "07:00")], [lesson("12:00", 1440)]) == [720, 720]
  expect split([hours("19:00", "00:00")], [lesson("18:50", 320)]) == [20, 300]
}

test "a minute has to meet every condition, by its own date" {
  friday_night = HigherRate { ..hours("19:00", "07:00"), days: [:fri] }
  expect split([friday_night], [lesson("23:00", 90, day: 15)]) == [30, 60]
  expect split([friday_night], [lesson("23:00", 90, day: 14)]) == [60, 30]

  one_friday = HigherRate { ..friday_night, dates: [date(14), date(22), date(22)] }
  evenings = [14, 15, 22].map(day => lesson("18:50", day: day))
  expect split([one_friday], evenings) == [70, 20]
}

test "a minute gets the highest rate alone, and a tie goes to the first listed" {
  morning = [lesson("08:00", 180)]
  expect split([hours("09:00", "10:00", 150), rate(125)], morning) == [0, 60, 120]
  expect split([rate(125), hours("09:00", "10:00", 150)], morning) == [0, 120, 60]
  expect split([hours("09:00", "10:00", 125), rate(125)], morning) == [0, 60, 120]
  expect split([rate(125), hours("09:00", "10:00", 125)], morning) == [0, 180, 0]
}
