test "a time reads back from its text" (at: ClockTime) { expect ClockTime.read("{at}") == at }

expect ClockTime.read("07:05") == ClockTime { since_midnight: 425 }
expect "{ClockTime { since_midnight: 425 }}" == "07:05"

test "what isn't a time of day is refused" {
  text = each(
    "",
    "7",
    "7:05",
    "24:00",
    "07:60",
    "07:5",
    "007:05",
    "-1:00",
    "07:05:00",
    "7:+5",
    "07:+5",
    ":30",
  )
  expect ClockTime.read(text) is none
}

test "an instant keeps its time of day, even before 1970" (date: time.Date, at: ClockTime) {
  expect time_at(instant(date, at)) == at
}

test "an instant keeps its date and its day of the week" (date: time.Date, at: ClockTime) {
  expect date_at(instant(date, at)) == date
  expect Int(weekday_at(instant(date, at))) + 1 == date.weekday()
}

test "the minute before the calendar begins has a day of the week, but no date" {
  first = instant(time.Date { year: 0, month: 1, day: 1 }, ClockTime { since_midnight: 0 })
  expect date_at(first - 1) is none and weekday_at(first - 1) == :fri
}

test "a week starts at midnight on its first day, less than a week ago" (
  date: time.Date,
  at: ClockTime,
  first_day: Weekday,
) {
  start = week_start(instant(date, at), first_day)
  expect weekday_at(start) == first_day and time_at(start).since_midnight == 0
  expect 0 <= instant(date, at) - start < 7 * 24 * 60
}
