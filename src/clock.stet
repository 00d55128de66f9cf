// Wall-clock time, to the minute.
import json { Json }
import time

pub const minutes_per_day = 1440
pub const minutes_per_week = 7 * minutes_per_day

// A length of time within a day.
pub type Minutes = Int where 0 <= it <= minutes_per_day

// A time of day, written as 07:30.
pub data ClockTime { since_midnight: Int } where 0 <= since_midnight < minutes_per_day

pub ClockTime is Shown {
  fn text(self) -> Text {
    "{(@since_midnight / 60).zero_pad(2)}:{(@since_midnight % 60).zero_pad(2)}"
  }
}

pub ClockTime is FromText {
  misfit = "must be a time from 00:00 to 23:59. The hour needs two digits, on the 24-hour clock"

  fn read(text: Str) -> ClockTime? {
    // Nothing is guessed: a time is read only from the text that it's printed as.
    claim if result is some(at) { "{at}" == text }

    (hour_digits, some(minute_digits)) = text.cut(':') else return none
    if hour_digits.size != 2 or minute_digits.size != 2 { return none }
    hour = try hour_digits.parse_digits(10)
    minute = try minute_digits.parse_digits(10)
    if hour > 23 or minute > 59 { return none }
    ClockTime { since_midnight: Int(hour) * 60 + Int(minute) }
  }
}

// A point in time, counted in minutes since 1970. Pay is worked out on this one line, and not day
// by day, so that midnight can't hide a short gap or get a minute paid twice.
pub type Instant = Int

pub fn instant(date: time.Date, at: ClockTime) -> Instant {
  date.day_number() * minutes_per_day + at.since_midnight
}

pub proof fn instants_follow_the_calendar(
  a: time.Date,
  a_time: ClockTime,
  b: time.Date,
  b_time: ClockTime,
) {
  claim (instant(a, a_time) < instant(b, b_time))
    == (a < b or (a == b and a_time.since_midnight < b_time.since_midnight))
}

// No time is gained or lost at midnight, even at the end of a month or a year.
pub proof fn instants_count_minutes(
  date: time.Date,
  at: ClockTime,
  days_later: Int,
  later_time: ClockTime,
) {
  claim if date.plus_days(days_later) is some(later) {
    instant(later, later_time) - instant(date, at)
      == days_later * 24 * 60 + later_time.since_midnight - at.since_midnight
  }
}

// Returns what the clock shows at an instant.
pub fn time_at(at: Instant) -> ClockTime {
  ClockTime { since_midnight: at.floor_mod(minutes_per_day) }
}

// Changing or a top-up can reach outside the years 0 to 9999, where there's no date.
pub fn date_at(at: Instant) -> time.Date? {
  time.Date.from_day_number(try time.DayNumber.of(at.floor_div(minutes_per_day)))
}

pub type Weekday = mon | tue | wed | thu | fri | sat | sun

pub Weekday is Json { casing = :pascal }

// Instants are counted from a Thursday.
pub fn weekday_at(at: Instant) -> Weekday {
  Weekday.all[(at.floor_div(minutes_per_day) + Int(Weekday.thu)).floor_mod(7)]
}

// Returns the last 00:00 on `first_day` that isn't after `at`.
pub fn week_start(at: Instant, first_day: Weekday) -> Instant {
  at - (at + (Int(Weekday.thu) - Int(first_day)) * minutes_per_day).floor_mod(minutes_per_week)
}
