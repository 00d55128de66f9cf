// The terms that the supervisor supplies. A number that's left out is an error, and not a zero.
import json { Json }
import time
import ./clock { ClockTime, Minutes, Weekday }
import ./lessons { Length, Name }

part rate_json

pub type Money = Decimal(2)

// An hourly rate or a premium. The limit keeps the totals from overflowing.
pub type Price = Money where 0 <= it <= 10_000_000

pub type Count = Int where it >= 0

pub data Agreement {
  changing: Changing,
  paid_gap_minutes: Minutes,       // A gap of this length or less is paid.
  minimum_call_minutes: Minutes,   // A shorter block is topped up to this.
  required_notice_minutes: Count,  // A lesson that's canceled with less notice is paid.
  split_day: SplitDay,
  water: WaterLimits,
  higher_rates: List<HigherRate> = [],
  overtime: Overtime? = none,
}

pub Agreement is Json

// The paid time for changing on each side of a lesson.
pub data Changing { before_minutes: Minutes, after_minutes: Minutes }

pub data SplitDay {
  break_over_minutes: Minutes,  // A longer unpaid break earns the premium.
  premium: Price,
  max_per_day: Count?,  // Without this, every long break earns one.
}

pub data WaterLimits {
  max_stretch_minutes: Minutes,
  rest_minutes: Length,  // It takes this long between lessons to end a stretch.
  max_daily_minutes: Minutes,
}

// A share of the instructor's hourly rate.
pub type Percent = Int where 101 <= it <= 1000

pub type RateName = Name
  where it != "ordinary" and it != "overtime", "can't be \"ordinary\" or \"overtime\""

pub type Weekdays = List<Weekday> where not it.is_empty(), "can't be empty"
pub type Dates = List<time.Date> where not it.is_empty(), "can't be empty"

// Covers each minute that's on one of its days, and within its hours if it has any.
pub data HigherRate {
  name: RateName,
  amount: Amount,
  days: Days = :every_day,
  hours: Hours? = none,
}

// A share of the instructor's own rate, or an amount an hour that's paid to everyone in its place.
pub type Amount = percent(Percent) | flat(Price)

pub type Days = every_day | weekdays(Weekdays) | dates(Dates)

// If `until` is earlier than `from`, the hours wrap round midnight.
pub data Hours { from: ClockTime, until: ClockTime } where from != until

// Covers the paid minutes of a week after the first `after_minutes`.
pub data Overtime {
  after_minutes: MinutesOfWeek,
  percent: Percent,
  week_starts: Weekday,  // Each week begins at 00:00 on this day.
}

pub type MinutesOfWeek = Int where 0 <= it <= clock.minutes_per_week

pub fn Changing.total(self) -> Int { @before_minutes + @after_minutes }

pub fn Agreement.pays_gap(self, minutes: Int) -> Bool { minutes <= @paid_gap_minutes }

pub spec fn is_plain(agreement: Agreement) -> Bool {
  agreement.higher_rates.is_empty() and agreement.overtime is none
}
