// The terms that the supervisor supplies. A number that's left out is an error, and not a zero.
import json { Json }
import time
import ./clock { ClockTime, Minutes, Weekday }
import ./lessons { Length, Name }

pub type Money = Decimal(2)

// An hourly rate or a premium. The limit keeps the totals from overflowing.
pub type Price = Money where 0 <= it <= 10_000_000

pub type Count = Int where it >= 0

pub data Agreement {
  changing: Changing,
  paid_gap_minutes: Minutes,       // A gap of this length or less is paid.
  minimum_call_minutes: Minutes,   // A shorter block is topped up to this.
  required_notice_minutes: Count,  // A lesson that's canceled with less notice is paid.
  split_day: SplitDay,
  water: WaterLimits,
  higher_rates: List<HigherRate> = [],
  overtime: Overtime? = none,
}

pub Agreement is Json

// The paid time for changing on each side of a lesson.
pub data Changing { before_minutes: Minutes, after_minutes: Minutes }

pub data SplitDay {
  break_over_minutes: Minutes,  // A longer unpaid break earns the premium.
  premium: Price,
  max_per_day: Count?,  // Without this, every long break earns one.
}

pub data WaterLimits {
  max_stretch_minutes: Minutes,
  rest_minutes: Length,  // It takes this long between lessons to end a stretch.
  max_daily_minutes: Minutes,
}

// A share of the instructor's hourly rate.
pub type Percent = Int where 101 <= it <= 1000

pub type RateName = Name
  where it != "ordinary" and it != "overtime", "can't be \"ordinary\" or \"overtime\""

pub type Weekdays = List<Weekday> where not it.is_empty(), "can't be empty"
pub type Dates = List<time.Date> where not it.is_empty(), "can't be empty"

// Covers each minute that meets all the conditions that are given.
pub data HigherRate {
  name: RateName,
  percent: Percent? = none,
  // A flat amount, which is paid in place of the instructor's own rate.
  hourly_rate: Price? = none,
  // These two are doubly optional to tell a null, which is refused, from a field that's left out.
  days: Weekdays?? = none,
  dates: Dates?? = none,
  from: ClockTime? = none,
  until: ClockTime? = none,  // If this is earlier than `from`, the hours wrap round midnight.
}
  where (percent is none) != (hourly_rate is none),
    "needs either percent or hourly_rate, but not both",
    days is not some(none), "days can't be null",
    dates is not some(none), "dates can't be null",
    days is none or dates is none,
    "can't have both days and dates. Write two rates, or list only the dates",
    (from is none) == (until is none), "needs both from and until, or neither",
    from is none or from != until, "from and until can't be the same time"

// Covers the paid minutes of a week after the first `after_minutes`.
pub data Overtime {
  after_minutes: MinutesOfWeek,
  percent: Percent,
  week_starts: Weekday,  // Each week begins at 00:00 on this day.
}

pub type MinutesOfWeek = Int where 0 <= it <= clock.minutes_per_week

pub fn Changing.total(self) -> Int { @before_minutes + @after_minutes }

pub fn Agreement.pays_gap(self, minutes: Int) -> Bool { minutes <= @paid_gap_minutes }

pub spec fn is_plain(agreement: Agreement) -> Bool {
  agreement.higher_rates.is_empty() and agreement.overtime is none
}
