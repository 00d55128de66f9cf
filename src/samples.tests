// Short ways for tests to write their values.
import time
import ./agreement {
  Agreement, Changing, HigherRate, Hours, Money, Overtime, Price, SplitDay, WaterLimits,
}
import ./bookings { Booking }
import ./clock { ClockTime, Instant, Weekday }
import ./lessons { Lesson }
import ./pools { Pools, Trip }
import ./roster { Entry, Input, Instructor, Roster }

pub fn date(day: Int) -> time.Date { time.Date.of(2027, 1, day) else panic("not in January") }

fn clock_time(text: Str) -> ClockTime { ClockTime.read(text) else panic("not a time") }

pub fn at(text: Str, day: Int = 11) -> Instant { clock.instant(date(day), clock_time(text)) }

pub fn lesson(start: Str, minutes: Int = 30, pool: Str = "Lido", day: Int = 11) -> Lesson {
  Lesson { date: date(day), start: clock_time(start), minutes, pool }
}

pub fn taught(lessons: [Lesson]) -> List<Booking> { lessons.map(lesson => Booking { lesson }) }

pub fn canceled(lesson: Lesson, notice_minutes: Int) -> Booking {
  Booking { lesson, status: :canceled(notice_minutes) }
}

pub fn terms(changing: Int = 0) -> Agreement {
  Agreement {
    changing: Changing { before_minutes: changing, after_minutes: changing },
    paid_gap_minutes: 30,
    minimum_call_minutes: 120,
    required_notice_minutes: 1440,
    split_day: SplitDay { break_over_minutes: 180, premium: 12.50, max_per_day: none },
    water: WaterLimits { max_stretch_minutes: 120, rest_minutes: 15, max_daily_minutes: 240 },
  }
}

pub fn rate(percent: Int) -> HigherRate {
  HigherRate { name: "special", amount: :percent(percent) }
}

pub fn flat(amount: Price) -> HigherRate { HigherRate { name: "flat", amount: :flat(amount) } }

pub fn hours(from: Str, until: Str, percent: Int = 125) -> HigherRate {
  HigherRate { ..rate(percent), hours: Hours { from: clock_time(from), until: clock_time(until) } }
}

// The Lido and its Annex are on one site, and the School is across town.
pub fn town() -> Pools {
  Pools(
    ["Lido", "Annex", "School"],
    [
      Trip { from: "Lido", to: "Annex", minutes: 0 },
      Trip { from: "Lido", to: "School", minutes: 20 },
      Trip { from: "Annex", to: "School", minutes: 20 },
      Trip { from: "School", to: "Annex", minutes: 35 },
    ],
  ) catch _ {
    panic("every trip is listed")
  }
}

// Returns a roster of lessons that are all taught at the Lido. Each comes with who teaches it.
pub fn roster_of(
  instructors: List<Instructor>,
  lessons: [(Str, Lesson)],
  agreement: Agreement = terms(),
) -> Roster {
  entries = lessons.map(((instructor, Lesson { date, start, minutes, .. })) => {
    Entry { instructor, date, start, minutes, pool: "Lido", canceled: none }
  })

  Roster(Input { agreement, pools: ["Lido"], instructors, lessons: entries })
}

// Generated lessons fall on a coarse grid on two dates, so that ties and exact limits are common.
// A nudge of a minute lands on either side of a limit.
pub type Tens = Int where 0 <= it <= 14
pub type Nudge = Int where 0 <= it <= 1
pub type Hour = Int where 0 <= it <= 23

pub table Place | pool: Str {
  lido          | "Lido"
  annex         | "Annex"
  school        | "School"
}

pub data Draft {
  is_next_day: Bool,
  hour: Hour,
  offset: Tens,
  length: Tens,
  nudge: Nudge,
  place: Place,
}

pub fn Draft.lesson(self) -> Lesson {
  Lesson {
    date: date(if @is_next_day { 12 } else { 11 }),
    start: ClockTime { since_midnight: (@hour * 60 + @offset * 10 + @nudge) % 1440 },
    minutes: max(@length * 10, 1),
    pool: @place.pool,
  }
}

// Generated rates have only four percents to choose from, so that they often tie.
pub type Step = Int where 0 <= it <= 3

fn percent_at(step: Step) -> Int { [101, 133, 150, 1000][step] }

// Generated flat rates are within a cent of what a percentage pays, or of the instructor's own
// rate.
pub type Cent = Int where -1 <= it <= 1
pub data FlatDraft { step: Step?, off_by: Cent }

fn FlatDraft.amount(self, own_rate: Price) -> Price {
  percent = @step.map(step => percent_at(step)) else 100
  Money.units((own_rate.units * percent / 100 + @off_by).clamp(0, 1_000_000_000))
}

pub data RateDraft {
  step: Step,
  flat: FlatDraft?,
  is_by_date: Bool,
  days: List<Weekday>,
  days_after_tenth: List<Step>,
  from: Hour,
  until: Hour,
  nudge: Nudge,
}

pub fn RateDraft.rate(self, own_rate: Price) -> HigherRate {
  var made = if @flat is some(draft) {
    flat(draft.amount(own_rate))
  } else {
    rate(percent_at(@step))
  }

  if not @is_by_date and not @days.is_empty() { made.days = :weekdays(@days) }
  if @is_by_date and not @days_after_tenth.is_empty() {
    made.days = :dates(@days_after_tenth.map(days => date(10 + days)))
  }

  if @from == @until { return made }
  from = ClockTime { since_midnight: @from * 60 + @nudge }
  HigherRate { ..made, hours: Hours { from, until: ClockTime { since_midnight: @until * 60 } } }
}

pub data OvertimeDraft { after: Tens, nudge: Nudge, step: Step, week_starts: Weekday }

pub data RatesDraft { higher: List<RateDraft>, overtime: OvertimeDraft? }

pub fn RatesDraft.terms(self, own_rate: Price = 24) -> Agreement {
  Agreement {
    ..terms(changing: 10),
    higher_rates: @higher.map(draft => draft.rate(own_rate)),
    overtime: @overtime.map(draft => Overtime {
      after_minutes: draft.after * 30 + draft.nudge,
      percent: percent_at(draft.step),
      week_starts: draft.week_starts,
    }),
  }
}

// The minutes of the lessons, counted from the start of January 11.
pub fn minutes_in_water(lessons: [Lesson]) -> Set<Int> {
  var minutes = Set<Int>()
  for each_lesson in lessons {
    start = (each_lesson.date.day - 11) * 1440 + each_lesson.start.since_midnight
    for minute in start..start + each_lesson.minutes { minutes.add(minute) }
  }

  minutes
}
