// Short ways for tests to write their values.
import time
import ./agreement { Agreement, Changing }
import ./clock { ClockTime, Instant }
import ./lessons { Lesson }
import ./pools { Pools, Trip }

pub fn date(day: Int) -> time.Date { time.Date.of(2027, 1, day) else panic("not in January") }

fn clock_time(text: Str) -> ClockTime { ClockTime.read(text) else panic("not a time") }

pub fn at(text: Str, day: Int = 11) -> Instant { clock.instant(date(day), clock_time(text)) }

pub fn lesson(start: Str, minutes: Int = 30, pool: Str = "Lido", day: Int = 11) -> Lesson {
  Lesson { date: date(day), start: clock_time(start), minutes, pool }
}

pub fn terms(changing: Int = 0) -> Agreement {
  Agreement {
    changing: Changing { before_minutes: changing, after_minutes: changing },
    paid_gap_minutes: 30,
  }
}

// The Lido and its Annex are on one site, and the School is across town.
pub fn town() -> Pools {
  Pools(
    ["Lido", "Annex", "School"],
    [
      Trip { from: "Lido", to: "Annex", minutes: 0 },
      Trip { from: "Lido", to: "School", minutes: 20 },
      Trip { from: "Annex", to: "School", minutes: 20 },
      Trip { from: "School", to: "Annex", minutes: 35 },
    ],
  ) catch _ {
    panic("every trip is listed")
  }
}
