// Short ways for tests to write their values.
import time
import ./clock { ClockTime, Instant }
import ./lessons { Lesson }

pub fn date(day: Int) -> time.Date { time.Date.of(2027, 1, day) else panic("not in January") }

fn clock_time(text: Str) -> ClockTime { ClockTime.read(text) else panic("not a time") }

pub fn at(text: Str, day: Int = 11) -> Instant { clock.instant(date(day), clock_time(text)) }

pub fn lesson(start: Str, minutes: Int = 30, pool: Str = "Lido", day: Int = 11) -> Lesson {
  Lesson { date: date(day), start: clock_time(start), minutes, pool }
}
