// How a higher rate is written in a roster. Nothing outside this file sees that shape.
part of agreement

data WrittenRate {
  name: RateName,
  percent: Percent? = none,
  hourly_rate: Price? = none,
  // These two are doubly optional to tell a null, which is refused, from a field that's left out.
  days: Weekdays?? = none,
  dates: Dates?? = none,
  from: ClockTime? = none,
  until: ClockTime? = none,
}
  where (percent is none) != (hourly_rate is none),
    "needs either percent or hourly_rate, but not both",
    days is not some(none), "days can't be null",
    dates is not some(none), "dates can't be null",
    days is none or dates is none,
    "can't have both days and dates. Write two rates, or list only the dates",
    (from is none) == (until is none), "needs both from and until, or neither",
    from is none or from != until, "from and until can't be the same time"

// The rate has all that's written, and nothing else.
spec fn is_written_as(rate: HigherRate, written: WrittenRate) -> Bool {
  rate.name == written.name
    and match rate.amount {
      :percent(percent) => written.percent == percent and written.hourly_rate is none
      :flat(amount) => written.hourly_rate == amount and written.percent is none
    }
    and match rate.days {
      :every_day => written.days is none and written.dates is none
      :weekdays(days) => written.days == some(some(days)) and written.dates is none
      :dates(dates) => written.dates == some(some(dates)) and written.days is none
    }
    and rate.hours?.from == written.from
    and rate.hours?.until == written.until
}

pub HigherRate is StandIn {
  fn from_stand_in(take written: WrittenRate) -> HigherRate? {
    claim result is some(rate) and is_written_as(rate, written)

    amount: Amount = if written.percent is some(percent) {
      :percent(percent)
    } else {
      :flat(try written.hourly_rate)
    }

    var rate = HigherRate { name: written.name, amount }
    if written.days is some(some(days)) { rate.days = :weekdays(days) }
    if written.dates is some(some(dates)) { rate.days = :dates(dates) }
    if (written.from, written.until) is (some(from), some(until)) {
      rate.hours = Hours { from, until }
    }

    rate
  }

  fn stand_in(self) -> WrittenRate {
    claim is_written_as(self, result)

    WrittenRate {
      name: @name,
      percent: if @amount is :percent(percent) { percent } else { none },
      hourly_rate: if @amount is :flat(amount) { amount } else { none },
      days: if @days is :weekdays(days) { some(some(days)) } else { none },
      dates: if @days is :dates(dates) { some(some(dates)) } else { none },
      from: @hours?.from,
      until: @hours?.until,
    }
  }
}
