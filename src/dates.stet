// Facts for proofs about cutting a list into one run for each date.
import time

pub spec fn is_by_date<T: Exact>(items: [T], date_of: fn(T) -> time.Date) -> Bool {
  every j in 0..items.size {
    every i in 0..j { date_of(items[i]) <= date_of(items[j]) }
  }
}

// Nothing is lost or repeated, and each date gets one run.
pub proof fn runs_are_whole_days<T: Exact>(items: [T], date_of: fn(T) -> time.Date) {
  require is_by_date(items, date_of)

  spec days = items.chunks_by(date_of)

  decreases items.size

  claim identical(days.flat_map(day => day), items)
  claim every day in days {
    every item in day { date_of(item) == date_of(day[0]) }
  }

  claim every day in days {
    any item in items { date_of(item) == date_of(day[0]) }
  }

  claim every item in items {
    any day in days { date_of(item) == date_of(day[0]) }
  }

  claim every j in 0..days.size {
    every i in 0..j { date_of(days[i][0]) < date_of(days[j][0]) }
  }

  if items.size > 0 {
    rest = items[days[0].size..]
    runs_are_whole_days(rest, date_of)
    prove identical(days, [days[0]] + rest.chunks_by(date_of))
    flat_map_join([days[0]], rest.chunks_by(date_of), day => day)
  }
}

pub proof fn run_is_its_date<T: Exact>(items: [T], date_of: fn(T) -> time.Date, index: Int) {
  spec days = items.chunks_by(date_of)

  require is_by_date(items, date_of), 0 <= index < days.size

  decreases items.size

  claim identical(days[index], items.filter(item => date_of(item) == date_of(days[index][0])))

  rest = items[days[0].size..]
  date = date_of(days[index][0])
  runs_are_whole_days(items, date_of)
  prove identical(days, [days[0]] + rest.chunks_by(date_of))
  prove identical(items, days[0] + rest)
  filter_join(days[0], rest, item => date_of(item) == date)
  if index > 0 {
    run_is_its_date(rest, date_of, index - 1)
    prove identical(days[index], rest.chunks_by(date_of)[index - 1])
    prove date_of(days[0][0]) < date
    prove days[0].filter(item => date_of(item) == date).size == 0
  } else {
    prove every item in rest { date_of(item) != date }
    prove rest.filter(item => date_of(item) == date).size == 0
    prove every item in days[0] { date_of(item) == date }
    prove identical(days[0].filter(item => date_of(item) == date), days[0])
    filter_same(
      items,
      item => date_of(item) == date,
      item => date_of(item) == date_of(days[index][0]),
    )
  }
}
