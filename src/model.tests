// Checks the blocks and their pay against a slow model, which labels every minute on a paper time
// sheet.
import time
import ./agreement { Agreement, Changing, HigherRate, Hours, Price }
import ./blocks { Tally }
import ./lessons { Lesson }
import ./samples { Draft, Place, RatesDraft, Tens, taught, terms, town }
import ./pay

type Label = unpaid | lesson | changing | travel | gap | top_up

// The sheet runs from January 10 to 13, a day beyond the generated lessons on each side.
const sheet_minutes = 4 * 1440

fn first_minute(lesson: Lesson) -> Int {
  (lesson.date.day - 10) * 1440 + lesson.start.since_midnight
}

fn end_minute(lesson: Lesson) -> Int { first_minute(lesson) + lesson.minutes }

// A minute keeps the first label that it's given.
fn mark(edit sheet: List<Label>, from: Int, to: Int, label: Label) {
  for minute in from..to {
    if sheet[minute] is :unpaid { sheet[minute] = label }
  }
}

fn mark_short_gaps(edit sheet: List<Label>, longest: Int) {
  paid = List.filled_by(sheet_minutes, minute => minute).filter(minute => sheet[minute] != :unpaid)
  for index in 1..paid.size {
    from = paid[index - 1] + 1
    if paid[index] - from <= longest { mark(edit sheet, from, paid[index], :gap) }
  }
}

fn time_sheet(lessons: [Lesson], agreement: Agreement) -> List<Label> {
  Changing { before_minutes: before, after_minutes: after } = agreement.changing
  pools = town()
  var sheet = List.filled(sheet_minutes, Label.unpaid)
  for lesson in lessons {
    mark(edit sheet, first_minute(lesson), end_minute(lesson), :lesson)
  }

  for lesson in lessons {
    mark(edit sheet, first_minute(lesson) - before, end_minute(lesson) + after, :changing)
  }

  for lesson in lessons {
    earlier = lessons.filter(other => first_minute(other) < first_minute(lesson))
    free_at = earlier.map(end_minute).max() else continue
    origins = earlier.filter(other => end_minute(other) == free_at)
    arrival = first_minute(lesson) - before
    for origin in origins.filter(origin => origin.date == lesson.date) {
      departure = max(arrival - pools.travel_minutes(origin.pool, lesson.pool), free_at)
      mark(edit sheet, departure, arrival, :travel)
    }
  }

  mark_short_gaps(edit sheet, agreement.paid_gap_minutes)
  calls = List
    .filled_by(sheet_minutes - 1, minute => minute + 1)
    .filter(minute => sheet[minute] != :unpaid and sheet[minute - 1] == :unpaid)
  for call in calls {
    mark(edit sheet, call, call + agreement.minimum_call_minutes, :top_up)
  }

  mark_short_gaps(edit sheet, agreement.paid_gap_minutes)
  sheet
}

fn tally(labels: [Label]) -> Tally {
  Tally {
    lessons: labels.count(label => label is :lesson),
    changing: labels.count(label => label is :changing),
    travel: labels.count(label => label is :travel),
    gaps: labels.count(label => label is :gap),
    top_up: labels.count(label => label is :top_up),
  }
}

fn expect_the_time_sheet(lessons: [Lesson], agreement: Agreement) {
  var sheet = time_sheet(lessons, agreement)
  origin = samples.at("00:00", day: 10)
  paid = blocks.paid_blocks(lessons, agreement, town())
  for block in paid {
    edit labels = sheet[block.start - origin..block.paid_end - origin]
    expect not labels.has(:unpaid)
    expect block.minutes == tally(labels)

    // Crossing the minutes off shows up any that a later block pays again.
    for edit label in labels { label = :unpaid }
  }

  expect sheet.all(label => label is :unpaid)
  expect paid.sum(block => block.lessons.size) == lessons.size
  expect blocks.paid_blocks(lessons.reversed(), agreement, town()) == paid
}

test "the blocks pay just the minutes on the time sheet, under the same headings" (
  drafts: List<Draft>,
  before: Tens,
  after: Tens,
  paid_gap: Tens,
  minimum_call: Tens,
) {
  lessons = drafts.map(draft => draft.lesson())
  agreement = Agreement {
    ..terms(),
    changing: Changing { before_minutes: before, after_minutes: after },
    paid_gap_minutes: paid_gap * 5,
    minimum_call_minutes: minimum_call * 20,
  }

  expect_the_time_sheet(lessons, agreement)
}

// Generated lessons seldom tie across midnight, so this tries every way to place a few that do.
test "the blocks match the time sheet where lessons from two dates end together, or nearly" {
  lessons = [
    samples.lesson("23:30", each(59, 60, 61), each(Place.all).pool),
    samples.lesson("00:00", 30, each(Place.all).pool, day: 12),
    samples.lesson(each("00:15", "00:30", "01:30"), 15, each(Place.all).pool, day: 12),
    samples.lesson("09:00", day: 12),
  ]
  expect_the_time_sheet(lessons, terms(changing: 10))
}

fn date_of(minute: Int) -> time.Date { samples.date(10 + minute / 1440) }

fn meets(rate: HigherRate, minute: Int) -> Bool {
  date = date_of(minute)
  if rate.days is :weekdays(days) and not days.any(day => Int(day) + 1 == date.weekday()) {
    return false
  }

  if rate.days is :dates(dates) and not dates.has(date) { return false }
  Hours { from, until } = rate.hours else return true

  // Going forward round the clock from `from`, the minute comes before `until` does.
  (minute - from.since_midnight).floor_mod(1440)
    < (until.since_midnight - from.since_midnight).floor_mod(1440)
}

// A rate that covers a minute. The columns are ordinary, then each higher rate, then overtime.
// What it pays an hour is in hundredths of a cent.
data Offer { column: Int, percent: Int?, hourly: Int }

fn share(column: Int, percent: Int, own_rate: Price) -> Offer {
  Offer { column, percent, hourly: own_rate.units * percent }
}

fn price_sheet(sheet: [Label], agreement: Agreement, own_rate: Price) -> List<Offer?> {
  var prices = List<Offer?>(), paid_this_week = 0
  for minute, label in sheet {
    if agreement.overtime is some(overtime)
        and minute % 1440 == 0
        and date_of(minute).weekday() == Int(overtime.week_starts) + 1 {
      paid_this_week = 0
    }

    if label is :unpaid {
      prices.push(none)
      continue
    }

    paid_this_week += 1
    var offers = List<Offer>()
    for index, rate in agreement.higher_rates {
      if not meets(rate, minute) { continue }
      if rate.amount is :percent(percent) { offers.push(share(index + 1, percent, own_rate)) }
      if rate.amount is :flat(amount) and amount >= own_rate {
        offers.push(Offer { column: index + 1, percent: none, hourly: amount.units * 100 })
      }
    }

    if agreement.overtime is some(overtime) and paid_this_week > overtime.after_minutes {
      offers.push(share(agreement.higher_rates.size + 1, overtime.percent, own_rate))
    }

    top_percent = offers.filter_map(offer => offer.percent).max()
    offers.retain(offer => offer.percent is none or offer.percent == top_percent)
    prices.push(offers.min_by(offer => (-offer.hourly, offer.column)) else share(0, 100, own_rate))
  }

  prices
}

test "each day is paid for its minutes on the time sheet, each at its own rate" (
  drafts: List<Draft>,
  rates: RatesDraft,
  any_rate: Price,
) {
  // On 0.00 every percentage pays the same, and on 24.00 each is a whole number of cents.
  own_rate: Price = each(any_rate, 0, 24)
  lessons = drafts.map(draft => draft.lesson())
  agreement = rates.terms(own_rate)
  prices = price_sheet(time_sheet(lessons, agreement), agreement, own_rate)
  origin = samples.at("00:00", day: 10)
  columns = 1 + agreement.higher_rates.size + Int(agreement.overtime is not none)
  for day in pay.paid_days(taught(lessons), own_rate, agreement, town()) {
    var minutes = List.filled(columns, 0), exact = 0
    for block in day.blocks {
      for minute in block.start..block.paid_end {
        price = prices[minute - origin] else panic("an unpaid minute is in a block")
        minutes[price.column] += 1
        exact += price.hourly
      }
    }

    // The exact wages are in 6,000ths of a cent.
    expect day.minutes_by_rate == minutes
    expect day.wages.units == exact / 6000 + Int(exact % 6000 >= 3000)
  }
}
