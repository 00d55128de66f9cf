// Words the library's answers for a supervisor.
import csv
import printf
import time
import ./agreement { Agreement, Amount, Money }
import ./blocks { Block }
import ./bookings { Booking }
import ./clock { Instant }
import ./lessons { Lesson }
import ./pay { Day }
import ./payroll { Row }
import ./quotes { Quote }
import ./rates { Rate, ordinary_index, rates_of }
import ./roster { Statement }
import ./warnings { Warning }

pub fn statements_text(statements: [Statement], agreement: Agreement) -> Text {
  // The output is each statement once, and then the sum of their totals.
  claim result.bytes
    == statements.flat_map(statement => statement_text(statement, agreement).bytes)
      + "Total pay: {total_pay(statements)}\n".bytes

  var out = ""
  for statement in statements { out.add(statement_text(statement, agreement)) }
  out.add("Total pay: {total_pay(statements)}\n")
  out
}

fn total_pay(statements: [Statement]) -> Money {
  claim result.units == statements.sum(
    statement => statement.days.sum(day => day.wages.units)
      + statement.days.sum(day => day.premiums.units)
  )

  statements.sum(statement => statement.total())
}

fn statement_text(statement: Statement, agreement: Agreement) -> Text {
  claim result.ends_with("  Pay: {statement.total()}\n\n")

  var out = ""
  instructor = statement.instructor
  rates = rates_of(agreement)
  add_line(edit out, "{instructor.name}, at {instructor.hourly_rate} an hour")
  for day in statement.days {
    add_line(edit out, "  {day_text(day)}")
    for block in day.blocks { add_line(edit out, "    {block_text(block)}") }
    if day.minutes_by_rate[ordinary_index] < day.paid_minutes {
      add_line(edit out, "    Rates: {rates_text(day, rates)}")
    }
  }

  for booking in statement.cancellations {
    add_line(edit out, "  Canceled: {cancellation_text(booking, agreement)}")
  }

  add_warnings(edit out, statement.warnings, agreement)
  out.add("  Pay: {statement.total()}\n\n")
  out
}

pub fn quotes_text(quotes: [Quote], agreement: Agreement) -> Text {
  if quotes.is_empty() { return "The roster has no instructors.\n" }

  var out = ""
  for quote in quotes {
    change = if quote.paid_minutes < 0 { "fewer" } else { "more" }
    add_line(
      edit out,
      "{quote.instructor}: {quote.cost}, for {quote.paid_minutes.abs()} {change} paid min",
    )
    add_warnings(edit out, quote.new_warnings, agreement)
  }

  out
}

pub fn payroll_csv(rows: [Row], agreement: Agreement) -> Text {
  var out = ""
  rate_headings = rates_of(agreement).map(rate => "{rate.name()} min")
  add_row(edit out, ["instructor"] + rate_headings + ["wages", "premiums", "total"])
  for row in rows {
    minutes = row.minutes_by_rate.map(count => "{count}")
    amounts = [row.wages, row.premiums, row.total()].map(amount => "{amount}")
    add_row(edit out, [row.instructor] + minutes + amounts)
  }

  out
}

fn add_row(edit out: Text, fields: [Text]) {
  shown = fields.map(field => printf.replace_control_chars(field))
  csv.add_exact_row(edit out, shown, ',', line_ending: :lf)
}

// Names come from the roster, and mustn't be able to forge a line or control the terminal.
fn add_line(edit out: Text, line: Str) {
  out.add(printf.replace_control_chars(line))
  out.push('\n')
}

fn add_warnings(edit out: Text, warnings: [Warning], agreement: Agreement) {
  for warning in warnings {
    add_line(edit out, "  Warning: {warning.date()}: {warning_text(warning, agreement)}")
  }
}

fn day_text(day: Day) -> Text {
  wages = "{day.date}: {day.wages} for {day.paid_minutes} min"
  if day.premium_count == 0 { return wages }
  breaks = day.premium_count.with_noun("long break", "long breaks")
  "{wages} + {day.premiums} for {breaks} = {day.total()}"
}

fn block_text(block: Block) -> Text {
  headings = [
    ("lessons", block.minutes.lessons),
    ("changing", block.minutes.changing),
    ("travel", block.minutes.travel),
    ("gaps", block.minutes.gaps),
    ("top-up", block.minutes.top_up),
  ]
  parts = headings.filter(heading => heading.1 > 0).map(((name, minutes)) => "{name} {minutes}")
  var pools = block.lessons.map(lesson => lesson.pool)
  pools.dedup()
  "{span_text(block.date, block.start, block.paid_end)} at {pools.join(", then ")}: {parts.join(", ")}"
}

fn rates_text(day: Day, rates: [Rate]) -> Text {
  var parts = List<Text>()
  for index, rate in rates {
    minutes = day.minutes_by_rate[index]
    if minutes == 0 { continue }
    paid_at = if rate.amount() is some(amount) { " at {amount_text(amount)}" } else { "" }
    parts.push("{rate.name()} {minutes}{paid_at}")
  }

  parts.join(", ")
}

fn amount_text(amount: Amount) -> Text {
  match amount {
    :percent(percent) => "{percent}%"
    :flat(price) => "{price} an hour"
  }
}

fn cancellation_text(booking: Booking, agreement: Agreement) -> Text {
  lesson = booking.lesson
  verdict = if booking.is_paid(agreement) { "too late, so paid" } else { "in time, so not paid" }
  "{lesson.date}: {lesson_text(lesson, lesson.date)}, {verdict}"
}

fn warning_text(warning: Warning, agreement: Agreement) -> Text {
  date = warning.date()
  limits = agreement.water
  match warning {
    :long_stretch(stretch) => {
      span = span_text(date, stretch.start, stretch.end)
      "{stretch.minutes} min in the water without a rest, {span} (limit {limits.max_stretch_minutes})"
    }
    :long_day(_, minutes) =>
      "{minutes} min in the water that day (limit {limits.max_daily_minutes})"
    :overlap(first, second) => "{lesson_text(first, date)} overlaps {lesson_text(second, date)}"
    :rushed_trip(first, second, minutes_short) => {
      trip = "from {lesson_text(first, date)} to {lesson_text(second, date)}"
      "{minutes_short} min too little to change and travel {trip}"
    }
  }
}

fn lesson_text(lesson: Lesson, date: time.Date) -> Text {
  "{span_text(date, lesson.starts_at(), lesson.ends_at())} at {lesson.pool}"
}

fn span_text(date: time.Date, start: Instant, end: Instant) -> Text {
  "{time_text(date, start)}-{time_text(date, end)}"
}

// A time on another date is marked, as in 00:30(+1d).
fn time_text(date: time.Date, at: Instant) -> Text {
  days_later = at.floor_div(clock.minutes_per_day) - date.day_number()
  shown = clock.time_at(at)
  if days_later == 0 { return "{shown}" }
  "{shown}({if days_later > 0 { "+" } else { "" }}{days_later}d)"
}
