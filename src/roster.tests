import ./report
import ./sample_json { example_json, example_with, overtime_json }
import ./samples { canceled, lesson }

fn edited(from: Str, to: Str) -> Roster { Roster.from_json(example_json().replace(from, to)) }

test "each instructor is paid for their own lessons, at their own rate" {
  statements = Roster.from_json(example_json()).statements()
  expect statements.map(statement => "{statement.instructor.name} {statement.total()}")
    == ["Ana 124.50", "Ben 57.33", "Cleo 0.00"]
  expect statements.map(statement => statement.cancellations.size) == [1, 0, 1]
  expect statements.map(statement => statement.warnings.size) == [0, 1, 0]
}

test "a roster's notice counts to the minute" {
  (notice, pay) = each((0, "44.00"), (1439, "44.00"), (1440, "0.00"), (1441, "0.00"))
  cleo = edited("2880", "{notice}").statements()[2]
  expect "{cleo.total()}" == pay
  expect cleo.cancellations == [canceled(lesson("09:00", 45), notice)]
}

test "a name that doesn't match is refused" {
  expect edited(`"name": "Ben"`, `"name": "Ana"`) fails Problem.repeated_instructor("Ana")
  expect edited(`"name": "Ben"`, `"name": "Bo"`) fails Problem.unknown_instructor(6, "Ben")
  expect edited(`"pool": "School"`, `"pool": "Sea"`) fails Problem.unknown_pool(4, "Sea")
  expect edited(`["Lido",`, `["Sea", "Lido",`) fails pools.Problem.missing_trip("Sea", "Lido")
}

test "a misspelled, missing or out-of-range value is refused" {
  (from, to) = each(
    (`"canceled"`, `"cancelled"`),
    (`"paid_gap_minutes": 30,`, ""),
    (`"minutes": 30`, `"minutes": 0`),
    (`"minutes": 30`, `"minutes": 1441`),
    (`"notice_minutes": 90`, `"notice_minutes": -1`),
    (`"rest_minutes": 15`, `"rest_minutes": 0`),
    (`"Cleo"`, `" "`),
    ("24.00", "-24.00"),
    ("24.00", "24.005"),
    ("24.00", "10000000.01"),
    ("07:00", "24:00"),
    ("2027-01-11", "2027-02-30"),
  )
  expect edited(from, to) fails json.Error { .. }
}

test "a damaged roster is paid or refused, and never crashes" (position: u16, new_byte: u8?) {
  var source = example_json().into_bytes()
  index = Int(position) % source.size
  if new_byte is some(byte) { source[index] = byte } else { source.truncate(index) }
  loaded = Roster.from_json(source) catch _ { return }
  expect report.statements_text(loaded.statements(), loaded.agreement).contains("Total pay")
}

fn with_terms(terms: Str) -> Roster { Roster.from_json(example_with([terms])) }

// Returns what the supervisor is told.
fn refusal_of(terms: Str) -> Text {
  _ = with_terms(terms) catch e { return "{e}" }
  "accepted"
}

test "a higher rate is read with its hours, and either its days or its dates" {
  listed = each(`"days": ["Mon", "Sun"]`, `"dates": ["2027-01-11"]`)
  week = with_terms(
    `"higher_rates": [{"name": "gala", "percent": 200, "from": "16:00", "until": "07:00", `
      + "{listed}}]"
  )
  expect week.statements()[0].days[0].minutes_by_rate == [140, 140]
}

test "a higher rate is written as it's read" {
  written = each(
    `{"name":"all","percent":125}`,
    `{"name":"nights","hourly_rate":26.88,"days":["Fri","Sat"],"from":"19:00","until":"07:00"}`,
    `{"name":"holiday","percent":200,"dates":["2027-01-26"]}`,
  )
  agreement = with_terms("\"higher_rates\": [{written}]").agreement
  expect json.encode(agreement).contains("\"higher_rates\":[{written}]")
}

test "a flat rate has the limits of an instructor's hourly rate" {
  amount = each("0", "26.88", "10000000")
  expect refusal_of(`"higher_rates": [{"name": "late", "hourly_rate": ` + amount + "}]")
    == "accepted"
}

const one_amount = `": needs either percent or hourly_rate, but not both`

test "a bad higher rate is refused, saying what's wrong" {
  (fields, message) = each(
    (`"percent": 100`, `.percent": must be 101 to 1000`),
    (`"percent": 1001`, `.percent": must be 101 to 1000`),
    (`"percent": 125.5`, `.percent": must be a whole number`),
    (`"hourly_rate": -0.01`, `.hourly_rate": must be 0 to 10000000`),
    (`"hourly_rate": 10000000.01`, `.hourly_rate": must be 0 to 10000000`),
    (`"hourly_rate": 34.005`, `.hourly_rate": must have at most 2 digits after the point`),
    (`"percent": 150, "hourly_rate": 34`, one_amount),
    (`"days": ["Mon"]`, one_amount),
    (`"percent": null, "hourly_rate": null`, one_amount),
    (`"percent": 101, "days": []`, `.days": can't be empty`),
    (`"percent": 101, "days": ["mon"]`, `.days[0]": must be Mon, Tue, Wed, Thu, Fri, Sat or Sun`),
    (`"percent": 101, "dates": []`, `.dates": can't be empty`),
    (`"percent": 101, "dates": ["2027-02-29"]`, `.dates[0]": must be a date, such as 2026-01-02`),
    (`"percent": 101, "days": ["Mon"], "dates": null`, `": dates can't be null`),
    (`"percent": 101, "days": null, "dates": ["2027-01-11"]`, `": days can't be null`),
    (`"percent": 101, "from": "19:00"`, `": needs both from and until, or neither`),
    (`"percent": 101, "until": "07:00"`, `": needs both from and until, or neither`),
    (
      `"percent": 101, "from": "07:00", "until": "07:00"`,
      `": from and until can't be the same time`,
    ),
    (
      `"percent": 101, "from": "19:00", "until": "24:00"`,
      `.until": must be a time from 00:00 to 23:59. The hour needs two digits, on the 24-hour clock`,
    ),
    (`"percent": 101, "day": ["Mon"]`, `": line 8: day isn't allowed here. Did you mean days?`),
  )
  expect refusal_of(`"higher_rates": [{"name": "late", ` + fields + "}]")
    == `"agreement.higher_rates[0]` + message
}

fn rates_named(first: Str, second: Str) -> Text {
  rates = [first, second].map(name => "\{\"name\": \"{name}\", \"percent\": 1000}")
  "\"higher_rates\": [{rates.join(", ")}]"
}

test "a rate's name that's blank, repeated or one of the program's own is refused" {
  second_name = `"agreement.higher_rates[1].name": `
  expect refusal_of(rates_named("late", " ")) == second_name + "can't be blank"
  expect refusal_of(rates_named("late", each("ordinary", "overtime")))
    == second_name + `can't be "ordinary" or "overtime"`
  expect refusal_of(rates_named("late", "late")) == `the rate "late" is listed twice`
  expect refusal_of(rates_named("late", "Late")) == "accepted"
}

test "bad overtime is refused, saying what's wrong" {
  field = `"agreement.overtime.`
  expect refusal_of(overtime_json(each(0, 10_080), each(101, 1000), "Sun")) == "accepted"
  expect refusal_of(overtime_json(each(-1, 10_081), 150, "Mon"))
    == field + `after_minutes": must be 0 to 10080`
  expect refusal_of(overtime_json(0, each(100, 1001), "Mon"))
    == field + `percent": must be 101 to 1000`
  expect refusal_of(overtime_json(0, 150, "Monday"))
    == field + `week_starts": must be Mon, Tue, Wed, Thu, Fri, Sat or Sun`
  expect refusal_of(overtime_json(0, 150, "Mon").replace("percent", "hourly_rate"))
    == `"agreement.overtime": line 8: the name at column 38 isn't allowed here`
  expect refusal_of(`"overtime": {"after_minutes": 0, "percent": 150}`).contains("week_starts")
}

test "a null counts as left out, in a rate's amounts and hours" {
  (given, left_out) = each(
    (`"percent": 150`, `"hourly_rate": null, "from": null, "until": null`),
    (`"hourly_rate": 34`, `"percent": null`),
  )
  start = `"higher_rates": [{"name": "all", ` + given
  expect with_terms("{start}, {left_out}}]").agreement == with_terms("{start}}]").agreement
}

test "the list of higher rates may be empty, but not null" {
  expect with_terms(`"higher_rates": []`).agreement == Roster.from_json(example_json()).agreement
  expect refusal_of(`"higher_rates": null`) == `"agreement.higher_rates": is null`
}

test "a null counts as left out, for overtime, the most premiums and a cancellation" {
  expect with_terms(`"overtime": null`).agreement.overtime is none
  expect edited(`"max_per_day": 1`, `"max_per_day": null`).agreement.split_day.max_per_day is none
  expect edited(`{"notice_minutes": 2880}`, "null").schedules[2].bookings[0].status is :taught
}

// Every lesson in the example is on Monday the 11th.
test "whatever its days or dates hold, a rate isn't paid on a day that they don't name" (
  sample: json.Sample,
) {
  (field, monday, sunday) = each(("days", "Mon", "Sun"), ("dates", "2027-01-11", "2027-01-17"))
  value = each(sample.tree().json(), "[\"{sunday}\"]")
  rate = "\{\"name\": \"holiday\", \"percent\": 200, \"{field}\": {value}}"
  week = with_terms("\"higher_rates\": [{rate}]") catch _ { return }
  expect week.statements()[0].days[0].minutes_by_rate[1] == 0 or value.contains(monday)
}

// Every character that has Unicode's White_Space property.
const white_space = "\t\n\u{b}\u{c}\r \u{85}\u{a0}\u{1680}\u{2028}\u{2029}\u{202f}\u{205f}\u{3000}"
  + "\u{2000}\u{2001}\u{2002}\u{2003}\u{2004}\u{2005}\u{2006}\u{2007}\u{2008}\u{2009}\u{200a}"

// Lists one more instructor, who has no lessons, and returns their name as it was read.
fn extra_instructor(name: Str) -> Text {
  extra = "\{\"name\": {json.quote(name)}, \"hourly_rate\": 24},"
  edited(`"instructors": [`, `"instructors": [` + extra).schedules[0].instructor.name
}

test "an instructor's name may have any white space inside it, but none at either end" {
  space = each(white_space.char_list())
  expect extra_instructor("Di{space}Lee") == "Di{space}Lee"
  expect extra_instructor(each("{space}Di", "Di{space}")) fails json.Error {
    path: "instructors[0].name",
    ..,
  }
}

test "any other character may start or end a name, and makes it someone else's" (drawn: Char) {
  // These two can't be seen, but Unicode doesn't call them white space.
  c = each(drawn, '\u{200b}', '\u{feff}')
  if white_space.char_list().has(c) { return }
  name = each("{c}Ana", "Ana{c}")
  expect extra_instructor(name) == name
}

test "two spellings of a name that only look alike are two people" {
  source = example_json().replace("Ana", "Zo\u{eb}").replace("Ben", "Zoe\u{308}")
  expect Roster.from_json(source).statements().map(statement => "{statement.total()}")
    == ["124.50", "57.33", "0.00"]
}

test "a pool's or a rate's name may still end with a space" {
  expect edited("Lido", "Lido ").pools.has("Lido ")
  expect refusal_of(rates_named("late", "late ")) == "accepted"
}
