// Runs the command on what it has to refuse: first command lines, then rosters, and then rates.
import server/scenarios
import ./main { expect_total_pay, refusal, swimpay }
import ./sample_json {
  entry, evening, example_json, flat_holiday, higher_rates, monday_and_sunday, roster_json, weekend,
}

with scenarios

const bad_time =
  "must be a time from 00:00 to 23:59. The hour needs two digits, on the 24-hour clock"

// Every command refuses the roster in the same words.
fn expect_refused(input: Text, message: Str) {
  command = each(
    "pay -",
    "quote - --date 2027-01-11 --start 12:00 --minutes 30 --pool Lido",
    "payroll - --from 2027-01-01 --to 2027-01-31",
  )
  expect swimpay(command, input) == refusal(1, message)
}

fn afternoon_and(start: Str) -> Text { roster_json([entry(11, "15:30", 60), entry(11, start, 30)]) }

// Both have a lesson from 09:00 to 10:40, at different pools.
fn two_lessons_at_once(instructors: [(Str, Str)], second: Str) -> Text {
  lessons = [entry(11, "09:00", 100), entry(11, "09:00", 100, second, "School")]
  roster_json(lessons, instructors: instructors)
}

test "a command line with no roster exits with 2" { expect swimpay("pay").exit_code == 2 }

test "a quote for a lesson that can't be taught exits with 2" {
  lesson = each("--start 16:30 --minutes 0", "--start 25:00 --minutes 30")
  expect swimpay("quote roster.json --date 2027-01-11 {lesson} --pool School").exit_code == 2
}

test "a quote for an unknown pool exits with 1" {
  expect swimpay("quote roster.json --date 2027-01-11 --start 16:30 --minutes 30 --pool Sea")
    == refusal(1, `"Sea" isn't one of the pools`)
}

test "a quote for 4:30 exits with 2" {
  expect swimpay("quote roster.json --date 2027-01-11 --start 4:30 --minutes 30 --pool Lido")
    == refusal(2, "--start {bad_time} (see --help)")
}

test "payroll exits with 2 for a missing or bad date, or dates out of order" {
  (dates, message) = each(
    ("--from 2027-01-12 --to 2027-01-11", "--from is after --to"),
    ("--from 2027-01-11", "--to"),
    ("--to 2027-01-11", "--from"),
    ("--from 2027-01-11 --to 2027-02-30", "--to must be a date"),
  )
  refused = swimpay("payroll roster.json {dates}")
  expect refused.exit_code == 2 and refused.stdout == "" and refused.stderr.contains(message)
}

test "a roster that can't be read exits with 2" {
  expect swimpay(each("pay x", "payroll x --from 2027-01-11 --to 2027-01-11"))
    == refusal(2, `"x": no such file or folder`)
}

test "a bad roster exits with 1" {
  (from, to, message) = each(
    ("07:30", "7.30", "\"lessons[1].start\": {bad_time}"),
    (`"name": "Ben"`, `"name": "Bo"`, `lesson 6: "Ben" isn't one of the instructors`),
  )
  expect_refused(example_json().replace(from, to), message)
}

test "a null is refused for the travel times" {
  trips = `[{"from": "Lido", "to": "School", "minutes": 20}]`
  expect_refused(example_json().replace(trips, "null"), `"travel": is null`)
}

test "a lesson at 4:30 is refused" {
  expect_refused(afternoon_and("4:30"), "\"lessons[1].start\": {bad_time}")
}

test "a lesson at 04:30 is accepted, and is in the morning" {
  (start, total) = each(("04:30", "108.50"), ("16:30", "48.00"))
  expect_total_pay(afternoon_and(start), total)
}

test "one instructor can't be listed again with a space after her name" {
  expect_refused(
    two_lessons_at_once([("Ana", "24"), ("Ana ", "24")], "Ana "),
    `"instructors[1].name": can't start or end with white space`,
  )
}

test "under one name, the same two lessons are paid once, with a warning" {
  printed = swimpay("pay -", two_lessons_at_once([("Ana", "24")], "Ana")).stdout
  expect printed.ends_with("Total pay: 48.00\n")
  expect printed.contains("at Lido overlaps 09:00-10:40 at School")
}

test "a null is refused for the higher rates" {
  expect_refused(roster_json([], [`"higher_rates": null`]), `"agreement.higher_rates": is null`)
}

test "a roster that lists a rate twice exits with 1" {
  input = roster_json([], [higher_rates([evening(125), weekend.replace("weekend", "evening")])], [])
  expect swimpay("pay -", input) == refusal(1, `the rate "evening" is listed twice`)
}

test "a rate with both a percent and an hourly rate, or neither, exits with 1" {
  fields = each(`"hourly_rate": 34, "percent": 150,`, "")
  rates = higher_rates([flat_holiday.replace(`"hourly_rate": 34,`, fields)])
  input = roster_json([], [rates], [("Ana", "24"), ("Ben", "21.5")])
  message = `"agreement.higher_rates[0]": needs either percent or hourly_rate, but not both`
  expect swimpay("pay -", input) == refusal(1, message)
}

test "a rate with both days and dates is refused, even if they coincide" {
  date = each("2027-01-11", "2027-01-17")
  rate = `{"name": "Sundays and holidays", "percent": 200, "days": ["Sun"], "dates": ["DATE"]}`
  expect_refused(
    monday_and_sunday([rate.replace("DATE", date)]),
    `"agreement.higher_rates[0]": can't have both days and dates. `
      + "Write two rates, or list only the dates",
  )
}

test "a rate whose days or dates are null is refused" {
  field = each("days", "dates")
  rate = flat_holiday.replace(`"dates": ["2027-01-01"]`, "\"{field}\": null")
  expect_refused(monday_and_sunday([rate]), "\"agreement.higher_rates[0]\": {field} can't be null")
}

test "a rate's hour with one digit is refused" {
  (field, hours) = each(("from", "19:00"), ("until", "07:00"))
  expect_refused(
    monday_and_sunday([evening(125).replace(hours, "4:30")]),
    "\"agreement.higher_rates[0].{field}\": {bad_time}",
  )
}
