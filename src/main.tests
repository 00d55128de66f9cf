// These tests run the real main on a simulated machine.
import server/scenarios { CommandResult, run_command }
import ./sample_json {
  entry, evening, example_json, flat_holiday, higher_rates, holiday, overtime_json, roster_json,
  weekend,
}

with scenarios

// The machine has the example as roster.json.
fn swimpay(arguments: Str, input: Str = "") -> CommandResult {
  var ended = CommandResult {}
  scenarios.run(main, autostart: false, files: [("roster.json", example_json())], () => {
    ended = run_command(arguments, input: input)
  })

  ended
}

fn success(stdout: Str) -> CommandResult { CommandResult { stdout } }

fn refusal(exit_code: u8, message: Str) -> CommandResult {
  CommandResult { exit_code, stderr: "swimpay: {message}\n" }
}

fn expect_total_pay(input: Str, total: Str) {
  expect swimpay("pay -", input).stdout.ends_with("Total pay: {total}\n")
}

const example_pay = """
  Ana, at 24.00 an hour
    2027-01-11: 112.00 for 280 min + 12.50 for 1 long break = 124.50
      06:50-08:50 at Lido: lessons 90, changing 20, top-up 10
      15:30-18:10 at School: lessons 75, changing 40, travel 20, gaps 25
    Canceled: 2027-01-11: 17:15-18:00 at School, too late, so paid
    Pay: 124.50

  Ben, at 21.50 an hour
    2027-01-11: 57.33 for 160 min
      13:50-16:30 at School: lessons 135, changing 25
    Warning: 2027-01-11: 135 min in the water without a rest, 14:00-16:20 (limit 120)
    Pay: 57.33

  Cleo, at 22.00 an hour
    Canceled: 2027-01-11: 09:00-09:45 at Lido, in time, so not paid
    Pay: 0.00

  Total pay: 181.83

  """

test "pay prints the statements, from a file or standard input" {
  expect swimpay("pay roster.json") == success(example_pay)
  expect swimpay("pay -", example_json()) == success(example_pay)
}

const example_quotes = """
  Ana: 0.00, for 0 more paid min
  Cleo: 44.00, for 120 more paid min
  Ben: 14.34, for 40 more paid min
    Warning: 2027-01-11: 165 min in the water without a rest, 14:00-17:00 (limit 120)

  """

test "quote prices a lesson, and refuses one that can't be taught" {
  quote = "quote roster.json --date 2027-01-11"
  expect swimpay("{quote} --start 16:30 --minutes 30 --pool School") == success(example_quotes)
  expect swimpay("{quote} --start 16:30 --minutes 30 --pool Sea")
    == refusal(1, `"Sea" isn't one of the pools`)
  expect swimpay("{quote} --start 16:30 --minutes 0 --pool School").exit_code == 2
  expect swimpay("{quote} --start 25:00 --minutes 30 --pool School").exit_code == 2
}

test "quote prints both water warnings for a lesson that passes both limits" {
  quoted = swimpay("quote roster.json --date 2027-01-12 --start 07:00 --minutes 241 --pool Lido")
  warnings = "  Warning: 2027-01-12: 241 min in the water without a rest, 07:00-11:01 (limit 120)\n"
    + "  Warning: 2027-01-12: 241 min in the water that day (limit 240)\n"
  offers = ["Ben: 93.53", "Cleo: 95.70", "Ana: 104.40"]
  expect quoted
    == success(offers.map(offer => "{offer}, for 261 more paid min\n{warnings}").join(""))
}

const bad_time =
  "must be a time from 00:00 to 23:59. The hour needs two digits, on the 24-hour clock"

test "a bad roster exits with 1, and one that can't be read with 2" {
  expect swimpay("pay -", example_json().replace("07:30", "7.30"))
    == refusal(1, "\"lessons[1].start\": {bad_time}")
  expect swimpay("pay -", example_json().replace(`"name": "Ben"`, `"name": "Bo"`))
    == refusal(1, `lesson 6: "Ben" isn't one of the instructors`)
  expect swimpay("pay x") == refusal(2, `"x": no such file or folder`)
  expect swimpay("pay").exit_code == 2
}

test "pay shows the rates of each day that isn't all ordinary" {
  lessons = [
    entry(11, "07:00", 30),
    entry(11, "18:30", 30, pool: "School"),
    entry(12, "10:00", 60),
    entry(16, "18:00", 90, notice: 60),
    entry(26, "18:30", 60),
  ]
  input = roster_json(lessons, [higher_rates([evening(125), weekend, holiday])])
  stdout = """
    Ana, at 24.00 an hour
      2027-01-11: 103.00 for 240 min + 12.50 for 1 long break = 115.50
        06:50-08:50 at Lido: lessons 30, changing 20, top-up 70
        18:00-20:00 at School: lessons 30, changing 20, travel 20, top-up 50
        Rates: ordinary 170, evening 70 at 125%
      2027-01-12: 48.00 for 120 min
        09:50-11:50 at Lido: lessons 60, changing 20, top-up 40
      2027-01-16: 72.00 for 120 min
        17:50-19:50 at Lido: lessons 90, changing 20, top-up 10
        Rates: weekend 120 at 150%
      2027-01-26: 96.00 for 120 min
        18:20-20:20 at Lido: lessons 60, changing 20, top-up 40
        Rates: holiday 120 at 200%
      Canceled: 2027-01-16: 18:00-19:30 at Lido, too late, so paid
      Pay: 331.50

    Total pay: 331.50

    """
  expect swimpay("pay -", input) == success(stdout)
}

test "a roster that lists a rate twice exits with 1" {
  input = roster_json([], [higher_rates([evening(125), weekend.replace("weekend", "evening")])], [])
  expect swimpay("pay -", input) == refusal(1, `the rate "evening" is listed twice`)
}

test "pay counts overtime through each week" {
  lessons = [
    entry(11, "09:00", 120),
    entry(12, "09:00", 30),
    entry(13, "17:30", 120),
    entry(16, "09:00", 60),
    entry(18, "09:00", 60),
  ]
  terms = [higher_rates([evening(125), weekend]), overtime_json(300, 150, "Mon")]
  input = roster_json(lessons, terms)
  stdout = """
    Ana, at 24.00 an hour
      2027-01-11: 56.00 for 140 min
        08:50-11:10 at Lido: lessons 120, changing 20
      2027-01-12: 48.00 for 120 min
        08:50-10:50 at Lido: lessons 30, changing 20, top-up 70
      2027-01-13: 76.00 for 140 min
        17:20-19:40 at Lido: lessons 120, changing 20
        Rates: ordinary 40, overtime 100 at 150%
      2027-01-16: 72.00 for 120 min
        08:50-10:50 at Lido: lessons 60, changing 20, top-up 40
        Rates: weekend 120 at 150%
      2027-01-18: 48.00 for 120 min
        08:50-10:50 at Lido: lessons 60, changing 20, top-up 40
      Pay: 300.00

    Total pay: 300.00

    """
  expect swimpay("pay -", input) == success(stdout)
}

test "pay splits a block between two weeks, and rounds each day once" {
  rates = higher_rates([
    `{"name": "Friday morning", "percent": 133, "days": ["Fri"], "from": "06:00", "until": "09:07"}`,
    `{"name": "Sunday", "percent": 125, "days": ["Sun"]}`,
  ])
  lessons = [entry(15, "09:00", 60), entry(17, "23:10", 30), entry(18, "09:00", 45)]
  input = roster_json(lessons, [rates, overtime_json(150, 150, "Mon")], [("Ana", "21.37")])
  stdout = """
    Ana, at 21.37 an hour
      2027-01-15: 44.74 for 120 min
        08:50-10:50 at Lido: lessons 60, changing 20, top-up 40
        Rates: ordinary 103, Friday morning 17 at 133%
      2027-01-17: 50.75 for 120 min
        23:00-01:00(+1d) at Lido: lessons 30, changing 20, top-up 70
        Rates: ordinary 60, Sunday 30 at 125%, overtime 30 at 150%
      2027-01-18: 48.08 for 120 min
        08:50-10:50 at Lido: lessons 45, changing 20, top-up 55
        Rates: ordinary 90, overtime 30 at 150%
      Pay: 143.57

    Total pay: 143.57

    """
  expect swimpay("pay -", input) == success(stdout)
}

test "a quote includes the overtime that it pushes onto later days" {
  input = roster_json(
    [
      entry(11, "09:00", 120, "Ben"),
      entry(15, "09:00", 120, "Ben"),
      entry(15, "09:00", 120, "Cleo"),
    ],
    [higher_rates([evening(125)]), overtime_json(300, 150, "Mon")],
    [("Ana", "24"), ("Ben", "21.5"), ("Cleo", "22")],
  )
  stdout = """
    Cleo: 45.83, for 120 more paid min
    Ana: 50.00, for 120 more paid min
    Ben: 62.70, for 120 more paid min

    """
  expect swimpay("quote - --date 2027-01-12 --start 17:30 --minutes 30 --pool Lido", input)
    == success(stdout)
}

test "payroll prints a column for each rate, and a row for each instructor" {
  lee = `Lee, "Ben"`
  input = roster_json(
    [
      entry(11, "09:00", 120),
      entry(12, "09:00", 120),
      entry(13, "07:00", 30),
      entry(13, "16:00", 30, pool: "School"),
      entry(16, "09:00", 60),
      entry(17, "09:00", 60),
      entry(16, "23:10", 30, lee),
      entry(14, "09:00", 45, "Cleo", notice: 2880),
    ],
    [higher_rates([evening(125), weekend, holiday]), overtime_json(300, 175, "Sat")],
    [("Ana", "24"), (lee, "21.5"), ("Cleo", "22")],
  )
  stdout = """
    instructor,ordinary min,evening min,weekend min,holiday min,overtime min,wages,premiums,total
    Ana,10,10,120,0,220,235.00,12.50,247.50
    "Lee, ""Ben\"\"\",0,0,120,0,0,64.50,0.00,64.50
    Cleo,0,0,0,0,0,0.00,0.00,0.00

    """
  expect swimpay("payroll - --from 2027-01-13 --to 2027-01-16", input) == success(stdout)
}

test "payroll has only ordinary minutes for a plain agreement, and no warnings" {
  stdout = """
    instructor,ordinary min,wages,premiums,total
    Ana,280,112.00,12.50,124.50
    Ben,160,57.33,0.00,57.33
    Cleo,0,0.00,0.00,0.00

    """
  expect swimpay("payroll roster.json --from 2027-01-11 --to 2027-01-11") == success(stdout)
}

test "payroll exits with 2 for a missing or bad date, or dates out of order" {
  (dates, message) = each(
    ("--from 2027-01-12 --to 2027-01-11", "--from is after --to"),
    ("--from 2027-01-11", "--to"),
    ("--to 2027-01-11", "--from"),
    ("--from 2027-01-11 --to 2027-02-30", "--to must be a date"),
  )
  refused = swimpay("payroll roster.json {dates}")
  expect refused.exit_code == 2 and refused.stdout == "" and refused.stderr.contains(message)
}

test "payroll fails as pay does for a bad or unreadable roster" {
  dates = "--from 2027-01-11 --to 2027-01-11"
  expect swimpay("payroll - {dates}", example_json().replace(`"name": "Ben"`, `"name": "Bo"`))
    == refusal(1, `lesson 6: "Ben" isn't one of the instructors`)
  expect swimpay("payroll x {dates}") == refusal(2, `"x": no such file or folder`)
}

test "pay gives everyone the same flat rate, for every kind of paid minute" {
  lessons = [
    entry(1, "09:00", 30),
    entry(1, "16:00", 30, notice: 60),
    entry(1, "09:00", 30, "Ben"),
    entry(2, "09:00", 30, "Ben"),
  ]
  input = roster_json(lessons, [higher_rates([flat_holiday])], [("Ana", "24"), ("Ben", "21.5")])
  stdout = """
    Ana, at 24.00 an hour
      2027-01-01: 136.00 for 240 min + 12.50 for 1 long break = 148.50
        08:50-10:50 at Lido: lessons 30, changing 20, top-up 70
        15:50-17:50 at Lido: lessons 30, changing 20, top-up 70
        Rates: holiday 240 at 34.00 an hour
      Canceled: 2027-01-01: 16:00-16:30 at Lido, too late, so paid
      Pay: 148.50

    Ben, at 21.50 an hour
      2027-01-01: 68.00 for 120 min
        08:50-10:50 at Lido: lessons 30, changing 20, top-up 70
        Rates: holiday 120 at 34.00 an hour
      2027-01-02: 43.00 for 120 min
        08:50-10:50 at Lido: lessons 30, changing 20, top-up 70
      Pay: 111.00

    Total pay: 259.50

    """
  expect swimpay("pay -", input) == success(stdout)
}

test "pay gives each instructor whichever rate pays them most" {
  lessons = [entry(1, "18:30", 60), entry(1, "18:30", 60, "Ben")]
  input = roster_json(
    lessons,
    [higher_rates([flat_holiday, evening(150)])],
    [("Ana", "24"), ("Ben", "21.5")],
  )
  stdout = """
    Ana, at 24.00 an hour
      2027-01-01: 70.67 for 120 min
        18:20-20:20 at Lido: lessons 60, changing 20, top-up 40
        Rates: holiday 40 at 34.00 an hour, evening 80 at 150%
      Pay: 70.67

    Ben, at 21.50 an hour
      2027-01-01: 68.00 for 120 min
        18:20-20:20 at Lido: lessons 60, changing 20, top-up 40
        Rates: holiday 120 at 34.00 an hour
      Pay: 68.00

    Total pay: 138.67

    """
  expect swimpay("pay -", input) == success(stdout)
}

test "pay prefers a flat rate that's ahead by half a cent" {
  rates = higher_rates([evening(125), flat_holiday.replace("34", "26.88")])
  input = roster_json([entry(1, "23:00", 30, "Ben")], [rates], [("Ben", "21.5")])
  stdout = """
    Ben, at 21.50 an hour
      2027-01-01: 53.76 for 120 min
        22:50-00:50(+1d) at Lido: lessons 30, changing 20, top-up 70
        Rates: evening 50 at 125%, holiday 70 at 26.88 an hour
      Pay: 53.76

    Total pay: 53.76

    """
  expect swimpay("pay -", input) == success(stdout)
}

test "pay keeps an instructor's own rate where a flat rate is lower" {
  lessons = [entry(1, "09:00", 30), entry(1, "09:00", 30, "Ben")]
  input = roster_json(lessons, [higher_rates([flat_holiday])], [("Ana", "40"), ("Ben", "34")])
  stdout = """
    Ana, at 40.00 an hour
      2027-01-01: 80.00 for 120 min
        08:50-10:50 at Lido: lessons 30, changing 20, top-up 70
      Pay: 80.00

    Ben, at 34.00 an hour
      2027-01-01: 68.00 for 120 min
        08:50-10:50 at Lido: lessons 30, changing 20, top-up 70
        Rates: holiday 120 at 34.00 an hour
      Pay: 68.00

    Total pay: 148.00

    """
  expect swimpay("pay -", input) == success(stdout)
}

test "payroll has a column for a flat rate, which ties as any other does" {
  flat_weekend = `{"name": "weekend", "hourly_rate": 36, "days": ["Sat", "Sun"]}`
  input = roster_json(
    ["Ana", "Ben", "Cleo"].flat_map(who => [
      entry(15, "09:00", 60, who),
      entry(16, "17:40", 60, who),
    ]),
    [higher_rates([evening(150), flat_weekend]), overtime_json(180, 150, "Mon")],
    [("Ana", "24"), ("Ben", "21.5"), ("Cleo", "26")],
  )
  stdout = """
    instructor,ordinary min,evening min,weekend min,overtime min,wages,premiums,total
    Ana,120,30,90,0,120.00,0.00,120.00
    Ben,120,0,120,0,115.00,0.00,115.00
    Cleo,120,30,60,30,127.00,0.00,127.00

    """
  expect swimpay("payroll - --from 2027-01-11 --to 2027-01-17", input) == success(stdout)
}

test "a quote prices a lesson at a flat rate" {
  input = roster_json(
    [entry(1, "09:00", 30, "Cleo")],
    [higher_rates([flat_holiday])],
    [("Ana", "24"), ("Ben", "21.5"), ("Cleo", "22")],
  )
  stdout = """
    Cleo: 51.00, for 90 more paid min
    Ana: 68.00, for 120 more paid min
    Ben: 68.00, for 120 more paid min

    """
  expect swimpay("quote - --date 2027-01-01 --start 10:30 --minutes 45 --pool Lido", input)
    == success(stdout)
}

test "a rate with both a percent and an hourly rate, or neither, exits with 1" {
  fields = each(`"hourly_rate": 34, "percent": 150,`, "")
  rates = higher_rates([flat_holiday.replace(`"hourly_rate": 34,`, fields)])
  input = roster_json([], [rates], [("Ana", "24"), ("Ben", "21.5")])
  message = `"agreement.higher_rates[0]": needs either percent or hourly_rate, but not both`
  expect swimpay("pay -", input) == refusal(1, message)
}

test "payroll keeps names that start like a formula" {
  early = `{"name": "+early", "hourly_rate": 30.25, "from": "05:00", "until": "07:00"}`
  input = roster_json([entry(11, "06:45", 30, "@Dee")], [higher_rates([early])], [("@Dee", "20")])
  stdout = """
    instructor,ordinary min,+early min,wages,premiums,total
    @Dee,95,25,44.27,0.00,44.27

    """
  expect swimpay("payroll - --from 2027-01-11 --to 2027-01-11", input) == success(stdout)
}

const roster_commands = [
  "pay -",
  "quote - --date 2027-01-11 --start 12:00 --minutes 30 --pool Lido",
  "payroll - --from 2027-01-01 --to 2027-01-31",
]

fn expect_refused(input: Text, message: Str) {
  for command in roster_commands { expect swimpay(command, input) == refusal(1, message) }
}

// Returns a roster in which Ana is paid for two hours on Monday the 11th, and on Sunday the 17th.
fn monday_and_sunday(rates: [Str]) -> Text {
  lessons = [entry(11, "09:00", 100), entry(17, "09:00", 100)]
  roster_json(lessons, [higher_rates(rates)])
}

test "a rate with both days and dates is refused, even if they coincide" {
  date = each("2027-01-11", "2027-01-17")
  rate = `{"name": "Sundays and holidays", "percent": 200, "days": ["Sun"], "dates": ["DATE"]}`
  expect_refused(
    monday_and_sunday([rate.replace("DATE", date)]),
    `"agreement.higher_rates[0]": can't have both days and dates. `
      + "Write two rates, or list only the dates",
  )
}

test "Sundays and holidays are both paid when they're written as two rates" {
  input = monday_and_sunday([
    `{"name": "Sundays", "percent": 200, "days": ["Sun"]}`,
    `{"name": "holidays", "percent": 200, "dates": ["2027-01-11"]}`,
  ])
  expect_total_pay(input, "192.00")
}

fn afternoon_and(start: Str) -> Text { roster_json([entry(11, "15:30", 60), entry(11, start, 30)]) }

test "a lesson at 4:30 is refused, and one at 04:30 is in the morning" {
  expect_refused(afternoon_and("4:30"), "\"lessons[1].start\": {bad_time}")
  expect_total_pay(afternoon_and("04:30"), "108.50")
  expect_total_pay(afternoon_and("16:30"), "48.00")
}

test "a rate's hour with one digit is refused" {
  (field, hours) = each(("from", "19:00"), ("until", "07:00"))
  expect_refused(
    monday_and_sunday([evening(125).replace(hours, "4:30")]),
    "\"agreement.higher_rates[0].{field}\": {bad_time}",
  )
}

test "a quote for 4:30 exits with 2" {
  expect swimpay("quote roster.json --date 2027-01-11 --start 4:30 --minutes 30 --pool Lido")
    == refusal(2, "--start {bad_time} (see --help)")
}

// The day before's lesson at the School ends in the same minute as the first one on the 12th.
fn past_midnight(last: Text, notice: Int?) -> Text {
  lessons = [entry(11, "23:30", 60, pool: "School", notice: notice), entry(12, "00:00", 30), last]
  roster_json(lessons)
}

test "no trip is paid from the day before's lesson" {
  input = past_midnight(entry(12, "09:00", 120), 90)
  stdout = """
    Ana, at 24.00 an hour
      2027-01-11: 48.00 for 120 min
        23:20-01:20(+1d) at School, then Lido: lessons 60, changing 20, top-up 40
      2027-01-12: 56.00 for 140 min
        08:50-11:10 at Lido: lessons 120, changing 20
      Canceled: 2027-01-11: 23:30-00:30(+1d) at School, too late, so paid
      Pay: 104.00

    Total pay: 104.00

    """
  expect swimpay("pay -", input) == success(stdout)
}

test "a trip from the day before's lesson doesn't shorten a gap" {
  input = past_midnight(entry(12, "01:30", 30), 90)
  stdout = """
    Ana, at 24.00 an hour
      2027-01-11: 48.00 for 120 min
        23:20-01:20(+1d) at School, then Lido: lessons 60, changing 20, top-up 40
      2027-01-12: 48.00 for 120 min
        01:20-03:20 at Lido: lessons 30, changing 20, top-up 70
      Canceled: 2027-01-11: 23:30-00:30(+1d) at School, too late, so paid
      Pay: 96.00

    Total pay: 96.00

    """
  expect swimpay("pay -", input) == success(stdout)
}

test "the day before's lesson brings no trip when it's taught either" {
  (last, pay) = each((entry(12, "09:00", 120), "104.00"), (entry(12, "01:30", 30), "96.00"))
  expect_total_pay(past_midnight(last, none), pay)
}

test "of lessons that end together, the trip is from the one with the next one's date" {
  lessons = [
    entry(11, "23:30", 60, pool: "Annex"),
    entry(12, "00:00", 30, pool: "School"),
    entry(12, "09:00", 120),
  ]
  annex_trips = `{"from": "Annex", "to": "Lido", "minutes": 45}, `
    + `{"from": "Annex", "to": "School", "minutes": 10}, `
  input = roster_json(lessons)
    .replace(`"pools": [`, `"pools": ["Annex", `)
    .replace(`"travel": [`, `"travel": [` + annex_trips)
  stdout = """
    Ana, at 24.00 an hour
      2027-01-11: 48.00 for 120 min
        23:20-01:20(+1d) at Annex, then School: lessons 60, changing 20, top-up 40
      2027-01-12: 64.00 for 160 min
        08:30-11:10 at Lido: lessons 120, changing 20, travel 20
      Warning: 2027-01-12: 23:30(-1d)-00:30 at Annex overlaps 00:00-00:30 at School
      Pay: 112.00

    Total pay: 112.00

    """
  expect swimpay("pay -", input) == success(stdout)
}

test "a rate whose days or dates are null is refused" {
  field = each("days", "dates")
  rate = flat_holiday.replace(`"dates": ["2027-01-01"]`, "\"{field}\": null")
  expect_refused(monday_and_sunday([rate]), "\"agreement.higher_rates[0]\": {field} can't be null")
}

// Both have a lesson from 09:00 to 10:40, at different pools.
fn two_lessons_at_once(instructors: [(Str, Str)], second: Str) -> Text {
  lessons = [entry(11, "09:00", 100), entry(11, "09:00", 100, second, "School")]
  roster_json(lessons, instructors: instructors)
}

test "one instructor can't be listed again with a space after her name" {
  expect_refused(
    two_lessons_at_once([("Ana", "24"), ("Ana ", "24")], "Ana "),
    `"instructors[1].name": can't start or end with white space`,
  )

  one_ana = two_lessons_at_once([("Ana", "24")], "Ana")
  expect_total_pay(one_ana, "48.00")
  expect swimpay("pay -", one_ana).stdout.contains("at Lido overlaps 09:00-10:40 at School")
}
