// Runs the command on agreements with higher rates, flat rates and overtime.
import server/scenarios
import ./main { expect_total_pay, success, swimpay }
import ./sample_json {
  entry, evening, flat_holiday, higher_rates, holiday, monday_and_sunday, overtime_json,
  roster_json, staff, weekend,
}

with scenarios

test "pay shows the rates of each day that isn't all ordinary" {
  lessons = [
    entry(11, "07:00", 30),
    entry(11, "18:30", 30, pool: "School"),
    entry(12, "10:00", 60),
    entry(16, "18:00", 90, notice: 60),
    entry(26, "18:30", 60),
  ]
  input = roster_json(lessons, [higher_rates([evening(125), weekend, holiday])])
  stdout = """
    Ana, at 24.00 an hour
      2027-01-11: 103.00 for 240 min + 12.50 for 1 long break = 115.50
        06:50-08:50 at Lido: lessons 30, changing 20, top-up 70
        18:00-20:00 at School: lessons 30, changing 20, travel 20, top-up 50
        Rates: ordinary 170, evening 70 at 125%
      2027-01-12: 48.00 for 120 min
        09:50-11:50 at Lido: lessons 60, changing 20, top-up 40
      2027-01-16: 72.00 for 120 min
        17:50-19:50 at Lido: lessons 90, changing 20, top-up 10
        Rates: weekend 120 at 150%
      2027-01-26: 96.00 for 120 min
        18:20-20:20 at Lido: lessons 60, changing 20, top-up 40
        Rates: holiday 120 at 200%
      Canceled: 2027-01-16: 18:00-19:30 at Lido, too late, so paid
      Pay: 331.50

    Total pay: 331.50

    """
  expect swimpay("pay -", input) == success(stdout)
}

test "Sundays and holidays are both paid when they're written as two rates" {
  input = monday_and_sunday([
    `{"name": "Sundays", "percent": 200, "days": ["Sun"]}`,
    `{"name": "holidays", "percent": 200, "dates": ["2027-01-11"]}`,
  ])
  expect_total_pay(input, "192.00")
}

test "pay counts overtime through each week" {
  lessons = [
    entry(11, "09:00", 120),
    entry(12, "09:00", 30),
    entry(13, "17:30", 120),
    entry(16, "09:00", 60),
    entry(18, "09:00", 60),
  ]
  terms = [higher_rates([evening(125), weekend]), overtime_json(300, 150, "Mon")]
  input = roster_json(lessons, terms)
  stdout = """
    Ana, at 24.00 an hour
      2027-01-11: 56.00 for 140 min
        08:50-11:10 at Lido: lessons 120, changing 20
      2027-01-12: 48.00 for 120 min
        08:50-10:50 at Lido: lessons 30, changing 20, top-up 70
      2027-01-13: 76.00 for 140 min
        17:20-19:40 at Lido: lessons 120, changing 20
        Rates: ordinary 40, overtime 100 at 150%
      2027-01-16: 72.00 for 120 min
        08:50-10:50 at Lido: lessons 60, changing 20, top-up 40
        Rates: weekend 120 at 150%
      2027-01-18: 48.00 for 120 min
        08:50-10:50 at Lido: lessons 60, changing 20, top-up 40
      Pay: 300.00

    Total pay: 300.00

    """
  expect swimpay("pay -", input) == success(stdout)
}

test "pay splits a block between two weeks, and rounds each day once" {
  rates = higher_rates([
    `{"name": "Friday morning", "percent": 133, "days": ["Fri"], "from": "06:00", "until": "09:07"}`,
    `{"name": "Sunday", "percent": 125, "days": ["Sun"]}`,
  ])
  lessons = [entry(15, "09:00", 60), entry(17, "23:10", 30), entry(18, "09:00", 45)]
  input = roster_json(lessons, [rates, overtime_json(150, 150, "Mon")], [("Ana", "21.37")])
  stdout = """
    Ana, at 21.37 an hour
      2027-01-15: 44.74 for 120 min
        08:50-10:50 at Lido: lessons 60, changing 20, top-up 40
        Rates: ordinary 103, Friday morning 17 at 133%
      2027-01-17: 50.75 for 120 min
        23:00-01:00(+1d) at Lido: lessons 30, changing 20, top-up 70
        Rates: ordinary 60, Sunday 30 at 125%, overtime 30 at 150%
      2027-01-18: 48.08 for 120 min
        08:50-10:50 at Lido: lessons 45, changing 20, top-up 55
        Rates: ordinary 90, overtime 30 at 150%
      Pay: 143.57

    Total pay: 143.57

    """
  expect swimpay("pay -", input) == success(stdout)
}

test "pay gives everyone the same flat rate, for every kind of paid minute" {
  lessons = [
    entry(1, "09:00", 30),
    entry(1, "16:00", 30, notice: 60),
    entry(1, "09:00", 30, "Ben"),
    entry(2, "09:00", 30, "Ben"),
  ]
  input = roster_json(lessons, [higher_rates([flat_holiday])], [("Ana", "24"), ("Ben", "21.5")])
  stdout = """
    Ana, at 24.00 an hour
      2027-01-01: 136.00 for 240 min + 12.50 for 1 long break = 148.50
        08:50-10:50 at Lido: lessons 30, changing 20, top-up 70
        15:50-17:50 at Lido: lessons 30, changing 20, top-up 70
        Rates: holiday 240 at 34.00 an hour
      Canceled: 2027-01-01: 16:00-16:30 at Lido, too late, so paid
      Pay: 148.50

    Ben, at 21.50 an hour
      2027-01-01: 68.00 for 120 min
        08:50-10:50 at Lido: lessons 30, changing 20, top-up 70
        Rates: holiday 120 at 34.00 an hour
      2027-01-02: 43.00 for 120 min
        08:50-10:50 at Lido: lessons 30, changing 20, top-up 70
      Pay: 111.00

    Total pay: 259.50

    """
  expect swimpay("pay -", input) == success(stdout)
}

test "pay gives each instructor whichever rate pays them most" {
  lessons = [entry(1, "18:30", 60), entry(1, "18:30", 60, "Ben")]
  input = roster_json(
    lessons,
    [higher_rates([flat_holiday, evening(150)])],
    [("Ana", "24"), ("Ben", "21.5")],
  )
  stdout = """
    Ana, at 24.00 an hour
      2027-01-01: 70.67 for 120 min
        18:20-20:20 at Lido: lessons 60, changing 20, top-up 40
        Rates: holiday 40 at 34.00 an hour, evening 80 at 150%
      Pay: 70.67

    Ben, at 21.50 an hour
      2027-01-01: 68.00 for 120 min
        18:20-20:20 at Lido: lessons 60, changing 20, top-up 40
        Rates: holiday 120 at 34.00 an hour
      Pay: 68.00

    Total pay: 138.67

    """
  expect swimpay("pay -", input) == success(stdout)
}

test "pay prefers a flat rate that's ahead by half a cent" {
  rates = higher_rates([evening(125), flat_holiday.replace("34", "26.88")])
  input = roster_json([entry(1, "23:00", 30, "Ben")], [rates], [("Ben", "21.5")])
  stdout = """
    Ben, at 21.50 an hour
      2027-01-01: 53.76 for 120 min
        22:50-00:50(+1d) at Lido: lessons 30, changing 20, top-up 70
        Rates: evening 50 at 125%, holiday 70 at 26.88 an hour
      Pay: 53.76

    Total pay: 53.76

    """
  expect swimpay("pay -", input) == success(stdout)
}

test "pay keeps an instructor's own rate where a flat rate is lower" {
  lessons = [entry(1, "09:00", 30), entry(1, "09:00", 30, "Ben")]
  input = roster_json(lessons, [higher_rates([flat_holiday])], [("Ana", "40"), ("Ben", "34")])
  stdout = """
    Ana, at 40.00 an hour
      2027-01-01: 80.00 for 120 min
        08:50-10:50 at Lido: lessons 30, changing 20, top-up 70
      Pay: 80.00

    Ben, at 34.00 an hour
      2027-01-01: 68.00 for 120 min
        08:50-10:50 at Lido: lessons 30, changing 20, top-up 70
        Rates: holiday 120 at 34.00 an hour
      Pay: 68.00

    Total pay: 148.00

    """
  expect swimpay("pay -", input) == success(stdout)
}

test "pay reads a null as left out, in a rate's amount and hours, overtime and a lesson" {
  mondays = `{"name": "Mondays", "hourly_rate": 30, "days": ["Mon"], `
    + `"percent": null, "from": null, "until": null}`
  input = roster_json([entry(11, "07:00", 30)], [higher_rates([mondays]), `"overtime": null`])
    .replace(`"max_per_day": 1`, `"max_per_day": null`)
    .replace(`"pool": "Lido"`, `"pool": "Lido", "canceled": null`)
  stdout = """
    Ana, at 24.00 an hour
      2027-01-11: 60.00 for 120 min
        06:50-08:50 at Lido: lessons 30, changing 20, top-up 70
        Rates: Mondays 120 at 30.00 an hour
      Pay: 60.00

    Total pay: 60.00

    """
  expect swimpay("pay -", input) == success(stdout)
}

test "a quote includes the overtime that it pushes onto later days" {
  input = roster_json(
    [
      entry(11, "09:00", 120, "Ben"),
      entry(15, "09:00", 120, "Ben"),
      entry(15, "09:00", 120, "Cleo"),
    ],
    [higher_rates([evening(125)]), overtime_json(300, 150, "Mon")],
    staff,
  )
  stdout = """
    Cleo: 45.83, for 120 more paid min
    Ana: 50.00, for 120 more paid min
    Ben: 62.70, for 120 more paid min

    """
  expect swimpay("quote - --date 2027-01-12 --start 17:30 --minutes 30 --pool Lido", input)
    == success(stdout)
}

test "a quote prices a lesson at a flat rate" {
  input = roster_json([entry(1, "09:00", 30, "Cleo")], [higher_rates([flat_holiday])], staff)
  stdout = """
    Cleo: 51.00, for 90 more paid min
    Ana: 68.00, for 120 more paid min
    Ben: 68.00, for 120 more paid min

    """
  expect swimpay("quote - --date 2027-01-01 --start 10:30 --minutes 45 --pool Lido", input)
    == success(stdout)
}

test "payroll prints a column for each rate, and a row for each instructor" {
  lee = `Lee, "Ben"`
  input = roster_json(
    [
      entry(11, "09:00", 120),
      entry(12, "09:00", 120),
      entry(13, "07:00", 30),
      entry(13, "16:00", 30, pool: "School"),
      entry(16, "09:00", 60),
      entry(17, "09:00", 60),
      entry(16, "23:10", 30, lee),
      entry(14, "09:00", 45, "Cleo", notice: 2880),
    ],
    [higher_rates([evening(125), weekend, holiday]), overtime_json(300, 175, "Sat")],
    [("Ana", "24"), (lee, "21.5"), ("Cleo", "22")],
  )
  stdout = """
    instructor,ordinary min,evening min,weekend min,holiday min,overtime min,wages,premiums,total
    Ana,10,10,120,0,220,235.00,12.50,247.50
    "Lee, ""Ben\"\"\",0,0,120,0,0,64.50,0.00,64.50
    Cleo,0,0,0,0,0,0.00,0.00,0.00

    """
  expect swimpay("payroll - --from 2027-01-13 --to 2027-01-16", input) == success(stdout)
}

test "payroll has a column for a flat rate, which ties as any other does" {
  flat_weekend = `{"name": "weekend", "hourly_rate": 36, "days": ["Sat", "Sun"]}`
  input = roster_json(
    ["Ana", "Ben", "Cleo"].flat_map(who => [
      entry(15, "09:00", 60, who),
      entry(16, "17:40", 60, who),
    ]),
    [higher_rates([evening(150), flat_weekend]), overtime_json(180, 150, "Mon")],
    [("Ana", "24"), ("Ben", "21.5"), ("Cleo", "26")],
  )
  stdout = """
    instructor,ordinary min,evening min,weekend min,overtime min,wages,premiums,total
    Ana,120,30,90,0,120.00,0.00,120.00
    Ben,120,0,120,0,115.00,0.00,115.00
    Cleo,120,30,60,30,127.00,0.00,127.00

    """
  expect swimpay("payroll - --from 2027-01-11 --to 2027-01-17", input) == success(stdout)
}

test "payroll counts each minute under one rate, for an own rate above a flat one, at it or 0.00" {
  input = roster_json(
    [entry(1, "09:00", 30), entry(1, "09:00", 30, "Ben"), entry(2, "18:30", 30, "Cleo")],
    [higher_rates([flat_holiday, evening(125), weekend])],
    [("Ana", "40"), ("Ben", "34"), ("Cleo", "0")],
  )
  stdout = """
    instructor,ordinary min,holiday min,evening min,weekend min,wages,premiums,total
    Ana,120,0,0,0,80.00,0.00,80.00
    Ben,0,120,0,0,68.00,0.00,68.00
    Cleo,0,0,0,120,0.00,0.00,0.00

    """
  expect swimpay("payroll - --from 2027-01-01 --to 2027-01-02", input) == success(stdout)
}
