import ./samples { canceled, example_json, lesson }

fn edited(from: Str, to: Str) -> Roster { Roster.from_json(example_json().replace(from, to)) }

test "each instructor is paid for their own lessons, at their own rate" {
  statements = Roster.from_json(example_json()).statements()
  expect statements.map(statement => "{statement.instructor.name} {statement.total()}")
    == ["Ana 124.50", "Ben 57.33", "Cleo 0.00"]
  expect statements.map(statement => statement.cancellations.size) == [1, 0, 1]
  expect statements.map(statement => statement.warnings.size) == [0, 1, 0]
}

test "a roster's notice counts to the minute" {
  (notice, pay) = each((0, "44.00"), (1439, "44.00"), (1440, "0.00"), (1441, "0.00"))
  cleo = edited("2880", "{notice}").statements()[2]
  expect "{cleo.total()}" == pay
  expect cleo.cancellations == [canceled(lesson("09:00", 45), notice)]
}

test "a name that doesn't match is refused" {
  expect edited(`"name": "Ben"`, `"name": "Ana"`) fails Problem.repeated_instructor("Ana")
  expect edited(`"name": "Ben"`, `"name": "Bo"`) fails Problem.unknown_instructor(6, "Ben")
  expect edited(`"pool": "School"`, `"pool": "Sea"`) fails Problem.unknown_pool(4, "Sea")
  expect edited(`["Lido",`, `["Sea", "Lido",`) fails pools.Problem.missing_trip("Sea", "Lido")
}

test "a misspelled, missing or out-of-range value is refused" {
  (from, to) = each(
    (`"canceled"`, `"cancelled"`),
    (`"paid_gap_minutes": 30,`, ""),
    (`"minutes": 30`, `"minutes": 0`),
    (`"minutes": 30`, `"minutes": 1441`),
    (`"notice_minutes": 90`, `"notice_minutes": -1`),
    (`"rest_minutes": 15`, `"rest_minutes": 0`),
    (`"Cleo"`, `" "`),
    ("24.00", "-24.00"),
    ("24.00", "24.005"),
    ("24.00", "10000000.01"),
    ("07:00", "24:00"),
    ("2027-01-11", "2027-02-30"),
  )
  expect edited(from, to) fails json.Error { .. }
}
