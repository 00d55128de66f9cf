// These tests run the real main on a simulated machine. They show each command's plain use, and
// the main_*.tests files go on by subject, with the helpers here.
import server/scenarios { CommandResult, run_command }
import ./sample_json { entry, example_json, higher_rates, roster_json }

with scenarios

// The machine has the example as roster.json. A thorough run also damages the input, but only of a
// test's first call, so use `each` to try several commands.
pub fn swimpay(arguments: Str, input: Str = "") -> CommandResult {
  var ended = CommandResult {}
  scenarios.run(main, autostart: false, files: [("roster.json", example_json())], () => {
    ended = run_command(arguments, input: input)
  })

  ended
}

pub fn success(stdout: Str) -> CommandResult { CommandResult { stdout } }

pub fn refusal(exit_code: u8, message: Str) -> CommandResult {
  CommandResult { exit_code, stderr: "swimpay: {message}\n" }
}

pub fn expect_total_pay(input: Str, total: Str) {
  expect swimpay("pay -", input).stdout.ends_with("Total pay: {total}\n")
}

const example_pay = """
  Ana, at 24.00 an hour
    2027-01-11: 112.00 for 280 min + 12.50 for 1 long break = 124.50
      06:50-08:50 at Lido: lessons 90, changing 20, top-up 10
      15:30-18:10 at School: lessons 75, changing 40, travel 20, gaps 25
    Canceled: 2027-01-11: 17:15-18:00 at School, too late, so paid
    Pay: 124.50

  Ben, at 21.50 an hour
    2027-01-11: 57.33 for 160 min
      13:50-16:30 at School: lessons 135, changing 25
    Warning: 2027-01-11: 135 min in the water without a rest, 14:00-16:20 (limit 120)
    Pay: 57.33

  Cleo, at 22.00 an hour
    Canceled: 2027-01-11: 09:00-09:45 at Lido, in time, so not paid
    Pay: 0.00

  Total pay: 181.83

  """

test "pay prints the statements, from a file or standard input" {
  (roster, input) = each(("roster.json", ""), ("-", example_json()))
  expect swimpay("pay {roster}", input) == success(example_pay)
}

const example_quotes = """
  Ana: 0.00, for 0 more paid min
  Cleo: 44.00, for 120 more paid min
  Ben: 14.34, for 40 more paid min
    Warning: 2027-01-11: 165 min in the water without a rest, 14:00-17:00 (limit 120)

  """

test "quote prices a lesson for each instructor" {
  expect swimpay("quote roster.json --date 2027-01-11 --start 16:30 --minutes 30 --pool School")
    == success(example_quotes)
}

test "quote prints both water warnings for a lesson that passes both limits" {
  quoted = swimpay("quote roster.json --date 2027-01-12 --start 07:00 --minutes 241 --pool Lido")
  warnings = "  Warning: 2027-01-12: 241 min in the water without a rest, 07:00-11:01 (limit 120)\n"
    + "  Warning: 2027-01-12: 241 min in the water that day (limit 240)\n"
  offers = ["Ben: 93.53", "Cleo: 95.70", "Ana: 104.40"]
  expect quoted
    == success(offers.map(offer => "{offer}, for 261 more paid min\n{warnings}").join(""))
}

test "payroll has only ordinary minutes for a plain agreement, and no warnings" {
  stdout = """
    instructor,ordinary min,wages,premiums,total
    Ana,280,112.00,12.50,124.50
    Ben,160,57.33,0.00,57.33
    Cleo,0,0.00,0.00,0.00

    """
  expect swimpay("payroll roster.json --from 2027-01-11 --to 2027-01-11") == success(stdout)
}

test "payroll keeps names that start like a formula" {
  early = `{"name": "+early", "hourly_rate": 30.25, "from": "05:00", "until": "07:00"}`
  input = roster_json([entry(11, "06:45", 30, "@Dee")], [higher_rates([early])], [("@Dee", "20")])
  stdout = """
    instructor,ordinary min,+early min,wages,premiums,total
    @Dee,95,25,44.27,0.00,44.27

    """
  expect swimpay("payroll - --from 2027-01-11 --to 2027-01-11", input) == success(stdout)
}
