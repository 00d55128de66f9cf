// Runs the command on days whose blocks, trips and warnings are easy to get wrong.
import server/scenarios
import ./main { expect_total_pay, success, swimpay }
import ./sample_json { entry, roster_json }

with scenarios

// The day before's lesson at the School ends in the same minute as the first one on the 12th.
fn past_midnight(last: Text, notice: Int?) -> Text {
  lessons = [entry(11, "23:30", 60, pool: "School", notice: notice), entry(12, "00:00", 30), last]
  roster_json(lessons)
}

test "no trip is paid from the day before's lesson" {
  input = past_midnight(entry(12, "09:00", 120), 90)
  stdout = """
    Ana, at 24.00 an hour
      2027-01-11: 48.00 for 120 min
        23:20-01:20(+1d) at School, then Lido: lessons 60, changing 20, top-up 40
      2027-01-12: 56.00 for 140 min
        08:50-11:10 at Lido: lessons 120, changing 20
      Canceled: 2027-01-11: 23:30-00:30(+1d) at School, too late, so paid
      Pay: 104.00

    Total pay: 104.00

    """
  expect swimpay("pay -", input) == success(stdout)
}

test "a trip from the day before's lesson doesn't shorten a gap" {
  input = past_midnight(entry(12, "01:30", 30), 90)
  stdout = """
    Ana, at 24.00 an hour
      2027-01-11: 48.00 for 120 min
        23:20-01:20(+1d) at School, then Lido: lessons 60, changing 20, top-up 40
      2027-01-12: 48.00 for 120 min
        01:20-03:20 at Lido: lessons 30, changing 20, top-up 70
      Canceled: 2027-01-11: 23:30-00:30(+1d) at School, too late, so paid
      Pay: 96.00

    Total pay: 96.00

    """
  expect swimpay("pay -", input) == success(stdout)
}

test "the day before's lesson brings no trip when it's taught either" {
  (last, pay) = each((entry(12, "09:00", 120), "104.00"), (entry(12, "01:30", 30), "96.00"))
  expect_total_pay(past_midnight(last, none), pay)
}

test "of lessons that end together, the trip is from the one with the next one's date" {
  lessons = [
    entry(11, "23:30", 60, pool: "Annex"),
    entry(12, "00:00", 30, pool: "School"),
    entry(12, "09:00", 120),
  ]
  annex_trips = `{"from": "Annex", "to": "Lido", "minutes": 45}, `
    + `{"from": "Annex", "to": "School", "minutes": 10}, `
  input = roster_json(lessons)
    .replace(`"pools": [`, `"pools": ["Annex", `)
    .replace(`"travel": [`, `"travel": [` + annex_trips)
  stdout = """
    Ana, at 24.00 an hour
      2027-01-11: 48.00 for 120 min
        23:20-01:20(+1d) at Annex, then School: lessons 60, changing 20, top-up 40
      2027-01-12: 64.00 for 160 min
        08:30-11:10 at Lido: lessons 120, changing 20, travel 20
      Warning: 2027-01-12: 23:30(-1d)-00:30 at Annex overlaps 00:00-00:30 at School
      Pay: 112.00

    Total pay: 112.00

    """
  expect swimpay("pay -", input) == success(stdout)
}
