// Runs the command on days whose blocks, trips and warnings are easy to get wrong.
import server/scenarios
import ./main { expect_total_pay, success, swimpay }
import ./sample_json { entry, roster_json, staff }

with scenarios

// Adds a third pool, with its travel times, to a roster that has the example's two.
fn with_annex(input: Str, trips: [(Str, Str, Int)]) -> Text {
  listed = trips.map(
    ((from, to, minutes)) => "\{\"from\": \"{from}\", \"to\": \"{to}\", \"minutes\": {minutes}}, "
  )
  input
    .replace(`"pools": [`, `"pools": ["Annex", `)
    .replace(`"travel": [`, `"travel": [` + listed.join(""))
}

// The day before's lesson at the School ends in the same minute as the first one on the 12th.
fn past_midnight(last: Text, notice: Int?) -> Text {
  lessons = [entry(11, "23:30", 60, pool: "School", notice: notice), entry(12, "00:00", 30), last]
  roster_json(lessons)
}

test "a minute decides a rest, a day's limit and enough notice" {
  lessons = [
    entry(11, "07:00", 120),
    entry(11, "09:14", 60),
    entry(11, "16:00", 61),
    entry(11, "07:00", 120, "Ben"),
    entry(11, "09:15", 120, "Ben"),
    entry(11, "09:00", 45, "Cleo", notice: 1440),
    entry(12, "09:00", 45, "Cleo", notice: 1439),
  ]
  stdout = """
    Ana, at 24.00 an hour
      2027-01-11: 133.60 for 334 min + 12.50 for 1 long break = 146.10
        06:50-10:24 at Lido: lessons 180, changing 34
        15:50-17:50 at Lido: lessons 61, changing 20, top-up 39
      Warning: 2027-01-11: 180 min in the water without a rest, 07:00-10:14 (limit 120)
      Warning: 2027-01-11: 241 min in the water that day (limit 240)
      Pay: 146.10

    Ben, at 21.50 an hour
      2027-01-11: 98.54 for 275 min
        06:50-11:25 at Lido: lessons 240, changing 35
      Pay: 98.54

    Cleo, at 22.00 an hour
      2027-01-12: 44.00 for 120 min
        08:50-10:50 at Lido: lessons 45, changing 20, top-up 55
      Canceled: 2027-01-11: 09:00-09:45 at Lido, in time, so not paid
      Canceled: 2027-01-12: 09:00-09:45 at Lido, too late, so paid
      Pay: 44.00

    Total pay: 288.64

    """
  expect swimpay("pay -", roster_json(lessons, instructors: staff)) == success(stdout)
}

test "every block has its own minimum call, and with no limit, every long break its premium" {
  lessons = ["07:00", "08:30", "14:00", "19:01"].map(start => entry(11, start, 30))
    + ["07:00", "09:30"].map(start => entry(12, start, 30))
  input = roster_json(lessons).replace(`, "max_per_day": 1`, "")
  stdout = """
    Ana, at 24.00 an hour
      2027-01-11: 180.00 for 450 min + 25.00 for 2 long breaks = 205.00
        06:50-08:20 at Lido: lessons 30, changing 20, top-up 40
        08:20-10:20 at Lido: lessons 30, changing 20, top-up 70
        13:50-15:50 at Lido: lessons 30, changing 20, top-up 70
        18:51-20:51 at Lido: lessons 30, changing 20, top-up 70
      2027-01-12: 108.00 for 270 min
        06:50-09:20 at Lido: lessons 30, changing 20, gaps 30, top-up 70
        09:20-11:20 at Lido: lessons 30, changing 20, top-up 70
      Pay: 313.00

    Total pay: 313.00

    """
  expect swimpay("pay -", input) == success(stdout)
}

test "a quote is negative for a lesson that joins two blocks, and last if it overlaps" {
  lessons = [entry(11, "07:00", 30), entry(11, "08:30", 30), entry(11, "07:30", 30, "Ben")]
  input = roster_json(lessons, instructors: staff)
  stdout = """
    Ana: -28.00, for 70 fewer paid min
    Cleo: 44.00, for 120 more paid min
    Ben: 0.00, for 0 more paid min
      Warning: 2027-01-11: 07:30-08:00 at Lido overlaps 07:45-08:15 at Lido

    """
  expect swimpay("quote - --date 2027-01-11 --start 07:45 --minutes 30 --pool Lido", input)
    == success(stdout)
}

test "two pools on one site need no trip, and the way back can take longer" {
  lessons = [
    entry(11, "09:00", 30),
    entry(11, "09:30", 30, pool: "Annex"),
    entry(11, "10:40", 30, pool: "School"),
    entry(11, "12:00", 30),
  ]
  trips = [("Lido", "Annex", 0), ("School", "Lido", 35), ("Annex", "School", 20)]
  stdout = """
    Ana, at 24.00 an hour
      2027-01-11: 92.00 for 230 min
        08:50-12:40 at Lido, then Annex, then School, then Lido: lessons 120, changing 60, travel 50
      Warning: 2027-01-11: 5 min too little to change and travel from 10:40-11:10 at School to 12:00-12:30 at Lido
      Pay: 92.00

    Total pay: 92.00

    """
  expect swimpay("pay -", with_annex(roster_json(lessons), trips)) == success(stdout)
}

test "no trip is paid from the day before's lesson" {
  input = past_midnight(entry(12, "09:00", 120), 90)
  stdout = """
    Ana, at 24.00 an hour
      2027-01-11: 48.00 for 120 min
        23:20-01:20(+1d) at School, then Lido: lessons 60, changing 20, top-up 40
      2027-01-12: 56.00 for 140 min
        08:50-11:10 at Lido: lessons 120, changing 20
      Canceled: 2027-01-11: 23:30-00:30(+1d) at School, too late, so paid
      Pay: 104.00

    Total pay: 104.00

    """
  expect swimpay("pay -", input) == success(stdout)
}

test "a trip from the day before's lesson doesn't shorten a gap" {
  input = past_midnight(entry(12, "01:30", 30), 90)
  stdout = """
    Ana, at 24.00 an hour
      2027-01-11: 48.00 for 120 min
        23:20-01:20(+1d) at School, then Lido: lessons 60, changing 20, top-up 40
      2027-01-12: 48.00 for 120 min
        01:20-03:20 at Lido: lessons 30, changing 20, top-up 70
      Canceled: 2027-01-11: 23:30-00:30(+1d) at School, too late, so paid
      Pay: 96.00

    Total pay: 96.00

    """
  expect swimpay("pay -", input) == success(stdout)
}

test "the day before's lesson brings no trip when it's taught either" {
  (last, pay) = each((entry(12, "09:00", 120), "104.00"), (entry(12, "01:30", 30), "96.00"))
  expect_total_pay(past_midnight(last, none), pay)
}

test "of lessons that end together, the trip is from the one with the next one's date" {
  lessons = [
    entry(11, "23:30", 60, pool: "Annex"),
    entry(12, "00:00", 30, pool: "School"),
    entry(12, "09:00", 120),
  ]
  input = with_annex(roster_json(lessons), [("Annex", "Lido", 45), ("Annex", "School", 10)])
  stdout = """
    Ana, at 24.00 an hour
      2027-01-11: 48.00 for 120 min
        23:20-01:20(+1d) at Annex, then School: lessons 60, changing 20, top-up 40
      2027-01-12: 64.00 for 160 min
        08:30-11:10 at Lido: lessons 120, changing 20, travel 20
      Warning: 2027-01-12: 23:30(-1d)-00:30 at Annex overlaps 00:00-00:30 at School
      Pay: 112.00

    Total pay: 112.00

    """
  expect swimpay("pay -", input) == success(stdout)
}
