import ./blocks { paid_blocks }
import ./samples { date, lesson, terms, town }

test "a block names its pools, and marks a time on another date" {
  lessons = [lesson("00:05"), lesson("23:00"), lesson("23:50", pool: "School")]
  expect paid_blocks(lessons, terms(changing: 10), town()).map(block => block_text(block)) == [
    "23:55(-1d)-01:55 at Lido: lessons 30, changing 20, top-up 70",
    "22:50-00:50(+1d) at Lido, then School: lessons 60, changing 40, top-up 20",
  ]
}

expect warning_text(:long_day(date(11), 250), terms())
  == "250 min in the water that day (limit 240)"

expect warning_text(:overlap(lesson("07:00"), lesson("07:15")), terms())
  == "07:00-07:30 at Lido overlaps 07:15-07:45 at Lido"

expect warning_text(:rushed_trip(lesson("07:00"), lesson("07:45", pool: "School"), 5), terms())
  == "5 min too little to change and travel from 07:00-07:30 at Lido to 07:45-08:15 at School"

test "a name can't forge a line" {
  var out = ""
  add_line(edit out, "Ana\n  Pay: 999")
  expect out.lines().size == 1
}

expect quotes_text([], terms()) == "The roster has no instructors.\n"

expect quotes_text(
  [Quote { instructor: "Ana", cost: -36, paid_minutes: -90, new_warnings: [] }],
  terms(),
) == "Ana: -36.00, for 90 fewer paid min\n"
