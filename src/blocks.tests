import ./samples { at, lesson, terms, town }

fn blocks_of(lessons: [Lesson], changing: Int = 0) -> List<Block> {
  paid_blocks(lessons, terms(changing), town())
}

fn work_times(blocks: [Block]) -> List<Text> {
  blocks.map(block => "{clock.time_at(block.start)}-{clock.time_at(block.work_end)}")
}

fn paid_times(blocks: [Block]) -> List<Text> {
  blocks.map(block => "{clock.time_at(block.start)}-{clock.time_at(block.paid_end)}")
}

expect blocks_of([]).is_empty()

test "a gap of the agreed length is paid, and one a minute longer isn't" {
  joined = blocks_of([lesson("07:00"), lesson("08:00")])
  expect work_times(joined) == ["07:00-08:30"]
  expect joined[0].minutes.gaps == 30
  expect work_times(blocks_of([lesson("07:00"), lesson("08:01")])) == ["07:00-07:30", "08:01-08:31"]
}

test "a gap is what's left after changing and travel" {
  blocks = blocks_of([lesson("07:00"), lesson("08:40", pool: "School")], changing: 10)
  expect work_times(blocks) == ["06:50-09:20"]
  expect blocks[0].minutes is Tally { lessons: 60, changing: 40, travel: 20, gaps: 30, .. }
}

test "changing and travel never take more time than there is" {
  blocks = blocks_of([lesson("07:00"), lesson("07:30"), lesson("08:25", pool: "School")], 10)
  expect blocks[0].minutes is Tally { lessons: 90, changing: 40, travel: 5, gaps: 0, .. }
}

test "travel to another pool is paid within a day, but not overnight" {
  blocks = blocks_of([lesson("07:00"), lesson("16:00", pool: "School"), lesson("07:00", day: 12)])
  expect work_times(blocks) == ["07:00-07:30", "15:40-16:30", "07:00-07:30"]
}

test "lessons that overlap are paid once, and travel is from the one that ends last" {
  blocks = blocks_of([lesson("07:00", 120), lesson("07:30", pool: "School"), lesson("16:00")])
  expect work_times(blocks) == ["07:00-09:00", "16:00-16:30"]
  expect blocks[0].minutes.lessons == 120
}

test "a short gap across midnight is paid, with the day before" {
  [block] = blocks_of([lesson("23:20"), lesson("00:10", day: 12)]) else panic("not one block")
  expect block.date == samples.date(11) and block.work_end == at("00:40", day: 12)
}

test "a short gap is paid across the end of a year, and of February" {
  (eve, morning) =
    each(("2027-12-31", "2028-01-01"), ("2027-02-28", "2027-03-01"), ("2028-02-29", "2028-03-01"))
  lessons = [(eve, "23:20"), (morning, "00:10")].map(((date, start)) => Lesson {
    ..lesson(start),
    date: time.Date.parse(date) else panic("no date"),
  })

  expect blocks_of(lessons).map(block => block.minutes.gaps) == [20]
}

test "only a block below the minimum is topped up" {
  blocks = blocks_of([lesson("07:00", 119), lesson("12:00", 120), lesson("16:00", 121)])
  expect paid_times(blocks) == ["07:00-09:00", "12:00-14:00", "16:00-18:01"]
  expect blocks.map(block => block.minutes.top_up) == [1, 0, 0]
}

test "a top-up stops where the next block starts, which has its own minimum" {
  blocks = blocks_of([lesson("07:00"), lesson("08:30")])
  expect paid_times(blocks) == ["07:00-08:30", "08:30-10:30"]
  expect blocks.map(block => block.minutes.top_up) == [60, 90]
}

test "a top-up stops at the next day's first block too" {
  blocks = blocks_of([lesson("23:00"), lesson("00:30", day: 12)])
  expect paid_times(blocks) == ["23:00-00:30", "00:30-02:30"]
}

test "a short gap after a top-up is paid" {
  blocks = blocks_of([lesson("07:00"), lesson("09:30")])
  expect paid_times(blocks) == ["07:00-09:30", "09:30-11:30"]
  expect blocks[0].minutes == Tally { lessons: 30, gaps: 30, top_up: 90 }
  expect paid_times(blocks_of([lesson("07:00"), lesson("09:31")])) == ["07:00-09:00", "09:31-11:31"]
}
