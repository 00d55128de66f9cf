// Checks the blocks against a slow model, which labels every minute on a paper time sheet.
import ./agreement { Agreement, Changing }
import ./blocks { Tally }
import ./lessons { Lesson }
import ./samples { Draft, Tens, terms, town }

type Label = unpaid | lesson | changing | travel | gap | top_up

// The sheet runs from January 10 to 13, a day beyond the generated lessons on each side.
const sheet_minutes = 4 * 1440

fn first_minute(lesson: Lesson) -> Int {
  (lesson.date.day - 10) * 1440 + lesson.start.since_midnight
}

fn end_minute(lesson: Lesson) -> Int { first_minute(lesson) + lesson.minutes }

// A minute keeps the first label that it's given.
fn mark(edit sheet: List<Label>, from: Int, to: Int, label: Label) {
  for minute in from..to {
    if sheet[minute] is :unpaid { sheet[minute] = label }
  }
}

fn mark_short_gaps(edit sheet: List<Label>, longest: Int) {
  paid = List.filled_by(sheet_minutes, minute => minute).filter(minute => sheet[minute] != :unpaid)
  for index in 1..paid.size {
    from = paid[index - 1] + 1
    if paid[index] - from <= longest { mark(edit sheet, from, paid[index], :gap) }
  }
}

fn time_sheet(lessons: [Lesson], agreement: Agreement) -> List<Label> {
  Changing { before_minutes: before, after_minutes: after } = agreement.changing
  pools = town()
  var sheet = List.filled(sheet_minutes, Label.unpaid)
  for lesson in lessons {
    mark(edit sheet, first_minute(lesson), end_minute(lesson), :lesson)
  }

  for lesson in lessons {
    mark(edit sheet, first_minute(lesson) - before, end_minute(lesson) + after, :changing)
  }

  for lesson in lessons {
    earlier = lessons.filter(other => first_minute(other) < first_minute(lesson))
    free_at = earlier.map(end_minute).max() else continue
    origins = earlier.filter(other => end_minute(other) == free_at)
    if origins.all(origin => origin.date != lesson.date) { continue }
    arrival = first_minute(lesson) - before
    for origin in origins {
      departure = max(arrival - pools.travel_minutes(origin.pool, lesson.pool), free_at)
      mark(edit sheet, departure, arrival, :travel)
    }
  }

  mark_short_gaps(edit sheet, agreement.paid_gap_minutes)
  calls = List
    .filled_by(sheet_minutes - 1, minute => minute + 1)
    .filter(minute => sheet[minute] != :unpaid and sheet[minute - 1] == :unpaid)
  for call in calls {
    mark(edit sheet, call, call + agreement.minimum_call_minutes, :top_up)
  }

  mark_short_gaps(edit sheet, agreement.paid_gap_minutes)
  sheet
}

fn tally(labels: [Label]) -> Tally {
  Tally {
    lessons: labels.count(label => label is :lesson),
    changing: labels.count(label => label is :changing),
    travel: labels.count(label => label is :travel),
    gaps: labels.count(label => label is :gap),
    top_up: labels.count(label => label is :top_up),
  }
}

test "the blocks pay just the minutes on the time sheet, under the same headings" (
  drafts: List<Draft>,
  before: Tens,
  after: Tens,
  paid_gap: Tens,
  minimum_call: Tens,
) {
  lessons = drafts.map(draft => draft.lesson())
  agreement = Agreement {
    ..terms(),
    changing: Changing { before_minutes: before, after_minutes: after },
    paid_gap_minutes: paid_gap * 5,
    minimum_call_minutes: minimum_call * 20,
  }

  var sheet = time_sheet(lessons, agreement)
  origin = samples.at("00:00", day: 10)
  paid = blocks.paid_blocks(lessons, agreement, town())
  for block in paid {
    edit labels = sheet[block.start - origin..block.paid_end - origin]
    expect not labels.has(:unpaid)
    expect block.minutes == tally(labels)

    // Crossing the minutes off shows up any that a later block pays again.
    for edit label in labels { label = :unpaid }
  }

  expect sheet.all(label => label is :unpaid)
  expect paid.sum(block => block.lessons.size) == lessons.size
  expect blocks.paid_blocks(lessons.reversed(), agreement, town()) == paid
}
