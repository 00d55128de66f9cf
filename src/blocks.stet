// Groups one instructor's lessons into the blocks of time that are paid.
import time
import ./agreement { Agreement, Changing }
import ./clock { Instant }
import ./lessons { Lesson, in_order }
import ./pools { Pools }

// What paid minutes were paid for. Each minute counts under one heading.
pub data Tally {
  lessons: Int = 0,
  changing: Int = 0,
  travel: Int = 0,
  gaps: Int = 0,
  top_up: Int = 0,
}

pub fn Tally.total(self) -> Int { @lessons + @changing + @travel + @gaps + @top_up }

// Work with no more than short gaps in it, and the paid time that follows.
pub data Block {
  date: time.Date,  // The date of its first lesson.
  start: Instant,
  work_end: Instant,
  paid_end: Instant,
  minutes: Tally,
  lessons: List<Lesson>,
}

// Returns the blocks in order. Every lesson has to be at one of the pools.
pub fn paid_blocks(lessons: [Lesson], agreement: Agreement, pools: Pools) -> List<Block> {
  var blocks = group(in_order(lessons), agreement, pools)
  for index in 0..blocks.size {
    next_start = blocks.get(index + 1)?.start
    blocks[index].top_up(next_start, agreement)
  }

  blocks
}

fn group(sorted: [Lesson], agreement: Agreement, pools: Pools) -> List<Block> {
  first = sorted.first() else return []
  changing = agreement.changing
  var blocks = List<Block>(), block = Block.open(first, changing, 0)

  // The instructor sets off from the lesson that ends last, which in an overlap may not be the
  // one that starts last.
  var latest = first
  for lesson in sorted[1..] {
    travel = paid_travel(latest, lesson, pools)
    if agreement.pays_gap(work_start(lesson, changing, travel) - block.work_end) {
      block.add(lesson, changing, travel)
    } else {
      blocks.push(replace(edit block, Block.open(lesson, changing, travel)))
    }

    if lesson.ends_at() >= latest.ends_at() { latest = lesson }
  }

  blocks.push(block)
  blocks
}

// Getting to a day's first lesson is a commute, and isn't paid.
fn paid_travel(from: Lesson, to: Lesson, pools: Pools) -> Int {
  if from.date == to.date { pools.travel_minutes(from.pool, to.pool) } else { 0 }
}

// The instructor travels as late as possible, and then changes.
fn work_start(lesson: Lesson, changing: Changing, travel: Int) -> Instant {
  lesson.starts_at() - changing.before_minutes - travel
}

fn Block.open(lesson: Lesson, changing: Changing, travel: Int) -> Block {
  work_end = lesson.ends_at() + changing.after_minutes
  Block {
    date: lesson.date,
    start: work_start(lesson, changing, travel),
    work_end,
    paid_end: work_end,
    minutes: Tally { lessons: lesson.minutes, changing: changing.total(), travel },
    lessons: [lesson],
  }
}

// Adds a lesson that starts no earlier than those in the block. The time since they ended goes to
// changing first, then to travel, and what's left is a gap.
fn Block.add(edit self, lesson: Lesson, changing: Changing, travel: Int) {
  lessons_end = @work_end - changing.after_minutes
  between = max(lesson.starts_at() - lessons_end, 0)
  spent_changing = min(between, changing.total())
  spent_traveling = min(between - spent_changing, travel)
  added = max(lesson.ends_at() - lessons_end, 0)

  @minutes.changing += spent_changing
  @minutes.travel += spent_traveling
  @minutes.gaps += between - spent_changing - spent_traveling
  @minutes.lessons += added - between
  @work_end += added
  @paid_end += added
  @lessons.push(lesson)
}

// Pays the block up to the minimum call. The top-up stops where the next block starts, since that
// one pays for the minutes from there on. If it stops just short, what's left is a short gap.
fn Block.top_up(edit self, next_start: Instant?, agreement: Agreement) {
  call_end = max(@work_end, @start + agreement.minimum_call_minutes)
  @paid_end = if next_start is some(next) and agreement.pays_gap(next - call_end) {
    next
  } else {
    call_end
  }

  top_up_end = min(call_end, @paid_end)
  @minutes.top_up += top_up_end - @work_end
  @minutes.gaps += @paid_end - top_up_end
}
