// Groups one instructor's lessons into the blocks of time that are paid.
import time
import ./agreement { Agreement, Changing }
import ./clock { Instant }
import ./lessons { Lesson, came_from, in_order, is_in_order }
import ./owed { Duty, duties_of, is_on_duty }
import ./pools { Pools }
import ./travel { paid_trips }

// What paid minutes were paid for. Each minute counts under one heading.
pub data Tally {
  lessons: Int = 0,
  changing: Int = 0,
  travel: Int = 0,
  gaps: Int = 0,
  top_up: Int = 0,
}

// Work with no more than short gaps in it, and the paid time that follows.
pub data Block {
  date: time.Date,  // The date of its first lesson.
  start: Instant,
  work_end: Instant,
  paid_end: Instant,
  minutes: Tally,
  lessons: List<Lesson>,
}

pub spec fn pays(block: Block, minute: Int) -> Bool { block.start <= minute < block.paid_end }

pub spec fn is_paid(blocks: [Block], minute: Int) -> Bool {
  any block in blocks { pays(block, minute) }
}

pub spec fn are_in_order(blocks: [Block]) -> Bool {
  (every block in blocks { block.start < block.paid_end }) and every j in 0..blocks.size {
    every i in 0..j { blocks[i].paid_end <= blocks[j].start }
  }
}

// The block pays for the whole lesson, and for changing on both sides of it.
pub spec fn holds(block: Block, lesson: Lesson, changing: Changing) -> Bool {
  block.start <= lesson.starts_at() - changing.before_minutes
    and lesson.ends_at() + changing.after_minutes <= block.work_end
}

spec fn adds_up(block: Block) -> Bool {
  tally = block.minutes
  tally.lessons + tally.changing + tally.travel + tally.gaps + tally.top_up
    == block.paid_end - block.start
}

spec fn is_only_work(block: Block) -> Bool {
  block.start < block.work_end == block.paid_end and adds_up(block)
}

pub spec fn covers(block: Block, duty: Duty) -> Bool {
  block.start <= duty.start and duty.end <= block.work_end
}

// The block's work starts and ends with a duty, and has only duties and short gaps in it.
pub spec fn is_made_of(block: Block, duties: [Duty], agreement: Agreement) -> Bool {
  (any duty in duties { duty.start == block.start })
    and (any duty in duties { duty.end == block.work_end })
    and every minute in block.start..block.work_end { is_on_duty(duties, agreement, minute) }
}

pub spec fn minimum_end(block: Block, agreement: Agreement) -> Int {
  max(block.work_end, block.start + agreement.minimum_call_minutes)
}

// Returns the blocks in order. Every lesson has to be at one of the pools.
pub fn paid_blocks(lessons: [Lesson], agreement: Agreement, pools: Pools) -> List<Block> {
  claim every block in result {
    block.start < block.work_end <= block.paid_end and adds_up(block)
  }

  claim every lesson in lessons {
    any block in result { holds(block, lesson, agreement.changing) }
  }

  // No minute is paid twice.
  claim every j in 0..result.size {
    every i in 0..j { result[i].paid_end <= result[j].start }
  }

  // Whatever is left unpaid between two blocks is longer than the agreed gap.
  claim every i in 1..result.size {
    result[i].start == result[i - 1].paid_end
      or result[i].start - result[i - 1].paid_end > agreement.paid_gap_minutes
  }

  // A block is paid for the minimum call, unless the next one takes over first.
  claim every i in 0..result.size {
    result[i].paid_end >= result[i].start + agreement.minimum_call_minutes
      or (i + 1 < result.size and result[i].paid_end == result[i + 1].start)
  }

  spec duties = duties_of(in_order(lessons), agreement, pools)

  // Travel is paid.
  claim every duty in duties {
    any block in result { covers(block, duty) }
  }

  // Up to the end of its work, a block pays for nothing that isn't owed.
  claim every block in result { is_made_of(block, duties, agreement) }

  // Work is only split where the gap is too long to be paid as part of it.
  claim every j in 0..result.size {
    every i in 0..j {
      result[j].start - result[i].work_end > agreement.paid_gap_minutes
    }
  }

  // After its work, a block pays for no more than the minimum call, and a short gap after that.
  claim every i in 0..result.size {
    result[i].paid_end <= minimum_end(result[i], agreement)
      or (i + 1 < result.size
        and result[i].paid_end == result[i + 1].start
        and result[i].paid_end - minimum_end(result[i], agreement) <= agreement.paid_gap_minutes)
  }

  // Each lesson is listed once, in the block that pays for it. A block has the date of its first.
  claim result.flat_map(block => block.lessons) == in_order(lessons)
  claim every block in result { block.lessons.first()?.date == block.date }
  claim every block in result {
    every lesson in block.lessons { holds(block, lesson, agreement.changing) }
  }

  claim every j in 0..result.size {
    every i in 0..j { result[i].date <= result[j].date }
  }

  var blocks = group(in_order(lessons), agreement, pools)
  for index in 0..blocks.size {
    next_start = blocks.get(index + 1)?.start
    blocks[index].top_up(next_start, agreement)
  }

  blocks
}

fn group(sorted: [Lesson], agreement: Agreement, pools: Pools) -> List<Block> {
  proved require is_in_order(sorted)

  claim every block in result { is_only_work(block) }
  claim every lesson in sorted {
    any block in result { holds(block, lesson, agreement.changing) }
  }

  claim every j in 0..result.size {
    every i in 0..j {
      result[j].start - result[i].work_end > agreement.paid_gap_minutes
    }
  }

  spec duties = duties_of(sorted, agreement, pools)

  claim every duty in duties {
    any block in result { covers(block, duty) }
  }

  claim every block in result { is_made_of(block, duties, agreement) }

  claim result.flat_map(block => block.lessons) == sorted
  claim every block in result { block.lessons.first()?.date == block.date }
  claim every block in result {
    every lesson in block.lessons { holds(block, lesson, agreement.changing) }
  }

  claim every j in 0..result.size {
    every i in 0..j { result[i].date <= result[j].date }
  }

  first = sorted.first() else return []
  changing = agreement.changing
  trips = paid_trips(sorted, pools)
  var blocks = List<Block>(), block = Block.open(first, changing, 0)
  for index in 1..sorted.size {
    invariant every done in sorted[..index] {
      holds(block, done, changing) or any closed in blocks { holds(closed, done, changing) }
    }

    invariant block.start <= sorted[index - 1].starts_at() - changing.before_minutes

    // A gap is measured from the lesson that ends last, which is also where a trip starts.
    invariant block.work_end == came_from(sorted, index).ends_at() + changing.after_minutes

    invariant blocks.flat_map(closed => closed.lessons) + block.lessons == sorted[..index]

    lesson = sorted[index]
    travel = trips[index]
    prove duties[index].start == min(
      max(work_start(lesson, changing, travel), came_from(sorted, index).ends_at()),
      lesson.starts_at() - changing.before_minutes,
    )
    if agreement.pays_gap(work_start(lesson, changing, travel) - block.work_end) {
      block.add(lesson, changing, travel)
    } else {
      blocks.push(replace(edit block, Block.open(lesson, changing, travel)))
    }
  }

  blocks.push(block)
  blocks
}

// The instructor travels as late as possible, and then changes.
fn work_start(lesson: Lesson, changing: Changing, travel: Int) -> Instant {
  lesson.starts_at() - changing.before_minutes - travel
}

fn Block.open(lesson: Lesson, changing: Changing, travel: Int) -> Block {
  work_end = lesson.ends_at() + changing.after_minutes
  Block {
    date: lesson.date,
    start: work_start(lesson, changing, travel),
    work_end,
    paid_end: work_end,
    minutes: Tally { lessons: lesson.minutes, changing: changing.total(), travel },
    lessons: [lesson],
  }
}

// Adds a lesson that starts no earlier than those in the block. The time since they ended goes to
// changing first, then to travel, and what's left is a gap.
fn Block.add(edit self, lesson: Lesson, changing: Changing, travel: Int) {
  lessons_end = @work_end - changing.after_minutes
  between = max(lesson.starts_at() - lessons_end, 0)
  spent_changing = min(between, changing.total())
  spent_traveling = min(between - spent_changing, travel)
  added = max(lesson.ends_at() - lessons_end, 0)

  @minutes.changing += spent_changing
  @minutes.travel += spent_traveling
  @minutes.gaps += between - spent_changing - spent_traveling
  @minutes.lessons += added - between
  @work_end += added
  @paid_end += added
  @lessons.push(lesson)
}

// Pays the block up to the minimum call. The top-up stops where the next block starts, since that
// one pays for the minutes from there on. If it stops just short, what's left is a short gap.
fn Block.top_up(edit self, next_start: Instant?, agreement: Agreement) {
  call_end = max(@work_end, @start + agreement.minimum_call_minutes)
  @paid_end = if next_start is some(next) and agreement.pays_gap(next - call_end) {
    next
  } else {
    call_end
  }

  top_up_end = min(call_end, @paid_end)
  @minutes.top_up += top_up_end - @work_end
  @minutes.gaps += @paid_end - top_up_end
}
