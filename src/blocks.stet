// Groups one instructor's lessons into the blocks of time that are paid.
import time
import ./agreement { Agreement, Changing }
import ./clock { Instant }
import ./lessons { Lesson, came_from, in_order, is_in_order }
import ./owed { Duty, duties_of, is_on_duty }
import ./pools { Pools }
import ./travel { paid_trips }

part good_blocks

// What paid minutes were paid for. Each minute counts under one heading.
pub data Tally {
  lessons: Int = 0,
  changing: Int = 0,
  travel: Int = 0,
  gaps: Int = 0,
  top_up: Int = 0,
}

// Work with no more than short gaps in it, and the paid time that follows.
pub data Block {
  date: time.Date,  // The date of its first lesson.
  start: Instant,
  work_end: Instant,
  paid_end: Instant,
  minutes: Tally,
  lessons: List<Lesson>,
}

// Returns the blocks in order. Every lesson has to be at one of the pools.
pub fn paid_blocks(lessons: [Lesson], agreement: Agreement, pools: Pools) -> List<Block> {
  spec sorted = in_order(lessons)
  spec duties = duties_of(sorted, agreement, pools)

  claim are_blocks_for(result, duties, agreement)
  claim list_the_lessons(result, sorted, agreement.changing)
  claim every block in result { adds_up(block) }

  var blocks = group(in_order(lessons), agreement, pools)
  for index in 0..blocks.size {
    invariant are_in_order(blocks)
    invariant cover_the_duties(blocks, duties) and are_spells_of_duty(blocks, duties, agreement)
    invariant list_the_lessons(blocks, sorted, agreement.changing)
    invariant every i in 0..index { is_topped_up(blocks, i, agreement) and adds_up(blocks[i]) }
    invariant every i in index..blocks.size { is_only_work(blocks[i]) }

    next_start = blocks.get(index + 1)?.start
    blocks[index].top_up(next_start, agreement)
  }

  blocks
}

fn group(sorted: [Lesson], agreement: Agreement, pools: Pools) -> List<Block> {
  proved require is_in_order(sorted)

  spec duties = duties_of(sorted, agreement, pools)

  claim cover_the_duties(result, duties) and are_spells_of_duty(result, duties, agreement)
  claim list_the_lessons(result, sorted, agreement.changing)
  claim every block in result { is_only_work(block) }

  first = sorted.first() else return []
  changing = agreement.changing
  trips = paid_trips(sorted, pools)
  var blocks = List<Block>(), block = Block.open(first, changing, 0)
  for index in 1..sorted.size {
    invariant cover_the_duties(blocks + [block], duties[..index])
    invariant are_spells_of_duty(blocks + [block], duties, agreement)
    invariant list_the_lessons(blocks + [block], sorted[..index], changing)
    invariant block.start <= sorted[index - 1].starts_at() - changing.before_minutes

    // A gap is measured from the lesson that ends last, which is also where a trip starts.
    invariant block.work_end == came_from(sorted, index).ends_at() + changing.after_minutes

    lesson = sorted[index]
    travel = trips[index]
    prove duties[index].start == min(
      max(work_start(lesson, changing, travel), came_from(sorted, index).ends_at()),
      lesson.starts_at() - changing.before_minutes,
    )
    if agreement.pays_gap(work_start(lesson, changing, travel) - block.work_end) {
      block.add(lesson, changing, travel)
    } else {
      blocks.push(replace(edit block, Block.open(lesson, changing, travel)))
    }
  }

  blocks.push(block)
  blocks
}

// The instructor travels as late as possible, and then changes.
fn work_start(lesson: Lesson, changing: Changing, travel: Int) -> Instant {
  lesson.starts_at() - changing.before_minutes - travel
}

fn Block.open(lesson: Lesson, changing: Changing, travel: Int) -> Block {
  work_end = lesson.ends_at() + changing.after_minutes
  Block {
    date: lesson.date,
    start: work_start(lesson, changing, travel),
    work_end,
    paid_end: work_end,
    minutes: Tally { lessons: lesson.minutes, changing: changing.total(), travel },
    lessons: [lesson],
  }
}

// Adds a lesson that starts no earlier than those in the block. The time since they ended goes to
// changing first, then to travel, and what's left is a gap.
fn Block.add(edit self, lesson: Lesson, changing: Changing, travel: Int) {
  lessons_end = @work_end - changing.after_minutes
  between = max(lesson.starts_at() - lessons_end, 0)
  spent_changing = min(between, changing.total())
  spent_traveling = min(between - spent_changing, travel)
  added = max(lesson.ends_at() - lessons_end, 0)

  @minutes.changing += spent_changing
  @minutes.travel += spent_traveling
  @minutes.gaps += between - spent_changing - spent_traveling
  @minutes.lessons += added - between
  @work_end += added
  @paid_end += added
  @lessons.push(lesson)
}

// Pays the block up to the minimum call. The top-up stops where the next block starts, since that
// one pays for the minutes from there on. If it stops just short, what's left is a short gap.
fn Block.top_up(edit self, next_start: Instant?, agreement: Agreement) {
  call_end = max(@work_end, @start + agreement.minimum_call_minutes)
  @paid_end = if next_start is some(next) and agreement.pays_gap(next - call_end) {
    next
  } else {
    call_end
  }

  top_up_end = min(call_end, @paid_end)
  @minutes.top_up += top_up_end - @work_end
  @minutes.gaps += @paid_end - top_up_end
}
