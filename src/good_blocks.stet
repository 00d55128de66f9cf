// Says what makes a good list of blocks. Only claims use this.
part of blocks

pub spec fn pays(block: Block, minute: Int) -> Bool { block.start <= minute < block.paid_end }

pub spec fn is_paid(blocks: [Block], minute: Int) -> Bool {
  any block in blocks { pays(block, minute) }
}

// The blocks pay for these duties, with their short gaps and minimum calls, and for nothing else.
pub spec fn are_blocks_for(blocks: [Block], duties: [Duty], agreement: Agreement) -> Bool {
  are_in_order(blocks)
    and cover_the_duties(blocks, duties)
    and are_spells_of_duty(blocks, duties, agreement)
    and every i in 0..blocks.size { is_topped_up(blocks, i, agreement) }
}

// No block is empty or overlaps another, so no minute is paid twice.
pub spec fn are_in_order(blocks: [Block]) -> Bool {
  (every block in blocks { block.start < block.paid_end }) and every j in 0..blocks.size {
    every i in 0..j { blocks[i].paid_end <= blocks[j].start }
  }
}

// Every duty is paid, with its travel.
spec fn cover_the_duties(blocks: [Block], duties: [Duty]) -> Bool {
  every duty in duties {
    duty.start < duty.end and any block in blocks { covers(block, duty) }
  }
}

pub spec fn covers(block: Block, duty: Duty) -> Bool {
  block.start <= duty.start and duty.end <= block.work_end
}

// Up to the end of its work, a block pays for nothing that isn't owed. Work is only split where the
// gap is too long to be paid as part of it.
spec fn are_spells_of_duty(blocks: [Block], duties: [Duty], agreement: Agreement) -> Bool {
  (every block in blocks {
    block.start < block.work_end <= block.paid_end and is_made_of(block, duties, agreement)
  })
    and every j in 0..blocks.size {
      every i in 0..j {
        blocks[j].start - blocks[i].work_end > agreement.paid_gap_minutes
      }
    }
}

// The block's work starts and ends with a duty, and has only duties and short gaps in it.
spec fn is_made_of(block: Block, duties: [Duty], agreement: Agreement) -> Bool {
  (any duty in duties { duty.start == block.start })
    and (any duty in duties { duty.end == block.work_end })
    and every minute in block.start..block.work_end { is_on_duty(duties, agreement, minute) }
}

// After its work, the block at `index` is paid to the end of its minimum call. But if that would
// overlap the next block, or leave only a short gap, it's paid just until the next one starts.
pub spec fn is_topped_up(blocks: [Block], index: Int, agreement: Agreement) -> Bool {
  require 0 <= index < blocks.size

  end = minimum_end(blocks[index], agreement)
  if index + 1 < blocks.size and blocks[index + 1].start - end <= agreement.paid_gap_minutes {
    blocks[index].paid_end == blocks[index + 1].start
  } else {
    blocks[index].paid_end == end
  }
}

pub spec fn minimum_end(block: Block, agreement: Agreement) -> Int {
  max(block.work_end, block.start + agreement.minimum_call_minutes)
}

// Each lesson is listed once, in the block that pays for it. A block has the date of its first
// lesson, and the dates are in order.
spec fn list_the_lessons(blocks: [Block], sorted: [Lesson], changing: Changing) -> Bool {
  blocks.flat_map(block => block.lessons) == sorted
    and (every lesson in sorted {
      any block in blocks { holds(block, lesson, changing) }
    })
    and (every block in blocks {
      block.lessons.first()?.date == block.date
        and every lesson in block.lessons { holds(block, lesson, changing) }
    })
    and every j in 0..blocks.size {
      every i in 0..j { blocks[i].date <= blocks[j].date }
    }
}

// The block pays for the whole lesson, and for changing on both sides of it.
spec fn holds(block: Block, lesson: Lesson, changing: Changing) -> Bool {
  block.start <= lesson.starts_at() - changing.before_minutes
    and lesson.ends_at() + changing.after_minutes <= block.work_end
}

spec fn adds_up(block: Block) -> Bool {
  tally = block.minutes
  tally.lessons + tally.changing + tally.travel + tally.gaps + tally.top_up
    == block.paid_end - block.start
}

// The block hasn't been topped up yet.
spec fn is_only_work(block: Block) -> Bool { block.work_end == block.paid_end and adds_up(block) }
