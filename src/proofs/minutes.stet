// Why the minutes in the blocks are just the ones that are owed.
part of proved

proof fn calls_start_blocks(
  blocks: [Block],
  duties: [Duty],
  agreement: Agreement,
  duty: Duty,
  at: Int,
) {
  require are_blocks_for(blocks, duties, agreement)
  require 0 <= at < blocks.size,
    duties.has(duty),
    blocks[at].start <= duty.start < blocks[at].work_end

  claim is_call(duty, duties, agreement) == (duty.start == blocks[at].start)

  if duty.start > blocks[at].start { prove owed.is_on_duty(duties, agreement, duty.start - 1) }
}

proof fn paid_is_owed(blocks: [Block], duties: [Duty], agreement: Agreement, minute: Instant) {
  require are_blocks_for(blocks, duties, agreement)

  claim if is_paid(blocks, minute) { is_owed(duties, agreement, minute) }

  if blocks.find_where(block => pays(block, minute)) is some(at) {
    block = blocks[at]
    if minute < block.work_end {
      prove owed.is_on_duty(duties, agreement, minute)
    } else if duties.first_where(duty => duty.start == block.start) is some(first) {
      if minute < minimum_end(block, agreement) {
        // It's in the minimum call of the block's first duty.
        prove bridges(first, first, duties, agreement, minute)
      } else if duties.first_where(duty => duty.start == block.paid_end) is some(next) {
        if duties.first_where(duty => duty.end == block.work_end) is some(last) {
          prove bridges(first, next, duties, agreement, minute)
            or bridges(last, next, duties, agreement, minute)
        }
      }
    }
  }
}

proof fn owed_is_paid(blocks: [Block], duties: [Duty], agreement: Agreement, minute: Instant) {
  require are_blocks_for(blocks, duties, agreement)

  claim if is_owed(duties, agreement, minute) { is_paid(blocks, minute) }

  prove every first in duties {
    every second in duties {
      if bridges(first, second, duties, agreement, minute) { is_paid(blocks, minute) }
    }
  } by {
    duty_is_paid(blocks, duties, agreement, first, minute)
    duty_is_paid(blocks, duties, agreement, second, minute)
    before = owed_until(first, duties, agreement) - 1
    if before < minute < second.start {
      // The minute before the gap is paid.
      duty_is_paid(blocks, duties, agreement, first, before)

      // So is the one after it, and no break between blocks is that short.
      duty_is_paid(blocks, duties, agreement, second, second.start)
    }
  }
}

proof fn duty_is_paid(
  blocks: [Block],
  duties: [Duty],
  agreement: Agreement,
  duty: Duty,
  minute: Int,
) {
  require are_blocks_for(blocks, duties, agreement), duties.has(duty)

  claim if duty.start <= minute < owed_until(duty, duties, agreement) { is_paid(blocks, minute) }

  if blocks.find_where(block => covers(block, duty)) is some(at) {
    calls_start_blocks(blocks, duties, agreement, duty, at)
    minimum_is_paid(blocks, agreement, at, minute)
  }
}

proof fn minimum_is_paid(blocks: [Block], agreement: Agreement, at: Int, minute: Int) {
  require 0 <= at < blocks.size
  require are_in_order(blocks), every i in 0..blocks.size { is_topped_up(blocks, i, agreement) }

  decreases blocks.size - at
  claim if blocks[at].start <= minute < blocks[at].start + agreement.minimum_call_minutes {
    is_paid(blocks, minute)
  }

  if at + 1 < blocks.size { minimum_is_paid(blocks, agreement, at + 1, minute) }
}
