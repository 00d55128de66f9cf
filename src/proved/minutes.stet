// Which minutes are paid.
part of proved

pub proof fn no_minute_is_paid_twice(
  lessons: [Lesson],
  agreement: Agreement,
  pools: Pools,
  minute: Instant,
) {
  claim paid_blocks(lessons, agreement, pools).count(block => pays(block, minute)) <= 1
}

// This covers a gap between any two paid minutes, whether of lessons, changing, travel or a top-up.
pub proof fn a_short_gap_is_paid(
  lessons: [Lesson],
  agreement: Agreement,
  pools: Pools,
  before: Instant,
  minute: Instant,
  after: Instant,
) {
  require before < minute < after, after - before - 1 <= agreement.paid_gap_minutes

  spec blocks = paid_blocks(lessons, agreement, pools)

  claim if is_paid(blocks, before) and is_paid(blocks, after) { is_paid(blocks, minute) }
}

pub proof fn every_call_is_paid_the_minimum(
  lessons: [Lesson],
  agreement: Agreement,
  pools: Pools,
  minute: Instant,
) {
  spec blocks = paid_blocks(lessons, agreement, pools)

  claim every block in blocks {
    if block.start <= minute < block.start + agreement.minimum_call_minutes {
      is_paid(blocks, minute)
    }
  }
}

// Nothing more is paid than is owed, and nothing less.
pub proof fn just_what_is_owed_is_paid(
  lessons: [Lesson],
  agreement: Agreement,
  pools: Pools,
  minute: Instant,
) {
  spec duties = duties_of(in_order(lessons), agreement, pools)

  claim if paid_blocks(lessons, agreement, pools) returns blocks {
    is_paid(blocks, minute) == is_owed(duties, agreement, minute)
  }

  if paid_blocks(lessons, agreement, pools) returns blocks {
    paid_is_owed(blocks, duties, agreement, minute)
    owed_is_paid(blocks, duties, agreement, minute)
  }
}

// Over all of a statement's days, a minute is paid once if it's owed, and otherwise not at all.
pub proof fn a_statement_pays_each_owed_minute_once(
  schedule: Schedule,
  agreement: Agreement,
  pools: Pools,
  minute: Instant,
) {
  spec lessons = paid_lessons(schedule.bookings, agreement)
  spec duties = duties_of(in_order(lessons), agreement, pools)

  claim if schedule.statement(agreement, pools) returns statement {
    statement.days.flat_map(day => day.blocks).count(block => pays(block, minute))
      == Int(is_owed(duties, agreement, minute))
  }

  if schedule.statement(agreement, pools) returns _ {
    no_minute_is_paid_twice(lessons, agreement, pools, minute)
    just_what_is_owed_is_paid(lessons, agreement, pools, minute)
  }
}

pub proof fn the_order_of_lessons_changes_nothing_owed(
  some_order: [Booking],
  another: [Booking],
  agreement: Agreement,
  pools: Pools,
) {
  require is_permutation(some_order, another)

  claim if paid_lessons(some_order, agreement) returns a
      and paid_lessons(another, agreement) returns b {
    duties_of(in_order(a), agreement, pools) == duties_of(in_order(b), agreement, pools)
  }

  if paid_lessons(some_order, agreement) returns a and paid_lessons(another, agreement) returns b {
    lessons.the_order_given_is_ignored(a, b)
  }
}
