// Why a late cancellation leaves the same lessons to be paid.
part of proved

proof fn same_lessons_are_owed(planned: [Booking], actual: [Booking], agreement: Agreement) {
  require differ_by_late_cancellations(planned, actual, agreement)

  claim owed_lessons(actual, agreement) == owed_lessons(planned, agreement)

  last = planned.size - 1
  if last >= 0 {
    same_lessons_are_owed(planned[..last], actual[..last], agreement)
  }
}
