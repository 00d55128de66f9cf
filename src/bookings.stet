// Which of an instructor's lessons are taught, and which are paid.
import ./agreement { Agreement, Count }
import ./lessons { Lesson }

pub type Status = taught | canceled(notice_minutes: Count)

pub data Booking { lesson: Lesson, status: Status = :taught }

pub fn Booking.is_paid(self, agreement: Agreement) -> Bool {
  match @status {
    :taught => true
    :canceled(notice_minutes) => notice_minutes < agreement.required_notice_minutes
  }
}

// Only a cancellation with enough notice takes away a lesson's pay.
spec fn is_owed(booking: Booking, agreement: Agreement) -> Bool {
  not (booking.status is :canceled(notice) and notice >= agreement.required_notice_minutes)
}

pub spec fn owed_lessons(bookings: [Booking], agreement: Agreement) -> [Lesson] {
  bookings.filter(booking => is_owed(booking, agreement)).map(booking => booking.lesson)
}

// A Lesson has no status, so from here on nothing can pay a canceled one differently.
pub fn paid_lessons(bookings: [Booking], agreement: Agreement) -> List<Lesson> {
  claim result == owed_lessons(bookings, agreement)

  bookings.filter(booking => booking.is_paid(agreement)).map(booking => booking.lesson)
}

pub fn taught_lessons(bookings: [Booking]) -> List<Lesson> {
  claim every lesson: Lesson {
    result.count_of(lesson) == bookings.count_of(Booking { lesson, status: :taught })
  }

  bookings.filter(booking => booking.status is :taught).map(booking => booking.lesson)
}
