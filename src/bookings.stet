// Which of an instructor's lessons are taught, and which are paid.
import ./agreement { Agreement, Count }
import ./lessons { Lesson }

pub type Status = taught | canceled(notice_minutes: Count)

pub data Booking { lesson: Lesson, status: Status = :taught }

pub fn Booking.is_paid(self, agreement: Agreement) -> Bool {
  match @status {
    :taught => true
    :canceled(notice_minutes) => notice_minutes < agreement.required_notice_minutes
  }
}

// A Lesson has no status, so from here on nothing can pay a canceled one differently.
pub fn paid_lessons(bookings: [Booking], agreement: Agreement) -> List<Lesson> {
  bookings.filter(booking => booking.is_paid(agreement)).map(booking => booking.lesson)
}

pub fn taught_lessons(bookings: [Booking]) -> List<Lesson> {
  bookings.filter(booking => booking.status is :taught).map(booking => booking.lesson)
}
