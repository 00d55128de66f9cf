// The terms that the supervisor supplies. None has a default, so none can be forgotten.
import json { Json }
import ./clock { Minutes }

pub data Agreement {
  changing: Changing,
  paid_gap_minutes: Minutes,      // A gap of this length or less is paid.
  minimum_call_minutes: Minutes,  // A shorter block is topped up to this.
}

pub Agreement is Json

// The paid time for changing on each side of a lesson.
pub data Changing { before_minutes: Minutes, after_minutes: Minutes }

pub fn Changing.total(self) -> Int { @before_minutes + @after_minutes }

pub fn Agreement.pays_gap(self, minutes: Int) -> Bool { minutes <= @paid_gap_minutes }
