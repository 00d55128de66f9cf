// The library's front door: a checked roster, and a pay statement for each of its instructors.
import json { Json }
import time
import unicode
import ./agreement { Agreement, Count, HigherRate, Money, Price }
import ./bookings { Booking }
import ./clock { ClockTime }
import ./lessons { Length, Lesson, Name }
import ./pay { Day, paid_days }
import ./pools { Pools, Trip, are_complete }
import ./warnings { Warning, find_warnings }

// What the supervisor supplies.
pub data Input {
  agreement: Agreement,
  pools: List<Name>,
  travel: List<Trip> = [],
  instructors: List<Instructor>,
  lessons: List<Entry>,
}

pub Input is Json

// Names are matched exactly, so a stray space would make two people of one.
pub type InstructorName = Name where unicode.trim(it) == it, "can't start or end with white space"

pub data Instructor { name: InstructorName, hourly_rate: Price }

pub data Entry {
  instructor: Name,
  date: time.Date,
  start: ClockTime,
  minutes: Length,
  pool: Name,
  canceled: Cancellation?,
}

pub data Cancellation { notice_minutes: Count }

// Lessons are numbered from 1, in the order given.
pub type Problem =
  | repeated_rate(Text)
  | repeated_instructor(Text)
  | unknown_instructor(lesson: Int, name: Text)
  | unknown_pool(lesson: Int, name: Text)

pub Problem is Shown {
  fn text(self) -> Text {
    match self {
      :repeated_rate(name) => "the rate \"{name}\" is listed twice"
      :repeated_instructor(name) => "the instructor \"{name}\" is listed twice"
      :unknown_instructor(lesson, name) =>
        "lesson {lesson}: \"{name}\" isn't one of the instructors"
      :unknown_pool(lesson, name) => "lesson {lesson}: \"{name}\" isn't one of the pools"
    }
  }
}

pub type Roster {
  pub readonly agreement: Agreement,
  pub readonly pools: Pools,
  pub readonly schedules: List<Schedule>,
}
  // Every lesson in a Roster is at one of its pools.
  claim every schedule in @schedules {
    every booking in schedule.bookings { @pools.has(booking.lesson.pool) }
  }

pub data Schedule { instructor: Instructor, bookings: List<Booking> }

pub data Statement {
  instructor: Instructor,
  days: List<Day>,
  cancellations: List<Booking>,
  warnings: List<Warning>,
}

pub fn Statement.total(self) -> Money {
  claim result.units == @days.sum(day => day.wages.units) + @days.sum(day => day.premiums.units)

  @days.sum(day => day.total())
}

// An unknown field is refused, since a misspelled "canceled" would otherwise be paid as taught.
pub fn Roster.from_json(source: [u8]) -> Roster {
  claim if succeeds {
    json.decode_strict<Input>(source) returns input and identical(result, Roster(input))
  }

  Roster(json.decode_strict<Input>(source))
}

// No instructor is listed twice, and each lesson names one of them and one of the pools.
spec fn names_match(input: Input) -> Bool {
  (every j in 0..input.instructors.size {
    every i in 0..j { input.instructors[i].name != input.instructors[j].name }
  })
    and every entry in input.lessons {
      input.pools.has(entry.pool)
        and any instructor in input.instructors { instructor.name == entry.instructor }
    }
}

spec fn have_different_names(rates: [HigherRate]) -> Bool {
  every j in 0..rates.size {
    every i in 0..j { rates[i].name != rates[j].name }
  }
}

fn check_rate_names(rates: [HigherRate]) {
  claim succeeds == have_different_names(rates)

  var names = Set<Text>()
  for index, rate in rates {
    invariant every name: Text {
      names.has(name) == rates[..index].any(other => other.name == name)
    }

    if names.has(rate.name) { fail Problem.repeated_rate(rate.name) }
    names.add(rate.name)
  }
}

pub fn Roster.new(input: Input) -> Roster {
  // A good roster is never refused.
  claim if are_complete(input.pools, input.travel)
      and names_match(input)
      and have_different_names(input.agreement.higher_rates) {
    succeeds
  }

  claim if succeeds { have_different_names(input.agreement.higher_rates) }
  claim if succeeds { result.agreement == input.agreement }
  claim if succeeds { identical(result.pools, Pools(input.pools, input.travel)) }
  claim if succeeds {
    result.schedules.map(schedule => schedule.instructor) == input.instructors
  }

  // Each instructor has their own lessons, and nobody else's.
  claim if succeeds {
    every schedule in result.schedules {
      schedule.bookings == bookings_for(schedule.instructor.name, input.lessons)
    }
  }

  // Each lesson goes to exactly one instructor.
  claim if succeeds {
    every entry in input.lessons {
      input.instructors.count(instructor => instructor.name == entry.instructor) == 1
    }
  }

  check_rate_names(input.agreement.higher_rates)
  pools = Pools(input.pools, input.travel)
  var schedules = Map<Text, Schedule>()
  for index, instructor in input.instructors {
    invariant schedules.entry_list().map(item => item.value.instructor)
      == input.instructors[..index]
    invariant every name, schedule in schedules {
      schedule.instructor.name == name and schedule.bookings.is_empty()
    }

    invariant every name: Text {
      input.instructors[..index].count(other => other.name == name) == Int(schedules.has(name))
    }

    if schedules.has(instructor.name) { fail Problem.repeated_instructor(instructor.name) }
    schedules[instructor.name] = Schedule { instructor, bookings: [] }
  }

  for index, entry in input.lessons {
    invariant schedules.entry_list().map(item => item.value.instructor) == input.instructors
    invariant every name, schedule in schedules {
      schedule.instructor.name == name
        and schedule.bookings == bookings_for(name, input.lessons[..index])
    }

    invariant every name: Text {
      input.instructors.count(other => other.name == name) == Int(schedules.has(name))
    }

    invariant every done in input.lessons[..index] { schedules.has(done.instructor) }

    edit schedule = schedules.get(entry.instructor)
      else fail Problem.unknown_instructor(index + 1, entry.instructor)
    if not pools.has(entry.pool) { fail Problem.unknown_pool(index + 1, entry.pool) }
    schedule.bookings.push(entry.booking())
  }

  Roster { agreement: input.agreement, pools, schedules: schedules.values() }
}

pub spec fn bookings_for(name: Str, entries: [Entry]) -> [Booking] {
  entries.filter(entry => entry.instructor == name).map(entry => entry.booking())
}

fn Entry.booking(self) -> Booking {
  claim result.lesson.date == @date and result.lesson.start == @start
  claim result.lesson.minutes == @minutes and result.lesson.pool == @pool
  claim match result.status {
    :taught => @canceled is none
    :canceled(notice) => @canceled is some(given) and given.notice_minutes == notice
  }

  Booking {
    lesson: Lesson { date: @date, start: @start, minutes: @minutes, pool: @pool },
    status: if @canceled is some(canceled) { :canceled(canceled.notice_minutes) } else { :taught },
  }
}

// Returns one statement for each instructor, in the order that they were listed.
pub fn Roster.statements(self) -> List<Statement> {
  claim result.size == @schedules.size
  claim every i in 0..result.size { result[i] == @schedules[i].statement(@agreement, @pools) }

  @schedules.map(schedule => schedule.statement(@agreement, @pools))
}

pub fn Schedule.statement(self, agreement: Agreement, pools: Pools) -> Statement {
  claim result.instructor == @instructor
  claim result.days == paid_days(@bookings, @instructor.hourly_rate, agreement, pools)
  claim result.warnings == find_warnings(@bookings, agreement, pools)
  claim is_permutation(result.cancellations, @bookings.filter(booking => booking.status != :taught))
  claim every j in 0..result.cancellations.size {
    every i in 0..j {
      result.cancellations[i].lesson.starts_at() <= result.cancellations[j].lesson.starts_at()
    }
  }

  Statement {
    instructor: @instructor,
    days: paid_days(@bookings, @instructor.hourly_rate, agreement, pools),
    cancellations: @bookings
      .filter(booking => booking.status is :canceled(_))
      .sorted_by(booking => booking.lesson.starts_at()),
    warnings: find_warnings(@bookings, agreement, pools),
  }
}
