// Short ways for tests to write a roster as a supervisor would, in JSON.
import json
import ./samples

const example_bytes: [u8] = embed "../examples/roster.json"

pub fn example_json() -> Text { example_bytes.utf8() else panic("the example is text") }

// Returns the example, with some more terms in its agreement.
pub fn example_with(terms: [Text]) -> Text {
  example_json().replace(`"water":`, terms.map(term => "{term}, ").join("") + `"water":`)
}

// Returns a roster with the example's agreement and pools. An instructor is a name and a rate.
pub fn roster_json(
  lessons: [Text],
  terms: [Text] = [],
  instructors: [(Str, Str)] = [("Ana", "24")],
) -> Text {
  example = example_with(terms)
  (start, _) = example.cut_text(`"instructors"`)
  people =
    instructors.map(((name, rate)) => "\{\"name\": {json.quote(name)}, \"hourly_rate\": {rate}}")
  "{start}\"instructors\": [{people.join(", ")}], \"lessons\": [{lessons.join(", ")}]}"
}

pub fn entry(
  day: Int,
  start: Str,
  minutes: Int,
  who: Str = "Ana",
  pool: Str = "Lido",
  notice: Int? = none,
) -> Text {
  when = "\"date\": \"{samples.date(day)}\", \"start\": \"{start}\", \"minutes\": {minutes}"
  canceled = if notice is some(given) {
    ", \"canceled\": \{\"notice_minutes\": {given}}"
  } else {
    ""
  }

  "\{\"instructor\": {json.quote(who)}, {when}, \"pool\": \"{pool}\"{canceled}}"
}

pub fn higher_rates(rates: [Str]) -> Text { "\"higher_rates\": [{rates.join(", ")}]" }

pub fn overtime_json(after_minutes: Int, percent: Int, week_starts: Str) -> Text {
  fields = "\"after_minutes\": {after_minutes}, \"percent\": {percent}"
  "\"overtime\": \{{fields}, \"week_starts\": \"{week_starts}\"}"
}

pub fn evening(percent: Int) -> Text {
  `{"name": "evening", "percent": ` + "{percent}" + `, "from": "19:00", "until": "07:00"}`
}

pub const weekend = `{"name": "weekend", "percent": 150, "days": ["Sat", "Sun"]}`
pub const holiday = `{"name": "holiday", "percent": 200, "dates": ["2027-01-26"]}`
pub const flat_holiday = `{"name": "holiday", "hourly_rate": 34, "dates": ["2027-01-01"]}`

// Returns a roster in which Ana is paid for two hours on Monday the 11th, and on Sunday the 17th.
pub fn monday_and_sunday(rates: [Str]) -> Text {
  lessons = [entry(11, "09:00", 100), entry(17, "09:00", 100)]
  roster_json(lessons, [higher_rates(rates)])
}

// The example's instructors.
pub const staff = [("Ana", "24"), ("Ben", "21.5"), ("Cleo", "22")]
