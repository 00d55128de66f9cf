import ./samples { at, lesson }

expect lesson("23:45").ends_at() == at("00:15", day: 12)

test "lessons are sorted by their start, then their length, then their pool" {
  sorted = [
    lesson("07:00"),
    lesson("07:00", pool: "School"),
    lesson("07:00", 45),
    lesson("16:00", 10),
    lesson("06:00", day: 12),
  ]
  expect in_order(sorted.reversed()) == sorted
}
