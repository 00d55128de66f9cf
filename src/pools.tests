fn trip(from: Str, to: Str, minutes: Minutes = 20) -> Trip { Trip { from, to, minutes } }

test "a trip takes as long on the way back" {
  pools = Pools(["A", "B"], [trip("A", "B")])
  expect pools.travel_minutes("A", "B") == 20
  expect pools.travel_minutes("B", "A") == 20
  expect pools.travel_minutes("A", "A") == 0
}

test "the way back can have its own time" {
  pools = Pools(["A", "B"], [trip("A", "B"), trip("B", "A", 35)])
  expect pools.travel_minutes("A", "B") == 20
  expect pools.travel_minutes("B", "A") == 35
}

test "one pool needs no travel times" {
  pools = Pools(["A"], [])
  expect pools.has("A") and not pools.has("B")
}

expect Pools(["A", "A"], []) fails :repeated_pool("A")
expect Pools(["A"], [trip("A", "B")]) fails :unknown_pool("B")
expect Pools(["A"], [trip("B", "A")]) fails :unknown_pool("B")
expect Pools(["A"], [trip("A", "A")]) fails :trip_to_itself("A")
expect Pools(["A", "B"], [trip("A", "B"), trip("A", "B")]) fails :repeated_trip("A", "B")
expect Pools(["A", "B", "C"], [trip("A", "B"), trip("C", "A")]) fails :missing_trip("B", "C")
