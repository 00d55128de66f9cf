// The pools, and the travel times between them.
import json { Json }
import ./clock { Minutes }
import ./lessons { Name }

// A trip takes as long on the way back, unless the way back is listed too.
pub data Trip { from: Name, to: Name, minutes: Minutes }

pub Trip is Json

// Has a travel time from every pool to every other, so that pay never rests on a guess.
pub type Pools { minutes_from: Map<Text, Map<Text, Minutes>> }

pub type Problem =
  | unknown_pool(Text)
  | repeated_pool(Text)
  | trip_to_itself(Text)
  | repeated_trip(from: Text, to: Text)
  | missing_trip(from: Text, to: Text)

pub Problem is Shown {
  fn text(self) -> Text {
    match self {
      :unknown_pool(name) => "\"{name}\" isn't one of the pools"
      :repeated_pool(name) => "the pool \"{name}\" is listed twice"
      :trip_to_itself(name) => "there's a travel time from \"{name}\" to itself"
      :repeated_trip(from, to) => "there are two travel times from \"{from}\" to \"{to}\""
      :missing_trip(from, to) => "there's no travel time between \"{from}\" and \"{to}\""
    }
  }
}

spec fn is_listed(trips: [Trip], from: Str, to: Str) -> Bool {
  any trip in trips { trip.from == from and trip.to == to }
}

// No pool or trip is listed twice, each trip joins two of the pools, and every two pools have one.
pub spec fn are_complete(names: [Name], trips: [Trip]) -> Bool {
  (every j in 0..names.size {
    every i in 0..j {
      names[i] != names[j]
        and (is_listed(trips, names[i], names[j]) or is_listed(trips, names[j], names[i]))
    }
  })
    and every i, trip in trips {
      names.has(trip.from)
        and names.has(trip.to)
        and trip.from != trip.to
        and not is_listed(trips[..i], trip.from, trip.to)
    }
}

pub fn Pools.new(names: [Name], trips: [Trip]) -> Pools {
  claim if are_complete(names, trips) { succeeds }
  claim if succeeds {
    every name: Text { result.has(name) == names.any(listed => listed == name) }
  }

  claim if succeeds {
    every trip in trips {
      result.trip_minutes(trip.from, trip.to) == trip.minutes
        and (is_listed(trips, trip.to, trip.from)
          or result.trip_minutes(trip.to, trip.from) == trip.minutes)
    }
  }

  claim if succeeds {
    every j in 0..names.size {
      every i in 0..j {
        is_listed(trips, names[i], names[j]) or is_listed(trips, names[j], names[i])
      }
    }
  }

  var minutes_from = Map<Text, Map<Text, Minutes>>()
  for index, name in names {
    invariant every other: Text {
      minutes_from.has(other) == names[..index].any(listed => listed == other)
    }

    invariant every _, minutes_to in minutes_from { minutes_to.size == 0 }

    if minutes_from.has(name) { fail Problem.repeated_pool(name) }
    minutes_from[name] = Map()
  }

  for index, Trip { from, to, minutes } in trips {
    invariant every other: Text {
      minutes_from.has(other) == names.any(listed => listed == other)
    }

    invariant every trip in trips[..index] {
      trip.from != trip.to
        and minutes_from.get(trip.from) is some(row)
        and row.get(trip.to) == trip.minutes
    }

    invariant every a, row in minutes_from {
      every b, _ in row { is_listed(trips[..index], a, b) }
    }

    if not minutes_from.has(to) { fail Problem.unknown_pool(to) }
    edit minutes_to = minutes_from.get(from) else fail Problem.unknown_pool(from)
    if from == to { fail Problem.trip_to_itself(from) }
    if minutes_to.has(to) { fail Problem.repeated_trip(from, to) }
    minutes_to[to] = minutes
  }

  pools = Pools { minutes_from }
  for index, from in names {
    invariant every i in 0..index {
      every j in i + 1..names.size { pools.find(names[i], names[j]) is not none }
    }

    for to in names[index + 1..] {
      if pools.find(from, to) is none { fail Problem.missing_trip(from, to) }
    }
  }

  pools
}

pub fn Pools.has(self, name: Str) -> Bool { @minutes_from.has(name) }

// The travel time, for claims. `Pools.new` claims that it's the one that the roster gives.
pub spec fn Pools.trip_minutes(self, from: Str, to: Str) -> Int {
  claim 0 <= result <= clock.minutes_per_day

  if from == to { 0 } else { @find(from, to) else 0 }
}

// Both pools have to be among these.
pub fn Pools.travel_minutes(self, from: Str, to: Str) -> Minutes {
  claim result == @trip_minutes(from, to)

  if from == to { 0 } else { @find(from, to) else panic("a lesson is at an unknown pool") }
}

fn Pools.find(self, from: Str, to: Str) -> Minutes? { @listed(from, to) else @listed(to, from) }

fn Pools.listed(self, from: Str, to: Str) -> Minutes? { (try @minutes_from.get(from)).get(to) }
