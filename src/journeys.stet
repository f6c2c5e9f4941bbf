// Groups one traveler's flights into journeys.
import json { Json }
import ./flights { Flight }
import ./limits { Limits }

// What lies between two flights in a row. Anything but a connection ends the journey.
pub type Gap =
  | connection
  | stopover    // longer than the limit
  | overland    // the next flight leaves from elsewhere, and isn't a connection
  | turnaround  // within the limits, but heading back to where the journey has been
  | too_short
  | overlap  // the next flight leaves before this one lands

pub Gap is Json

// The first journey has no gap before it, and nor has an alternative.
pub data Journey { entries: List<Size>, gap_before: Gap? }

pub fn Journey.first(self) -> Size { @entries[0] }
pub fn Journey.last(self) -> Size { @entries[@entries.size - 1] }

pub fn time_between(first: Flight, next: Flight) -> Duration {
  next.departs.instant - first.arrives.instant
}

pub const micros_per_minute = 60_000_000

pub spec fn micros_between(first: Flight, next: Flight) -> Int {
  next.departs.instant.micros() - first.arrives.instant.micros()
}

// What it means to connect: the time that really passes on the ground is within the limits.
pub spec fn connects(first: Flight, next: Flight, limits: Limits) -> Bool {
  micros = micros_between(first, next)
  limits.window(first.destination, next.origin) is some(window)
    and window.min_minutes * micros_per_minute <= micros <= window.max_minutes * micros_per_minute
}

// What each kind of gap means. Whether a connection turns back depends on the whole journey.
spec fn Gap.lies_between(self, first: Flight, next: Flight, limits: Limits) -> Bool {
  micros = micros_between(first, next)
  window = limits.window(first.destination, next.origin)
  is_too_soon = window is some(allowed) and micros < allowed.min_minutes * micros_per_minute
  is_too_late = window is some(allowed) and micros > allowed.max_minutes * micros_per_minute
  match self {
    :connection | :turnaround => connects(first, next, limits)
    :stopover => first.destination == next.origin and is_too_late
    :overland =>
      first.destination != next.origin and micros >= 0 and (window is none or is_too_late)
    :too_short => micros >= 0 and is_too_soon
    :overlap => micros < 0
  }
}

pub fn judge_gap(first: Flight, next: Flight, limits: Limits) -> Gap {
  claim (result == :connection) == connects(first, next, limits)
  claim result != :turnaround and result.lies_between(first, next, limits)

  // Whatever the limits say, nobody connects to a flight that has already left.
  claim if result == :connection { first.arrives.instant <= next.departs.instant }

  ground_time = time_between(first, next)
  if ground_time < 0s { return :overlap }
  window = limits.window(first.destination, next.origin) else return :overland
  if ground_time < 1m * window.min_minutes { return :too_short }
  if ground_time <= 1m * window.max_minutes { return :connection }
  if first.destination == next.origin { :stopover } else { :overland }
}

// Without this, a day trip would be one journey from home to home.
fn Journey.turns_back(self, flights: [Flight], next: Flight) -> Bool {
  @entries.any(entry => flights[entry].origin == next.destination)
}

fn Journey.gap_to(self, flights: [Flight], next: Flight, limits: Limits) -> Gap {
  gap = judge_gap(flights[@last()], next, limits)
  if gap is :connection and @turns_back(flights, next) { :turnaround } else { gap }
}

spec fn all_connect(flights: [Flight], entries: [Size], limits: Limits) -> Bool {
  every at in 1..entries.size {
    flights.get(entries[at - 1]) is some(first)
      and flights.get(entries[at]) is some(next)
      and connects(first, next, limits)
  }
}

// The next flight goes to an airport that this journey has already left.
pub spec fn Journey.has_left(self, flights: [Flight], next: Flight) -> Bool {
  any entry in @entries { flights.get(entry)?.origin == next.destination }
}

// Two flights in a row that connect are only in different journeys at a turnaround.
spec fn splits_at_turnarounds(flights: [Flight], journeys: [Journey], limits: Limits) -> Bool {
  every at in 1..journeys.size {
    if journeys[at - 1].entries.last() is some(last_entry)
        and journeys[at].entries.first() is some(next_entry)
        and flights.get(last_entry) is some(last)
        and flights.get(next_entry) is some(next)
        and connects(last, next, limits) {
      journeys[at - 1].has_left(flights, next)
    }
  }
}

spec fn never_turns_back(flights: [Flight], entries: [Size]) -> Bool {
  every later in 1..entries.size {
    every earlier in 0..later {
      flights.get(entries[earlier])?.origin != flights.get(entries[later])?.destination
    }
  }
}

// This journey's gap says why it isn't part of the one before.
spec fn Journey.starts_after(self, before: Journey, flights: [Flight], limits: Limits) -> Bool {
  before.entries.last() is some(last_entry)
    and @entries.first() is some(next_entry)
    and flights.get(last_entry) is some(last)
    and flights.get(next_entry) is some(next)
    and @gap_before is some(gap)
    and gap != :connection
    and gap.lies_between(last, next, limits)
    and (if gap == :turnaround { before.has_left(flights, next) })
}

// Each journey goes on for just as long as its flights connect without turning back.
pub spec fn are_grouped(flights: [Flight], journeys: [Journey], limits: Limits) -> Bool {
  (every journey in journeys {
    not journey.entries.is_empty()
      and all_connect(flights, journey.entries, limits)
      and never_turns_back(flights, journey.entries)
  })
    and journeys.first()?.gap_before is none
    and every at in 1..journeys.size {
      journeys[at].starts_after(journeys[at - 1], flights, limits)
    }
}

pub spec fn are_alone(journeys: [Journey], entries: [Size]) -> Bool {
  journeys.size == entries.size and every at, journey in journeys {
    journey.entries == [entries[at]] and journey.gap_before is none
  }
}

// Makes each flight a journey of its own.
pub fn lone_journeys(entries: [Size]) -> List<Journey> {
  claim result.flat_map(journey => journey.entries) == entries
  claim are_alone(result, entries)

  entries.map(entry => Journey { entries: [entry], gap_before: none })
}

// The entries have to be in order of departure.
pub fn group_journeys(flights: [Flight], entries: [Size], limits: Limits) -> List<Journey> {
  // No flight is lost, repeated or moved.
  claim result.flat_map(journey => journey.entries) == entries
  claim are_grouped(flights, result, limits)
  claim splits_at_turnarounds(flights, result, limits)

  var journeys = List<Journey>()
  for at, entry in entries {
    invariant journeys.flat_map(journey => journey.entries) == entries[..at]
    invariant are_grouped(flights, journeys, limits)
    invariant splits_at_turnarounds(flights, journeys, limits)

    gap = journeys.last().map(journey => journey.gap_to(flights, flights[entry], limits))
    if gap == :connection {
      var journey = journeys.pop() else panic("a connection follows a journey")
      journey.entries.push(entry)
      journeys.push(journey)
    } else {
      journeys.push(Journey { entries: [entry], gap_before: gap })
    }
  }

  journeys
}
