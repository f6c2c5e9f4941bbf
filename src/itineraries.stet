// One traveler's active flights and journeys.
import ./bookings { Booking }
import ./flights { Flight }
import ./journeys { Journey, connects, group_journeys }
import ./limits { Limits }
import ./pairings { active_entries, is_active, is_contradicted, leaves_before }
import ./review { Issue, Problem }

pub data Itinerary { entries: List<Size>, journeys: List<Journey> }

// The journeys have each of the traveler's active entries exactly once, and no other entry.
pub spec fn Itinerary.is_exact(self, flights: [Flight], traveler: Size) -> Bool {
  @journeys.flat_map(journey => journey.entries) == @entries and every entry: Size {
    @entries.count(each => each == entry) == if is_active(flights, entry, traveler) { 1 } else { 0 }
  }
}

pub spec fn are_exact(booking: Booking, itineraries: [Itinerary]) -> Bool {
  itineraries.size == booking.names.size
    and every traveler, itinerary in itineraries { itinerary.is_exact(booking.flights, traveler) }
}

spec fn is_seat(flights: [Flight], entry: Size, traveler: Size) -> Bool {
  is_active(flights, entry, traveler) and flights[entry].status() == :confirmed
}

// Two of the traveler's confirmed flights connect, and none of their others leaves between them.
spec fn is_confirmed_connection(
  flights: [Flight],
  traveler: Size,
  limits: Limits,
  first: Size,
  next: Size,
) -> Bool {
  is_seat(flights, first, traveler)
    and is_seat(flights, next, traveler)
    and connects(flights[first], flights[next], limits)
    and every other: Size {
      if is_seat(flights, other, traveler) {
        not (leaves_before(flights, first, other) and leaves_before(flights, other, next))
      }
    }
}

pub fn Itinerary.new(flights: [Flight], traveler: Size, limits: Limits) -> Itinerary {
  claim result.is_exact(flights, traveler)

  // Nothing comes between the two flights of a confirmed connection.
  claim every at, first in result.entries {
    every next: Size {
      if is_confirmed_connection(flights, traveler, limits, first, next) {
        result.entries.get(at + 1) == next
      }
    }
  }

  // Nor does a journey end there, unless the second flight turns back.
  claim every at in 1..result.journeys.size {
    if result.journeys[at - 1].entries.last() is some(first)
        and result.journeys[at].entries.first() is some(next)
        and is_confirmed_connection(flights, traveler, limits, first, next) {
      result.journeys[at - 1].has_left(flights, flights[next])
    }
  }

  entries = active_entries(flights, traveler)
  Itinerary { journeys: group_journeys(flights, entries, limits), entries }
}

pub fn Itinerary.journey_with(self, entry: Size) -> read Journey {
  @journeys.first_where(journey => journey.entries.has(entry)) else panic("the entry is active")
}

pub fn Itinerary.issues(self, flights: [Flight], traveler: Size) -> List<Issue> {
  var issues = @entries
    .filter(entry => is_contradicted(flights, entry, traveler))
    .map(entry => Issue { problem: :canceled_and_active, traveler, entries: [entry] })

  for at in 1..@journeys.size {
    problem: Problem = match @journeys[at].gap_before {
      some(:overlap) => :flights_overlap
      some(:too_short) => :connection_too_short
      else => continue
    }

    issues.push(Issue {
      problem,
      traveler,
      entries: [@journeys[at - 1].last(), @journeys[at].first()],
    })
  }

  issues
}
