// One traveler's active flights and journeys.
part itinerary_rules

import ./bookings { Booking }
import ./flights { Flight }
import ./journeys {
  Journey, are_alone, are_grouped, connects, group_journeys, judge_gap, lone_journeys,
}
import ./limits { Limits }
import ./pairings { active_entries, is_active, is_contradicted, is_in_order, leaves_before }
import ./review { Issue, Problem, any_holds, none_waivable }

// The alternatives are among the entries too. They come last, each as a journey of its own.
pub data Itinerary { entries: List<Size>, journeys: List<Journey>, alternatives: List<Size> }

// The journeys have each of the traveler's active entries exactly once, and no other entry.
pub spec fn Itinerary.is_exact(self, flights: [Flight], traveler: Size) -> Bool {
  @journeys.flat_map(journey => journey.entries) == @entries and every entry: Size {
    @entries.count(each => each == entry) == if is_active(flights, entry, traveler) { 1 } else { 0 }
  }
}

pub spec fn are_exact(booking: Booking, itineraries: [Itinerary]) -> Bool {
  itineraries.size == booking.names.size
    and every traveler, itinerary in itineraries { itinerary.is_exact(booking.flights, traveler) }
}

pub fn Itinerary.new(flights: [Flight], traveler: Size, limits: Limits) -> Itinerary {
  claim result.is_exact(flights, traveler)
  claim result.is_grouped(flights, traveler, limits)
  claim result.keeps_connections(flights, traveler, limits)

  active = active_entries(flights, traveler)
  seats = active.filter(entry => flights[entry].status() is :confirmed)
  alternatives = active.filter(entry => is_alternative(flights, seats, flights[entry], limits))
  planned = active.filter(entry => not alternatives.has(entry))

  // No flight is lost or repeated.
  proof permutation_partition(
    active,
    entry => not alternatives.has(entry),
    entry => is_alternative(flights, seats, flights[entry], limits),
  )

  // No confirmed connection is split.
  prove is_in_order(flights, seats)
  prove is_in_order(flights, planned)
  prove every entry: Size { seats.has(entry) == is_seat(flights, entry, traveler) }
  prove every entry in planned { is_active(flights, entry, traveler) }
  prove every entry in seats { planned.has(entry) }
  prove every entry in planned { not is_alternative(flights, seats, flights[entry], limits) }
  prove every first: Size, next: Size {
    if is_confirmed_connection(flights, traveler, limits, first, next) {
      are_neighbors(planned, first, next)
    }
  } by {
    // They're neighbors among the seats, so whatever else leaves between them is an alternative.
    neighbors_in_order(flights, seats, first, next)
    prove every entry in planned {
      not (leaves_before(flights, first, entry) and leaves_before(flights, entry, next))
    }

    neighbors_in_order(flights, planned, first, next)
  }

  // Just the right flights are set aside.
  prove every entry in active {
    is_alternative(flights, seats, flights[entry], limits)
      == stands_in_for_seats(flights, traveler, limits, flights[entry])
  } by {
    seats_decide_alternatives(flights, traveler, limits, seats, flights[entry])
  }

  prove is_in_order(flights, alternatives)
  prove every entry: Size { active.has(entry) == is_active(flights, entry, traveler) }
  prove every entry: Size {
    alternatives.has(entry)
      == (is_active(flights, entry, traveler)
        and stands_in_for_seats(flights, traveler, limits, flights[entry]))
  }

  grouped = group_journeys(flights, planned, limits)
  lone = lone_journeys(alternatives)
  Itinerary { entries: planned + alternatives, journeys: grouped + lone, alternatives }
}

// An alternative is an unconfirmed flight that the traveler would take in place of confirmed ones.
// The seats are their confirmed entries, in order of departure.
fn is_alternative(flights: [Flight], seats: [Size], flight: Flight, limits: Limits) -> Bool {
  claim result == stands_in_for(flights, seats, limits, flight)

  if flight.status() is :confirmed { return false }
  for at, entry in seats {
    seat = flights[entry]
    if seat.origin == flight.origin
        and seat.destination == flight.destination
        and seat.leaves_on_day_of(flight) {
      return true
    }

    if seats.get(at + 1) is some(next)
        and seat.departs.instant <= flight.departs.instant <= flights[next].departs.instant
        and judge_gap(seat, flights[next], limits) is :connection {
      return true
    }
  }

  false
}

pub fn Itinerary.issues(self, flights: [Flight], traveler: Size) -> List<Issue> {
  claim not any_holds(result) and none_waivable(result)

  var issues = @entries
    .filter(entry => is_contradicted(flights, entry, traveler))
    .map(entry => Issue { problem: :canceled_and_active, traveler, entries: [entry] })

  for at in 1..@journeys.size {
    problem: Problem = match @journeys[at].gap_before {
      some(:overlap) => :flights_overlap
      some(:too_short) => :connection_too_short
      else => continue
    }

    issues.push(Issue {
      problem,
      traveler,
      entries: [@journeys[at - 1].last(), @journeys[at].first()],
    })
  }

  for entry in @alternatives {
    issues.push(Issue { problem: :unconfirmed_alternative, traveler, entries: [entry] })
  }

  issues
}
