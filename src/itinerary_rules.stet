// What an itinerary promises about its journeys, and the lemmas for proving that.
part of itineraries

pub spec fn all_grouped(booking: Booking, limits: Limits, itineraries: [Itinerary]) -> Bool {
  every traveler, itinerary in itineraries {
    itinerary.is_grouped(booking.flights, traveler, limits)
      and itinerary.keeps_connections(booking.flights, traveler, limits)
  }
}

// The flights are grouped in order of departure, and then come the alternatives, one by one.
spec fn Itinerary.is_grouped(self, flights: [Flight], traveler: Size, limits: Limits) -> Bool {
  count = @journeys.size - @alternatives.size
  count >= 0
    and are_grouped(flights, @journeys[..count], limits)
    and is_in_order(flights, @journeys[..count].flat_map(journey => journey.entries))
    and are_alone(@journeys[count..], @alternatives)
    and is_in_order(flights, @alternatives)
    and every entry: Size {
      @alternatives.has(entry)
        == (is_active(flights, entry, traveler)
          and stands_in_for_seats(flights, traveler, limits, flights[entry]))
    }
}

// Nothing comes between the two flights of a confirmed connection. Nor does a journey end there,
// unless the second flight turns back.
spec fn Itinerary.keeps_connections(
  self,
  flights: [Flight],
  traveler: Size,
  limits: Limits,
) -> Bool {
  (every at, first in @entries {
    every next: Size {
      if is_confirmed_connection(flights, traveler, limits, first, next) {
        @entries.get(at + 1) == next
      }
    }
  })
    and every at in 1..@journeys.size {
      if @journeys[at - 1].entries.last() is some(first)
          and @journeys[at].entries.first() is some(next)
          and is_confirmed_connection(flights, traveler, limits, first, next) {
        @journeys[at - 1].has_left(flights, flights[next])
      }
    }
}

// What makes a flight an alternative for this traveler.
spec fn stands_in_for_seats(
  flights: [Flight],
  traveler: Size,
  limits: Limits,
  flight: Flight,
) -> Bool {
  opaque
  flight.status() != :confirmed
    and ((any entry: Size {
      is_seat(flights, entry, traveler) and doubles(flight, flights[entry])
    })
      or any first: Size, next: Size {
        is_confirmed_connection(flights, traveler, limits, first, next)
          and leaves_during(flight, flights[first], flights[next])
      })
}

spec fn doubles(flight: Flight, seat: Flight) -> Bool {
  seat.origin == flight.origin
    and seat.destination == flight.destination
    and seat.leaves_on_day_of(flight)
}

spec fn leaves_during(flight: Flight, first: Flight, next: Flight) -> Bool {
  first.departs.instant <= flight.departs.instant <= next.departs.instant
}

spec fn is_seat(flights: [Flight], entry: Size, traveler: Size) -> Bool {
  is_active(flights, entry, traveler) and flights[entry].status() == :confirmed
}

// Two of the traveler's confirmed flights connect, and none of their others leaves between them.
spec fn is_confirmed_connection(
  flights: [Flight],
  traveler: Size,
  limits: Limits,
  first: Size,
  next: Size,
) -> Bool {
  is_seat(flights, first, traveler)
    and is_seat(flights, next, traveler)
    and connects(flights[first], flights[next], limits)
    and every other: Size {
      if is_seat(flights, other, traveler) {
        not (leaves_before(flights, first, other) and leaves_before(flights, other, next))
      }
    }
}

spec fn are_neighbors(entries: [Size], first: Size, next: Size) -> Bool {
  entries.has(first) and every at, entry in entries {
    if entry == first { entries.get(at + 1) == next }
  }
}

proof fn neighbors_in_order(flights: [Flight], entries: [Size], first: Size, next: Size) {
  require is_in_order(flights, entries), entries.has(first), entries.has(next)
  require leaves_before(flights, first, next)
  require every entry in entries {
    not (leaves_before(flights, first, entry) and leaves_before(flights, entry, next))
  }

  claim are_neighbors(entries, first, next)
}

// This is stands_in_for_seats, given the seats as a list in order of departure.
spec fn stands_in_for(flights: [Flight], seats: [Size], limits: Limits, flight: Flight) -> Bool {
  flight.status() != :confirmed
    and ((any entry in seats { flights.get(entry) is some(seat) and doubles(flight, seat) })
      or any at in 1..seats.size {
        flights.get(seats[at - 1]) is some(first)
          and flights.get(seats[at]) is some(next)
          and connects(first, next, limits)
          and leaves_during(flight, first, next)
      })
}

proof fn seats_decide_alternatives(
  flights: [Flight],
  traveler: Size,
  limits: Limits,
  seats: [Size],
  flight: Flight,
) {
  require is_in_order(flights, seats)
  require every entry: Size { seats.has(entry) == is_seat(flights, entry, traveler) }
  claim stands_in_for(flights, seats, limits, flight)
    == stands_in_for_seats(flights, traveler, limits, flight)

  prove every entry in seats { is_seat(flights, entry, traveler) }
  prove every at in 1..seats.size {
    if connects(flights[seats[at - 1]], flights[seats[at]], limits) {
      is_confirmed_connection(flights, traveler, limits, seats[at - 1], seats[at])
    }
  }

  prove every first: Size, next: Size {
    if is_confirmed_connection(flights, traveler, limits, first, next) {
      are_neighbors(seats, first, next)
    }
  }
}
