// What an INFT remark means, and what makes a lap right.
part of laps

// This pairing is one of the infant's that an INFT remark is about.
pub spec fn requests_lap(
  booking: Booking,
  itineraries: [Itinerary],
  remark: Remark,
  pairing: Pairing,
) -> Bool {
  is_infant_meant(booking, remark.who, pairing.traveler)
    and itineraries.get(pairing.traveler) is some(itinerary)
    and is_meant(booking.flights, itinerary, pairing.traveler, remark.which, pairing.entry)
}

pub spec fn can_request_lap(booking: Booking, itineraries: [Itinerary], remark: Remark) -> Bool {
  is_infant_and_adult(booking, remark.who) and every traveler, itinerary in itineraries {
    if is_infant_meant(booking, remark.who, traveler) {
      are_flights_clear(booking.flights, itinerary, traveler, remark.which)
    }
  }
}

pub spec fn LapRequest.says(
  self,
  booking: Booking,
  itineraries: [Itinerary],
  remark: Remark,
) -> Bool {
  not @entries.is_empty()
    and (every pairing: Pairing {
      @covers(pairing) == requests_lap(booking, itineraries, remark, pairing)
    })
    and every traveler: Size {
      (@adult == traveler) == is_given_as(booking, remark.who, :adult, traveler)
    }
}

// The references come to one infant, at most one adult, and nobody else.
spec fn is_infant_and_adult(booking: Booking, who: Who) -> Bool {
  are_known(booking, who)
    and not who.is_everyone
    and (every traveler: Size { not is_given_as(booking, who, :child, traveler) })
    and (any traveler: Size { is_infant_meant(booking, who, traveler) })
    and every first: Size, second: Size {
      if first != second {
        not (is_given_as(booking, who, :adult, first) and is_given_as(booking, who, :adult, second))
          and not (is_infant_meant(booking, who, first) and is_infant_meant(booking, who, second))
      }
    }
}

pub spec fn is_given_as(booking: Booking, who: Who, kind: Kind, traveler: Size) -> Bool {
  is_given(booking, who, traveler) and booking.names.get(traveler)?.kind == kind
}

spec fn is_infant_meant(booking: Booking, who: Who, traveler: Size) -> Bool {
  booking.names.get(traveler)?.kind == :infant
    and (is_given(booking, who, traveler)
      or every other: Size { not is_given_as(booking, who, :infant, other) })
}

// This is an adult who is booked on the infant's flight, as far as the infant goes, and who is
// confirmed if the infant is.
pub spec fn can_hold(booking: Booking, lap: Pairing, infant_entry: Int) -> Bool {
  booking.names.get(lap.traveler)?.kind == :adult
    and is_active(booking.flights, lap.entry, lap.traveler)
    and booking.flights.get(infant_entry) is some(flight)
    and booking.flights[lap.entry].is_same_as(flight)
    and booking.flights[lap.entry].destination == flight.destination
    and (if flight.status() == :confirmed { booking.flights[lap.entry].status() == :confirmed })
}

// The adult leaves at the same instant as the infant, and if a later entry cancels the adult's
// departure, then one cancels the infant's too.
pub spec fn leaves_with(flights: [Flight], lap: Pairing, infant: Size, infant_entry: Int) -> Bool {
  flights.get(lap.entry) is some(adult_flight)
    and flights.get(infant_entry) is some(infant_flight)
    and adult_flight.departs.instant == infant_flight.departs.instant
    and (if is_canceled_later(flights, lap.entry, lap.traveler) {
      is_canceled_later(flights, infant_entry, infant)
    })
}

pub spec fn is_infant_pairing(booking: Booking, pairing: Pairing) -> Bool {
  booking.names.get(pairing.traveler)?.kind == :infant
    and is_active(booking.flights, pairing.entry, pairing.traveler)
}

// One of the requests names this adult for this infant and flight.
pub spec fn is_named_for(requests: [LapRequest], adult: Size, infant: Pairing) -> Bool {
  any request in requests { request.adult == adult and request.covers(infant) }
}

// The adult is named for some infant on this flight.
spec fn is_spoken_for(flights: [Flight], requests: [LapRequest], lap: Pairing) -> Bool {
  any request in requests {
    request.adult == lap.traveler and any entry in request.entries {
      entry < flights.size
        and lap.entry < flights.size
        and flights[entry].is_same_as(flights[lap.entry])
    }
  }
}

// If any adult is named for the infant, then no other will do.
spec fn is_choice(booking: Booking, requests: [LapRequest], infant: Pairing, lap: Pairing) -> Bool {
  can_hold(booking, lap, infant.entry)
    and if any adult: Size { is_named_for(requests, adult, infant) } {
      is_named_for(requests, lap.traveler, infant)
    } else {
      not is_spoken_for(booking.flights, requests, lap)
    }
}

// This lap is the infant's only choice.
pub spec fn is_lap_meant(
  booking: Booking,
  requests: [LapRequest],
  infant: Pairing,
  lap: Pairing,
) -> Bool {
  opaque
  is_choice(booking, requests, infant, lap) and every other: Pairing {
    if is_choice(booking, requests, infant, other) { other == lap }
  }
}

pub spec fn are_as_meant(
  booking: Booking,
  requests: [LapRequest],
  links: Map<Pairing, Pairing>,
) -> Bool {
  every infant, lap in links {
    is_infant_pairing(booking, infant) and is_lap_meant(booking, requests, infant, lap)
  }
}

// Each infant has one lap to choose on each flight, and no two would be on the same one.
pub spec fn can_link_all(booking: Booking, requests: [LapRequest]) -> Bool {
  opaque
  (every infant: Pairing {
    if is_infant_pairing(booking, infant) {
      any lap: Pairing { is_lap_meant(booking, requests, infant, lap) }
    }
  })
    and every infant: Pairing, lap: Pairing, other: Pairing, other_lap: Pairing {
      if infant != other
          and is_infant_pairing(booking, infant)
          and is_infant_pairing(booking, other)
          and is_lap_meant(booking, requests, infant, lap)
          and is_lap_meant(booking, requests, other, other_lap) {
        not would_share(booking.flights, infant, lap, other, other_lap)
      }
    }
}

// Every infant has a lap on every flight.
pub spec fn all_linked(booking: Booking, links: Map<Pairing, Pairing>) -> Bool {
  every infant: Pairing {
    if is_infant_pairing(booking, infant) {
      links.get(infant) is some(lap) and can_hold(booking, lap, infant.entry)
    }
  }
}

pub spec fn all_leave_together(flights: [Flight], links: Map<Pairing, Pairing>) -> Bool {
  every infant, lap in links { leaves_with(flights, lap, infant.traveler, infant.entry) }
}

// The adult who is meant to hold some infant may not be aboard.
pub spec fn has_lap_in_doubt(booking: Booking, requests: [LapRequest]) -> Bool {
  opaque
  any infant: Pairing, lap: Pairing {
    is_infant_pairing(booking, infant)
      and is_lap_meant(booking, requests, infant, lap)
      and not leaves_with(booking.flights, lap, infant.traveler, infant.entry)
  }
}

pub spec fn none_shared(flights: [Flight], links: Map<Pairing, Pairing>) -> Bool {
  every infant, lap in links {
    every other, other_lap in links {
      if other != infant { not would_share(flights, infant, lap, other, other_lap) }
    }
  }
}

proof fn links_are_the_laps_meant(
  booking: Booking,
  requests: [LapRequest],
  links: Map<Pairing, Pairing>,
) {
  require are_as_meant(booking, requests, links), none_shared(booking.flights, links)
  claim if all_linked(booking, links) { can_link_all(booking, requests) }
  claim if all_linked(booking, links) {
    has_lap_in_doubt(booking, requests) != all_leave_together(booking.flights, links)
  }

  prove every infant: Pairing, lap: Pairing {
    if links.has(infant) and is_lap_meant(booking, requests, infant, lap) {
      links.get(infant) == lap
    }
  }
}
