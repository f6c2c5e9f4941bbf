// Works out which pairings a remark for a service means. Where there's more than one reading, this
// fails with a Problem and doesn't guess.
import ./bookings { Booking }
import ./itineraries { Itinerary, are_exact }
import ./pairings { Pairing, is_active, pairings_of }
import ./placing_flights { are_flights_clear, entries_meant, is_meant }
import ./placing_travelers { are_travelers_clear, is_served, travelers_served }
import ./remarks { Remark }
import ./review { Problem }

// This pairing is one that a remark for a service is about.
pub spec fn serves(
  booking: Booking,
  itineraries: [Itinerary],
  remark: Remark,
  pairing: Pairing,
) -> Bool {
  is_served(booking, remark, pairing.traveler)
    and itineraries.get(pairing.traveler) is some(itinerary)
    and is_meant(booking.flights, itinerary, pairing.traveler, remark.which, pairing.entry)
}

// The remark has just one reading, which gives each of its travelers a flight.
pub spec fn can_serve(booking: Booking, itineraries: [Itinerary], remark: Remark) -> Bool {
  are_travelers_clear(booking, remark) and every traveler, itinerary in itineraries {
    if is_served(booking, remark, traveler) {
      are_flights_clear(booking.flights, itinerary, traveler, remark.which)
    }
  }
}

// A remark is placed for everyone and every flight that it names, or not at all.
pub fn place_service(booking: Booking, itineraries: [Itinerary], remark: Remark) -> List<Pairing> {
  proved require are_exact(booking, itineraries)
  claim if succeeds {
    not result.is_empty() and every pairing in result {
      pairing.traveler < booking.names.size
        and is_active(booking.flights, pairing.entry, pairing.traveler)
    }
  }

  claim succeeds == can_serve(booking, itineraries, remark)
  claim if succeeds {
    every pairing: Pairing {
      result.has(pairing) == serves(booking, itineraries, remark, pairing)
    }
  }

  var pairings = List<Pairing>()
  travelers = travelers_served(booking, itineraries, remark)
  for done, traveler in travelers {
    invariant pairings.is_empty() == (done == 0)
    invariant every pairing: Pairing {
      pairings.has(pairing)
        == (travelers[..done].has(pairing.traveler)
          and serves(booking, itineraries, remark, pairing))
    }

    entries = entries_meant(booking.flights, itineraries[traveler], traveler, remark.which)
    pairings.append(pairings_of(traveler, entries))
  }

  if pairings.is_empty() { fail Problem.no_such_traveler }
  pairings
}
