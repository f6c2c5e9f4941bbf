// Links each infant to an adult on every flight.
import ./bookings { Booking }
import ./flights { Flight }
import ./itineraries { Itinerary, are_exact }
import ./pairings { Pairing, is_active, pairings_of }
import ./placing { entries_meant, travelers_named, travelers_numbered }
import ./remarks { Remark }
import ./review { Issue, Problem }

// What an INFT remark says. It may name no adult.
pub data LapRequest { infant: Size, entries: List<Size>, adult: Size? }

pub fn LapRequest.pairings(self) -> List<Pairing> { pairings_of(@infant, @entries) }

fn LapRequest.covers(self, pairing: Pairing) -> Bool {
  @infant == pairing.traveler and @entries.has(pairing.entry)
}

// The remark can leave out the infant if the booking has just one.
pub fn read_lap_request(booking: Booking, itineraries: [Itinerary], remark: Remark) -> LapRequest {
  proved require are_exact(booking, itineraries)

  var people = travelers_numbered(booking, remark.who)
  for traveler in travelers_named(booking, remark.who) { people.push_unique(traveler) }

  adults = people.filter(traveler => booking.names[traveler].kind is :adult)
  var infants = people.filter(traveler => booking.names[traveler].kind is :infant)
  if remark.who.is_everyone or adults.size > 1 or adults.size + infants.size < people.size {
    fail Problem.not_infant_and_adult
  }

  if infants.is_empty() {
    infants = booking.travelers().filter(traveler => booking.names[traveler].kind is :infant)
  }

  [infant] = infants else fail Problem.not_infant_and_adult
  entries = entries_meant(booking.flights, itineraries[infant], infant, remark.which)
  LapRequest { infant, entries, adult: adults.first() }
}

// Each link is from an infant's pairing to the adult's. They needn't be on the same entry, since a
// flight may be listed once for each of them.
pub data Laps { links: Map<Pairing, Pairing> = Map(), issues: List<Issue> = [] }

// This is an adult who is booked on the infant's flight, as far as the infant goes, and who is
// confirmed if the infant is.
pub spec fn can_hold(booking: Booking, lap: Pairing, infant_entry: Int) -> Bool {
  booking.names.get(lap.traveler)?.kind == :adult
    and is_active(booking.flights, lap.entry, lap.traveler)
    and booking.flights.get(infant_entry) is some(flight)
    and booking.flights[lap.entry].is_same_as(flight)
    and booking.flights[lap.entry].destination == flight.destination
    and (if flight.status() == :confirmed { booking.flights[lap.entry].status() == :confirmed })
}

pub spec fn is_infant_pairing(booking: Booking, pairing: Pairing) -> Bool {
  booking.names.get(pairing.traveler)?.kind == :infant
    and is_active(booking.flights, pairing.entry, pairing.traveler)
}

// Every infant has a lap on every flight.
pub spec fn all_linked(booking: Booking, links: Map<Pairing, Pairing>) -> Bool {
  every infant: Pairing {
    if is_infant_pairing(booking, infant) {
      links.get(infant) is some(lap) and can_hold(booking, lap, infant.entry)
    }
  }
}

// The two infants would be on one adult's lap at once.
pub spec fn would_share(
  flights: [Flight],
  infant: Pairing,
  lap: Pairing,
  other: Pairing,
  other_lap: Pairing,
) -> Bool {
  lap == other_lap
    or (lap.traveler == other_lap.traveler
      and infant.entry < flights.size
      and other.entry < flights.size
      and flights[other.entry].is_same_as(flights[infant.entry]))
}

pub spec fn none_shared(flights: [Flight], links: Map<Pairing, Pairing>) -> Bool {
  every infant, lap in links {
    every other, other_lap in links {
      if other != infant { not would_share(flights, infant, lap, other, other_lap) }
    }
  }
}

pub fn link_infants(booking: Booking, itineraries: [Itinerary], requests: [LapRequest]) -> Laps {
  proved require are_exact(booking, itineraries)
  claim result.issues.any(issue => issue.holds_order) or all_linked(booking, result.links)
  claim none_shared(booking.flights, result.links)

  // An adult's lap is taken on their own entry, and they carry an infant on the infant's entry.
  var laps = Laps {}, taken = Set<Pairing>(), carrying = Set<Pairing>()
  infants = infant_pairings(booking, itineraries)
  for at, infant in infants {
    invariant laps.issues.any(issue => issue.holds_order)
      or every done in infants[..at] { laps.links.has(done) }
    invariant every linked, lap in laps.links {
      taken.has(lap)
        and carrying.has(Pairing { traveler: lap.traveler, entry: linked.entry })
        and can_hold(booking, lap, linked.entry)
    }

    invariant none_shared(booking.flights, laps.links)

    _ = {
      lap = choose_lap(booking, itineraries, requests, infant)
      if taken.has(lap) or is_carrying(booking.flights, carrying, lap.traveler, infant.entry) {
        fail Problem.lap_taken
      }

      prove every other, other_lap in laps.links {
        not would_share(booking.flights, infant, lap, other, other_lap)
      }

      prove every other, other_lap in laps.links {
        not would_share(booking.flights, other, other_lap, infant, lap)
      }

      taken.add(lap)
      carrying.add(Pairing { traveler: lap.traveler, entry: infant.entry })
      laps.links[infant] = lap
    } catch problem {
      laps.issues.push(Issue {
        problem,
        holds_order: true,
        traveler: infant.traveler,
        entries: [infant.entry],
      })
    }
  }

  laps
}

// Two infants' entries can be the same flight and still match different entries of the adult's, if
// their offsets put one departure on two days.
fn is_carrying(flights: [Flight], carrying: Set<Pairing>, adult: Size, infant_entry: Size) -> Bool {
  claim result == any entry, flight in flights {
    carrying.has(Pairing { traveler: adult, entry }) and flight.is_same_as(flights[infant_entry])
  }

  for entry, flight in flights {
    if flight.is_same_as(flights[infant_entry])
        and carrying.has(Pairing { traveler: adult, entry }) {
      return true
    }
  }

  false
}

fn infant_pairings(booking: Booking, itineraries: [Itinerary]) -> List<Pairing> {
  proved require are_exact(booking, itineraries)
  claim every infant: Pairing {
    if is_infant_pairing(booking, infant) { result.has(infant) }
  }

  var pairings = List<Pairing>()
  for traveler, name in booking.names {
    if name.kind is not :infant { continue }
    for entry in itineraries[traveler].entries { pairings.push(Pairing { traveler, entry }) }
  }

  pairings
}

// An infant goes to the adult that a remark names, and never to another in their place. With no
// such remark, it goes to the only adult on the flight who isn't named for another infant.
fn choose_lap(
  booking: Booking,
  itineraries: [Itinerary],
  requests: [LapRequest],
  infant: Pairing,
) -> Pairing {
  proved require are_exact(booking, itineraries)
  claim if succeeds { can_hold(booking, result, infant.entry) }

  var named = List<Size>()
  for request in requests {
    if request.covers(infant) and request.adult is some(adult) { named.push_unique(adult) }
  }

  choices = if named.is_empty() {
    laps_aboard(booking, itineraries, booking.travelers(), infant.entry)
      .filter(lap => not is_promised(booking.flights, requests, lap))
  } else {
    laps_aboard(booking, itineraries, named, infant.entry)
  }

  if choices.size > 1 { fail Problem.ambiguous_adult }
  choices.first() else fail Problem.no_adult_on_flight
}

fn laps_aboard(
  booking: Booking,
  itineraries: [Itinerary],
  travelers: [Size],
  infant_entry: Size,
) -> List<Pairing> {
  proved require are_exact(booking, itineraries)
  claim every lap in result { can_hold(booking, lap, infant_entry) }

  var laps = List<Pairing>()
  for traveler in travelers {
    if booking.names[traveler].kind is not :adult { continue }
    for entry in itineraries[traveler].entries {
      if accompanies(booking.flights[entry], booking.flights[infant_entry]) {
        laps.push(Pairing { traveler, entry })
      }
    }
  }

  laps
}

// The adult has to go all the way, and can't be on a waitlist while the infant is confirmed.
fn accompanies(adult: Flight, infant: Flight) -> Bool {
  adult.is_same_as(infant)
    and adult.destination == infant.destination
    and (adult.status() is :confirmed or infant.status() is not :confirmed)
}

fn is_promised(flights: [Flight], requests: [LapRequest], lap: Pairing) -> Bool {
  requests.any(request => {
    request.adult == lap.traveler
      and request.entries.any(entry => flights[entry].is_same_as(flights[lap.entry]))
  })
}

// A rebooking that lists only those with seats drops the infant from a flight. This finds an infant
// who has no flights while others do, or whose adult flies part of a journey without them.
pub fn left_out_infants(
  booking: Booking,
  itineraries: [Itinerary],
  links: Map<Pairing, Pairing>,
) -> List<Issue> {
  var issues = List<Issue>()
  for traveler, name in booking.names {
    if name.kind is not :infant { continue }
    own = itineraries[traveler].entries
    var missed = List<Size>()
    for entry in own {
      lap = links.get(Pairing { traveler, entry }) else continue
      for adult_entry in itineraries[lap.traveler].journey_with(lap.entry).entries {
        is_aboard = own.any(each => booking.flights[each].is_same_as(booking.flights[adult_entry]))
        if not is_aboard { missed.push_unique(adult_entry) }
      }
    }

    stays_home = own.is_empty() and itineraries.any(itinerary => not itinerary.entries.is_empty())
    if stays_home or not missed.is_empty() {
      issues.push(Issue { problem: :infant_left_out, traveler, entries: missed })
    }
  }

  issues
}
