// Links each infant to an adult on every flight.
import ./bookings { Booking }
import ./flights { Flight }
import ./itineraries { Itinerary }
import ./pairings { Pairing }
import ./placing { entries_meant, travelers_named, travelers_numbered }
import ./remarks { Remark }
import ./review { Issue, Problem }

// What an INFT remark says. It may name no adult.
pub data LapRequest { infant_pairings: List<Pairing>, adult: Size? }

// The remark can leave out the infant if the booking has just one.
pub fn read_lap_request(booking: Booking, itineraries: [Itinerary], remark: Remark) -> LapRequest {
  var people = travelers_numbered(booking, remark.who)
  for traveler in travelers_named(booking, remark.who) { people.push_unique(traveler) }

  adults = people.filter(traveler => booking.names[traveler].kind is :adult)
  var infants = people.filter(traveler => booking.names[traveler].kind is :infant)
  if remark.who.is_everyone or adults.size > 1 or adults.size + infants.size < people.size {
    fail Problem.not_infant_and_adult
  }

  if infants.is_empty() {
    infants = booking.travelers().filter(traveler => booking.names[traveler].kind is :infant)
  }

  [infant] = infants else fail Problem.not_infant_and_adult
  entries = entries_meant(booking.flights, itineraries[infant], infant, remark.which)
  LapRequest {
    infant_pairings: entries.map(entry => Pairing { traveler: infant, entry }),
    adult: adults.first(),
  }
}

// Each link is from an infant's pairing to the adult's. They needn't be on the same entry, since a
// flight may be listed once for each of them.
pub data Laps { links: Map<Pairing, Pairing> = Map(), issues: List<Issue> = [] }

pub fn link_infants(booking: Booking, itineraries: [Itinerary], requests: [LapRequest]) -> Laps {
  var laps = Laps {}, taken = Set<Pairing>()
  for infant in infant_pairings(booking, itineraries) {
    _ = {
      lap = choose_lap(booking, itineraries, requests, infant)
      if not taken.add(lap) { fail Problem.lap_taken }
      laps.links[infant] = lap
    } catch problem {
      laps.issues.push(Issue {
        problem,
        holds_order: true,
        traveler: infant.traveler,
        entries: [infant.entry],
      })
    }
  }

  laps
}

fn infant_pairings(booking: Booking, itineraries: [Itinerary]) -> List<Pairing> {
  var pairings = List<Pairing>()
  for traveler, name in booking.names {
    if name.kind is not :infant { continue }
    for entry in itineraries[traveler].entries { pairings.push(Pairing { traveler, entry }) }
  }

  pairings
}

// An infant goes to the adult that a remark names, and never to another in their place. With no
// such remark, it goes to the only adult on the flight who isn't named for another infant.
fn choose_lap(
  booking: Booking,
  itineraries: [Itinerary],
  requests: [LapRequest],
  infant: Pairing,
) -> Pairing {
  aboard = laps_aboard(booking, itineraries, booking.flights[infant.entry])
  named = requests.filter_map(request => if request.infant_pairings.has(infant) {
    request.adult
  } else {
    none
  })

  choices = aboard.filter(lap => {
    if named.is_empty() {
      not is_promised(booking.flights, requests, lap)
    } else {
      named.has(lap.traveler)
    }
  })

  if choices.size > 1 { fail Problem.ambiguous_adult }
  choices.first() else fail Problem.no_adult_on_flight
}

fn laps_aboard(booking: Booking, itineraries: [Itinerary], infant_flight: Flight) -> List<Pairing> {
  var laps = List<Pairing>()
  for traveler, name in booking.names {
    if name.kind is not :adult { continue }
    for entry in itineraries[traveler].entries {
      if accompanies(booking.flights[entry], infant_flight) {
        laps.push(Pairing { traveler, entry })
      }
    }
  }

  laps
}

// The adult has to go all the way, and can't be on a waitlist while the infant is confirmed.
fn accompanies(adult: Flight, infant: Flight) -> Bool {
  adult.is_same_as(infant)
    and adult.destination == infant.destination
    and (adult.status() is :confirmed or infant.status() is not :confirmed)
}

fn is_promised(flights: [Flight], requests: [LapRequest], lap: Pairing) -> Bool {
  requests.any(request => {
    request.adult == lap.traveler
      and request.infant_pairings.any(
        infant => flights[infant.entry].is_same_as(flights[lap.entry])
      )
  })
}
