// Links each infant to an adult on every flight.
part lap_rules

import ./bookings { Booking }
import ./flights { Flight }
import ./indexes { is_increasing }
import ./itineraries { Itinerary, are_exact }
import ./names { Kind }
import ./pairings { Pairing, is_active, is_canceled_later, is_contradicted, pairings_of }
import ./placing_flights { are_flights_clear, entries_meant, is_meant }
import ./placing_travelers { are_known, is_given, travelers_given }
import ./remarks { Remark, Who }
import ./review { Issue, Problem, any_holds, none_waivable }
import ./seating { Seating, would_share }

// What an INFT remark says. It may name no adult.
pub data LapRequest { infant: Size, entries: List<Size>, adult: Size? }

pub fn LapRequest.pairings(self) -> List<Pairing> { pairings_of(@infant, @entries) }

pub fn LapRequest.covers(self, pairing: Pairing) -> Bool {
  @infant == pairing.traveler and @entries.has(pairing.entry)
}

pub fn read_lap_request(booking: Booking, itineraries: [Itinerary], remark: Remark) -> LapRequest {
  proved require are_exact(booking, itineraries)
  claim succeeds == can_request_lap(booking, itineraries, remark)
  claim if succeeds { result.says(booking, itineraries, remark) }
  claim if succeeds {
    every entry in result.entries { is_active(booking.flights, entry, result.infant) }
  }

  (infant, adult) = infant_and_adult(booking, remark.who)
  entries = entries_meant(booking.flights, itineraries[infant], infant, remark.which)
  LapRequest { infant, entries, adult }
}

// The remark can leave out the infant if the booking has just one.
fn infant_and_adult(booking: Booking, who: Who) -> (Size, Size?) {
  claim succeeds == is_infant_and_adult(booking, who)
  claim if succeeds {
    every traveler: Size {
      (result.0 == traveler) == is_infant_meant(booking, who, traveler)
        and (result.1 == traveler) == is_given_as(booking, who, :adult, traveler)
    }
  }

  people = travelers_given(booking, who)
  adults = of_kind(booking, people, :adult)
  prove if adults.size > 1 { adults[0] != adults[1] }
  if who.is_everyone or adults.size > 1 or people.any(each => booking.names[each].kind is :child) {
    fail Problem.not_infant_and_adult
  }

  var infants = of_kind(booking, people, :infant)
  if infants.is_empty() { infants = of_kind(booking, booking.travelers(), :infant) }
  prove every traveler: Size {
    infants.has(traveler) == is_infant_meant(booking, who, traveler)
  }

  prove every infant in infants { is_infant_meant(booking, who, infant) }
  prove if infants.size > 1 { infants[0] != infants[1] }
  [infant] = infants else fail Problem.not_infant_and_adult
  (infant, adults.first())
}

fn of_kind(booking: Booking, travelers: [Size], kind: Kind) -> List<Size> {
  claim if is_increasing(travelers) { is_increasing(result) }
  claim every traveler: Size {
    result.has(traveler) == (travelers.has(traveler) and booking.names.get(traveler)?.kind == kind)
  }

  travelers.filter(traveler => booking.names[traveler].kind == kind)
}

// Each link is from an infant's pairing to the adult's. They needn't be on the same entry, since a
// flight may be listed once for each of them.
pub data Laps { links: Map<Pairing, Pairing>, issues: List<Issue> }

pub fn link_infants(booking: Booking, itineraries: [Itinerary], requests: [LapRequest]) -> Laps {
  proved require are_exact(booking, itineraries)
  claim result.issues.any(issue => issue.holds_order) or all_linked(booking, result.links)
  claim none_shared(booking.flights, result.links)
  claim are_as_meant(booking, requests, result.links)
  claim any_holds(result.issues) == not can_link_all(booking, requests)
  claim none_waivable(result.issues)
  claim any_holds(result.issues)
    or has_lap_in_doubt(booking, requests) != all_leave_together(booking.flights, result.links)

  var seating = Seating(), issues = List<Issue>()
  infants = infant_pairings(booking, itineraries)
  for at, infant in infants {
    // Each link so far is the one that's meant, and no two share a lap.
    invariant are_as_meant(booking, requests, seating.links)
      and none_shared(booking.flights, seating.links)
    invariant every linked, _ in seating.links { infants[..at].has(linked) }
    invariant any_holds(issues) or every done in infants[..at] { seating.links.has(done) }
    invariant if can_link_all(booking, requests) { issues.is_empty() }
    invariant none_waivable(issues)

    lap = free_lap(booking, itineraries, requests, seating, infant) catch problem {
      issues.push(hold_for(infant, problem))
      continue
    }

    seating.link(infant, lap)
  }

  proof links_are_the_laps_meant(booking, requests, seating.links)
  Laps { links: seating.links, issues }
}

fn hold_for(infant: Pairing, problem: Problem) -> Issue {
  Issue { problem, holds_order: true, traveler: infant.traveler, entries: [infant.entry] }
}

// Returns the lap that's meant for the infant, unless another infant already has it.
fn free_lap(
  booking: Booking,
  itineraries: [Itinerary],
  requests: [LapRequest],
  seating: Seating,
  infant: Pairing,
) -> Pairing {
  proved require are_exact(booking, itineraries), are_as_meant(booking, requests, seating.links)
  proved require is_infant_pairing(booking, infant), not seating.links.has(infant)
  claim if fails { not can_link_all(booking, requests) }
  claim if succeeds {
    is_lap_meant(booking, requests, infant, result) and every other, other_lap in seating.links {
      not would_share(booking.flights, infant, result, other, other_lap)
        and not would_share(booking.flights, other, other_lap, infant, result)
    }
  }

  lap = choose_lap(booking, itineraries, requests, infant)
  if seating.is_taken(booking.flights, infant, lap) { fail Problem.lap_taken }
  lap
}

fn infant_pairings(booking: Booking, itineraries: [Itinerary]) -> List<Pairing> {
  proved require are_exact(booking, itineraries)
  claim every infant: Pairing {
    result.count(each => each == infant) == if is_infant_pairing(booking, infant) { 1 } else { 0 }
  }

  var pairings = List<Pairing>()
  for traveler, name in booking.names {
    invariant every infant: Pairing {
      pairings.count(each => each == infant)
        == if infant.traveler < traveler and is_infant_pairing(booking, infant) { 1 } else { 0 }
    }

    if name.kind is :infant {
      pairings.append(pairings_of(traveler, itineraries[traveler].entries))
    }
  }

  pairings
}

// An infant goes to the adult that a remark names, and never to another in their place. With no
// such remark, it goes to the only adult on the flight who isn't named for another infant.
fn choose_lap(
  booking: Booking,
  itineraries: [Itinerary],
  requests: [LapRequest],
  infant: Pairing,
) -> Pairing {
  proved require are_exact(booking, itineraries)
  proved require infant.entry < booking.flights.size
  claim if succeeds { can_hold(booking, result, infant.entry) }
  claim every lap: Pairing {
    (succeeds and result == lap) == is_lap_meant(booking, requests, infant, lap)
  }

  choices = lap_choices(booking, itineraries, requests, infant)
  prove every lap in choices { is_choice(booking, requests, infant, lap) }
  if choices.size > 1 { fail Problem.ambiguous_adult }
  choices.first() else fail Problem.no_adult_on_flight
}

fn lap_choices(
  booking: Booking,
  itineraries: [Itinerary],
  requests: [LapRequest],
  infant: Pairing,
) -> List<Pairing> {
  proved require are_exact(booking, itineraries), infant.entry < booking.flights.size
  claim every lap: Pairing {
    result.count(each => each == lap)
      == if is_choice(booking, requests, infant, lap) { 1 } else { 0 }
  }

  named = adults_named(requests, infant)
  prove every adult in named { is_named_for(requests, adult, infant) }
  if not named.is_empty() {
    return laps_aboard(booking, itineraries, named, infant.entry)
  }

  aboard = laps_aboard(booking, itineraries, booking.travelers(), infant.entry)
  aboard.filter(lap => not is_promised(booking.flights, requests, lap))
}

fn adults_named(requests: [LapRequest], infant: Pairing) -> List<Size> {
  claim every adult: Size {
    result.count(each => each == adult) == if is_named_for(requests, adult, infant) { 1 } else { 0 }
  }

  var named = List<Size>()
  for at, request in requests {
    invariant every adult: Size {
      named.count(each => each == adult)
        == if is_named_for(requests[..at], adult, infant) { 1 } else { 0 }
    }

    if request.covers(infant) and request.adult is some(adult) { named.push_unique(adult) }
  }

  named
}

fn laps_aboard(
  booking: Booking,
  itineraries: [Itinerary],
  travelers: [Size],
  infant_entry: Size,
) -> List<Pairing> {
  proved require are_exact(booking, itineraries), infant_entry < booking.flights.size
  claim every lap: Pairing {
    result.count(each => each == lap)
      == if can_hold(booking, lap, infant_entry) {
        travelers.count(each => each == lap.traveler)
      } else {
        0
      }
  }

  var laps = List<Pairing>()
  for done, traveler in travelers {
    invariant every lap: Pairing {
      laps.count(each => each == lap)
        == if can_hold(booking, lap, infant_entry) {
          travelers[..done].count(each => each == lap.traveler)
        } else {
          0
        }
    }

    if booking.names[traveler].kind is not :adult { continue }
    aboard = itineraries[traveler].entries.filter(
      entry => accompanies(booking.flights[entry], booking.flights[infant_entry])
    )
    laps.append(pairings_of(traveler, aboard))
  }

  laps
}

// The adult has to go all the way, and can't be on a waitlist while the infant is confirmed.
fn accompanies(adult: Flight, infant: Flight) -> Bool {
  adult.is_same_as(infant)
    and adult.destination == infant.destination
    and (adult.status() is :confirmed or infant.status() is not :confirmed)
}

fn is_promised(flights: [Flight], requests: [LapRequest], lap: Pairing) -> Bool {
  claim result == is_spoken_for(flights, requests, lap)

  requests.any(request => {
    request.adult == lap.traveler
      and request.entries.any(entry => flights[entry].is_same_as(flights[lap.entry]))
  })
}

// An adult who is booked on the infant's flight may still not be aboard. The draft keeps the link.
pub fn laps_in_doubt(flights: [Flight], links: Map<Pairing, Pairing>) -> List<Issue> {
  claim any_holds(result) == not all_leave_together(flights, links)
  claim none_waivable(result)

  var issues = List<Issue>()
  for infant, lap in links {
    is_canceled_alone = is_contradicted(flights, lap.entry, lap.traveler)
      and not is_contradicted(flights, infant.entry, infant.traveler)
    if is_canceled_alone
        or flights[lap.entry].departs.instant != flights[infant.entry].departs.instant {
      issues.push(hold_for(infant, :lap_in_doubt))
    }
  }

  issues
}

// A rebooking that lists only those with seats drops the infant from a flight. This finds an infant
// who has no flights while others do, or one of whose adults takes any flight without them.
pub fn left_out_infants(
  booking: Booking,
  itineraries: [Itinerary],
  links: Map<Pairing, Pairing>,
) -> List<Issue> {
  claim not any_holds(result) and none_waivable(result)

  var issues = List<Issue>()
  for traveler, name in booking.names {
    if name.kind is not :infant { continue }
    own = itineraries[traveler].entries
    adults = Set.of(own.filter_map(entry => links.get(Pairing { traveler, entry })?.traveler))
    var missed = List<Size>()
    for adult in adults {
      for adult_entry in itineraries[adult].entries {
        if itineraries[adult].alternatives.has(adult_entry) { continue }
        is_aboard = own.any(each => booking.flights[each].is_same_as(booking.flights[adult_entry]))
        if not is_aboard { missed.push_unique(adult_entry) }
      }
    }

    stays_home = own.is_empty() and itineraries.any(itinerary => not itinerary.entries.is_empty())
    if stays_home or not missed.is_empty() {
      issues.push(Issue { problem: :infant_left_out, traveler, entries: missed.sorted() })
    }
  }

  issues
}
