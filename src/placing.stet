// Works out which travelers and flights a remark means. Where there's more than one reading, these
// functions fail with a Problem and don't guess.
import ./bookings { Booking }
import ./flights { Flight }
import ./itineraries { Itinerary, are_exact }
import ./names { Name }
import ./pairings { Pairing, is_active }
import ./remarks { Remark, Which, Who }
import ./review { Problem }

// A remark is placed for everyone and every flight that it names, or not at all.
pub fn place_service(booking: Booking, itineraries: [Itinerary], remark: Remark) -> List<Pairing> {
  proved require are_exact(booking, itineraries)
  claim if succeeds {
    not result.is_empty() and every pairing in result {
      pairing.traveler < booking.names.size
        and is_active(booking.flights, pairing.entry, pairing.traveler)
    }
  }

  var pairings = List<Pairing>()
  for traveler in travelers_served(booking, itineraries, remark) {
    for entry in entries_meant(booking.flights, itineraries[traveler], traveler, remark.which) {
      pairings.push(Pairing { traveler, entry })
    }
  }

  if pairings.is_empty() { fail Problem.no_such_traveler }
  pairings
}

fn travelers_served(booking: Booking, itineraries: [Itinerary], remark: Remark) -> List<Size> {
  numbered = travelers_numbered(booking, remark.who)
  named = travelers_named(booking, remark.who)
  if numbered.is_empty() and named.is_empty() {
    return travelers_implied(booking, itineraries, remark)
  }

  if remark.who.is_everyone { fail Problem.travelers_disagree }
  if named.is_empty() { return numbered }
  if numbered.is_empty() or numbered == named { named } else { fail Problem.travelers_disagree }
}

// With no name, a baby meal is for an infant, and anything else is for someone with a seat.
fn travelers_implied(booking: Booking, itineraries: [Itinerary], remark: Remark) -> List<Size> {
  candidates = booking.travelers().filter(traveler => {
    (booking.names[traveler].kind is :infant) == (remark.code == "BBML")
      and concerns(booking.flights, traveler, remark.which)
  })

  if remark.who.is_everyone {
    return candidates.filter(traveler => not itineraries[traveler].entries.is_empty())
  }

  if candidates.size > 1 { fail Problem.ambiguous_traveler }
  if candidates.is_empty() and remark.which != Which {} { fail Problem.no_such_flight }
  candidates
}

pub fn travelers_numbered(booking: Booking, who: Who) -> List<Size> {
  distinct(
    who.numbers.map(
      number => index_of(number, booking.names.size) else fail Problem.no_such_traveler
    )
  )
}

pub fn travelers_named(booking: Booking, who: Who) -> List<Size> {
  distinct(who.names.map(name => traveler_named(booking, name)))
}

fn traveler_named(booking: Booking, name: Name) -> Size {
  match booking.travelers().filter(traveler => booking.names[traveler].fits(name)) {
    [] => fail Problem.no_such_traveler
    [traveler] => traveler
    else => fail Problem.ambiguous_traveler
  }
}

// Discarded entries count here. A request may be from someone who has since left the flight, so it
// can't pass to whoever remains.
fn concerns(flights: [Flight], traveler: Size, which: Which) -> Bool {
  if which == Which {} { return true }
  if not which.numbers.is_empty() {
    return which.numbers.any(number => {
      index_of(number, flights.size) is some(entry) and flights[entry].lists(traveler)
    })
  }

  listed = flights.filter(flight => flight.lists(traveler))
  if which.designator is none and which.route is some(route) {
    return listed.any(flight => flight.origin == route.origin and is_on_day(which, flight))
      and listed.any(flight => flight.destination == route.destination)
  }

  listed.any(flight => describes(which, flight))
}

// Returns the traveler's active entries that the references mean. No reference means all of them.
pub fn entries_meant(
  flights: [Flight],
  itinerary: Itinerary,
  traveler: Size,
  which: Which,
) -> List<Size> {
  proved require itinerary.is_exact(flights, traveler)
  claim if succeeds {
    every entry in result { itinerary.entries.has(entry) }
  }

  if which == Which {} {
    if itinerary.entries.is_empty() { fail Problem.no_such_flight }
    return itinerary.entries
  }

  if which.numbers.is_empty() {
    return entries_described(flights, itinerary, traveler, which)
  }

  distinct(which.numbers.map(number => {
    entry = index_of(number, flights.size) else fail Problem.no_such_flight
    if not (flights[entry].lists(traveler) and describes(which, flights[entry])) {
      fail Problem.no_such_flight
    }

    only_reading(successors(flights, itinerary, entry), :flight_discarded)
  }))
}

fn entries_described(
  flights: [Flight],
  itinerary: Itinerary,
  traveler: Size,
  which: Which,
) -> List<Size> {
  proved require itinerary.is_exact(flights, traveler)
  claim if succeeds {
    every entry in result { itinerary.entries.has(entry) }
  }

  var readings = journeys_described(flights, itinerary, which), if_none = Problem.no_such_flight
  for entry, flight in flights {
    invariant every reading in readings {
      every active in reading { itinerary.entries.has(active) }
    }

    if not (flight.lists(traveler) and describes(which, flight)) { continue }
    if_none = :flight_discarded
    for successor in successors(flights, itinerary, entry) { readings.push_unique([successor]) }
  }

  only_reading(readings, if_none)
}

fn only_reading<T: Copy>(readings: [T], if_none: Problem) -> T {
  if readings.size > 1 { fail Problem.ambiguous_flight }
  readings.first() else fail if_none
}

// Returns the active entries that may stand for this one: itself, or else the same flight, or else
// a rebooking on the same route and local day.
fn successors(flights: [Flight], itinerary: Itinerary, entry: Size) -> List<Size> {
  if itinerary.entries.has(entry) { return [entry] }
  discarded = flights[entry]
  same = itinerary.entries.filter(active => flights[active].is_same_as(discarded))
  if not same.is_empty() { return same }

  itinerary.entries.filter(active => {
    flights[active].origin == discarded.origin
      and flights[active].destination == discarded.destination
      and flights[active].departs.date() == discarded.departs.date()
  })
}

// A route with no flight number may give the two ends of a whole journey.
fn journeys_described(flights: [Flight], itinerary: Itinerary, which: Which) -> List<List<Size>> {
  route = which.route else return []
  if which.designator is not none { return [] }

  itinerary.journeys
    .filter(journey => {
      flights[journey.first()].origin == route.origin
        and flights[journey.last()].destination == route.destination
        and is_on_day(which, flights[journey.first()])
    })
    .map(journey => journey.entries)
}

fn describes(which: Which, flight: Flight) -> Bool {
  if which.designator is some(designator) and designator != flight.designator { return false }
  if which.route is some(route)
      and (route.origin != flight.origin or route.destination != flight.destination) {
    return false
  }

  is_on_day(which, flight)
}

fn is_on_day(which: Which, flight: Flight) -> Bool {
  wanted = which.day else return true
  date = flight.departs.date()
  date.day == wanted.day and date.month == wanted.month
}

fn index_of(number: Int, count: Size) -> Size? {
  if 1 <= number <= count { number - 1 } else { none }
}

fn distinct(take indexes: List<Size>) -> List<Size> {
  indexes.sort()
  indexes.dedup()
  indexes
}
