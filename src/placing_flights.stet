// Finds the flights of one traveler that a remark means, or fails with a Problem if that isn't
// clear.
part placing_flight_rules

import ./flights { Flight }
import ./indexes { distinct, index_of }
import ./itineraries { Itinerary }
import ./journeys { Journey }
import ./pairings { is_active }
import ./remarks { Which }
import ./review { Problem }

// Discarded entries count here. A request may be from someone who has since left the flight, so it
// can't pass to whoever remains.
pub fn concerns(flights: [Flight], traveler: Size, which: Which) -> Bool {
  claim result == was_booked_on(flights, traveler, which)

  if which == Which {} { return true }
  if not which.numbers.is_empty() {
    return which.numbers.any(number => {
      index_of(number, flights.size) is some(entry) and flights[entry].lists(traveler)
    })
  }

  listed = flights.filter(flight => flight.lists(traveler))
  if which.designator is none and which.route is some(route) {
    return listed.any(flight => flight.origin == route.origin and is_on_day(which, flight))
      and listed.any(flight => flight.destination == route.destination)
  }

  listed.any(flight => describes(which, flight))
}

// Returns the traveler's active entries that the references mean. No reference means all of them.
pub fn entries_meant(
  flights: [Flight],
  itinerary: Itinerary,
  traveler: Size,
  which: Which,
) -> List<Size> {
  proved require itinerary.is_exact(flights, traveler)
  claim if succeeds {
    every entry in result { itinerary.entries.has(entry) }
  }

  claim succeeds == are_flights_clear(flights, itinerary, traveler, which)
  claim if succeeds {
    not result.is_empty() and every entry: Size {
      result.has(entry) == is_meant(flights, itinerary, traveler, which, entry)
    }
  }

  // My remark never moves to a flight that goes somewhere else, or covers just part of the way.
  claim if succeeds { goes_nowhere_else(flights, traveler, which, result) }
  claim if succeeds { goes_all_the_way(flights, traveler, which, result) } by {
    clear_references_go_all_the_way(flights, itinerary, traveler, which, result)
  }

  if which == Which {} {
    if itinerary.entries.is_empty() { fail Problem.no_such_flight }
    return itinerary.entries
  }

  if which.numbers.is_empty() {
    return entries_described(flights, itinerary, traveler, which)
  }

  distinct(which.numbers.map(number => entry_numbered(flights, itinerary, traveler, which, number)))
}

fn entry_numbered(
  flights: [Flight],
  itinerary: Itinerary,
  traveler: Size,
  which: Which,
  number: Int,
) -> Size {
  proved require itinerary.is_exact(flights, traveler)
  claim succeeds
    == (is_described(flights, traveler, which, number - 1)
      and has_one_replacement(flights, traveler, number - 1))
  claim if succeeds { itinerary.entries.has(result) }
  claim if succeeds {
    every active: Size {
      (active == result) == replaces(flights, traveler, active, number - 1)
    }
  }

  entry = index_of(number, flights.size) else fail Problem.no_such_flight
  if not (flights[entry].lists(traveler) and describes(which, flights[entry])) {
    fail Problem.no_such_flight
  }

  replacements = replacements_of(flights, itinerary, traveler, entry)
  prove every active in replacements { replaces(flights, traveler, active, entry) }
  only_one(replacements, :flight_discarded)
}

// A description has a reading for each journey that it spans, and for each entry that it reaches.
fn entries_described(
  flights: [Flight],
  itinerary: Itinerary,
  traveler: Size,
  which: Which,
) -> List<Size> {
  proved require itinerary.is_exact(flights, traveler)
  proved require which.numbers.is_empty() and not gives_no_flight(which)
  claim if succeeds {
    every entry in result { itinerary.entries.has(entry) }
  }

  claim succeeds == are_flights_clear(flights, itinerary, traveler, which)
  claim if succeeds {
    not result.is_empty() and every entry: Size {
      result.has(entry) == is_meant(flights, itinerary, traveler, which, entry)
    }
  }

  var readings = journeys_described(flights, itinerary, which)
  spec spanned = readings
  Reach { entries: reached, has_lost_entry } = take reach_of(flights, itinerary, traveler, which)
  prove every reading in spanned {
    every entry in reading { itinerary.entries.has(entry) }
  }

  for done, entry in reached {
    invariant spanned.is_prefix_of(readings)
    invariant every earlier in reached[..done] { readings.has([earlier]) }
    invariant every at in spanned.size..readings.size {
      readings[at].size == 1
        and reached.has(readings[at][0])
        and (at == 0 or readings[at] != readings[0])
    }

    readings.push_unique([entry])
  }

  prove every at in spanned.size..readings.size {
    is_reached(flights, traveler, which, readings[at][0])
  }

  prove if readings.size > 1 and spanned.size == 0 { readings[0][0] != readings[1][0] }
  prove if readings.size > 1 and spanned.size == 1 { spanned[0] != [readings[1][0]] }
  prove if readings.size > 1 { not has_one_reading(flights, itinerary, traveler, which) } by {
    cases spanned.size == 0
  }

  entries = only_one(readings, if has_lost_entry { :flight_discarded } else { :no_such_flight })

  // With no route, nothing says that these go as far as the lost entry did.
  if has_lost_entry and which.route is none { fail Problem.ambiguous_flight }
  entries
}

// What replaces the entries that a description fits. One is lost if nothing replaces it.
data Reach { entries: List<Size>, has_lost_entry: Bool }

// The entries may have repeats.
fn reach_of(flights: [Flight], itinerary: Itinerary, traveler: Size, which: Which) -> Reach {
  proved require itinerary.is_exact(flights, traveler)
  claim every active: Size {
    result.entries.has(active) == is_reached(flights, traveler, which, active)
  }

  claim result.has_lost_entry == fits_lost_entry(flights, traveler, which)

  var entries = List<Size>(), has_lost_entry = false
  for entry, flight in flights {
    invariant every active: Size {
      entries.has(active) == any earlier in 0..entry {
        is_described(flights, traveler, which, earlier)
          and replaces(flights, traveler, active, earlier)
      }
    }

    invariant has_lost_entry == any earlier in 0..entry {
      is_described(flights, traveler, which, earlier) and is_lost(flights, traveler, earlier)
    }

    if not (flight.lists(traveler) and describes(which, flight)) { continue }
    replacements = replacements_of(flights, itinerary, traveler, entry)
    prove replacements.is_empty() or replaces(flights, traveler, replacements[0], entry)
    if replacements.is_empty() { has_lost_entry = true }
    entries.append(replacements)
  }

  Reach { entries, has_lost_entry }
}

fn only_one<T: Copy>(choices: [T], if_none: Problem) -> T {
  if choices.size > 1 { fail Problem.ambiguous_flight }
  choices.first() else fail if_none
}

// An active entry is its own replacement. For a discarded one, the same flight comes before a
// rebooking under another number.
fn replacements_of(
  flights: [Flight],
  itinerary: Itinerary,
  traveler: Size,
  entry: Size,
) -> List<Size> {
  proved require itinerary.is_exact(flights, traveler)
  claim every active: Size {
    result.count(each => each == active)
      == if replaces(flights, traveler, active, entry) { 1 } else { 0 }
  }

  if itinerary.entries.has(entry) { return [entry] }
  discarded = flights[entry]
  same = itinerary.entries.filter(active => {
    flights[active].designator == discarded.designator and can_replace(flights[active], discarded)
  })

  if not same.is_empty() { return same }
  itinerary.entries.filter(active => can_replace(flights[active], discarded))
}

// The flight is on the same route and local day.
fn can_replace(flight: Flight, discarded: Flight) -> Bool {
  flight.origin == discarded.origin
    and flight.destination == discarded.destination
    and flight.leaves_on_day_of(discarded)
}

// A route with no flight number may give the two ends of a whole journey.
fn journeys_described(flights: [Flight], itinerary: Itinerary, which: Which) -> List<List<Size>> {
  claim result == itinerary.journeys
    .filter(journey => spans_journey(flights, which, journey))
    .map(journey => journey.entries)

  route = which.route else return []
  if which.designator is not none { return [] }

  itinerary.journeys
    .filter(journey => {
      flights[journey.first()].origin == route.origin
        and flights[journey.last()].destination == route.destination
        and is_on_day(which, flights[journey.first()])
    })
    .map(journey => journey.entries)
}

fn describes(which: Which, flight: Flight) -> Bool {
  claim result == fits(which, flight)

  if which.designator is some(designator) and designator != flight.designator { return false }
  if which.route is some(route)
      and (route.origin != flight.origin or route.destination != flight.destination) {
    return false
  }

  is_on_day(which, flight)
}

fn is_on_day(which: Which, flight: Flight) -> Bool {
  wanted = which.day else return true
  date = flight.departs.date()
  date.day == wanted.day and date.month == wanted.month
}
