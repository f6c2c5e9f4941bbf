// Which flights a remark means, and when that's clear. These say it without the lists that the code
// builds.
part of placing_flights

pub spec fn is_flying(flights: [Flight], traveler: Size) -> Bool {
  any entry: Size { is_active(flights, entry, traveler) }
}

// Discarded entries count, and so do any two entries that could be the ends of a route.
pub spec fn was_booked_on(flights: [Flight], traveler: Size, which: Which) -> Bool {
  opaque
  if gives_no_flight(which) { return true }
  if not which.numbers.is_empty() {
    return any number in which.numbers {
      1 <= number <= flights.size and flights[number - 1].lists(traveler)
    }
  }

  any first in flights {
    first.lists(traveler)
      and (fits(which, first)
        or any last in flights { last.lists(traveler) and spans(which, first, last) })
  }
}

spec fn gives_no_flight(which: Which) -> Bool {
  which.numbers.is_empty()
    and which.designator is none
    and which.day is none
    and which.route is none
}

spec fn fits(which: Which, flight: Flight) -> Bool {
  (if which.designator is some(designator) { designator == flight.designator })
    and (if which.route is some(route) {
      route.origin == flight.origin and route.destination == flight.destination
    })
    and fits_day(which, flight)
}

spec fn spans(which: Which, first: Flight, last: Flight) -> Bool {
  which.designator is none
    and which.route is some(route)
    and route.origin == first.origin
    and route.destination == last.destination
    and fits_day(which, first)
}

spec fn fits_day(which: Which, flight: Flight) -> Bool {
  if which.day is some(wanted) {
    flight.departs.date().day == wanted.day and flight.departs.date().month == wanted.month
  }
}

// The references mean this active entry of the traveler's.
pub spec fn is_meant(
  flights: [Flight],
  itinerary: Itinerary,
  traveler: Size,
  which: Which,
  entry: Size,
) -> Bool {
  opaque
  if gives_no_flight(which) { return is_active(flights, entry, traveler) }
  if not which.numbers.is_empty() {
    return any number in which.numbers { replaces(flights, traveler, entry, number - 1) }
  }

  is_reached(flights, traveler, which, entry) or any journey in itinerary.journeys {
    spans_journey(flights, which, journey) and journey.entries.has(entry)
  }
}

pub spec fn are_flights_clear(
  flights: [Flight],
  itinerary: Itinerary,
  traveler: Size,
  which: Which,
) -> Bool {
  opaque
  if gives_no_flight(which) { return is_flying(flights, traveler) }
  if not which.numbers.is_empty() {
    return every number in which.numbers {
      is_described(flights, traveler, which, number - 1)
        and has_one_replacement(flights, traveler, number - 1)
    }
  }

  has_one_reading(flights, itinerary, traveler, which)
    and (which.route is not none or not fits_lost_entry(flights, traveler, which))
}

spec fn fits_lost_entry(flights: [Flight], traveler: Size, which: Which) -> Bool {
  any entry in 0..flights.size {
    is_described(flights, traveler, which, entry) and is_lost(flights, traveler, entry)
  }
}

spec fn is_lost(flights: [Flight], traveler: Size, entry: Int) -> Bool {
  every active: Size { not replaces(flights, traveler, active, entry) }
}

// A description has to fit one flight or one journey, or a flight that is a whole journey.
spec fn has_one_reading(
  flights: [Flight],
  itinerary: Itinerary,
  traveler: Size,
  which: Which,
) -> Bool {
  spanned = itinerary.journeys.filter(journey => spans_journey(flights, which, journey))
  if spanned.size > 1 { return false }
  if spanned.size == 1 {
    return every entry: Size {
      if is_reached(flights, traveler, which, entry) { spanned[0].entries == [entry] }
    }
  }

  (any entry: Size { is_reached(flights, traveler, which, entry) })
    and every first: Size, second: Size {
      if is_reached(flights, traveler, which, first)
          and is_reached(flights, traveler, which, second) {
        first == second
      }
    }
}

spec fn spans_journey(flights: [Flight], which: Which, journey: Journey) -> Bool {
  journey.entries.first() is some(first_entry)
    and journey.entries.last() is some(last_entry)
    and flights.get(first_entry) is some(first)
    and flights.get(last_entry) is some(last)
    and spans(which, first, last)
}

spec fn is_described(flights: [Flight], traveler: Size, which: Which, entry: Int) -> Bool {
  0 <= entry < flights.size and flights[entry].lists(traveler) and fits(which, flights[entry])
}

spec fn is_reached(flights: [Flight], traveler: Size, which: Which, active: Size) -> Bool {
  any entry in 0..flights.size {
    is_described(flights, traveler, which, entry) and replaces(flights, traveler, active, entry)
  }
}

// An active entry replaces itself. A discarded one only moves to a flight with its destination:
// the same flight, or if there's none, a rebooking on the same route and local day.
spec fn replaces(flights: [Flight], traveler: Size, active: Size, entry: Int) -> Bool {
  opaque
  if not (0 <= entry < flights.size and is_active(flights, active, traveler)) { return false }
  if is_active(flights, entry, traveler) { return active == entry }
  if flights[active].destination != flights[entry].destination { return false }
  if any same: Size {
    is_active(flights, same, traveler)
      and flights[same].is_same_as(flights[entry])
      and flights[same].destination == flights[entry].destination
  } {
    return flights[active].is_same_as(flights[entry])
  }

  flights[active].origin == flights[entry].origin
    and flights[active].leaves_on_day_of(flights[entry])
}

spec fn has_one_replacement(flights: [Flight], traveler: Size, entry: Int) -> Bool {
  (any active: Size { replaces(flights, traveler, active, entry) })
    and every first: Size, second: Size {
      if replaces(flights, traveler, first, entry) and replaces(flights, traveler, second, entry) {
        first == second
      }
    }
}

// The references point to this entry of the traveler's, which may have been discarded.
spec fn points_to(flights: [Flight], traveler: Size, which: Which, entry: Int) -> Bool {
  not gives_no_flight(which)
    and is_described(flights, traveler, which, entry)
    and (which.numbers.is_empty() or which.numbers.has(entry + 1))
}

// Each of these entries lands where one does that the references point to. That needn't hold of a
// remark that's for every flight, or of a route, which may be a whole journey.
spec fn goes_nowhere_else(
  flights: [Flight],
  traveler: Size,
  which: Which,
  entries: [Size],
) -> Bool {
  gives_no_flight(which)
    or (which.numbers.is_empty() and which.route is not none)
    or every entry in entries {
      any given, flight in flights {
        points_to(flights, traveler, which, given)
          and flights.get(entry)?.destination == flight.destination
      }
    }
}

// Wherever an entry lands that the references point to, so does one of these.
spec fn goes_all_the_way(flights: [Flight], traveler: Size, which: Which, entries: [Size]) -> Bool {
  every given, flight in flights {
    if points_to(flights, traveler, which, given) {
      any entry in entries { flights.get(entry)?.destination == flight.destination }
    }
  }
}

proof fn clear_references_go_all_the_way(
  flights: [Flight],
  itinerary: Itinerary,
  traveler: Size,
  which: Which,
  entries: [Size],
) {
  require are_flights_clear(flights, itinerary, traveler, which)
  require every entry: Size {
    entries.has(entry) == is_meant(flights, itinerary, traveler, which, entry)
  }

  claim goes_all_the_way(flights, traveler, which, entries)
}
