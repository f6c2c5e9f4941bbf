// Writes a plan out as an order's travelers, and an issue as a review item.
part of orders

fn traveler_of(booking: Booking, plan: Plan, traveler: Size) -> Traveler {
  proved require are_exact(booking, plan.itineraries) and traveler < booking.names.size
  claim result.is_named(booking, traveler) and result.lists_discards(booking.flights, traveler)
  claim legs_follow(result.legs(), booking, plan, traveler, plan.itineraries[traveler].entries)
  claim result.shows(booking.flights, plan.itineraries[traveler].journeys)

  itinerary = plan.itineraries[traveler]
  written = List.filled_by(itinerary.journeys.size, at => journey_of(booking, plan, traveler, at))
  proof journeys_follow(written, booking, plan, traveler, itinerary.journeys)
  Traveler {
    number: traveler + 1,
    name: booking.names[traveler],
    kind: booking.names[traveler].kind,
    journeys: written,
    discarded_entries: discarded_numbers(booking.flights, itinerary, traveler),
  }
}

fn discarded_numbers(flights: [Flight], itinerary: Itinerary, traveler: Size) -> List<Int> {
  proved require itinerary.is_exact(flights, traveler)
  claim every number: Int {
    result.has(number) == is_discarded(flights, number - 1, traveler)
  }

  var numbers = List<Int>()
  for entry, flight in flights {
    invariant every number: Int {
      numbers.has(number) == (number <= entry and is_discarded(flights, number - 1, traveler))
    }

    if flight.lists(traveler) and not itinerary.entries.has(entry) { numbers.push(entry + 1) }
  }

  numbers
}

fn journey_of(booking: Booking, plan: Plan, traveler: Size, position: Size) -> Journey {
  proved require traveler < plan.itineraries.size
    and position < plan.itineraries[traveler].journeys.size
  claim legs_follow(
    result.flights,
    booking,
    plan,
    traveler,
    plan.itineraries[traveler].journeys[position].entries,
  )
  claim result.shows(booking.flights, plan.itineraries[traveler].journeys, position)

  planned = plan.itineraries[traveler].journeys
  journey = planned[position]
  Journey {
    origin: booking.flights[journey.first()].origin,
    destination: booking.flights[journey.last()].destination,
    flights: List.filled_by(journey.entries.size, at => {
      gap = gap_before(booking.flights, planned, position, at)
      leg_of(booking, plan, Pairing { traveler, entry: journey.entries[at] }, gap)
    }),
  }
}

fn leg_of(booking: Booking, plan: Plan, pairing: Pairing, gap: Gap?) -> Leg {
  claim result.follows(booking, plan, pairing) and result.gap_before == gap

  flight = booking.flights[pairing.entry]
  Leg {
    entry: pairing.entry + 1,
    flight: flight.designator,
    origin: flight.origin,
    destination: flight.destination,
    departs: flight.departs,
    arrives: flight.arrives,
    status: flight.status(),
    gap_before: gap,
    on_lap_of: plan.laps.get(pairing).map(lap => lap.traveler + 1),
    services: services_of(plan.services.attached_to(pairing)),
  }
}

fn services_of(attached: [services.Service]) -> List<Service> {
  claim every service in result { service.has_remarks() }
  claim every index: Size, request: Request {
    provides(result, index, request) == has_remark(attached, index, request)
  }

  attached.map(service => Service {
    kind: service.request.category,
    code: service.request.code,
    note: service.request.note,
    remarks: service.remarks.map(remark => remark + 1),
  })
}

// Returns the gap before the flight at `at` in the journey at `position`. There's none for the
// traveler's first flight, or for an alternative.
fn gap_before(flights: [Flight], planned: [journeys.Journey], position: Size, at: Size) -> Gap? {
  claim is_gap_before(result, flights, planned, position, at)

  journey = planned[position]
  next = flights[journey.entries[at]]
  if at > 0 {
    return gap_between(flights[journey.entries[at - 1]], next, :connection)
  }

  kind = try journey.gap_before
  gap_between(flights[planned[position - 1].last()], next, kind)
}

fn gap_between(previous: Flight, next: Flight, kind: journeys.Gap) -> Gap {
  claim result.kind == kind and result.measures(previous, next)

  Gap {
    kind,
    minutes: journeys.time_between(previous, next).seconds() / 60,
    overland_from: if previous.destination == next.origin { none } else { previous.destination },
  }
}

fn review_item(booking: Booking, kept: [Text?], issue: Issue) -> ReviewItem {
  claim result.reports(booking, kept, issue)

  ReviewItem {
    locator: booking.locator,
    version: booking.version,
    problem: issue.problem,
    holds_order: issue.holds_order,
    explanation: issue.problem.explanation,
    remark: issue.remark.map(remark => remark + 1),
    text: issue.remark.map(remark => kept[remark] else panic("a dismissed remark is never queued")),
    traveler: issue.traveler.map(traveler => traveler + 1),
    entries: issue.entries.map(entry => entry + 1),
    decision: issue.decision,
  }
}
