// What `remodel` promises of an order.
part of orders

spec fn Traveler.legs(self) -> [Leg] { @journeys.flat_map(journey => journey.flights) }

spec fn has_each_pairing_once(booking: Booking, order: Order) -> Bool {
  order.travelers.size == booking.names.size and every index, traveler in order.travelers {
    every entry: Int {
      traveler.legs().count(leg => leg.entry == entry + 1)
        == if is_active(booking.flights, entry, index) { 1 } else { 0 }
    }
  }
}

spec fn copies_booking(booking: Booking, order: Order) -> Bool {
  order.locator == booking.locator and every index, traveler in order.travelers {
    traveler.is_named(booking, index)
      and traveler.lists_discards(booking.flights, index)
      and every leg in traveler.legs() { leg.copies_entry(booking.flights) }
  }
}

spec fn Traveler.is_named(self, booking: Booking, index: Size) -> Bool {
  booking.names.get(index) is some(name)
    and @number == index + 1
    and @name == name
    and @kind == name.kind
}

spec fn Traveler.lists_discards(self, flights: [Flight], index: Size) -> Bool {
  every number: Int {
    @discarded_entries.has(number) == is_discarded(flights, number - 1, index)
  }
}

spec fn is_discarded(flights: [Flight], entry: Int, traveler: Size) -> Bool {
  0 <= entry < flights.size
    and flights[entry].lists(traveler)
    and not is_active(flights, entry, traveler)
}

spec fn Leg.copies_entry(self, flights: [Flight]) -> Bool {
  1 <= @entry <= flights.size
    and @flight == flights[@entry - 1].designator
    and @origin == flights[@entry - 1].origin
    and @destination == flights[@entry - 1].destination
    and @departs == flights[@entry - 1].departs
    and @arrives == flights[@entry - 1].arrives
    and @status == flights[@entry - 1].status()
}

spec fn shows_itineraries(booking: Booking, order: Order, itineraries: [Itinerary]) -> Bool {
  order.travelers.size == itineraries.size and every index, traveler in order.travelers {
    traveler.shows(booking.flights, itineraries[index].journeys)
  }
}

spec fn Traveler.shows(self, flights: [Flight], planned: [journeys.Journey]) -> Bool {
  @journeys.size == planned.size
    and every position, journey in @journeys { journey.shows(flights, planned, position) }
}

spec fn Journey.shows(
  self,
  flights: [Flight],
  planned: [journeys.Journey],
  position: Size,
) -> Bool {
  planned.get(position) is some(journey)
    and @flights.size == journey.entries.size
    and @flights.first()?.origin == @origin
    and @flights.last()?.destination == @destination
    and every at, leg in @flights {
      leg.entry == journey.entries[at] + 1
        and is_gap_before(leg.gap_before, flights, planned, position, at)
    }
}

// Every gap inside a journey is a connection. The gap before a journey starts where the last ended.
spec fn is_gap_before(
  gap: Gap?,
  flights: [Flight],
  planned: [journeys.Journey],
  position: Size,
  at: Size,
) -> Bool {
  journey = planned.get(position) else return false
  entry = journey.entries.get(at) else return false
  if at == 0 and journey.gap_before is none { return gap is none }

  before = if at > 0 {
    journey.entries.get(at - 1)
  } else {
    planned.get(position - 1)?.entries.last()
  }

  gap is some(written)
    and (if at > 0 { written.kind == :connection } else { journey.gap_before == written.kind })
    and before is some(previous_entry)
    and flights.get(previous_entry) is some(previous)
    and flights.get(entry) is some(next)
    and written.measures(previous, next)
}

// The minutes are those that really pass, and only a part of a minute is dropped.
spec fn Gap.measures(self, previous: Flight, next: Flight) -> Bool {
  dropped = micros_between(previous, next) - @minutes * micros_per_minute
  -micros_per_minute < dropped < micros_per_minute
    and (if micros_between(previous, next) >= 0 { dropped >= 0 })
    and (if previous.destination == next.origin {
      @overland_from is none
    } else {
      @overland_from == previous.destination
    })
}

spec fn has_every_lap(booking: Booking, order: Order) -> Bool {
  every index, traveler in order.travelers {
    if booking.names.get(index)?.kind == :infant {
      every leg in traveler.legs() { leg.has_lap(booking, index) }
    }
  }
}

spec fn Leg.has_lap(self, booking: Booking, infant: Size) -> Bool {
  any lap: Pairing {
    @on_lap_of == lap.traveler + 1
      and can_hold(booking, lap, @entry - 1)
      and leaves_with(booking.flights, lap, infant, @entry - 1)
  }
}

spec fn has_laps_meant(booking: Booking, order: Order, requests: [LapRequest]) -> Bool {
  every infant: Pairing {
    if order.travelers.get(infant.traveler) is some(traveler) {
      every leg in traveler.legs() {
        if leg.entry == infant.entry + 1 and leg.on_lap_of is some(number) {
          is_infant_pairing(booking, infant) and any lap: Pairing {
            number == lap.traveler + 1 and is_lap_meant(booking, requests, infant, lap)
          }
        }
      }
    }
  }
}

// No two travelers on the same flight are on the same adult's lap, whichever entries list them.
spec fn shares_no_lap(booking: Booking, order: Order) -> Bool {
  every index, traveler in order.travelers {
    every other_index, other in order.travelers {
      if index != other_index {
        are_held_apart(booking.flights, traveler.legs(), other.legs())
      }
    }
  }
}

spec fn are_held_apart(flights: [Flight], legs: [Leg], other_legs: [Leg]) -> Bool {
  every leg in legs {
    every other in other_legs {
      if leg.on_lap_of is not none and leg.on_lap_of == other.on_lap_of {
        1 <= leg.entry <= flights.size
          and 1 <= other.entry <= flights.size
          and not flights[other.entry - 1].is_same_as(flights[leg.entry - 1])
      }
    }
  }
}

spec fn has_just_what_is_asked(
  booking: Booking,
  kept: [Text?],
  order: Order,
  itineraries: [Itinerary],
) -> Bool {
  every pairing: Pairing {
    if order.travelers.get(pairing.traveler) is some(traveler) {
      every leg in traveler.legs() {
        if leg.entry == pairing.entry + 1 {
          leg.has_services_asked(booking, kept, itineraries, pairing)
        }
      }
    }
  }
}

// Two different meals are both left off.
spec fn Leg.has_services_asked(
  self,
  booking: Booking,
  kept: [Text?],
  itineraries: [Itinerary],
  pairing: Pairing,
) -> Bool {
  (every service in @services { service.has_remarks() }) and every index: Size, request: Request {
    provides(@services, index, request)
      == (is_asked(booking, kept, itineraries, index, pairing, request)
        and not is_other_meal_asked(booking, kept, itineraries, pairing, request))
  }
}

spec fn is_asked(
  booking: Booking,
  kept: [Text?],
  itineraries: [Itinerary],
  index: Size,
  pairing: Pairing,
  request: Request,
) -> Bool {
  index < kept.size
    and kept[index] is some(text)
    and asks(booking, itineraries, text, pairing, request)
}

spec fn is_other_meal_asked(
  booking: Booking,
  kept: [Text?],
  itineraries: [Itinerary],
  pairing: Pairing,
  request: Request,
) -> Bool {
  any index: Size, other: Request {
    is_asked(booking, kept, itineraries, index, pairing, other) and request.clashes_with(other)
  }
}

spec fn Service.has_remarks(self) -> Bool {
  not @remarks.is_empty() and every number in @remarks { Size.of(number - 1) is not none }
}

// The remark with this index is behind a service that has this kind, code and note.
spec fn provides(written: [Service], index: Size, request: Request) -> Bool {
  any service in written {
    service.kind == request.category
      and service.code == request.code
      and service.note == request.note
      and service.remarks.has(index + 1)
  }
}

// Each remark with an assistance code is attached, with that code.
spec fn has_all_assistance(decided: [Text?], order: Order) -> Bool {
  every index, remark in decided {
    if remark is some(text) and category_of_remark(text) == :assistance {
      any traveler in order.travelers {
        any leg in traveler.legs() { leg.assists(index, code_of_remark(text)) }
      }
    }
  }
}

spec fn Leg.assists(self, remark: Int, code: Text) -> Bool {
  any service in @services {
    service.kind == :assistance and service.code == code and service.remarks.has(remark + 1)
  }
}

// Any assistance on a traveler's unconfirmed flight is on all of their confirmed flights too,
// unless a reviewer has waived that for them.
spec fn confirms_assistance(order: Order, decisions: [Decision], verdicts: [Verdict]) -> Bool {
  every index, traveler in order.travelers {
    is_assistance_confirmed(traveler.legs()) or is_waived(decisions, verdicts, index)
  }
}

spec fn is_assistance_confirmed(legs: [Leg]) -> Bool {
  every leg in legs {
    every other in legs {
      if leg.status == :confirmed and other.status != :confirmed {
        every code: Text {
          if other.has_assistance(code) { leg.has_assistance(code) }
        }
      }
    }
  }
}

spec fn Leg.has_assistance(self, code: Text) -> Bool {
  opaque
  any service in @services { service.kind == :assistance and service.code == code }
}

spec fn keeps_every_remark(
  booking: Booking,
  kept: [Text?],
  order: Order,
  review: [ReviewItem],
) -> Bool {
  every index, remark in kept {
    remark is none
      or is_attached(order, index)
      or any item in review { item.quotes(booking, kept, index) }
  }
}

spec fn is_attached(order: Order, index: Size) -> Bool {
  any traveler in order.travelers {
    any leg in traveler.legs() {
      any service in leg.services { service.remarks.has(index + 1) }
    }
  }
}

spec fn ReviewItem.quotes(self, booking: Booking, kept: [Text?], index: Size) -> Bool {
  index < kept.size
    and kept[index] is some(text)
    and @locator == booking.locator
    and @remark == index + 1
    and @text == text
}

spec fn queues_clashing_meals(
  booking: Booking,
  kept: [Text?],
  itineraries: [Itinerary],
  review: [ReviewItem],
) -> Bool {
  every pairing: Pairing, index: Size, request: Request {
    if is_asked(booking, kept, itineraries, index, pairing, request)
        and is_other_meal_asked(booking, kept, itineraries, pairing, request) {
      any item in review { item.is_clash(booking, kept, index, pairing) }
    }
  }
}

spec fn ReviewItem.is_clash(
  self,
  booking: Booking,
  kept: [Text?],
  index: Size,
  pairing: Pairing,
) -> Bool {
  @problem == :meals_conflict
    and @quotes(booking, kept, index)
    and @traveler == pairing.traveler + 1
    and @entries == [pairing.entry + 1]
}

spec fn has_travel_left(order: Order, as_of: Moment) -> Bool {
  any traveler in order.travelers {
    any leg in traveler.legs() { leg.arrives.instant > as_of }
  }
}
