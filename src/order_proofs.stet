// The proof that writing out a plan keeps the promises in order_rules.stet.
part of orders

spec fn ReviewItem.reports(self, booking: Booking, kept: [Text?], issue: Issue) -> Bool {
  @problem == issue.problem
    and @holds_order == issue.holds_order
    and (if issue.remark is some(index) { @quotes(booking, kept, index) })
    and (if issue.traveler is some(traveler) { @traveler == traveler + 1 })
    and @entries.size == issue.entries.size
    and every at, entry in issue.entries { @entries[at] == entry + 1 }
}

// The leg has what the plan decided for this pairing.
spec fn Leg.follows(self, booking: Booking, plan: Plan, pairing: Pairing) -> Bool {
  @entry == pairing.entry + 1
    and @copies_entry(booking.flights)
    and (if plan.laps.get(pairing) is some(lap) {
      @on_lap_of == lap.traveler + 1
    } else {
      @on_lap_of is none
    })
    and (every service in @services { service.has_remarks() })
    and every index: Size, request: Request {
      provides(@services, index, request)
        == (plan.services.records(pairing, index, request)
          and not plan.services.has_other_meal(pairing, request))
    }
}

spec fn legs_follow(
  legs: [Leg],
  booking: Booking,
  plan: Plan,
  traveler: Size,
  entries: [Size],
) -> Bool {
  legs.size == entries.size
    and every at, entry in entries { legs[at].follows(booking, plan, Pairing { traveler, entry }) }
}

proof fn journeys_follow(
  written: [Journey],
  booking: Booking,
  plan: Plan,
  traveler: Size,
  planned: [journeys.Journey],
) {
  require written.size == planned.size
  require every at, journey in planned {
    legs_follow(written[at].flights, booking, plan, traveler, journey.entries)
  }

  claim legs_follow(
    written.flat_map(journey => journey.flights),
    booking,
    plan,
    traveler,
    planned.flat_map(journey => journey.entries),
  )

  if planned.size > 0 {
    journeys_follow(
      written[..written.size - 1],
      booking,
      plan,
      traveler,
      planned[..planned.size - 1],
    )
  }
}

proof fn counts_agree(legs: [Leg], entries: [Size], entry: Int) {
  require legs.size == entries.size, every at, each in entries { legs[at].entry == each + 1 }
  claim legs.count(leg => leg.entry == entry + 1) == entries.count(each => each == entry)

  if legs.size > 0 {
    counts_agree(legs[..legs.size - 1], entries[..entries.size - 1], entry)
  }
}

proof fn traveler_pairs_once(
  booking: Booking,
  plan: Plan,
  index: Size,
  traveler: Traveler,
  entry: Int,
) {
  require are_exact(booking, plan.itineraries), index < booking.names.size
  require legs_follow(traveler.legs(), booking, plan, index, plan.itineraries[index].entries)
  claim traveler.legs().count(leg => leg.entry == entry + 1)
    == if is_active(booking.flights, entry, index) { 1 } else { 0 }

  counts_agree(traveler.legs(), plan.itineraries[index].entries, entry)
}

spec fn Order.follows(self, booking: Booking, plan: Plan) -> Bool {
  are_exact(booking, plan.itineraries)
    and @locator == booking.locator
    and @travelers.size == booking.names.size
    and every index, traveler in @travelers {
      traveler.is_named(booking, index)
        and traveler.lists_discards(booking.flights, index)
        and legs_follow(traveler.legs(), booking, plan, index, plan.itineraries[index].entries)
    }
}

proof fn order_keeps_rules(booking: Booking, plan: Plan, order: Order) {
  require order.follows(booking, plan)
  claim has_each_pairing_once(booking, order)
  claim copies_booking(booking, order)
  claim if all_linked(booking, plan.laps) and all_leave_together(booking.flights, plan.laps) {
    has_every_lap(booking, order)
  }

  claim if none_shared(booking.flights, plan.laps) { shares_no_lap(booking, order) }

  prove every index, traveler in order.travelers {
    every entry: Int {
      traveler.legs().count(leg => leg.entry == entry + 1)
        == if is_active(booking.flights, entry, index) { 1 } else { 0 }
    }
  } by {
    traveler_pairs_once(booking, plan, index, traveler, entry)
  }
}

// Each active pairing has a leg, and each leg is an active pairing's.
proof fn legs_are_pairings(booking: Booking, plan: Plan, order: Order, pairing: Pairing) {
  require order.follows(booking, plan), pairing.traveler < order.travelers.size
  claim every leg in order.travelers[pairing.traveler].legs() {
    if leg.entry == pairing.entry + 1 {
      leg.follows(booking, plan, pairing)
        and is_active(booking.flights, pairing.entry, pairing.traveler)
    }
  }

  claim if is_active(booking.flights, pairing.entry, pairing.traveler) {
    any leg in order.travelers[pairing.traveler].legs() { leg.entry == pairing.entry + 1 }
  }
}

proof fn order_has_services(booking: Booking, kept: [Text?], plan: Plan, order: Order) {
  require order.follows(booking, plan)
  require records_just_what_is_asked(booking, plan.itineraries, kept, plan.services)
  claim has_just_what_is_asked(booking, kept, order, plan.itineraries)

  prove every pairing: Pairing, request: Request {
    plan.services.has_other_meal(pairing, request)
      == is_other_meal_asked(booking, kept, plan.itineraries, pairing, request)
  }
}

proof fn order_has_assistance(booking: Booking, kept: [Text?], plan: Plan, order: Order) {
  require order.follows(booking, plan),
    records_just_what_is_asked(booking, plan.itineraries, kept, plan.services)
  require places_or_queues(booking, plan.itineraries, kept, plan.issues)
  claim any_holds_firmly(plan.issues) or has_all_assistance(kept, order)

  prove every pairing: Pairing, index: Size, request: Request {
    if pairing.traveler < booking.names.size
        and is_active(booking.flights, pairing.entry, pairing.traveler)
        and request.category == :assistance
        and plan.services.records(pairing, index, request) {
      any leg in order.travelers[pairing.traveler].legs() { leg.assists(index, request.code) }
    }
  } by {
    legs_are_pairings(booking, plan, order, pairing)
  }
}

proof fn leg_has_assistance(booking: Booking, plan: Plan, pairing: Pairing, leg: Leg, code: Text) {
  require leg.follows(booking, plan, pairing)
  claim leg.has_assistance(code) == plan.services.assists(pairing, code)

  if leg.services.find_where(service => service.kind == :assistance and service.code == code)
      is some(at) {
    service = leg.services[at]
    request = Request { category: :assistance, code, note: service.note }
    prove provides(leg.services, service.remarks[0] - 1, request)
  }
}

proof fn legs_confirm_assistance(booking: Booking, plan: Plan, traveler: Size, legs: [Leg]) {
  require are_exact(booking, plan.itineraries), traveler < booking.names.size
  require legs_follow(legs, booking, plan, traveler, plan.itineraries[traveler].entries)
  claim is_assistance_confirmed(legs) == every entry: Size {
    not is_unassisted(booking.flights, plan.services, traveler, entry)
  }

  entries = plan.itineraries[traveler].entries
  prove every entry: Size {
    entries.has(entry) == is_active(booking.flights, entry, traveler)
  }

  prove every at, entry in entries {
    every code: Text {
      legs[at].has_assistance(code) == plan.services.assists(Pairing { traveler, entry }, code)
    }
  } by {
    leg_has_assistance(booking, plan, Pairing { traveler, entry }, legs[at], code)
  }
}

proof fn order_confirms_assistance(booking: Booking, plan: Plan, order: Order) {
  require order.follows(booking, plan)
  claim every index, traveler in order.travelers {
    is_assistance_confirmed(traveler.legs()) == every entry: Size {
      not is_unassisted(booking.flights, plan.services, index, entry)
    }
  } by {
    legs_confirm_assistance(booking, plan, index, traveler.legs())
  }
}

// An acceptance takes no remark out of the queue, and lifts no firm hold.
proof fn settling_keeps_issues(
  booking: Booking,
  kept: [Text?],
  plan: Plan,
  decisions: [Decision],
  settled: Settled,
) {
  require settled.settles(booking, decisions, plan.issues)
  require places_or_queues(booking, plan.itineraries, kept, plan.issues)
  require plan.services.queues_clashes(plan.issues)
  claim places_or_queues(booking, plan.itineraries, kept, settled.queue)
  claim plan.services.queues_clashes(settled.queue)
}

proof fn settling_waives_assistance(
  booking: Booking,
  plan: Plan,
  order: Order,
  decisions: [Decision],
  settled: Settled,
) {
  require order.follows(booking, plan), queues_unassisted(booking, plan.services, plan.issues)
  require settled.settles(booking, decisions, plan.issues),
    are_judged(booking, decisions, settled.verdicts)
  claim any_holds(settled.queue)
    == (any_holds_firmly(plan.issues)
      or has_vital_stale(booking, decisions)
      or not confirms_assistance(order, decisions, settled.verdicts))

  order_confirms_assistance(booking, plan, order)
  prove every issue in plan.issues {
    if is_accepted(booking, decisions, issue) {
      issue.traveler is not none and issue.problem.is_acceptable()
    }
  }
}

proof fn order_keeps_remarks(
  booking: Booking,
  kept: [Text?],
  plan: Plan,
  order: Order,
  queue: [Issue],
  review: [ReviewItem],
) {
  require order.follows(booking, plan)
  require records_just_what_is_asked(booking, plan.itineraries, kept, plan.services)
  require places_or_queues(booking, plan.itineraries, kept, queue)
  require plan.services.queues_clashes(queue)
  require review.size == queue.size
  require every at, issue in queue { review[at].reports(booking, kept, issue) }
  claim queues_clashing_meals(booking, kept, plan.itineraries, review)
  claim keeps_every_remark(booking, kept, order, review)

  prove every pairing: Pairing, index: Size {
    if has_clash(queue, index, pairing) {
      any item in review { item.is_clash(booking, kept, index, pairing) }
    }
  }

  prove every pairing: Pairing, index: Size, request: Request {
    if pairing.traveler < booking.names.size
        and is_active(booking.flights, pairing.entry, pairing.traveler)
        and plan.services.records(pairing, index, request)
        and not plan.services.has_other_meal(pairing, request) {
      is_attached(order, index)
    }
  } by {
    legs_are_pairings(booking, plan, order, pairing)
  }
}

proof fn order_lands_with_plan(booking: Booking, plan: Plan, order: Order, as_of: Moment) {
  require order.follows(booking, plan)
  claim has_travel_left(order, as_of) == any itinerary in plan.itineraries {
    any entry in itinerary.entries {
      booking.flights.get(entry) is some(flight) and flight.arrives.instant > as_of
    }
  }
}
