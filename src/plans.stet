// Works out one booking's itineraries, services and laps, and the issues that they raise.
// Reviewers' decisions are settling's job, and the orders module writes the plan out.
part plan_rules

import ./assistance { queues_unassisted, unconfirmed_assistance }
import ./bookings { Booking }
import ./codes { mentions_assistance }
import ./itineraries { Itinerary, all_grouped, are_exact }
import ./laps {
  LapRequest, all_leave_together, all_linked, are_as_meant, can_link_all, can_request_lap,
  has_lap_in_doubt, is_given_as, is_named_for, laps_in_doubt, left_out_infants, link_infants,
  none_shared, read_lap_request, requests_lap,
}
import ./limits { Limits }
import ./pairings { Pairing, has_unclear_day, is_active, unclear_days }
import ./placing { can_serve, place_service, serves }
import ./remarks {
  category_of_remark, code_of_remark, is_vital, notes_unlisted_infant, read_remark,
}
import ./review { Issue, Problem, any_holds, any_holds_firmly, none_waivable }
import ./services { Request, Services, is_asked_by, request_in }

pub data Plan {
  itineraries: List<Itinerary>,  // one for each name
  services: Services,
  lap_requests: ProofOnly<List<LapRequest>>,
  laps: Map<Pairing, Pairing>,  // from an infant's pairing to the adult's
  issues: List<Issue>,
}

pub fn make_itineraries(booking: Booking, limits: Limits) -> List<Itinerary> {
  claim are_exact(booking, result)
  claim all_grouped(booking, limits, result)

  booking.travelers().map(traveler => Itinerary(booking.flights, traveler, limits))
}

// The kept remarks stand in for the booking's own, which reviewers may have changed. One that's
// none was dismissed or skipped.
pub fn make_plan(booking: Booking, take itineraries: List<Itinerary>, kept: [Text?]) -> Plan {
  proved require are_exact(booking, itineraries)
  claim identical(result.itineraries, old itineraries)
  claim any_holds_firmly(result.issues) or all_linked(booking, result.laps)
  claim any_holds_firmly(result.issues) or all_leave_together(booking.flights, result.laps)
  claim none_shared(booking.flights, result.laps)
  claim are_lap_requests(booking, result.itineraries, kept, result.lap_requests)
  claim are_as_meant(booking, result.lap_requests, result.laps)
  claim records_just_what_is_asked(booking, result.itineraries, kept, result.services)
  claim places_or_queues(booking, result.itineraries, kept, result.issues)
  claim result.services.queues_clashes(result.issues)
  claim queues_unassisted(booking, result.services, result.issues)
  claim any_holds_firmly(result.issues)
    == (has_vital_unplaced(booking, result.itineraries, kept)
      or not can_link_all(booking, result.lap_requests)
      or has_lap_in_doubt(booking, result.lap_requests)
      or has_unclear_day(booking.flights))

  var issues = unclear_days(booking.flights)
  for traveler, itinerary in itineraries {
    invariant none_waivable(issues) and any_holds(issues) == has_unclear_day(booking.flights)

    issues.append(itinerary.issues(booking.flights, traveler))
  }

  placed = place_remarks(booking, itineraries, kept)
  laps = link_infants(booking, itineraries, placed.lap_requests)
  spec lap_requests = placed.lap_requests
  issues.append(placed.issues)
  issues.append(placed.services.issues())
  issues.append(unconfirmed_assistance(booking, itineraries, placed.services))
  issues.append(laps.issues)
  issues.append(laps_in_doubt(booking.flights, laps.links))
  issues.append(left_out_infants(booking, itineraries, laps.links))
  Plan {
    itineraries,
    services: placed.services,
    lap_requests: proof_only(lap_requests),
    laps: laps.links,
    issues,
  }
}

data Placed { services: Services, lap_requests: List<LapRequest>, issues: List<Issue> }

fn place_remarks(booking: Booking, itineraries: [Itinerary], kept: [Text?]) -> Placed {
  proved require are_exact(booking, itineraries)
  claim records_just_what_is_asked(booking, itineraries, kept, result.services)
  claim places_or_queues(booking, itineraries, kept, result.issues)
  claim are_lap_requests(booking, itineraries, kept, result.lap_requests)
  claim any_holds(result.issues) == has_vital_unplaced(booking, itineraries, kept)
  claim none_waivable(result.issues)

  var services = Services(), lap_requests = List<LapRequest>(), issues = List<Issue>()
  for index, remark in kept {
    // The claims hold for the remarks so far.
    invariant records_just_what_is_asked(booking, itineraries, kept[..index], services)
    invariant places_or_queues(booking, itineraries, kept[..index], issues)

    // The lap requests are those of the INFT remarks so far.
    invariant are_lap_requests(booking, itineraries, kept[..index], lap_requests)
    invariant any_holds(issues) == has_vital_unplaced(booking, itineraries, kept[..index])

    text = remark else continue
    placement = place_remark(booking, itineraries, text) catch problem {
      issues.push(unplaced_issue(booking, index, text, problem))
      continue
    }

    services.request(index, placement.request, placement.pairings)
    if placement.lap_request is some(request) { lap_requests.push(request) }
  }

  Placed { services, lap_requests, issues }
}

fn unplaced_issue(booking: Booking, remark: Size, text: Str, problem: Problem) -> Issue {
  holds_order = is_vital(text, booking.names)

  // A note that mentions no assistance can only be vital for its infant.
  is_about_infant = holds_order and problem is :not_a_service
  Issue { problem: if is_about_infant { :unlisted_infant } else { problem }, holds_order, remark }
}

pub fn is_placeable(booking: Booking, itineraries: [Itinerary], text: Str) -> Bool {
  proved require are_exact(booking, itineraries)
  claim result == can_place(booking, itineraries, text)

  _ = place_remark(booking, itineraries, text) catch _ { return false }
  true
}

data Placement { request: Request, pairings: List<Pairing>, lap_request: LapRequest? = none }

fn place_remark(booking: Booking, itineraries: [Itinerary], text: Str) -> Placement {
  proved require are_exact(booking, itineraries)
  claim succeeds == can_place(booking, itineraries, text)
  claim if succeeds {
    every pairing: Pairing, request: Request {
      asks(booking, itineraries, text, pairing, request)
        == (request == result.request and result.pairings.has(pairing))
    }
  }

  claim if succeeds { has_a_flight(booking, itineraries, text) }
  claim every adult: Size, infant: Pairing {
    names_adult(booking, itineraries, text, adult, infant)
      == (succeeds
        and result.lap_request is some(request)
        and request.adult == adult
        and request.covers(infant))
  }

  remark = read_remark(text)
  request = request_in(remark)
  if remark.category is not :infant {
    pairings = place_service(booking, itineraries, remark)
    proof shows_a_flight(booking, itineraries, text, pairings[0], request)
    return Placement { request, pairings }
  }

  lap_request = read_lap_request(booking, itineraries, remark)
  pairings = lap_request.pairings()
  proof shows_a_flight(booking, itineraries, text, pairings[0], request)
  Placement { request, pairings, lap_request }
}

pub type Standing = upcoming | historical | held

// The queue is the plan's issues, as the reviewers' decisions leave them.
pub fn Plan.standing(self, booking: Booking, queue: [Issue], as_of: Moment) -> Standing {
  claim (result == :held) == any_holds(queue)
  claim if result != :held {
    (result == :upcoming) == any itinerary in @itineraries {
      any entry in itinerary.entries {
        booking.flights.get(entry) is some(flight) and flight.arrives.instant > as_of
      }
    }
  }

  if queue.any(issue => issue.holds_order) { return :held }
  has_travel_left = @itineraries.any(itinerary => {
    itinerary.entries.any(entry => booking.flights[entry].arrives.instant > as_of)
  })

  if has_travel_left { :upcoming } else { :historical }
}
