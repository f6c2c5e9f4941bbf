// What a plan promises about the remarks.
part of plans

// The text reads as a request, and it's clear which travelers and flights it's for.
pub spec fn can_place(booking: Booking, itineraries: [Itinerary], text: Str) -> Bool {
  // Only the first form says that the call ends, which lets a proof use its claims.
  read_remark(text) returns _
    and read_remark(text) returns remark
    and if remark.category == :infant {
      can_request_lap(booking, itineraries, remark)
    } else {
      can_serve(booking, itineraries, remark)
    }
}

// The text can be placed, and asks for this on this pairing.
pub spec fn asks(
  booking: Booking,
  itineraries: [Itinerary],
  text: Str,
  pairing: Pairing,
  request: Request,
) -> Bool {
  opaque
  can_place(booking, itineraries, text)
    and read_remark(text) returns remark
    and is_asked_by(request, remark)
    and if remark.category == :infant {
      requests_lap(booking, itineraries, remark, pairing)
    } else {
      serves(booking, itineraries, remark, pairing)
    }
}

pub spec fn records_just_what_is_asked(
  booking: Booking,
  itineraries: [Itinerary],
  kept: [Text?],
  services: Services,
) -> Bool {
  every pairing: Pairing, index: Size, request: Request {
    services.records(pairing, index, request)
      == (index < kept.size
        and kept[index] is some(text)
        and asks(booking, itineraries, text, pairing, request))
  }
}

// Each remark is for at least one flight that its traveler really takes, or else it's queued.
pub spec fn places_or_queues(
  booking: Booking,
  itineraries: [Itinerary],
  kept: [Text?],
  issues: [Issue],
) -> Bool {
  every index, remark in kept {
    if remark is some(text) {
      if can_place(booking, itineraries, text) {
        has_a_flight(booking, itineraries, text)
      } else {
        any issue in issues {
          issue.remark == index
            and issue.traveler is none
            and issue.holds_order == holds_if_unplaced(booking, text)
        }
      }
    }
  }
}

spec fn has_a_flight(booking: Booking, itineraries: [Itinerary], text: Str) -> Bool {
  any pairing: Pairing, request: Request {
    asks(booking, itineraries, text, pairing, request)
      and request.category == category_of_remark(text)
      and request.code == code_of_remark(text)
      and pairing.traveler < booking.names.size
      and is_active(booking.flights, pairing.entry, pairing.traveler)
  }
}

// The requests name just the adults that the INFT remarks do, for the same infants and flights.
pub spec fn are_lap_requests(
  booking: Booking,
  itineraries: [Itinerary],
  remarks: [Text?],
  requests: [LapRequest],
) -> Bool {
  every adult: Size, infant: Pairing {
    is_named_for(requests, adult, infant) == any remark in remarks {
      remark is some(text) and names_adult(booking, itineraries, text, adult, infant)
    }
  }
}

spec fn names_adult(
  booking: Booking,
  itineraries: [Itinerary],
  text: Str,
  adult: Size,
  infant: Pairing,
) -> Bool {
  opaque
  can_place(booking, itineraries, text)
    and read_remark(text) returns remark
    and remark.category == :infant
    and is_given_as(booking, remark.who, :adult, adult)
    and requests_lap(booking, itineraries, remark, infant)
}

pub spec fn holds_if_unplaced(booking: Booking, text: Str) -> Bool {
  category_of_remark(text) is :assistance | :infant | :unknown
    or mentions_assistance(text)
    or notes_unlisted_infant(text, booking.names)
}

pub spec fn has_vital_unplaced(booking: Booking, itineraries: [Itinerary], kept: [Text?]) -> Bool {
  any remark in kept {
    remark is some(text)
      and holds_if_unplaced(booking, text)
      and not can_place(booking, itineraries, text)
  }
}

// Without a pairing to point to, the prover takes a long search to find one.
proof fn shows_a_flight(
  booking: Booking,
  itineraries: [Itinerary],
  text: Str,
  pairing: Pairing,
  request: Request,
) {
  require asks(booking, itineraries, text, pairing, request)
  require request.category == category_of_remark(text), request.code == code_of_remark(text)
  require pairing.traveler < booking.names.size,
    is_active(booking.flights, pairing.entry, pairing.traveler)
  claim has_a_flight(booking, itineraries, text)
}
