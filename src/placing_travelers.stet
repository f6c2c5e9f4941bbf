// Finds the travelers that a remark means, or fails with a Problem if that isn't clear.
part placing_traveler_rules

import ./bookings { Booking }
import ./flights { Flight }
import ./indexes { distinct, increasing_lists_agree, index_of, is_increasing }
import ./itineraries { Itinerary, are_exact }
import ./names { Name }
import ./pairings { is_active }
import ./placing_flights { concerns, is_flying, was_booked_on }
import ./remarks { Remark, Which, Who }
import ./review { Problem }

pub fn travelers_served(booking: Booking, itineraries: [Itinerary], remark: Remark) -> List<Size> {
  proved require are_exact(booking, itineraries)
  claim (succeeds and not result.is_empty()) == are_travelers_clear(booking, remark)
  claim if succeeds {
    every traveler: Size { result.has(traveler) == is_served(booking, remark, traveler) }
  }

  numbered = travelers_numbered(booking, remark.who)
  named = travelers_named(booking, remark.who)
  if numbered.is_empty() and named.is_empty() {
    return travelers_implied(booking, itineraries, remark)
  }

  if remark.who.is_everyone { fail Problem.travelers_disagree }
  if named.is_empty() { return numbered }
  proof increasing_lists_agree(numbered, named)
  if numbered.is_empty() or numbered == named { named } else { fail Problem.travelers_disagree }
}

// With no name, a baby meal is for an infant, and anything else is for someone with a seat.
fn travelers_implied(booking: Booking, itineraries: [Itinerary], remark: Remark) -> List<Size> {
  proved require are_exact(booking, itineraries)
  claim if succeeds {
    every traveler: Size {
      result.has(traveler) == is_implied(booking, remark, traveler)
    }
  }

  claim if succeeds and not remark.who.is_everyone { result.size <= 1 }
  claim if fails {
    not remark.who.is_everyone and every only: Size {
      if is_implied(booking, remark, only) {
        any other: Size { other != only and is_implied(booking, remark, other) }
      }
    }
  }

  candidates = booking.travelers().filter(traveler => {
    (booking.names[traveler].kind is :infant) == (remark.code == "BBML")
      and concerns(booking.flights, traveler, remark.which)
  })

  prove every traveler, itinerary in itineraries {
    is_flying(booking.flights, traveler) == not itinerary.entries.is_empty()
  } by {
    has_active_entries(booking.flights, itinerary, traveler)
  }

  if remark.who.is_everyone {
    return candidates.filter(traveler => not itineraries[traveler].entries.is_empty())
  }

  if candidates.size > 1 { fail Problem.ambiguous_traveler }
  if candidates.is_empty() and remark.which != Which {} { fail Problem.no_such_flight }
  candidates
}

// Returns everyone whom the references give, by number or by name.
pub fn travelers_given(booking: Booking, who: Who) -> List<Size> {
  claim succeeds == are_known(booking, who)
  claim if succeeds {
    is_increasing(result)
      and every traveler: Size { result.has(traveler) == is_given(booking, who, traveler) }
  }

  distinct(travelers_numbered(booking, who) + travelers_named(booking, who))
}

fn travelers_numbered(booking: Booking, who: Who) -> List<Size> {
  claim succeeds == every number in who.numbers { 1 <= number <= booking.names.size }
  claim if succeeds {
    is_increasing(result)
      and every traveler: Size { result.has(traveler) == is_numbered(booking, who, traveler) }
  }

  distinct(
    who.numbers.map(
      number => index_of(number, booking.names.size) else fail Problem.no_such_traveler
    )
  )
}

fn travelers_named(booking: Booking, who: Who) -> List<Size> {
  claim succeeds == every name in who.names { is_unique(booking, name) }
  claim if succeeds {
    is_increasing(result)
      and every traveler: Size { result.has(traveler) == is_named(booking, who, traveler) }
  }

  distinct(who.names.map(name => traveler_named(booking, name)))
}

fn traveler_named(booking: Booking, name: Name) -> Size {
  claim succeeds == is_unique(booking, name)
  claim if succeeds { answers_to(booking, name, result) }

  match booking.travelers().filter(traveler => booking.names[traveler].fits(name)) {
    [] => fail Problem.no_such_traveler
    [traveler] => traveler
    else => fail Problem.ambiguous_traveler
  }
}
