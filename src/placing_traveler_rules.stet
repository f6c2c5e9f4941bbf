// Which travelers a remark means, and when that's clear. These say it without the lists that the
// code builds.
part of placing_travelers

pub spec fn is_served(booking: Booking, remark: Remark, traveler: Size) -> Bool {
  if gives_nobody(remark.who) {
    is_implied(booking, remark, traveler)
  } else {
    is_given(booking, remark.who, traveler)
  }
}

pub spec fn are_travelers_clear(booking: Booking, remark: Remark) -> Bool {
  who = remark.who
  has_one_reading = if gives_nobody(who) {
    who.is_everyone or every first: Size, second: Size {
      if is_implied(booking, remark, first) and is_implied(booking, remark, second) {
        first == second
      }
    }
  } else {
    not who.is_everyone
      and (who.numbers.is_empty() or who.names.is_empty() or every traveler: Size {
        is_numbered(booking, who, traveler) == is_named(booking, who, traveler)
      })
  }

  are_known(booking, who)
    and has_one_reading
    and any traveler: Size { is_served(booking, remark, traveler) }
}

spec fn gives_nobody(who: Who) -> Bool { who.numbers.is_empty() and who.names.is_empty() }

pub spec fn is_given(booking: Booking, who: Who, traveler: Size) -> Bool {
  is_numbered(booking, who, traveler) or is_named(booking, who, traveler)
}

spec fn is_numbered(booking: Booking, who: Who, traveler: Size) -> Bool {
  traveler < booking.names.size and who.numbers.has(traveler + 1)
}

spec fn is_named(booking: Booking, who: Who, traveler: Size) -> Bool {
  any name in who.names { answers_to(booking, name, traveler) }
}

spec fn answers_to(booking: Booking, name: Name, traveler: Size) -> Bool {
  traveler < booking.names.size and booking.names[traveler].fits(name)
}

// Each number and each name picks out one traveler.
pub spec fn are_known(booking: Booking, who: Who) -> Bool {
  (every number in who.numbers { 1 <= number <= booking.names.size })
    and every name in who.names { is_unique(booking, name) }
}

spec fn is_unique(booking: Booking, name: Name) -> Bool {
  (any traveler: Size { answers_to(booking, name, traveler) }) and every first: Size, second: Size {
    if answers_to(booking, name, first) and answers_to(booking, name, second) { first == second }
  }
}

// ALL leaves out those who have no flights left.
spec fn is_implied(booking: Booking, remark: Remark, traveler: Size) -> Bool {
  traveler < booking.names.size
    and (booking.names[traveler].kind == :infant) == (remark.code == "BBML")
    and was_booked_on(booking.flights, traveler, remark.which)
    and (if remark.who.is_everyone { is_flying(booking.flights, traveler) })
}

proof fn has_active_entries(flights: [Flight], itinerary: Itinerary, traveler: Size) {
  require itinerary.is_exact(flights, traveler)
  claim every entry: Size {
    itinerary.entries.has(entry) == is_active(flights, entry, traveler)
  }

  claim is_flying(flights, traveler) == not itinerary.entries.is_empty()
}
