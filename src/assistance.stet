// Finds assistance that a traveler would only get if a waitlist or a request were confirmed.
import ./bookings { Booking }
import ./flights { Flight }
import ./itineraries { Itinerary, are_exact }
import ./pairings { Pairing, is_active }
import ./review { Issue, any_holds_firmly }
import ./services { Services }

// The traveler is confirmed on this entry, and it lacks an assistance code that one of their
// unconfirmed flights has.
pub spec fn is_unassisted(
  flights: [Flight],
  services: Services,
  traveler: Size,
  entry: Size,
) -> Bool {
  is_active(flights, entry, traveler)
    and flights[entry].status() == :confirmed
    and any other: Size, code: Text {
      is_active(flights, other, traveler)
        and flights[other].status() != :confirmed
        and services.assists(Pairing { traveler, entry: other }, code)
        and not services.assists(Pairing { traveler, entry }, code)
    }
}

// Each traveler with such an entry has one hold that a reviewer can waive, and there's no other.
pub spec fn queues_unassisted(booking: Booking, services: Services, issues: [Issue]) -> Bool {
  (every issue in issues {
    if issue.is_waivable() { lists_unassisted(booking, services, issue) }
  })
    and (every traveler: Size, entry: Size {
      if traveler < booking.names.size
          and is_unassisted(booking.flights, services, traveler, entry) {
        any issue in issues { issue.is_waivable() and issue.traveler == traveler }
      }
    })
    and every issue in issues {
      every other in issues {
        if issue.is_waivable() and other.is_waivable() and issue.traveler == other.traveler {
          issue == other
        }
      }
    }
}

spec fn lists_unassisted(booking: Booking, services: Services, issue: Issue) -> Bool {
  issue.problem == :assistance_unconfirmed
    and issue.holds_order
    and issue.traveler is some(traveler)
    and traveler < booking.names.size
    and issue.entries.first() is some(entry)
    and is_unassisted(booking.flights, services, traveler, entry)
}

// The export can't show which confirmed flights a waitlist stands for, so all of them count.
pub fn unconfirmed_assistance(
  booking: Booking,
  itineraries: [Itinerary],
  services: Services,
) -> List<Issue> {
  proved require are_exact(booking, itineraries)
  claim queues_unassisted(booking, services, result) and not any_holds_firmly(result)

  var issues = List<Issue>()
  for traveler, itinerary in itineraries {
    invariant every issue in issues {
      lists_unassisted(booking, services, issue)
        and issue.traveler is some(done)
        and done < traveler
    }

    invariant every done: Size, entry: Size {
      if done < traveler and is_unassisted(booking.flights, services, done, entry) {
        any issue in issues { issue.traveler == done }
      }
    }

    entries = unassisted_entries(booking.flights, itinerary, services, traveler)
    if not entries.is_empty() {
      issues.push(Issue { problem: :assistance_unconfirmed, holds_order: true, traveler, entries })
    }
  }

  issues
}

fn unassisted_entries(
  flights: [Flight],
  itinerary: Itinerary,
  services: Services,
  traveler: Size,
) -> List<Size> {
  proved require itinerary.is_exact(flights, traveler)
  claim every entry: Size {
    result.has(entry) == is_unassisted(flights, services, traveler, entry)
  }

  var wanted = Set<Text>()
  for at, entry in itinerary.entries {
    invariant every code: Text {
      wanted.has(code) == any done in itinerary.entries[..at] {
        flights.get(done)?.status() != :confirmed
          and services.assists(Pairing { traveler, entry: done }, code)
      }
    }

    if flights[entry].status() is not :confirmed {
      wanted.extend(services.assistance_codes(Pairing { traveler, entry }))
    }
  }

  if wanted.is_empty() { return [] }

  var lacking = List<Size>()
  for at, entry in itinerary.entries {
    invariant every done: Size {
      lacking.has(done)
        == (itinerary.entries[..at].has(done) and is_unassisted(flights, services, traveler, done))
    }

    if flights[entry].status() is not :confirmed { continue }
    codes = services.assistance_codes(Pairing { traveler, entry })
    if wanted.any(code => not codes.has(code)) { lacking.push(entry) }
  }

  lacking.sorted()
}
