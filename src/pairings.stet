// Decides which flight entries each traveler is still booked on. An entry is an index into the
// booking's flights, which the old system lists in the order that they were added.
import ./flights { Flight }
import ./review { Issue, any_holds, none_waivable }

// One traveler on one flight.
pub data Pairing { traveler: Size, entry: Size }

pub fn pairings_of(traveler: Size, entries: [Size]) -> List<Pairing> {
  claim result.size == entries.size
  claim every pairing: Pairing {
    result.has(pairing) == (pairing.traveler == traveler and entries.has(pairing.entry))
  }

  claim every pairing: Pairing {
    result.count(each => each == pairing)
      == if pairing.traveler == traveler { entries.count(each => each == pairing.entry) } else { 0 }
  }

  entries.map(entry => Pairing { traveler, entry })
}

fn is_live(flight: Flight, traveler: Size) -> Bool {
  flight.lists(traveler) and flight.status() is not :canceled
}

// Only a live entry supersedes another. After a schedule change, the export can have the new times
// before the canceled old ones, and the traveler still has that flight.
fn is_superseded(flights: [Flight], entry: Size, traveler: Size) -> Bool {
  for other, flight in flights {
    if flight.is_same_as(flights[entry])
        and is_live(flight, traveler)
        and rank(flights, other) > rank(flights, entry) {
      return true
    }
  }

  false
}

// The later entry wins, except that joining a waitlist doesn't give up a confirmed seat.
fn rank(flights: [Flight], entry: Size) -> (Bool, Size) {
  (flights[entry].status() is :confirmed, entry)
}

// What it means for a traveler and an entry to be an active pairing.
pub spec fn is_active(flights: [Flight], entry: Int, traveler: Size) -> Bool {
  0 <= entry < flights.size
    and flights[entry].lists(traveler)
    and flights[entry].status() != :canceled
    and every other, rival in flights {
      if rival.is_same_as(flights[entry])
          and rival.lists(traveler)
          and rival.status() != :canceled {
        if (rival.status() == :confirmed) == (flights[entry].status() == :confirmed) {
          other <= entry
        } else {
          rival.status() != :confirmed
        }
      }
    }
}

// The order of departure, in which a tie goes to the earlier entry.
pub spec fn leaves_before(flights: [Flight], entry: Size, other: Size) -> Bool {
  entry < flights.size
    and other < flights.size
    and (flights[entry].departs.instant < flights[other].departs.instant
      or (flights[entry].departs.instant == flights[other].departs.instant and entry < other))
}

pub spec fn is_in_order(flights: [Flight], entries: [Size]) -> Bool {
  every later in 0..entries.size {
    every earlier in 0..later { leaves_before(flights, entries[earlier], entries[later]) }
  }
}

// Returns the traveler's active entries, in order of departure.
pub fn active_entries(flights: [Flight], traveler: Size) -> List<Size> {
  claim every entry: Size {
    result.count(each => each == entry) == if is_active(flights, entry, traveler) { 1 } else { 0 }
  }

  // Nobody is booked on the same flight twice.
  claim every first in result {
    every second in result {
      if first < second { not flights[second].is_same_as(flights[first]) }
    }
  }

  claim is_in_order(flights, result)

  var active = List<Size>()
  for entry, flight in flights {
    invariant every other: Size {
      active.count(each => each == other)
        == if other < entry and is_active(flights, other, traveler) { 1 } else { 0 }
    }

    invariant every later in 0..active.size {
      every earlier in 0..later { active[earlier] < active[later] }
    }

    if is_live(flight, traveler) and not is_superseded(flights, entry, traveler) {
      active.push(entry)
    }
  }

  active.sort_by(entry => flights[entry].departs.instant)
  active
}

pub spec fn is_canceled_later(flights: [Flight], entry: Int, traveler: Size) -> Bool {
  flights.get(entry) is some(kept) and any later, flight in flights {
    later > entry
      and flight.status() == :canceled
      and flight.lists(traveler)
      and flight.designator == kept.designator
      and flight.origin == kept.origin
      and flight.departs.instant == kept.departs.instant
  }
}

// Returns whether a later entry cancels this very departure. The export then says both that the
// traveler flies and that they don't, which a person has to settle.
pub fn is_contradicted(flights: [Flight], entry: Size, traveler: Size) -> Bool {
  claim result == is_canceled_later(flights, entry, traveler)

  flights[entry + 1..].any(later => {
    later.is_same_as(flights[entry])
      and later.departs.instant == flights[entry].departs.instant
      and later.lists(traveler)
      and later.status() is :canceled
  })
}

pub spec fn has_unclear_day(flights: [Flight]) -> Bool {
  any entry in 0..flights.size {
    any earlier in 0..entry { flights[earlier].has_unclear_day_with(flights[entry]) }
  }
}

// The export doesn't say which offset is the airport's own. A wrong guess could discard a flight,
// or put an infant with an adult who flies on another day, so each of these holds the order.
pub fn unclear_days(flights: [Flight]) -> List<Issue> {
  claim any_holds(result) == has_unclear_day(flights) and none_waivable(result)

  var issues = List<Issue>()
  for entry, flight in flights {
    if flights[..entry].find_where(other => other.has_unclear_day_with(flight)) is some(earlier) {
      issues.push(Issue { problem: :unclear_day, holds_order: true, entries: [earlier, entry] })
    }
  }

  issues
}
