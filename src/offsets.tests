// Here the test knows what the program can't: that the airport's true offset is `zone`. One of two
// flights is written in it, and the other in any offset.
import ./bookings { Booking }
import ./descriptions { attached_in, legs_of, queued_in }
import ./flights { Flight, LocalTime }
import ./orders { Remodeled }
import ./samples { booking, flight, march, remodel_sample }

// Returns an entry that leaves this many hours after 2 March begins at the airport.
fn entry_at(text: Str, hour: Int, zone: Str, written_in: Str) -> Flight {
  instant = march("02T00:00{zone}").instant + 1h * hour
  offset = march("02T00:00{written_in}").offset
  Flight {
    ..flight(text.replace("TIMES", "01T00:00Z 01T01:00Z")),
    departs: LocalTime { instant, offset },
    arrives: LocalTime { instant: instant + 7h, offset },
  }
}

fn remodel_with(sample: Booking, take flights: List<Flight>) -> Remodeled {
  remodel_sample(Booking { ..sample, flights })
}

// Remodels the two entries at many hours, and checks the orders in which they're on different days.
fn on_different_days(sample: Booking, entries: (Str, Str), check: fn(Remodeled)) {
  zone = each("-05:00", "Z", "+13:00")
  other = each("-05:00", "Z", "+13:00")
  (first_zone, second_zone) = each((zone, other), (other, zone))
  for first in 0..48 by 3 {
    for second in 0..48 by 3 {
      if first / 24 == second / 24 { continue }
      flights: List<Flight> = [
        entry_at(entries.0, first, zone, first_zone),
        entry_at(entries.1, second, zone, second_zone),
      ]
      check(remodel_with(sample, flights))
    }
  }
}

test "I'm never released without a flight because I have the same one on another day" {
  entries = ("ZZ1 JFK LHR TIMES HK", "ZZ1 JFK CDG TIMES HK")
  on_different_days(booking(["LEE/ANN"], []), entries, remodeled => {
    expect remodeled.standing == :held or legs_of(remodeled.order.travelers[0]).size == 2
  })
}

test "my baby is never released with an adult who flies on another day" {
  entries = ("ZZ1 JFK LHR TIMES HK 1", "ZZ1 JFK LHR TIMES HK 2")
  on_different_days(booking(["LEE/ANN", "LEE/CY (INF)"], []), entries, remodeled => {
    expect remodeled.standing == :held
  })
}

test "my wheelchair is never released on another day's flight when mine is canceled" {
  entries = ("ZZ1 JFK LHR TIMES XX", "ZZ3 JFK LHR TIMES HK")
  on_different_days(booking(["LEE/ANN"], [], ["WCHR /S1"]), entries, remodeled => {
    expect remodeled.standing == :held
  })
}

test "my waitlist is never released as an alternative to another day's flight" {
  entries = ("ZZ1 JFK LHR TIMES HK", "ZZ3 JFK LHR TIMES HL")
  on_different_days(booking(["LEE/ANN"], []), entries, remodeled => {
    expect remodeled.standing == :held
      or remodeled.review.all(item => item.problem is not :unconfirmed_alternative)
  })
}

// Lists what the order has, without the times as they're written.
fn untimed(remodeled: Remodeled) -> List<Text> {
  legs_of(remodeled.order.travelers[0]).map(leg => "entry {leg.entry}")
    + attached_in(remodeled.order)
    + queued_in(remodeled)
}

test "if I'm released, it's with the order that the airport's own time would have given me" {
  (earlier, later) = each(
    ("ZZ1 JFK LHR TIMES HK", "ZZ1 JFK CDG TIMES TK"),
    ("ZZ1 JFK LHR TIMES XX", "ZZ3 JFK LHR TIMES HK"),
    ("ZZ1 JFK LHR TIMES HK", "ZZ3 JFK LHR TIMES HL"),
  )
  sample = booking(["LEE/ANN"], [], ["VGML /S1"])
  zone = each("-05:00", "Z", "+13:00")
  other = each("-05:00", "Z", "+13:00")
  (first_zone, second_zone) = each((zone, other), (other, zone))
  for first in 0..48 by 3 {
    for second in 0..48 by 3 {
      mixed = remodel_with(sample, [
        entry_at(earlier, first, zone, first_zone),
        entry_at(later, second, zone, second_zone),
      ])
      local = remodel_with(sample, [
        entry_at(earlier, first, zone, zone),
        entry_at(later, second, zone, zone),
      ])
      expect local.standing == :upcoming
      if mixed.standing is not :held { expect untimed(mixed) == untimed(local) }
    }
  }
}

test "offsets that differ hold no order unless they leave a day in doubt" {
  other = each(
    "ZZ1 JFK LHR 14T04:30Z 15T12:00Z HK",       // the same departure, in UTC
    "ZZ1 JFK LHR 14T23:30-04:00 15T12:00Z HK",  // the next night, once the clocks have changed
    "ZZ1 JFK LHR 13T15:00-05:00 15T12:00Z HK",  // the same day and offset
    "ZZ3 JFK CDG 13T03:00Z 15T12:00Z HK",       // another number and route
    "ZZ1 BOS LHR 13T03:00Z 15T12:00Z HK",       // another airport
  )
  sample = booking(["LEE/ANN"], ["ZZ1 JFK LHR 13T23:30-05:00 14T12:00Z HK", other])
  expect remodel_sample(sample).standing == :upcoming
}

test "two entries that leave at one instant are on one day for every purpose, in any offsets" {
  zone = each("-05:00", "Z", "+13:00")
  other = each("-05:00", "Z", "+13:00")
  for hour in 0..24 {
    flights: List<Flight> = [
      entry_at("ZZ1 JFK LHR TIMES XX 1", hour, zone, zone),   // canceled
      entry_at("ZZ3 JFK LHR TIMES HK 1", hour, zone, zone),   // superseded
      entry_at("ZZ3 JFK LHR TIMES HK 1", hour, zone, other),  // the rebooking
      entry_at("ZZ3 JFK LHR TIMES HK 2 3", hour, zone, zone),
      entry_at("ZZ5 JFK LHR TIMES HL 3", hour, zone, other),  // an alternative
    ]
    sample = booking(["LEE/ANN", "LEE/CY (INF)", "LEE/DI (CHD)"], [], ["WCHR /S1"])
    remodeled = remodel_with(sample, flights)
    travelers = remodeled.order.travelers
    expect legs_of(travelers[0]).map(leg => (leg.entry, leg.services.size)) == [(3, 1)]
    expect legs_of(travelers[1]).map(leg => leg.on_lap_of) == [1]
    expect queued_in(remodeled) == ["unconfirmed_alternative P3 [5]"]
  }
}
