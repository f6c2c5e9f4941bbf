// Compares whole orders with a slow model, which works in plain minutes and shares no code with the
// program. The world is small, so that generated flights often connect, repeat and overlap.
import json
import ./bookings { read_booking }
import ./descriptions { legs_of }
import ./orders { Remodeled }
import ./samples { remodel_sample }

const twins = `["LEE/ANN","LEE/BO","LEE/CY (INF)","LEE/DI (INF)"]`

pub table Place | code: Str {
  heathrow      | "LHR"
  gatwick       | "LGW"
  new_york      | "JFK"
  paris         | "CDG"
}

pub table Zone | hours: Int | text: Str {
  utc          | 0          | "Z"
  west         | -5         | "-05:00"
  east         | 13         | "+13:00"
}

pub table Party | numbers: [Int] {
  everyone      | [1, 2, 3, 4]
  ann           | [1]
  ann_and_baby  | [1, 3]
  bo_and_baby   | [2, 4]
  all_but_bo    | [1, 3, 4]
  first_baby    | [3]
  second_baby   | [4]
}

pub table State | code: Str {
  confirmed     | "HK"
  retimed       | "TK"
  waitlisted    | "HL"
  requested     | "NN"
  canceled      | "XX"
}

pub type Small = Int where 1 <= it <= 4
type Slot = Int where 0 <= it <= 24

pub data Entry {
  number: Small,
  origin: Place,
  destination: Place,
  slot: Slot,
  zone: Zone,
  state: State,
  party: Party,
}

// Minutes count from the start of March in UTC. Steps of 45 often land exactly on a limit.
fn Entry.departs(self) -> Int { 1440 + 45 * @slot }
fn Entry.arrives(self) -> Int { @departs() + 90 }
pub fn Entry.local_day(self) -> Int { (@departs() + 60 * @zone.hours) / 1440 }
pub fn Entry.is_confirmed(self) -> Bool { @state is :confirmed | :retimed }

fn Entry.is_for(self, traveler: Int) -> Bool {
  @state is not :canceled and @party.numbers.has(traveler)
}

fn clock_text(minutes: Int, zone: Zone) -> Text {
  local = minutes + 60 * zone.hours
  "2027-03-0{local / 1440 + 1}T{(local / 60 % 24).zero_pad(2)}:{(local % 60).zero_pad(2)}:00{zone.text}"
}

pub fn export_line(names: Str, entries: [Entry], remarks: [Text]) -> Text {
  flights = entries.map(entry => {
    json.object()
      .put("flight", "ZZ{entry.number}")
      .put("from", entry.origin.code)
      .put("to", entry.destination.code)
      .put("departs", clock_text(entry.departs(), entry.zone))
      .put("arrives", clock_text(entry.arrives(), Zone.all[entry.slot % 3]))
      .put("status", entry.state.code)
      .put("names", copy entry.party.numbers)
      .finish()
  })

  remarks_json = remarks.map(remark => json.quote(remark)).join(",")
  "\{\"locator\":\"A\",\"names\":{names},\"flights\":[{flights.join(",")}],\"remarks\":[{remarks_json}]}"
}

pub fn remodel_line(line: Str) -> Remodeled { remodel_sample(read_booking(line)) }

fn remodel_entries(entries: [Entry], remarks: [Text]) -> Remodeled {
  remodel_line(export_line(twins, entries, remarks))
}

pub fn are_on_one_day(a: Entry, b: Entry) -> Bool {
  a.local_day() == b.local_day() or a.slot == b.slot
}

pub fn are_one_flight(a: Entry, b: Entry) -> Bool {
  (a.number, a.origin) == (b.number, b.origin) and are_on_one_day(a, b)
}

// Returns whether one entry's clock would change whether it's on the same day as another.
pub fn model_has_unclear_day(entries: [Entry]) -> Bool {
  entries.any(a => entries.any(b => {
    a.origin == b.origin
      and (a.number == b.number or a.destination == b.destination)
      and are_on_one_day(a, b) != are_on_one_day(a, Entry { ..b, zone: a.zone })
  }))
}

fn limits_between(a: Entry, b: Entry) -> (Int, Int)? {
  match (a.destination, b.origin) {
    (:new_york, :new_york) => (90, 480)
    (:heathrow, :gatwick) => (180, 600)
    else => if a.destination == b.origin { (45, 360) } else { none }
  }
}

fn is_within_limits(a: Entry, b: Entry) -> Bool {
  limits_between(a, b) is some((least, most)) and least <= b.departs() - a.arrives() <= most
}

// Returns the numbers of the traveler's active entries, by departure and then by number.
pub fn model_active(entries: [Entry], traveler: Int) -> List<Int> {
  var kept = List<Int>()
  for at, entry in entries {
    if not entry.is_for(traveler) { continue }
    var is_replaced = false
    for rival_at, rival in entries {
      wins = if rival.is_confirmed() == entry.is_confirmed() {
        rival_at > at
      } else {
        rival.is_confirmed()
      }

      if wins and rival.is_for(traveler) and are_one_flight(entry, rival) { is_replaced = true }
    }

    if not is_replaced { kept.push(at + 1) }
  }

  kept.sorted_by(number => (entries[number - 1].slot, number))
}

pub fn model_alternatives(entries: [Entry], traveler: Int) -> List<Int> {
  active = model_active(entries, traveler)
  seats = active.map(number => entries[number - 1]).filter(entry => entry.is_confirmed())
  var busy_slots = Set<Int>()
  for at in 1..seats.size {
    if not is_within_limits(seats[at - 1], seats[at]) { continue }
    for slot in seats[at - 1].slot..=seats[at].slot { busy_slots.add(slot) }
  }

  active.filter(number => {
    entry = entries[number - 1]
    has_seat = seats.any(seat => {
      (seat.origin, seat.destination) == (entry.origin, entry.destination)
        and are_on_one_day(seat, entry)
    })

    not entry.is_confirmed() and (has_seat or busy_slots.has(entry.slot))
  })
}

// Returns the entries' numbers, by journey, with the minutes on the ground before each.
pub fn model_journeys(entries: [Entry], traveler: Int) -> List<List<(Int, Int?)>> {
  alternatives = model_alternatives(entries, traveler)
  var journeys = List<List<(Int, Int?)>>()
  for number in model_active(entries, traveler) {
    if alternatives.has(number) { continue }
    next = entries[number - 1]
    so_far = (journeys.last() else []).map(((earlier, _)) => entries[earlier - 1])
    goes_on = so_far.last() is some(last)
      and is_within_limits(last, next)
      and so_far.all(earlier => earlier.origin != next.destination)
    leg = (number, so_far.last().map(last => next.departs() - last.arrives()))
    if goes_on { journeys[journeys.size - 1].push(leg) } else { journeys.push([leg]) }
  }

  for number in alternatives { journeys.push([(number, none)]) }
  journeys
}

// Describes what's queued about the traveler's flights, as in "flights_overlap [2, 1]".
pub fn model_flight_problems(entries: [Entry], traveler: Int) -> List<Text> {
  active = model_active(entries, traveler)
  alternatives = model_alternatives(entries, traveler)
  var problems = alternatives.map(number => "unconfirmed_alternative [{number}]")
  for number in active {
    kept = entries[number - 1]
    if entries[number..].any(later => {
      later.state is :canceled
        and later.party.numbers.has(traveler)
        and (later.number, later.origin, later.slot) == (kept.number, kept.origin, kept.slot)
    }) {
      problems.push("canceled_and_active [{number}]")
    }
  }

  planned = active.filter(number => not alternatives.has(number))
  for at in 1..planned.size {
    (first, next) = (entries[planned[at - 1] - 1], entries[planned[at] - 1])
    wait = next.departs() - first.arrives()
    if wait < 0 {
      problems.push("flights_overlap [{planned[at - 1]}, {planned[at]}]")
    } else if limits_between(first, next) is some((least, _)) and wait < least {
      problems.push("connection_too_short [{planned[at - 1]}, {planned[at]}]")
    }
  }

  problems
}

test "journeys match the model" (entries: List<Entry>) {
  for traveler in remodel_entries(entries, []).order.travelers {
    expect traveler.journeys.map(
      journey => journey.flights.map(leg => (leg.entry, leg.gap_before?.minutes))
    ) == model_journeys(entries, traveler.number)
  }
}

test "each alternative is queued once, with no hold, overlap or short connection" (
  entries: List<Entry>,
) {
  remodeled = remodel_entries(entries, [])
  for traveler in 1..=4 {
    alternatives = model_alternatives(entries, traveler)
    items = remodeled.review.filter(item => item.traveler == traveler)
    queued = items.filter(item => item.problem.name == "unconfirmed_alternative")
    expect queued.map(item => item.entries) == alternatives.map(number => [number].list())
    expect queued.all(item => not item.holds_order)
    for item in items {
      if item.problem is :flights_overlap | :connection_too_short {
        expect item.entries.all(number => not alternatives.has(number))
      }
    }
  }
}

// This doesn't ask what an alternative is. The seats leave in slots 8 and 12.
test "whatever I wait for during my connection, my wheelchair is on both flights or I'm held" (
  waits: List<Entry>,
) {
  first = Entry {
    number: 1,
    origin: :heathrow,
    destination: :paris,
    slot: 8,
    zone: :utc,
    state: :confirmed,
    party: :ann,
  }

  second = Entry { ..first, origin: :paris, destination: :new_york, slot: 12 }
  others = waits.map(wait => Entry {
    ..wait,
    slot: 8 + wait.slot % 5,
    state: if wait.is_confirmed() { :waitlisted } else { wait.state },
    party: :ann,
  })

  remodeled = remodel_entries([first, second].list() + others, ["WCHR /P1 LHRJFK"])
  legs = remodeled.order.travelers[0].journeys[0].flights
  expect legs.map(leg => leg.entry) == [1, 2]
  if remodeled.standing is :held {
    expect others.any(other => (other.origin, other.destination) == (:heathrow, :new_york))
  } else {
    expect legs.all(leg => leg.services.any(service => service.code == "WCHR"))
  }
}

test "infants each have their own adult aboard, or the order is held" (
  entries: List<Entry>,
  has_remarks: Bool,
) {
  remodeled = remodel_entries(entries, if has_remarks { ["INFT /P1,3", "INFT /P2,4"] } else { [] })
  travelers = remodeled.order.travelers
  for leg in legs_of(travelers[2]) + legs_of(travelers[3]) {
    adult = leg.on_lap_of else {
      expect remodeled.standing == :held
      continue
    }

    expect adult <= 2
    expect legs_of(travelers[adult - 1])
      .any(own => are_one_flight(entries[own.entry - 1], entries[leg.entry - 1]))
  }

  for first in legs_of(travelers[2]) {
    for second in legs_of(travelers[3]) {
      if are_one_flight(entries[first.entry - 1], entries[second.entry - 1])
          and first.on_lap_of is not none {
        expect first.on_lap_of != second.on_lap_of
      }
    }
  }
}
