// Compares whole orders with a slow model, which works in plain minutes and shares no code with the
// program. The world is small, so that generated flights often connect, repeat and overlap.
import json
import ./bookings { read_booking }
import ./orders { Leg, Remodeled, Traveler, remodel }
import ./samples { march, sample_limits }

const names = `["LEE/ANN","LEE/BO","LEE/CY (INF)","LEE/DI (INF)"]`

table Place | code: Str {
  heathrow  | "LHR"
  gatwick   | "LGW"
  new_york  | "JFK"
  paris     | "CDG"
}

table Zone | hours: Int | text: Str {
  utc      | 0          | "Z"
  west     | -5         | "-05:00"
  east     | 13         | "+13:00"
}

table Party    | numbers: [Int] {
  everyone     | [1, 2, 3, 4]
  ann          | [1]
  ann_and_baby | [1, 3]
  bo_and_baby  | [2, 4]
  all_but_bo   | [1, 3, 4]
}

type Small = Int where 1 <= it <= 4
type Slot = Int where 0 <= it <= 24

data Entry {
  number: Small,
  origin: Place,
  destination: Place,
  slot: Slot,
  zone: Zone,
  is_canceled: Bool,
  party: Party,
}

// Minutes count from the start of March in UTC. Steps of 45 often land exactly on a limit.
fn Entry.departs(self) -> Int { 1440 + 45 * @slot }
fn Entry.arrives(self) -> Int { @departs() + 90 }
fn Entry.local_day(self) -> Int { (@departs() + 60 * @zone.hours) / 1440 }

fn clock_text(minutes: Int, zone: Zone) -> Text {
  local = minutes + 60 * zone.hours
  "2027-03-0{local / 1440 + 1}T{(local / 60 % 24).zero_pad(2)}:{(local % 60).zero_pad(2)}:00{zone.text}"
}

fn remodel_entries(entries: [Entry], remarks: [Text]) -> Remodeled {
  flights = entries.map(entry => {
    json.object()
      .put("flight", "ZZ{entry.number}")
      .put("from", entry.origin.code)
      .put("to", entry.destination.code)
      .put("departs", clock_text(entry.departs(), entry.zone))
      .put("arrives", clock_text(entry.arrives(), Zone.all[entry.slot % 3]))
      .put("status", if entry.is_canceled { "XX" } else { "HK" })
      .put("names", copy entry.party.numbers)
      .finish()
  })

  remarks_json = remarks.map(remark => json.quote(remark)).join(",")
  line = "\{\"locator\":\"A\",\"names\":{names},\"flights\":[{flights.join(",")}],\"remarks\":[{remarks_json}]}"
  remodel(read_booking(line), sample_limits(), march("01T00:00Z").instant)
}

fn are_one_flight(a: Entry, b: Entry) -> Bool {
  (a.number, a.origin) == (b.number, b.origin)
    and (a.local_day() == b.local_day() or a.slot == b.slot)
}

fn is_within_limits(a: Entry, b: Entry) -> Bool {
  wait = b.departs() - a.arrives()
  match (a.destination, b.origin) {
    (:new_york, :new_york) => 90 <= wait <= 480
    (:heathrow, :gatwick) => 180 <= wait <= 600
    else => a.destination == b.origin and 45 <= wait <= 360
  }
}

// Returns the entries' numbers, by journey.
fn model_journeys(entries: [Entry], traveler: Int) -> List<List<Int>> {
  var kept = List<Int>()
  for at, entry in reverse entries {
    if entry.is_canceled or not entry.party.numbers.has(traveler) { continue }
    is_replaced = entries[at + 1..].any(later => {
      not later.is_canceled and later.party.numbers.has(traveler) and are_one_flight(entry, later)
    })

    if not is_replaced { kept.push(at + 1) }
  }

  var journeys = List<List<Int>>()
  for number in kept.sorted_by(number => (entries[number - 1].slot, number)) {
    next = entries[number - 1]
    so_far = (journeys.last() else []).map(earlier => entries[earlier - 1])
    goes_on = so_far.last() is some(last)
      and is_within_limits(last, next)
      and so_far.all(earlier => earlier.origin != next.destination)
    if goes_on { journeys[journeys.size - 1].push(number) } else { journeys.push([number]) }
  }

  journeys
}

fn legs_of(traveler: Traveler) -> List<Leg> {
  traveler.journeys.flat_map(journey => journey.flights)
}

test "journeys match the model" (entries: List<Entry>) {
  for traveler in remodel_entries(entries, []).order.travelers {
    expect traveler.journeys.map(journey => journey.flights.map(leg => leg.entry))
      == model_journeys(entries, traveler.number)
  }
}

table Code   | text: Str {
  vegan      | "VGML"
  kosher     | "KSML"
  bag        | "XBAG"
  wheelchair | "WCHR"
  infant     | "INFT"
}

data Request { code: Code, traveler: Small?, entry: Small? }

fn Request.text(self) -> Text {
  who = @traveler.map(number => " /P{number}") else ""
  which = @entry.map(number => " /S{number}") else ""
  "{@code.text}{who}{which}"
}

test "no remark vanishes, or reaches the wrong traveler or route" (
  entries: List<Entry>,
  requests: List<Request>,
) {
  remodeled = remodel_entries(entries, requests.map(request => request.text()))
  for at, request in requests {
    var is_attached = false
    for traveler in remodeled.order.travelers {
      for leg in legs_of(traveler) {
        if not leg.services.any(service => service.remarks.has(at + 1)) { continue }
        is_attached = true
        if request.traveler is some(number) and request.code is not :infant {
          expect traveler.number == number
        }

        if request.entry is some(number) { expect leg.origin == entries[number - 1].origin.code }
      }
    }

    expect is_attached or remodeled.review.any(item => item.remark == at + 1)
    if request.code is :wheelchair and not is_attached { expect remodeled.standing == :held }
    if request is Request { code: :wheelchair, traveler: some(number), entry: none } {
      legs = legs_of(remodeled.order.travelers[number - 1])
      expect legs.all(leg => leg.services.any(service => service.remarks.has(at + 1)))
    }
  }
}

test "infants each have their own adult aboard, or the order is held" (
  entries: List<Entry>,
  has_remarks: Bool,
) {
  remodeled = remodel_entries(entries, if has_remarks { ["INFT /P1,3", "INFT /P2,4"] } else { [] })
  travelers = remodeled.order.travelers
  for leg in legs_of(travelers[2]) + legs_of(travelers[3]) {
    adult = leg.on_lap_of else {
      expect remodeled.standing == :held
      continue
    }

    expect adult <= 2
    expect legs_of(travelers[adult - 1])
      .any(own => are_one_flight(entries[own.entry - 1], entries[leg.entry - 1]))
  }

  for first in legs_of(travelers[2]) {
    for second in legs_of(travelers[3]) {
      if first.entry == second.entry and first.on_lap_of is not none {
        expect first.on_lap_of != second.on_lap_of
      }
    }
  }
}
