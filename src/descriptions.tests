// Describes what becomes of a booking, in short lines that a test can compare. The test at the end
// shows each kind of line. P2S1 is traveler 2 on entry 1.
import ./bookings { Booking }
import ./orders { Leg, Order, Remodeled, ReviewItem, Traveler }
import ./samples { ann, booking, cy, from_dublin, marked, nonstop, remodel_sample, to_dublin }

pub fn legs_of(traveler: Traveler) -> List<Leg> {
  traveler.journeys.flat_map(journey => journey.flights)
}

// Returns a line for each traveler, with the entries of each journey and the gaps before them.
pub fn journeys_in(order: Order) -> List<Text> {
  order.travelers.map(traveler => {
    traveler.journeys.map(journey => "[{journey.flights.map(describe_leg).join(", ")}]").join(" ")
  })
}

fn describe_leg(leg: Leg) -> Text {
  gap = leg.gap_before else return "{leg.entry}"
  "{leg.entry} {gap.kind} {gap.minutes}"
}

// Returns a line for each service, which ends with its remarks' numbers, and for each lap.
pub fn attached_in(order: Order) -> List<Text> {
  var lines = List<Text>()
  for traveler in order.travelers {
    for leg in legs_of(traveler) {
      place = "P{traveler.number}S{leg.entry}"
      for service in leg.services { lines.push("{place} {service.code} {service.remarks}") }
      if leg.on_lap_of is some(adult) { lines.push("{place} lap P{adult}") }
    }
  }

  lines
}

pub fn queued_in(remodeled: Remodeled) -> List<Text> { remodeled.review.map(describe_item) }

fn describe_item(item: ReviewItem) -> Text {
  var line = "{item.problem}"
  if item.traveler is some(number) { line.add(" P{number}") }
  if not item.entries.is_empty() { line.add(" {item.entries}") }
  if item.text is some(text) { line.add(": {text}") }
  line
}

fn lines_of(remodeled: Remodeled) -> List<Text> {
  remodeled.verdicts.map(verdict => "{verdict.outcome}")
    + remodeled.skipped.map(record => "skipped {record.remark} {record.text}")
    + attached_in(remodeled.order)
    + queued_in(remodeled)
    + ["{remodeled.standing}"]
}

// Returns the decisions' outcomes, the remarks that are skipped, what's attached, what's queued,
// and then the standing.
pub fn describe(sample: Booking, actions: [Str] = [], skip: Str? = none) -> List<Text> {
  lines_of(remodel_sample(sample, actions, skip))
}

// This begins with the journeys, and goes on as `describe` does.
pub fn describe_trip(entries: [Str], remarks: [Str] = [], names: [Str] = [ann]) -> List<Text> {
  remodeled = remodel_sample(booking(names, entries, remarks))
  journeys_in(remodeled.order) + lines_of(remodeled)
}

test "each kind of line" {
  sample = booking([ann, cy], [nonstop], ["OSI VIP", "VGML", "WCHR /P3"])
  expect describe(sample, [`"add":"VGML /S1"`], skip: "OSI") == [
    "applied",
    "skipped 1 OSI VIP",
    "P1S1 VGML [2, 4]",
    "P2S1 lap P1",
    "no_such_traveler: WCHR /P3",
    "held",
  ]
  expect describe_trip([to_dublin, from_dublin, marked(nonstop, "HL")])
    == ["[1, 2 connection 120] [3]", "unconfirmed_alternative P1 [3]", "upcoming"]
}
