// Describes what becomes of a booking, in short texts that a test can compare.
import ./orders { Leg }
import ./samples { booking, remodel_sample }

// Describes a leg, as in "3 connection 120 WCHR lap P1".
fn describe(leg: Leg) -> Text {
  var words: List<Text> = ["{leg.entry}"]
  if leg.gap_before is some(gap) { words.push("{gap.kind} {gap.minutes}") }
  for service in leg.services { words.push(service.code) }
  if leg.on_lap_of is some(adult) { words.push("lap P{adult}") }
  words.join(" ")
}

// Returns a line of journeys for each traveler, a line for each review item, and the standing.
pub fn outcome(entries: [Str], remarks: [Str] = [], names: [Str] = ["LEE/ANN MRS"]) -> List<Text> {
  remodeled = remodel_sample(booking(names, entries, remarks))
  travelers = remodeled.order.travelers.map(traveler => {
    traveler.journeys.map(journey => "[{journey.flights.map(describe).join(", ")}]").join(" ")
  })

  items = remodeled.review.map(item => {
    who = item.traveler.map(number => " P{number}") else ""
    "{item.problem}{who} {item.entries}"
  })

  travelers + items + ["{remodeled.standing}"]
}
