import ./outcomes { outcome }
import ./samples { booking, from_paris, marked, nonstop, remodel_sample, to_paris }

// Describes the links, as in "P3S1>P1", and then the problems, all of which have to hold the order.
fn links(names: [Str], entries: [Str], remarks: [Str]) -> Text {
  remodeled = remodel_sample(booking(names, entries, remarks))
  var parts = List<Text>()
  for traveler in remodeled.order.travelers {
    for leg in traveler.journeys.flat_map(journey => journey.flights) {
      if leg.on_lap_of is some(adult) { parts.push("P{traveler.number}S{leg.entry}>P{adult}") }
    }
  }

  for item in remodeled.review { parts.push("{item.problem}") }
  if not remodeled.review.is_empty() and remodeled.standing is not :held { parts.push("RELEASED") }
  parts.join(" ")
}

const couple: [Str; 3] = ["LEE/ANN", "LEE/BO", "LEE/CY (INF)"]
const twins: [Str; 4] = ["LEE/ANN", "LEE/BO", "LEE/CY (INF)", "LEE/DI (INF)"]

test "the only adult holds the infant, and a child never does" {
  expect links(["LEE/AL MSTR", "LEE/BO", "LEE/CY (INF)"], [to_paris, from_paris], [])
    == "P3S1>P2 P3S2>P2"
  expect links(["LEE/AL MSTR", "LEE/CY (INF)"], [to_paris], []) == "no_adult_on_flight"
  expect links(["LEE/AL MSTR", "LEE/BO", "LEE/CY (INF)"], [to_paris], ["INFT /P1"])
    == "P3S1>P2 not_infant_and_adult"
}

test "a remark chooses between adults, for all flights or for one" {
  remark = each("INFT /P2", "INFT /P2,3", "INFT /P2 -LEE/CY", "INFT -LEE/CY -LEE/BO")
  expect links(couple, [to_paris, from_paris], [remark]) == "P3S1>P2 P3S2>P2"
  expect links(couple, [to_paris, from_paris], ["INFT /P1 /S1", "INFT /P2 ZZ2"])
    == "P3S1>P1 P3S2>P2"
  expect links(couple, [to_paris, from_paris], ["INFT /P1 /S1"]) == "P3S1>P1 ambiguous_adult"
  expect links(couple, [to_paris], ["INFT /P1", "INFT /P2"]) == "ambiguous_adult"
  expect links(couple, [to_paris], ["INFT /P3"]) == "ambiguous_adult"
}

test "an infant isn't handed to someone else when the named adult is absent" {
  entries = [to_paris, from_paris + " 2 3"]
  expect links(couple, entries, ["INFT /P1"]) == "P3S1>P1 no_adult_on_flight"
  expect links(couple, entries, ["INFT /P1", "INFT /P2 /S2"]) == "P3S1>P1 P3S2>P2"
}

test "a lap holds one infant" {
  expect links(twins, [to_paris], ["INFT /P1,3", "INFT /P1,4"]) == "P3S1>P1 lap_taken"
  expect links(twins[1..], [to_paris], []) == "P2S1>P1 lap_taken"
  expect links(twins, [to_paris], ["INFT /P1,4"]) == "P3S1>P2 P4S1>P1"
  expect links(twins, [to_paris], ["INFT /P1"])
    == "not_infant_and_adult ambiguous_adult ambiguous_adult"
}

test "the adult may be on another entry, if it's the same flight, all the way, and confirmed" {
  names = ["LEE/ANN", "LEE/CY (INF)"]
  expect links(names, [to_paris, "ZZ1 LHR CDG 01T09:00Z 01T10:20Z TK 1"], []) == "P2S1>P1"
  expect links(names, [to_paris, "ZZ1 LHR CDG 01T09:20Z 01T10:20Z TK 1"], [])
    == "P2S1>P1 lap_in_doubt"
  adult_entry = each(
    "ZZ1 LHR CDG 02T09:00Z 02T10:00Z HK 1",
    "ZZ1 LHR FCO 01T09:00Z 01T13:00Z HK 1",
    "ZZ1 LHR CDG 01T09:00Z 01T10:00Z HL 1",
    "ZZ1 LHR CDG 01T09:00Z 01T10:00Z XX 1",
  )
  expect links(names, [to_paris + " 2", adult_entry], []) == "no_adult_on_flight"
}

test "a remark about an infant who isn't listed holds the order" {
  expect links(["LEE/ANN"], [to_paris], ["INFT /P1 -LEE/CY"]) == "no_such_traveler"
  expect links(["LEE/ANN"], [to_paris], ["INFT /P1 .LEE/CY"]) == "not_infant_and_adult"
}

test "an infant who was dropped from a rebooking is queued, and the order is released" {
  names = ["LEE/ANN", "LEE/CY (INF)"]
  expect links(names, [to_paris + " 1"], []) == "infant_left_out RELEASED"
  expect links(names, [to_paris, "ZZ3 CDG FCO 01T12:00Z 01T14:00Z HK 1"], [])
    == "P2S1>P1 infant_left_out RELEASED"
  expect links(names, [to_paris, from_paris + " 1"], []) == "P2S1>P1 infant_left_out RELEASED"

  // A canceled trip leaves nobody out.
  expect links(names, [marked(to_paris, "XX")], []) == ""
}

test "a lap holds one infant even if their offsets put one departure on two days" {
  entries = [
    "ZZ1 JFK LHR 01T22:00-05:00 02T10:00Z HK 2",
    "ZZ1 JFK LHR 02T03:00Z 02T10:00Z HK 3",
    "ZZ1 JFK LHR 01T22:15-05:00 02T10:15Z TK 1",
    "ZZ1 JFK LHR 02T22:00-05:00 03T10:00Z HK 1",
  ]
  expect links(twins[1..], entries, [])
    == "P2S1>P1 unclear_day unclear_day lap_taken lap_in_doubt infant_left_out"
}

test "an infant isn't released with an adult who may really fly a day later" {
  entries = ["ZZ1 JFK LHR 02T03:00Z 02T10:00Z HK 2", "ZZ1 JFK LHR 02T22:00-05:00 03T10:00Z HK 1"]
  expect links(["LEE/ANN", "LEE/CY (INF)"], entries, []) == "P2S1>P1 unclear_day lap_in_doubt"
}

test "a boy who has just one name holds no infant" {
  expect links(["BUDI MSTR", "LEE/CY (INF)"], [to_paris], []) == "no_adult_on_flight"
}

const mother_and_baby: [Str; 2] = ["LEE/ANN MRS", "LEE/EVE (INF)"]

test "a lap is in doubt if the adult's entry leaves at another instant" {
  entries = [
    "ZZ1 LHR JFK 01T06:00Z 01T09:00-05:00 HK 1",
    "ZZ1 LHR JFK 01T20:00Z 01T23:00-05:00 HK 2",
  ]
  expect outcome(entries, [], mother_and_baby)
    == ["[1]", "[2 lap P1]", "lap_in_doubt P2 [2]", "held"]
}

test "a lap isn't in doubt if one instant is written in two offsets" {
  entries = ["ZZ2 JFK LHR 08T18:00-05:00 09T06:00Z HK 1", "ZZ2 JFK LHR 08T23:00Z 09T06:00Z HK 2"]
  expect outcome(entries, [], mother_and_baby) == ["[1]", "[2 lap P1]", "upcoming"]
}

test "a lap is in doubt if a later entry cancels the adult's departure alone" {
  expect outcome([nonstop, marked(nonstop, "XX 1")], ["INFT /P1"], mother_and_baby)
    == ["[1]", "[1 INFT lap P1]", "canceled_and_active P1 [1]", "lap_in_doubt P2 [1]", "held"]
}

test "a lap isn't in doubt if both departures are canceled, by one entry or by one each" {
  entries: List<Str> = each(
    [nonstop, marked(nonstop, "XX")],
    [nonstop, marked(nonstop, "XX 1"), marked(nonstop, "XX 2")],
  )
  expect outcome(entries, [], mother_and_baby)
    == ["[1]", "[1 lap P1]", "canceled_and_active P1 [1]", "canceled_and_active P2 [1]", "upcoming"]
}

test "an INFT doesn't move to a flight that now stops short" {
  entries = [marked(nonstop, "UN"), "ZZ1 LHR DUB 01T10:00Z 01T11:00Z TK"]
  expect links(couple, entries, ["INFT /P2 /S1"]) == "flight_discarded ambiguous_adult"
  expect links(couple, entries, ["INFT /P2 ZZ1"]) == "ambiguous_flight ambiguous_adult"
}
