import ./descriptions { describe, describe_trip }
import ./samples { booking, from_paris, marked, nonstop, to_paris }

const couple: [Str; 3] = ["LEE/ANN", "LEE/BO", "LEE/CY (INF)"]
const twins: [Str; 4] = ["LEE/ANN", "LEE/BO", "LEE/CY (INF)", "LEE/DI (INF)"]

test "the only adult holds the infant, and a child never does" {
  expect describe(booking(["LEE/AL MSTR", "LEE/BO", "LEE/CY (INF)"], [to_paris, from_paris]))
    == ["P3S1 lap P2", "P3S2 lap P2", "upcoming"]
  expect describe(booking(["LEE/AL MSTR", "LEE/CY (INF)"], [to_paris]))
    == ["no_adult_on_flight P2 [1]", "held"]
  expect describe(booking(["LEE/AL MSTR", "LEE/BO", "LEE/CY (INF)"], [to_paris], ["INFT /P1"]))
    == ["P3S1 lap P2", "not_infant_and_adult: INFT /P1", "held"]
}

test "a remark chooses between adults, for all flights or for one" {
  remark = each("INFT /P2", "INFT /P2,3", "INFT /P2 -LEE/CY", "INFT -LEE/CY -LEE/BO")
  expect describe(booking(couple, [to_paris, from_paris], [remark]))
    == ["P3S1 INFT [1]", "P3S1 lap P2", "P3S2 INFT [1]", "P3S2 lap P2", "upcoming"]
  expect describe(booking(couple, [to_paris, from_paris], ["INFT /P1 /S1", "INFT /P2 ZZ2"]))
    == ["P3S1 INFT [1]", "P3S1 lap P1", "P3S2 INFT [2]", "P3S2 lap P2", "upcoming"]
  expect describe(booking(couple, [to_paris, from_paris], ["INFT /P1 /S1"]))
    == ["P3S1 INFT [1]", "P3S1 lap P1", "ambiguous_adult P3 [2]", "held"]
  expect describe(booking(couple, [to_paris], ["INFT /P1", "INFT /P2"]))
    == ["P3S1 INFT [1, 2]", "ambiguous_adult P3 [1]", "held"]
  expect describe(booking(couple, [to_paris], ["INFT /P3"]))
    == ["P3S1 INFT [1]", "ambiguous_adult P3 [1]", "held"]
}

test "an infant isn't handed to someone else when the named adult is absent" {
  entries = [to_paris, from_paris + " 2 3"]
  expect describe(booking(couple, entries, ["INFT /P1"]))
    == ["P3S1 INFT [1]", "P3S1 lap P1", "P3S2 INFT [1]", "no_adult_on_flight P3 [2]", "held"]
  expect describe(booking(couple, entries, ["INFT /P1", "INFT /P2 /S2"]))
    == ["P3S1 INFT [1]", "P3S1 lap P1", "P3S2 INFT [1, 2]", "P3S2 lap P2", "upcoming"]
}

test "a lap holds one infant" {
  expect describe(booking(twins, [to_paris], ["INFT /P1,3", "INFT /P1,4"]))
    == ["P3S1 INFT [1]", "P3S1 lap P1", "P4S1 INFT [2]", "lap_taken P4 [1]", "held"]
  expect describe(booking(twins[1..], [to_paris])) == ["P2S1 lap P1", "lap_taken P3 [1]", "held"]
  expect describe(booking(twins, [to_paris], ["INFT /P1,4"]))
    == ["P3S1 lap P2", "P4S1 INFT [1]", "P4S1 lap P1", "upcoming"]
  expect describe(booking(twins, [to_paris], ["INFT /P1"])) == [
    "not_infant_and_adult: INFT /P1",
    "ambiguous_adult P3 [1]",
    "ambiguous_adult P4 [1]",
    "held",
  ]
}

test "the adult may be on another entry, if it's the same flight, all the way, and confirmed" {
  names = ["LEE/ANN", "LEE/CY (INF)"]
  expect describe(booking(names, [to_paris, "ZZ1 LHR CDG 01T09:00Z 01T10:20Z TK 1"]))
    == ["P2S1 lap P1", "upcoming"]
  expect describe(booking(names, [to_paris, "ZZ1 LHR CDG 01T09:20Z 01T10:20Z TK 1"]))
    == ["P2S1 lap P1", "lap_in_doubt P2 [1]", "held"]
  adult_entry = each(
    "ZZ1 LHR CDG 02T09:00Z 02T10:00Z HK 1",
    "ZZ1 LHR FCO 01T09:00Z 01T13:00Z HK 1",
    "ZZ1 LHR CDG 01T09:00Z 01T10:00Z HL 1",
    "ZZ1 LHR CDG 01T09:00Z 01T10:00Z XX 1",
  )
  expect describe(booking(names, [to_paris + " 2", adult_entry]))
    == ["no_adult_on_flight P2 [1]", "held"]
}

test "a remark about an infant who isn't listed holds the order" {
  expect describe(booking(["LEE/ANN"], [to_paris], ["INFT /P1 -LEE/CY"]))
    == ["no_such_traveler: INFT /P1 -LEE/CY", "held"]
  expect describe(booking(["LEE/ANN"], [to_paris], ["INFT /P1 .LEE/CY"]))
    == ["not_infant_and_adult: INFT /P1 .LEE/CY", "held"]
}

test "an infant who was dropped from a rebooking is queued, and the order is released" {
  names = ["LEE/ANN", "LEE/CY (INF)"]
  expect describe(booking(names, [to_paris + " 1"])) == ["infant_left_out P2", "upcoming"]
  expect describe(booking(names, [to_paris, "ZZ3 CDG FCO 01T12:00Z 01T14:00Z HK 1"]))
    == ["P2S1 lap P1", "infant_left_out P2 [2]", "upcoming"]
  expect describe(booking(names, [to_paris, from_paris + " 1"]))
    == ["P2S1 lap P1", "infant_left_out P2 [2]", "upcoming"]

  // A canceled trip leaves nobody out.
  expect describe(booking(names, [marked(to_paris, "XX")])) == ["historical"]
}

test "a lap holds one infant even if their offsets put one departure on two days" {
  entries = [
    "ZZ1 JFK LHR 01T22:00-05:00 02T10:00Z HK 2",
    "ZZ1 JFK LHR 02T03:00Z 02T10:00Z HK 3",
    "ZZ1 JFK LHR 01T22:15-05:00 02T10:15Z TK 1",
    "ZZ1 JFK LHR 02T22:00-05:00 03T10:00Z HK 1",
  ]
  expect describe(booking(twins[1..], entries)) == [
    "P2S1 lap P1",
    "unclear_day [2, 3]",
    "unclear_day [2, 4]",
    "lap_taken P3 [2]",
    "lap_in_doubt P2 [1]",
    "infant_left_out P2 [4]",
    "held",
  ]
}

test "an infant isn't released with an adult who may really fly a day later" {
  entries = ["ZZ1 JFK LHR 02T03:00Z 02T10:00Z HK 2", "ZZ1 JFK LHR 02T22:00-05:00 03T10:00Z HK 1"]
  expect describe(booking(["LEE/ANN", "LEE/CY (INF)"], entries))
    == ["P2S1 lap P1", "unclear_day [1, 2]", "lap_in_doubt P2 [1]", "held"]
}

test "a boy who has just one name holds no infant" {
  expect describe(booking(["BUDI MSTR", "LEE/CY (INF)"], [to_paris]))
    == ["no_adult_on_flight P2 [1]", "held"]
}

const mother_and_baby: [Str; 2] = ["LEE/ANN MRS", "LEE/EVE (INF)"]

test "a lap is in doubt if the adult's entry leaves at another instant" {
  entries = [
    "ZZ1 LHR JFK 01T06:00Z 01T09:00-05:00 HK 1",
    "ZZ1 LHR JFK 01T20:00Z 01T23:00-05:00 HK 2",
  ]
  expect describe_trip(entries, [], mother_and_baby)
    == ["[1]", "[2]", "P2S2 lap P1", "lap_in_doubt P2 [2]", "held"]
}

test "a lap isn't in doubt if one instant is written in two offsets" {
  entries = ["ZZ2 JFK LHR 08T18:00-05:00 09T06:00Z HK 1", "ZZ2 JFK LHR 08T23:00Z 09T06:00Z HK 2"]
  expect describe_trip(entries, [], mother_and_baby) == ["[1]", "[2]", "P2S2 lap P1", "upcoming"]
}

test "a lap is in doubt if a later entry cancels the adult's departure alone" {
  expect describe_trip([nonstop, marked(nonstop, "XX 1")], ["INFT /P1"], mother_and_baby) == [
    "[1]",
    "[1]",
    "P2S1 INFT [1]",
    "P2S1 lap P1",
    "canceled_and_active P1 [1]",
    "lap_in_doubt P2 [1]",
    "held",
  ]
}

test "a lap isn't in doubt if both departures are canceled, by one entry or by one each" {
  entries: List<Str> = each(
    [nonstop, marked(nonstop, "XX")],
    [nonstop, marked(nonstop, "XX 1"), marked(nonstop, "XX 2")],
  )
  expect describe_trip(entries, [], mother_and_baby) == [
    "[1]",
    "[1]",
    "P2S1 lap P1",
    "canceled_and_active P1 [1]",
    "canceled_and_active P2 [1]",
    "upcoming",
  ]
}

test "an INFT doesn't move to a flight that now stops short" {
  entries = [marked(nonstop, "UN"), "ZZ1 LHR DUB 01T10:00Z 01T11:00Z TK"]
  expect describe(booking(couple, entries, ["INFT /P2 /S1"]))
    == ["flight_discarded: INFT /P2 /S1", "ambiguous_adult P3 [2]", "held"]
  expect describe(booking(couple, entries, ["INFT /P2 ZZ1"]))
    == ["ambiguous_flight: INFT /P2 ZZ1", "ambiguous_adult P3 [2]", "held"]
}
