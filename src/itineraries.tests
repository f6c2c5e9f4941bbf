import ./descriptions { describe_trip }
import ./samples { from_dublin, home, marked, nonstop, to_dublin }

const later_to_dublin = "ZZ7 LHR DUB 01T08:30Z 01T09:30Z HL"
const to_london = "ZZ5 DUB LHR 01T08:00Z 01T09:00Z HK"

test "a waitlist for a later first flight leaves the wheelchair on the confirmed connection" {
  expect describe_trip([to_dublin, later_to_dublin, from_dublin], ["WCHR LHRJFK"]) == [
    "[1, 3 connection 120] [2]",
    "P1S1 WCHR [1]",
    "P1S3 WCHR [1]",
    "unconfirmed_alternative P1 [2]",
    "upcoming",
  ]
}

test "a route that fits a confirmed journey and an alternative is ambiguous" {
  expect describe_trip([to_dublin, marked(nonstop, "HL"), from_dublin], ["WCHR LHRJFK"]) == [
    "[1, 3 connection 120] [2]",
    "unconfirmed_alternative P1 [2]",
    "ambiguous_flight: WCHR LHRJFK",
    "held",
  ]
}

test "an alternative makes no overland gap, and gets a meal that's for every flight" {
  entries = [nonstop, "ZZ3 LHR JFK 01T19:00Z 01T22:00-05:00 HL", home]
  expect describe_trip(entries, ["VGML"]) == [
    "[1] [3 stopover 10380] [2]",
    "P1S1 VGML [1]",
    "P1S3 VGML [1]",
    "P1S2 VGML [1]",
    "unconfirmed_alternative P1 [2]",
    "upcoming",
  ]
}

test "alternatives may leave just as the confirmed flights do, and never connect to each other" {
  entries = [
    to_dublin,
    from_dublin,
    "ZZ8 LHR AMS 01T08:00Z 01T10:15+01:00 HL",
    "ZZ9 AMS JFK 01T12:00+01:00 01T14:30-05:00 HL",
  ]
  expect describe_trip(entries, ["WCHR LHRJFK"]) == [
    "[1, 2 connection 120] [3] [4]",
    "P1S1 WCHR [1]",
    "P1S2 WCHR [1]",
    "unconfirmed_alternative P1 [3]",
    "unconfirmed_alternative P1 [4]",
    "upcoming",
  ]
}

test "an infant has a lap on an alternative too, and it's queued for each traveler" {
  entries = [to_dublin, later_to_dublin.replace("HL", "NN"), from_dublin]
  expect describe_trip(entries, ["INFT /P1"], ["LEE/ANN MRS", "LEE/EVE (INF)"]) == [
    "[1, 3 connection 120] [2]",
    "[1, 3 connection 120] [2]",
    "P2S1 INFT [1]",
    "P2S1 lap P1",
    "P2S3 INFT [1]",
    "P2S3 lap P1",
    "P2S2 INFT [1]",
    "P2S2 lap P1",
    "unconfirmed_alternative P1 [2]",
    "unconfirmed_alternative P2 [2]",
    "upcoming",
  ]
}

test "someone else's confirmed flight doesn't make a waitlist an alternative" {
  entries = [to_dublin + " 1", later_to_dublin + " 2", from_dublin]
  expect describe_trip(entries, ["WCHR /P2 LHRJFK"], ["LEE/ANN MRS", "LEE/BO MR"]) == [
    "[1, 3 connection 120]",
    "[2, 3 connection 90]",
    "P2S2 WCHR [1]",
    "P2S3 WCHR [1]",
    "upcoming",
  ]
}

test "a waitlist for another day is grouped like any other flight" {
  expect describe_trip([nonstop, "ZZ3 LHR JFK 02T19:00Z 02T22:00-05:00 HL"])
    == ["[1] [2 overland 1500]", "upcoming"]
}

// Returns whether a waitlist on this route, which leaves at this time, is queued as an alternative.
fn is_queued_beside(confirmed: [Str], route: Str, departs: Str) -> Bool {
  waitlist = "ZZ9 {route} {departs} 09T00:00Z HL"
  describe_trip([waitlist[..]].list() + confirmed).has("unconfirmed_alternative P1 [1]")
}

test "on a confirmed route, the local day decides, and one instant is always one day" {
  evening = ["ZZ1 JFK LHR 01T18:00-05:00 02T06:00Z HK"]
  expect is_queued_beside(evening, "JFK LHR", each("01T00:00-05:00", "01T23:59-05:00"))
  expect is_queued_beside(evening, "JFK LHR", "02T00:00+01:00")
  expect not is_queued_beside(evening, "JFK LHR", "02T00:00-05:00")
  expect not is_queued_beside(evening, each("JFK LGW", "EWR LHR"), "01T18:00-05:00")
}

test "on another route, an alternative leaves during a connection that's within the limits" {
  connection = [to_dublin, from_dublin]
  expect is_queued_beside(connection, "OSL CDG", each("01T08:00Z", "01T06:00-05:00"))
  expect not is_queued_beside(connection, "OSL CDG", each("01T07:59Z", "01T11:01Z"))

  // The last two are a turnaround and a listed change of airport.
  within_limits = each(
    "ZZ6 LHR JFK 01T09:45Z 02T00:00Z HK",
    "ZZ6 LHR JFK 01T15:00Z 02T00:00Z HK",
    "ZZ6 LHR DUB 01T11:00Z 02T00:00Z HK",
    "ZZ6 LGW JFK 01T12:00Z 02T00:00Z HK",
  )
  expect is_queued_beside([to_london, within_limits], "OSL CDG", "01T09:00Z")
}

test "a waitlist between flights that don't connect, or aren't both confirmed, is no alternative" {
  onward = each(
    "ZZ6 LHR JFK 01T09:44Z 02T00:00Z HK",
    "ZZ6 LHR JFK 01T15:01Z 02T00:00Z HK",
    "ZZ6 MAN JFK 01T12:00Z 02T00:00Z HK",
    "ZZ6 LHR JFK 01T12:00Z 02T00:00Z HL",
    "ZZ6 LHR JFK 01T12:00Z 02T00:00Z XX",
  )
  expect not is_queued_beside([to_london, onward], "OSL CDG", "01T09:00Z")
}

test "alternatives come after a later trip, by departure and then by entry" {
  entries = [
    "ZZ4 LHR JFK 01T19:00Z 01T22:00-05:00 HL",
    "ZZ8 LHR JFK 01T07:00Z 01T10:00-05:00 NN",
    "ZZ3 LHR JFK 01T08:00+01:00 01T10:00-05:00 HL",
    nonstop,
    marked(home, "HL"),
  ]
  expect describe_trip(entries)[0] == "[4] [5 stopover 10380] [2] [3] [1]"
}

test "a waitlist that's no alternative can still make a turnaround of a confirmed connection" {
  expect describe_trip(
    ["ZZ2 JFK LHR 01T00:00Z 01T07:00Z HL", to_dublin, from_dublin],
    ["WCHR LHRJFK"],
  ) == ["[1, 2 connection 60] [3 turnaround 120]", "no_such_flight: WCHR LHRJFK", "held"]
}

test "a route that fits only an alternative is attached to it alone" {
  entries = ["ZZ4 OSL LHR 01T05:00Z 01T07:00Z HK", to_dublin, from_dublin, marked(nonstop, "HL")]
  expect describe_trip(entries, ["WCHR LHRJFK"]) == [
    "[1, 2 connection 60, 3 connection 120] [4]",
    "P1S4 WCHR [1]",
    "unconfirmed_alternative P1 [4]",
    "assistance_unconfirmed P1 [1, 2, 3]",
    "held",
  ]
}
