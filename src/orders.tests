import json
import ./descriptions { queued_in }
import ./samples { booking, remodel_sample }

fn remodel_on(day: Str, names: [Str], entries: [Str]) -> Remodeled {
  remodel_sample(booking(names, entries), as_of: day)
}

test "an order as it's written" {
  remodeled = remodel_on(
    "01T00:00Z",
    ["LEE/ANN MS"],
    [
      "ZZ2 LGW JFK 01T14:00Z 01T17:00-05:00 HL",
      "ZZ9 OSL LHR 01T07:00+01:00 01T08:00Z XX",
      "ZZ1 OSL LHR 01T09:00+01:00 01T10:00Z HK",
    ],
  )
  expect json.encode(remodeled.order)
    == `{"locator":"ABC123","travelers":[{"number":1,"name":"LEE/ANN MS","kind":"adult",`
      + `"journeys":[{"from":"OSL","to":"JFK","flights":[`
      + `{"entry":3,"flight":"ZZ1","from":"OSL","to":"LHR","departs":"2027-03-01T09:00:00+01:00",`
      + `"arrives":"2027-03-01T10:00:00Z","status":"confirmed","services":[]},`
      + `{"entry":1,"flight":"ZZ2","from":"LGW","to":"JFK","departs":"2027-03-01T14:00:00Z",`
      + `"arrives":"2027-03-01T17:00:00-05:00","status":"waitlisted",`
      + `"gap_before":{"kind":"connection","minutes":240,"overland_from":"LHR"},"services":[]}]}],`
      + `"discarded_entries":[2]}]}`
  expect remodeled.review == []
}

test "a lap, a service and a traveler's review item as they're written" {
  entries = ["ZZ1 OSL LHR 01T09:00Z 01T10:00Z HK", "ZZ1 OSL LHR 01T09:00Z 01T10:00Z XX 2"]
  sample = booking(["LEE/ANN", "LEE/CY (INF)"], entries, ["BBML .NO DAIRY"])
  remodeled = remodel_sample(sample)
  expect json.encode(remodeled.order.travelers[1].journeys[0].flights[0]).ends_with(
    `"status":"confirmed","on_lap_of":1,`
      + `"services":[{"kind":"meal","code":"BBML","note":"NO DAIRY","remarks":[1]}]}`
  )
  expect json.encode(remodeled.review)
    == `[{"locator":"ABC123","version":"v1","problem":"canceled_and_active","holds_order":false,`
      + `"explanation":"this flight was kept, but a later entry cancels the same departure",`
      + `"traveler":2,"entries":[1]}]`
}

test "travelers in one booking get their own journeys" {
  order = remodel_on(
    "01T00:00Z",
    ["LEE/ANN", "LEE/BO"],
    ["ZZ1 OSL LHR 01T09:00Z 01T10:00Z HK 1", "ZZ2 LHR JFK 01T12:00Z 01T20:00Z HK"],
  ).order
  expect order.travelers.map(traveler => traveler.journeys.map(journey => journey.origin))
    == [["OSL"], ["LHR"]]
}

test "an order is upcoming until its last active flight lands" {
  entries = [
    "ZZ1 LHR JFK 01T09:00Z 01T12:00-05:00 HK",
    "ZZ2 JFK LAX 05T09:00-05:00 05T12:00-08:00 HK 2",
    "ZZ3 LAX LHR 09T09:00Z 09T20:00Z XX",
  ]
  expect remodel_on("05T19:59Z", ["LEE/ANN", "LEE/BO"], entries).standing == :upcoming
  expect remodel_on("05T20:00Z", ["LEE/ANN", "LEE/BO"], entries).standing == :historical
  expect remodel_on("01T00:00Z", ["LEE/ANN"], entries[2..]).standing == :historical
}

test "flights that don't fit together are queued, and the order is released" {
  remodeled = remodel_on(
    "01T00:00Z",
    ["LEE/ANN"],
    [
      "ZZ1 OSL LHR 01T09:00Z 01T10:00Z HK",
      "ZZ2 LHR CDG 01T10:30Z 01T11:30Z HK",
      "ZZ3 CDG FCO 01T11:00Z 01T13:00Z HK",
      "ZZ1 OSL LHR 01T09:00Z 01T10:00Z XX",
    ],
  )
  expect remodeled.standing == :upcoming
  expect queued_in(remodeled)
    == ["canceled_and_active P1 [1]", "connection_too_short P1 [1, 2]", "flights_overlap P1 [2, 3]"]
}

test "an order is held if only their offsets put two nights' flights on one day" {
  entries = ["ZZ1 JFK LHR 02T03:00Z 02T10:00Z HK", "ZZ1 JFK LHR 02T22:00-05:00 03T10:00Z HK"]
  remodeled = remodel_on("01T00:00Z", ["LEE/ANN"], entries)
  expect remodeled.standing == :held
  expect queued_in(remodeled) == ["unclear_day [1, 2]"]
}

test "an order is held if only their offsets put a flight and its retiming on different days" {
  entries = ["ZZ1 JFK BOS 01T18:00-05:00 01T19:00-05:00 HK", "ZZ1 JFK BOS 02T01:00Z 02T02:00Z TK"]
  remodeled = remodel_on("01T00:00Z", ["LEE/ANN"], entries)
  expect queued_in(remodeled) == ["unclear_day [1, 2]"]
  expect remodeled.standing == :held
}
