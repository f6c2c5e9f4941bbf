import json
import ./samples { flight, sample_limits }

fn journeys_of(entries: [Str]) -> List<Journey> {
  var indexes = List<Size>()
  for index in 0..entries.size { indexes.push(index) }
  group_journeys(entries.map(entry => flight(entry)), indexes, sample_limits())
}

// Returns the gap between a flight that lands at noon UTC, and one that leaves at the given time.
fn gap_after_noon(landing: Str, leaving: Str, departs: Str) -> Gap {
  first = flight("ZZ1 OSL {landing} 01T08:00Z 01T12:00Z HK")
  judge_gap(first, flight("ZZ2 {leaving} SYD {departs} 09T00:00Z HK"), sample_limits())
}

test "both ends of the limits are allowed" {
  expect gap_after_noon("CDG", "CDG", "01T11:59Z") == :overlap
  expect gap_after_noon("CDG", "CDG", each("01T12:00Z", "01T12:44Z")) == :too_short
  expect gap_after_noon("CDG", "CDG", each("01T12:45Z", "01T18:00Z")) == :connection
  expect gap_after_noon("CDG", "CDG", "01T18:01Z") == :stopover
}

test "an airport's own limits come before the default" {
  expect gap_after_noon("JFK", "JFK", "01T13:29Z") == :too_short
  expect gap_after_noon("JFK", "JFK", each("01T13:30Z", "01T20:00Z")) == :connection
}

test "the offsets decide, and not the clock faces" {
  expect gap_after_noon("CDG", "CDG", "01T13:30+01:00") == :too_short
  expect gap_after_noon("CDG", "CDG", "01T08:00-05:00") == :connection
  expect gap_after_noon("CDG", "CDG", "02T02:00+13:00") == :connection
}

test "a change of airport connects only in a listed direction, within its limits" {
  expect gap_after_noon("LHR", "LGW", "01T14:59Z") == :too_short
  expect gap_after_noon("LHR", "LGW", "01T15:00Z") == :connection
  expect gap_after_noon("LHR", "LGW", "01T22:01Z") == :overland
  expect gap_after_noon("LGW", "LHR", "01T15:00Z") == :overland
}

test "a day trip through a hub is two journeys, and an overland gap starts a third" {
  expect journeys_of([
    "ZZ1 LHR FRA 01T06:00Z 01T07:00Z HK",
    "ZZ2 FRA MUC 01T08:00Z 01T09:00Z HK",
    "ZZ3 MUC FRA 01T14:00Z 01T15:00Z HK",
    "ZZ4 FRA LHR 01T16:00Z 01T17:00Z HK",
    "ZZ5 MAN DUB 01T22:00Z 01T23:00Z HK",
  ])
    == [
      Journey { entries: [0, 1], gap_before: none },
      Journey { entries: [2, 3], gap_before: :turnaround },
      Journey { entries: [4], gap_before: :overland },
    ]
  expect journeys_of([]) == []
}

test "the largest limit means no limit" {
  unlimited = json.decode<Limits>(`{"default":{"min_minutes":0,"max_minutes":9223372036854775807}}`)
  first = flight("ZZ1 OSL CDG 01T08:00Z 01T12:00Z HK")
  expect judge_gap(first, flight("ZZ2 CDG SYD 30T08:00Z 31T08:00Z HK"), unlimited) == :connection
}

test "limits that make no sense are refused" {
  mistake = each(("45", "-1"), ("45", "361"), ("JFK", "jfk"), ("LGW", "LHR"), ("airports", "ports"))
  text = samples.limits_json.replace(mistake.0, mistake.1)
  expect json.decode_strict<Limits>(text) fails json.Error { .. }
}
