import ./samples { flight }

test "entries come in the order that they really depart, without the canceled ones" {
  flights = [
    flight("ZZ2 HNL LAX 01T13:00-10:00 01T20:30-08:00 HK"),
    flight("ZZ9 NRT HNL 01T18:00+09:00 01T06:00-10:00 XX"),
    flight("ZZ1 NRT HNL 01T21:00+09:00 01T09:00-10:00 HL"),
  ]
  expect active_entries(flights, 0) == [2, 0]
  expect active_entries([], 0) == []
}

test "a later entry for the same flight supersedes it, only for those that it lists" {
  flights = [
    flight("ZZ1 LHR CDG 01T09:00Z 01T11:00+01:00 HK"),
    flight("ZZ001 LHR CDG 01T09:30Z 01T11:30+01:00 TK 2"),
  ]
  expect active_entries(flights, 0) == [0]
  expect active_entries(flights, 1) == [1]
}

test "a confirmed seat wins over a waitlist for the same flight, in either order" {
  confirmed = flight("ZZ1 LHR CDG 01T09:00Z 01T10:00Z HK")
  waiting = flight("ZZ1 LHR CDG 01T09:00Z 01T10:00Z {each("HL", "HN")}")
  expect active_entries([confirmed, waiting], 0) == [0]
  expect active_entries([waiting, confirmed], 0) == [1]
  expect active_entries([waiting, waiting], 0) == [1]
}

test "the same departure written in UTC is still the same flight" {
  flights = [
    flight("ZZ1 JFK LHR 01T22:00-05:00 02T10:00Z HK"),
    flight("ZZ1 JFK LHR 02T03:00Z 02T10:00Z HK"),
  ]
  expect active_entries(flights, 0) == [1]
}

test "the same number on another day or from another airport is another flight" {
  flights = [
    flight("ZZ1 LHR CDG 01T09:00Z 01T10:00Z HK"),
    flight("ZZ1 CDG FCO 01T11:00Z 01T13:00Z HK"),
    flight("ZZ1 LHR CDG 02T09:00Z 02T10:00Z HK"),
  ]
  expect active_entries(flights, 0) == [0, 1, 2]
}

test "a canceled entry never takes a live one with it" {
  live = flight("ZZ1 LHR CDG 01T09:30Z 01T10:30Z TK")
  retimed = [live, flight("ZZ1 LHR CDG 01T09:00Z 01T10:00Z UN")]
  expect active_entries(retimed, 0) == [0] and not is_contradicted(retimed, 0, 0)

  canceled = [live, flight("ZZ1 LHR CDG 01T09:30Z 01T10:30Z XX 1")]
  expect active_entries(canceled, 0) == [0] and is_contradicted(canceled, 0, 0)
  expect not is_contradicted(canceled, 0, 1)
}

// Such an order is only a draft, since it's held.
test "an entry in UTC is taken at its word, so the next night's flight supersedes it" {
  flights = [
    flight("ZZ1 JFK LHR 02T03:00Z 02T10:00Z HK"),
    flight("ZZ1 JFK LHR 02T22:00-05:00 03T10:00Z HK"),
  ]
  expect active_entries(flights, 0) == [1]
}
