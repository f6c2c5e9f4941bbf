import ./samples { flight }

test "each status code" {
  (codes, status) = each(
    ("HK KK KL RR SC TK", Status.confirmed),
    ("HL TL UU", Status.waitlisted),
    ("HN NN TN", Status.requested),
    ("HX NO UC UN WK XX", Status.canceled),
  )
  for code in codes.words() {
    expect flight("ZZ1 LHR CDG 01T09:00Z 01T10:00Z {code}").status() == status
  }
}

fn leaving_at(departs: Str) -> Flight {
  Flight {
    ..flight("ZZ1 LHR CDG 01T09:00Z 01T10:00Z HK"),
    departs: LocalTime.read(departs) else panic("bad time in a test"),
    arrives: LocalTime.read("9999-01-01T00:00:00Z") else panic("bad time in a test"),
  }
}

test "the same flight is on the same local date, month and year included" {
  first = leaving_at("2027-03-01T00:00:00+05:45")
  expect first.is_same_as(leaving_at(each("2027-03-01T23:59:59+05:45", "2027-02-28T18:15:00Z")))
  other_day = each(
    "2027-02-28T23:59:59+05:45",
    "2027-03-02T00:00:00+05:45",
    "2027-04-01T00:00:00+05:45",
    "2028-03-01T00:00:00+05:45",
  )
  expect not first.is_same_as(leaving_at(other_day))
}
