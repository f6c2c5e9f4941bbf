import ./samples { ann, bo, booking, cy, home, marked, nonstop, remodel_sample }

test "a list is read in either case, and may repeat a code" {
  expect SkipList.read("adtk,Foid,ADTK,1,v6ml").map(list => "{list}") == "ADTK,FOID,1,V6ML"
}

test "a list has nothing but letters, digits and the commas between codes" {
  text = each(
    "",
    ",",
    "OSI,",
    ",OSI",
    "DOCS,,OSI",
    "DOCS OSI",
    "DOCS, OSI",
    "DOCS;OSI",
    "OSI\n",
    "DOC*",
    "A_B",
    "A-B",
    "DÖCS",
    "osı",
    "１",
  )
  expect SkipList.read(text) is none
}

fn with_remarks(remarks: [Str], names: [Str] = [ann]) -> Booking {
  booking(names, [nonstop], remarks)
}

// Returns a line for each skipped remark, service, lap and review item, and then the standing.
fn after_skipping(codes: Str, sample: Booking, actions: [Str] = []) -> List<Text> {
  remodeled = remodel_sample(sample, actions, codes)
  var lines = remodeled.skipped.map(record => "skipped {record.remark} {record.text}")
  for traveler in remodeled.order.travelers {
    for leg in traveler.journeys.flat_map(journey => journey.flights) {
      for service in leg.services { lines.push("{service.code} {service.remarks}") }
      if leg.on_lap_of is some(adult) { lines.push("lap P{adult}") }
    }
  }

  lines + remodeled.review.map(item => "{item.problem}") + ["{remodeled.standing}"]
}

test "a skipped remark affects nothing, and the others keep their numbers" {
  expect after_skipping("KSML,ADTK", with_remarks(["KSML", "ADTK", "VGML"]))
    == ["skipped 1 KSML", "skipped 2 ADTK", "VGML [3]", "upcoming"]
}

test "only a remark's whole code is matched" {
  sample = with_remarks(["SSR DOCS", "RMK OSI", "", " .OSI"])
  expect after_skipping("SSR,DOC,DOCSX,OSI", sample)
    == ["not_a_service", "not_a_service", "not_a_service", "not_a_service", "upcoming"]
}

test "an assistance code is never skipped" {
  expect after_skipping("WCHR", with_remarks(["ssr wchr"])) == ["WCHR [1]", "upcoming"]
  expect after_skipping("WCHR", with_remarks(["WCHR /P2"])) == ["no_such_traveler", "held"]

  waiting = booking([ann], [nonstop, marked(home, "HL")], ["WCHR /S2"])
  expect after_skipping("WCHR", waiting) == ["WCHR [1]", "assistance_unconfirmed", "held"]
}

test "nor is a remark that begins with one, whatever it's joined to" {
  code = each("SSRWCHR", "ssrblnd", "WCHR1", "1WCHR")
  expect after_skipping(code, with_remarks(["{code} /P1"])) == ["unknown_code", "held"]
}

test "a mention of assistance that can't be placed still holds the order" {
  (text, problem) = each(
    ("OSI CANNOT WALK", "assistance_in_text"),
    ("XBAG .OWN WHEELCHAIR", "assistance_in_text"),
    ("XBAG -WHEELCHAIR", "no_such_traveler"),
    ("ADTK .NEEDS WCHR", "unknown_code"),
  )
  expect after_skipping("OSI,XBAG,ADTK", with_remarks([text, "OSI VIP"]))
    == ["skipped 2 OSI VIP", problem, "held"]
}

test "a service is skipped even if its traveler's name looks like assistance" {
  expect after_skipping("XBAG", with_remarks(["XBAG -MAAS"], ["MAAS/ANN"]))
    == ["skipped 1 XBAG -MAAS", "upcoming"]
}

test "the only record of an infant still holds the order" {
  expect after_skipping("OSI", with_remarks(["OSI 1INF"])) == ["unlisted_infant", "held"]
  expect after_skipping("INFT", with_remarks(["INFT /P1"])) == ["not_infant_and_adult", "held"]
}

test "a note about a listed infant is skipped, but an INFT never is" {
  expect after_skipping("INFT,OSI", with_remarks(["INFT /P1", "OSI 1INF"], [ann, cy]))
    == ["skipped 2 OSI 1INF", "INFT [1]", "lap P1", "upcoming"]
  expect after_skipping("INFT", with_remarks(["INFT /P1"], [ann, bo, cy]))
    == ["INFT [1]", "lap P1", "upcoming"]
}

test "a remark goes by the text that a decision gives it" {
  decided = [
    `"reread":1,"as":"OSI LIVES IN A LANE"`,
    `"reread":2,"as":"OSI HAS A DOG"`,
    `"dismiss":3`,
  ]
  expect after_skipping("OSI", with_remarks(["OSI 1 MILL WALK", "OSI VIP", "OSI VIP"]), decided)
    == ["skipped 1 OSI LIVES IN A LANE", "assistance_in_text", "held"]
}

test "a stale decision holds the order even if its code is listed" {
  action = each(`"add":"ADTK"`, `"reread":1,"as":"ADTK"`)
  expect after_skipping("ADTK,OSI", with_remarks(["OSI VIP"]), ["old {action}"])
    == ["skipped 1 OSI VIP", "stale_decision", "held"]
}
