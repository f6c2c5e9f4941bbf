import ./descriptions { describe }
import ./samples { ann, bo, booking, cy, home, marked, nonstop }

test "a list is read in either case, and may repeat a code" {
  expect SkipList.read("adtk,Foid,ADTK,1,v6ml").map(list => "{list}") == "ADTK,FOID,1,V6ML"
}

test "a list has nothing but letters, digits and the commas between codes" {
  text = each(
    "",
    ",",
    "OSI,",
    ",OSI",
    "DOCS,,OSI",
    "DOCS OSI",
    "DOCS, OSI",
    "DOCS;OSI",
    "OSI\n",
    "DOC*",
    "A_B",
    "A-B",
    "DÖCS",
    "osı",
    "１",
  )
  expect SkipList.read(text) is none
}

fn with_remarks(remarks: [Str], names: [Str] = [ann]) -> Booking {
  booking(names, [nonstop], remarks)
}

test "a skipped remark affects nothing, and the others keep their numbers" {
  expect describe(with_remarks(["KSML", "ADTK", "VGML"]), skip: "KSML,ADTK")
    == ["skipped 1 KSML", "skipped 2 ADTK", "P1S1 VGML [3]", "upcoming"]
}

test "only a remark's whole code is matched" {
  sample = with_remarks(["SSR DOCS", "RMK OSI", "", " .OSI"])
  expect describe(sample, skip: "SSR,DOC,DOCSX,OSI")
    == sample.remarks.map(text => "not_a_service: {text}") + ["upcoming"]
}

test "an assistance code is never skipped" {
  expect describe(with_remarks(["ssr wchr"]), skip: "WCHR") == ["P1S1 WCHR [1]", "upcoming"]
  expect describe(with_remarks(["WCHR /P2"]), skip: "WCHR")
    == ["no_such_traveler: WCHR /P2", "held"]

  waiting = booking([ann], [nonstop, marked(home, "HL")], ["WCHR /S2"])
  expect describe(waiting, skip: "WCHR")
    == ["P1S2 WCHR [1]", "assistance_unconfirmed P1 [1]", "held"]
}

test "nor is a remark that begins with one, whatever it's joined to" {
  code = each("SSRWCHR", "ssrblnd", "WCHR1", "1WCHR")
  expect describe(with_remarks(["{code} /P1"]), skip: code) == ["unknown_code: {code} /P1", "held"]
}

test "a mention of assistance that can't be placed still holds the order" {
  (text, problem) = each(
    ("OSI CANNOT WALK", "assistance_in_text"),
    ("XBAG .OWN WHEELCHAIR", "assistance_in_text"),
    ("XBAG -WHEELCHAIR", "no_such_traveler"),
    ("ADTK .NEEDS WCHR", "unknown_code"),
  )
  expect describe(with_remarks([text, "OSI VIP"]), skip: "OSI,XBAG,ADTK")
    == ["skipped 2 OSI VIP", "{problem}: {text}", "held"]
}

test "a service is skipped even if its traveler's name looks like assistance" {
  expect describe(with_remarks(["XBAG -MAAS"], ["MAAS/ANN"]), skip: "XBAG")
    == ["skipped 1 XBAG -MAAS", "upcoming"]
}

test "the only record of an infant still holds the order" {
  expect describe(with_remarks(["OSI 1INF"]), skip: "OSI") == ["unlisted_infant: OSI 1INF", "held"]
  expect describe(with_remarks(["INFT /P1"]), skip: "INFT")
    == ["not_infant_and_adult: INFT /P1", "held"]
}

test "a note about a listed infant is skipped, but an INFT never is" {
  expect describe(with_remarks(["INFT /P1", "OSI 1INF"], [ann, cy]), skip: "INFT,OSI")
    == ["skipped 2 OSI 1INF", "P2S1 INFT [1]", "P2S1 lap P1", "upcoming"]
  expect describe(with_remarks(["INFT /P1"], [ann, bo, cy]), skip: "INFT")
    == ["P3S1 INFT [1]", "P3S1 lap P1", "upcoming"]
}

test "a remark goes by the text that a decision gives it" {
  decided = [
    `"reread":1,"as":"OSI LIVES IN A LANE"`,
    `"reread":2,"as":"OSI HAS A DOG"`,
    `"dismiss":3`,
  ]
  expect describe(with_remarks(["OSI 1 MILL WALK", "OSI VIP", "OSI VIP"]), decided, skip: "OSI")
    == [
      "applied",
      "applied",
      "applied",
      "skipped 1 OSI LIVES IN A LANE",
      "assistance_in_text: OSI HAS A DOG",
      "held",
    ]
}

test "a stale decision holds the order even if its code is listed" {
  action = each(`"add":"ADTK"`, `"reread":1,"as":"ADTK"`)
  expect describe(with_remarks(["OSI VIP"]), ["old {action}"], skip: "ADTK,OSI")
    == ["stale", "skipped 1 OSI VIP", "stale_decision", "held"]
}
