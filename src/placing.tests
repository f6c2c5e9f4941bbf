import ./remarks { read_remark }
import ./samples { booking, sample_limits }

// Returns the pairings, as in "P1S2 P1S3", or else the problem.
fn placed(names: [Str], entries: [Str], remark: Str) -> Text {
  sample = booking(names, entries)
  itineraries =
    sample.travelers().map(traveler => Itinerary(sample.flights, traveler, sample_limits()))
  pairings = place_service(sample, itineraries, read_remark(remark)) catch problem {
    return "{problem}"
  }

  pairings.map(pairing => "P{pairing.traveler + 1}S{pairing.entry + 1}").join(" ")
}

fn for_family(remark: Str) -> Text {
  names = ["O'NEIL/ANN MRS", "O'NEIL/ADAM MR", "MÜLLER/JOHN", "O'NEIL/BO (INF)"]
  placed(
    names,
    ["ZZ1 LHR CDG 01T09:00Z 01T10:00Z HK", "ZZ2 CDG LHR 05T09:00Z 05T10:00Z HK 3"],
    remark,
  )
}

fn for_ann(remark: Str) -> Text {
  placed(
    ["LEE/ANN"],
    [
      "ZZ1 OSL LHR 01T09:00Z 01T10:00Z HK",
      "ZZ2 LHR JFK 01T12:00Z 01T20:00Z HK",
      "ZZ3 JFK OSL 05T22:00-05:00 06T10:00Z XX",
      "ZZ4 JFK OSL 05T20:00-05:00 06T08:00Z HK",
      "ZZ1 OSL LHR 01T09:15Z 01T10:15Z TK",
      "ZZ5 OSL BGO 09T09:00Z 09T10:00Z XX",
    ],
    remark,
  )
}

test "travelers by number or by name" {
  expect for_family("VGML /P2,1,2") == "P1S1 P2S1"
  expect for_family(each("VGML -oneil/ann", "VGML -O NEIL/A MRS", "VGML /P1 -ONEIL/MRS")) == "P1S1"
  expect for_family("VGML -müller") == "P3S1 P3S2"
  expect for_family("VGML -ONEIL (INF)") == "P4S1"
}

test "a traveler is never guessed" {
  expect for_family(each("WCHR", "WCHR /S1", "WCHR -ONEIL/A", "WCHR -ONEIL"))
    == "ambiguous_traveler"
  expect for_family(each("WCHR /P0", "WCHR /P1,5", "WCHR -MÜLLER/JO", "WCHR -ONEIL/ANN MR"))
    == "no_such_traveler"
  expect for_family(each("WCHR /P2 -ONEIL/ANN", "WCHR ALL /P1")) == "travelers_disagree"
}

test "with no name, a remark is for the only traveler that it can be for" {
  expect for_family(each("WCHR /S2", "WCHR ZZ2", "WCHR 05MAR")) == "P3S2"
  expect for_family("BBML") == "P4S1"
  expect for_family("WCHR ZZ7") == "no_such_flight"
  expect for_ann("BBML") == "no_such_traveler"
}

test "ALL is everyone with a seat on those flights" {
  expect for_family("XBAG ALL") == "P1S1 P2S1 P3S1 P3S2"
  expect for_family("XBAG ALL ZZ2") == "P3S2"
  expect for_family(each("XBAG ALL /S1,2", "XBAG /P1,3 /S2")) == "no_such_flight"
}

test "a request doesn't pass from someone who left a flight to whoever remains" {
  entries = ["ZZ1 LHR CDG 01T09:00Z 01T10:00Z XX 1", "ZZ1 LHR CDG 01T09:00Z 01T10:00Z HK 2"]
  expect placed(["LEE/ANN", "LEE/BO"], entries, each("WCHR", "WCHR ZZ1")) == "ambiguous_traveler"
  expect placed(["LEE/ANN", "LEE/BO"], entries, "WCHR /S1") == "flight_discarded"
  expect placed(["LEE/ANN", "LEE/BO"], entries, "WCHR /P1") == "no_such_flight"
  expect placed(["LEE/ANN", "LEE/BO"], entries, "WCHR ALL") == "P2S2"
}

test "nor does it pass from someone who left a whole journey" {
  entries = [
    "ZZ1 OSL LHR 01T09:00Z 01T10:00Z XX 1",
    "ZZ2 LHR JFK 01T12:00Z 01T20:00Z XX 1",
    "ZZ1 OSL LHR 01T09:00Z 01T10:00Z HK 2",
    "ZZ2 LHR JFK 01T12:00Z 01T20:00Z HK 2",
  ]
  expect placed(["LEE/ANN", "LEE/BO"], entries, "WCHR OSLJFK") == "ambiguous_traveler"
}

test "flights by number, by description or as a journey" {
  expect for_ann("WCHR") == "P1S5 P1S2 P1S4"
  expect for_ann(each("WCHR /S2", "WCHR ZZ2", "WCHR LHRJFK 01MAR", "WCHR /S2 ZZ2")) == "P1S2"
  expect for_ann(each("XBAG OSL-JFK", "XBAG OSLJFK 1MAR")) == "P1S5 P1S2"
  expect for_ann("WCHR 01MAR") == "ambiguous_flight"
  expect for_ann(
    each("WCHR /S7", "WCHR /S0", "WCHR /S2 ZZ4", "WCHR ZZ1 OSLJFK", "WCHR OSLJFK 2MAR")
  ) == "no_such_flight"
}

test "a day is the local day of departure" {
  expect for_ann("WCHR 05MAR") == "P1S4"
  expect for_ann(each("WCHR 06MAR", "WCHR 05APR")) == "no_such_flight"
}

test "a remark follows a flight that was retimed or rebooked" {
  expect for_ann(each("WCHR /S1", "WCHR /S1,5", "WCHR ZZ1")) == "P1S5"
  expect for_ann(each("WCHR /S3", "WCHR ZZ3", "WCHR JFKOSL")) == "P1S4"
  expect for_ann(each("WCHR /S6", "WCHR /S2,6", "WCHR ZZ5")) == "flight_discarded"
}

test "a curly apostrophe doesn't take someone out of the running" {
  names = ["O’NEIL/ANN", "O'NEIL/AL"]
  entries = ["ZZ1 LHR CDG 01T09:00Z 01T10:00Z HK"]
  expect placed(names, entries, "WCHR -O'NEIL/A") == "ambiguous_traveler"
  expect placed(names, entries, "WCHR -O'NEIL/ANN") == "P1S1"
}

test "a name fits without any of its titles" {
  entries = ["ZZ1 LHR CDG 01T09:00Z 01T10:00Z HK"]
  expect placed(["LEE/ANN PROF DR", "LEE/ANN (CHD)"], entries, "WCHR -LEE/ANN")
    == "ambiguous_traveler"
  expect placed(["SUKARNO MR"], entries, "WCHR -SUKARNO") == "P1S1"
}

test "MSTR may mean a baby boy, and (ADT) never means a child" {
  entries = ["ZZ1 LHR CDG 01T09:00Z 01T10:00Z HK"]
  brothers = ["LEE/JO MSTR (INF)", "LEE/JACK MSTR"]
  expect placed(brothers, entries, "MEDA -LEE/J MSTR") == "ambiguous_traveler"
  expect placed(brothers, entries, "MEDA -LEE/JO MSTR") == "P1S1"
  expect placed(["LEE/ANN", "LEE/JO (CHD)"], entries, "WCHR -LEE/JO (ADT)") == "no_such_traveler"
  expect placed(["LEE/JO", "LEE/JO (CHD)"], entries, "WCHR -LEE/JO (ADT)") == "P1S1"
}

test "a remark follows a rebooking that leaves at the same instant, and is written in UTC" {
  entries = [
    "ZZ1 JFK LHR 01T22:00-05:00 02T10:00Z XX",
    "YY7 JFK LHR 02T03:00Z 02T10:00Z HK",
    "ZZ3 JFK LHR 01T09:00-05:00 01T21:00Z HL",
  ]
  expect placed(["LEE/ANN"], entries, "WCHR /S1") == "ambiguous_flight"
  expect placed(["LEE/ANN"], entries[..2], "WCHR /S1") == "P1S2"
}

test "a wheelchair for a MRS never goes to the baby" {
  entries = ["ZZ1 LHR CDG 01T09:00Z 01T10:00Z HK"]
  expect placed(["LEE/ANN MS", "LEE/AMY (INF)"], entries, "WCHR -LEE/A MRS") == "no_such_traveler"
  expect placed(["LEE/ANN MRS", "LEE/AMY (INF)"], entries, "WCHR -LEE/A MRS") == "P1S1"
}

test "ALL on an entry doesn't reach other entries for the same flight" {
  entries = ["ZZ1 LHR CDG 01T09:00Z 01T10:00Z HK 1", "ZZ1 LHR CDG 01T09:00Z 01T10:00Z HK 2"]
  expect placed(["LEE/ANN", "LEE/BO"], entries, "WCHR ALL /S1") == "P1S1"
}

test "a number that fits a lost entry is ambiguous if it also fits one that's kept or replaced" {
  entries = [
    "ZZ1 LHR JFK 01T10:00Z 01T18:00Z UN",
    "ZZ1 LHR DUB 01T10:00Z 01T11:00Z UN",
    each("ZZ1 LHR JFK 02T10:00Z 02T18:00Z TK", "ZZ5 LHR DUB 01T12:00Z 01T13:00Z HK"),
  ]
  expect placed(["LEE/ANN"], entries, "WCHR ZZ1") == "ambiguous_flight"
  expect placed(["LEE/ANN"], entries[..2], "WCHR ZZ1") == "flight_discarded"
}

test "a lost entry makes nothing ambiguous beside a route or /S, or if it's someone else's" {
  entries = ["ZZ1 LHR JFK 01T10:00Z 01T18:00Z UN 1", "ZZ1 LHR JFK 02T10:00Z 02T18:00Z TK"]
  names = ["LEE/ANN", "LEE/BO"]
  expect placed(names, entries, "WCHR /P1 ZZ1 {each("LHRJFK", "/S2", "02MAR")}") == "P1S2"
  expect placed(names, entries, "WCHR /P2 ZZ1") == "P2S2"
}
