import ./descriptions { attached_in, describe_trip, queued_in }
import ./orders { Remodeled }
import ./samples {
  ann, booking, evening, from_dublin, from_paris, home, marked, nonstop, remodel_sample, to_dublin,
  to_paris,
}

fn with_remarks(remarks: [Str]) -> Remodeled {
  remodel_sample(booking(["LEE/ANN", "LEE/BO"], [to_paris, from_paris], remarks))
}

test "each service reaches only its traveler and flights" {
  remodeled = with_remarks(["VGML /P1", "XBAG /P2 /S2 .23KG", "WCHR -LEE/BO ZZ1"])
  expect attached_in(remodeled.order)
    == ["P1S1 VGML [1]", "P1S2 VGML [1]", "P2S1 WCHR [3]", "P2S2 XBAG [2]"]
  expect remodeled.order.travelers[1].journeys[1].flights[0].services[0].note == "23KG"
  expect remodeled.standing == :upcoming and queued_in(remodeled) == []
}

test "assistance that can't be placed holds the whole order" {
  text =
    each("WCHR", "WCHR /P1,3", "WCHR /P1 /S3", "WCHR /P1 RAMP", "WHCR /P1", "OSI NEEDS WHEELCHAIR")
  remodeled = with_remarks(["VGML /P2 /S1", text])
  expect remodeled.standing == :held
  expect remodeled.review.map(item => (item.remark, item.holds_order)) == [(2, true)]
  expect attached_in(remodeled.order) == ["P2S1 VGML [1]"]
}

test "any other remark that can't be placed is only queued" {
  remodeled = with_remarks(["VGML", "XBAG /P3", "OSI VIP"])
  expect remodeled.standing == :upcoming and attached_in(remodeled.order) == []
  expect queued_in(remodeled)
    == ["ambiguous_traveler: VGML", "no_such_traveler: XBAG /P3", "not_a_service: OSI VIP"]
}

test "different meals are both queued, on the flight where they meet" {
  remodeled = with_remarks(["VGML /P1", "KSML /P1 /S2", "WCHR /P1 /S2"])
  expect attached_in(remodeled.order) == ["P1S1 VGML [1]", "P1S2 WCHR [3]"]
  expect queued_in(remodeled)
    == ["meals_conflict P1 [2]: VGML /P1", "meals_conflict P1 [2]: KSML /P1 /S2"]
}

test "one meal code with two texts is attached twice, even if it's mistyped" {
  code = each("SPML", "V6ML")
  remodeled = with_remarks(["{code} /P1 /S1 .SEAFOOD", "{code} /P1 /S1 .NO SEAFOOD"])
  expect attached_in(remodeled.order) == ["P1S1 {code} [1]", "P1S1 {code} [2]"]
    and queued_in(remodeled) == []
}

test "a repeat is attached once, and a repeated bag is queued too" {
  remodeled = with_remarks([
    "VGML /P1 /S1", "VGML /P1 ZZ1", "XBAG /P2 /S1", "XBAG /P2 ZZ1", "XBAG /P2 /S1 .PRAM",
  ])
  expect attached_in(remodeled.order) == ["P1S1 VGML [1, 2]", "P2S1 XBAG [3, 4]", "P2S1 XBAG [5]"]
  expect queued_in(remodeled) == ["repeated_bag P2 [1]: XBAG /P2 ZZ1"]
}

test "each repeat of a bag is queued" {
  remodeled = with_remarks(["XBAG /P1 /S1", "XBAG /P1 ZZ1", "XBAG /P1 01MAR"])
  expect queued_in(remodeled)
    == ["repeated_bag P1 [1]: XBAG /P1 ZZ1", "repeated_bag P1 [1]: XBAG /P1 01MAR"]
}

test "a dot with nothing after it doesn't make a second bag" {
  remodeled =
    with_remarks(["XBAG /P1 /S1", "XBAG /P1 /S1 .{each("", "  ", "\u{feff}", "\u{200b}")}"])
  expect attached_in(remodeled.order) == ["P1S1 XBAG [1, 2]"]
  expect remodeled.review.map(item => item.problem) == [:repeated_bag]
}

test "a wheelchair that moves from a canceled flight to a waitlist holds the order" {
  rerouted = [marked(nonstop, "UN"), to_dublin, from_dublin, marked(evening, "HL"), home]
  expect describe_trip(rerouted, ["WCHR /S1", "WCHR /S5"]) == [
    "[2, 3 connection 120] [4 overland 60] [5 stopover 9780]",
    "P1S4 WCHR [1]",
    "P1S5 WCHR [2]",
    "assistance_unconfirmed P1 [2, 3]",
    "held",
  ]
  expect describe_trip([marked(nonstop, "XX"), evening, marked(nonstop, "HL")], ["WCHR /S1"]) == [
    "[2] [3]",
    "P1S3 WCHR [1]",
    "unconfirmed_alternative P1 [3]",
    "assistance_unconfirmed P1 [2]",
    "held",
  ]
}

// Returns what's queued for one traveler, and then the standing.
fn review_of(entries: [Str], remarks: [Str]) -> List<Text> {
  remodeled = remodel_sample(booking([ann], entries, remarks))
  queued_in(remodeled) + ["{remodeled.standing}"]
}

test "a traveler is queued once, however many codes their confirmed flight lacks" {
  expect review_of([nonstop, marked(home, "NN")], ["BLND", "WCHR /S2", "MAAS /S2"])
    == ["assistance_unconfirmed P1 [1]", "held"]
}

test "a waitlist holds no order if each confirmed flight has its assistance codes" {
  remarks: List<Str> = each(["WCHR"], ["WCHR /S1", "VGML /S2"])
  expect review_of([nonstop, marked(evening, "HL")], remarks)
    == ["unconfirmed_alternative P1 [2]", "upcoming"]
  expect review_of([nonstop, marked(home, "HL")], ["WCHR /S1 .RAMP ONLY", "WCHR /S2"])
    == ["upcoming"]
}

test "assistance on a waitlist holds no order if that traveler has no confirmed flight" {
  expect review_of([marked(evening, "HL"), marked(home, "NN")], ["WCHR /S1"]) == ["upcoming"]
  expect describe_trip(
    [nonstop + " 1", marked(evening, "HL 2")],
    ["WCHR /P2"],
    ["LEE/ANN MRS", "LEE/BO MR"],
  ) == ["[1]", "[2]", "P2S2 WCHR [1]", "upcoming"]
}
