import json
import random { Rng }
import ./descriptions { describe }
import ./draws { one_of }
import ./review { Problem }
import ./samples { accept, booking, home, marked, nonstop, remodel_sample }

const couple: List<Text> = ["LEE/ANN", "LEE/BO"]
const family: List<Text> = ["LEE/ANN", "LEE/BO", "LEE/CY (INF)"]

fn with_remarks(remarks: [Str]) -> Booking { booking(couple, [nonstop], remarks) }

test "a reread remark keeps its number, and is placed or queued by its new text" {
  sample = with_remarks(["VGML /P1", "OSI CANNOT WALK"])
  expect describe(sample, [`"reread":2,"as":"WCHC /P2"`])
    == ["applied", "P1S1 VGML [1]", "P2S1 WCHC [2]", "upcoming"]
  expect describe(sample, [`"reread":2,"as":"WCHC /P5"`, `"reread":1,"as":"OSI VIP"`])
    == ["applied", "applied", "not_a_service: OSI VIP", "no_such_traveler: WCHC /P5", "held"]
}

test "a dismissed remark affects nothing, and the others keep their numbers" {
  expect describe(with_remarks(["VGML /P1", "KSML /P1", "ADTK"]), [`"dismiss":1`, `"dismiss":3`])
    == ["applied", "applied", "P1S1 KSML [2]", "upcoming"]
  expect describe(booking(family, [nonstop], ["INFT /P1", "INFT /P2"]), [`"dismiss":1`])
    == ["applied", "P3S1 INFT [2]", "P3S1 lap P2", "upcoming"]
}

test "an order is held if a decision takes away its infant's lap" {
  action = each(`"dismiss":1`, `"reread":1,"as":"OSI VIP"`, `"add":"INFT /P2"`)
  lines = describe(booking(family, [nonstop], ["INFT /P1"]), [action])
  expect lines[0] == "applied" and lines.last_items(2) == ["ambiguous_adult P3 [1]", "held"]
}

test "added remarks are numbered after the booking's own, and can't be decided again" {
  actions = [`"add":"XBAG /P1"`, `"dismiss":1`, `"add":"VGML /P2"`, `"dismiss":2`]
  expect describe(with_remarks(["OSI VIP"]), actions)
    == ["applied", "applied", "applied", "no_match", "P1S1 XBAG [2]", "P2S1 VGML [3]", "upcoming"]
}

test "an assistance code can be reread, but never dismissed or changed" {
  sample = with_remarks([each("WCHR", "ssr wchr", "WCHR/P3")])
  action = each(`"dismiss":1`, `"reread":1,"as":"WCHS /P1"`, `"reread":1,"as":"OSI WCHR"`)
  expect describe(sample, [action]) == ["refused"] + describe(sample, [])
  expect describe(sample, [`"reread":1,"as":"SSR Wchr/P1"`])
    == ["applied", "P1S1 WCHR [1]", "upcoming"]
}

test "assistance that's already placed can't be dismissed either" {
  expect describe(with_remarks(["BLND /P1"]), [`"dismiss":1`])
    == ["refused", "P1S1 BLND [1]", "upcoming"]
}

// Asks for these codes as an agent might type them. Its names and free text may mention others.
fn draw_text(edit rng: Rng, codes: [Text]) -> Text {
  lead = one_of(edit rng, ["", "", " ", "*", "SSR ", "SSR", "SSR/", "1.SSR\u{a0}"])
  joint = one_of(edit rng, [" ", ",", "/", "-", ".", "1", "\u{a0}", " AND ", " /P1 ", "\t-"])
  tail =
    one_of(edit rng, ["", " /P1", "-LEE/ANN", ".RAMP", "\u{a0}/P1", " -MAAS/J .X", " .NOT BLND -X"])
  text = lead + codes.join(joint) + tail
  if rng.chance(0.3) { text.lower_ascii() } else { text }
}

test "however I ask for assistance, no decision releases me without each code" (seed: u64) {
  var rng = random.new(seed)
  pool: List<Text> = ["WCHR", "BLND", "MAAS", "VGML"]
  for _ in 0..20 {
    asked = List.filled_by(rng.between(1, 3), _ => one_of(edit rng, pool[..3]))
    text = draw_text(edit rng, asked)

    // An add counts even if it can't be placed, since it then holds the order.
    var actions = List<Text>(), added = List<Text>()
    while rng.chance(0.6) {
      (code, is_stale) = (one_of(edit rng, pool), rng.chance(0.1))
      add = "\"add\":\"{code} /P{one_of(edit rng, [1, 1, 1, 9])}\""
      actions.push(if is_stale { "old {add}" } else { add })
      if not is_stale { added.push(code) }
    }

    new_code = one_of(edit rng, pool)
    keeps_all = asked.has(new_code) and asked.all(code => code == new_code or added.has(code))
    choices: List<(Text, Outcome)> = [
      ("\"reread\":1,\"as\":\"{new_code} /P1\"", if keeps_all { :applied } else { :refused }),
      (`"dismiss":1`, :refused),
      (`"dismiss":2`, :no_match),
    ]
    (action, expected) = one_of(edit rng, choices)
    at = rng.below(actions.size + 1)
    actions.insert(at, action)

    sample = with_remarks([text])
    lines = describe(sample, actions)
    expect (text, actions, lines[at]) == (text, actions, "{expected}")
    missing = asked.filter(code => not lines.any(line => line.starts_with("P1S1 {code}")))
    if not missing.is_empty() {
      expect (text, actions, lines.last()) == (text, actions, "held")
    }
  }
}

test "a remark that the export lacks is no match" {
  number = each(0, -1, 2, Int.min_value(), Int.max_value())
  action = each("\"dismiss\":{number}", "\"reread\":{number},\"as\":\"WCHR\"")
  expect describe(with_remarks(["VGML /P1"]), [action]) == ["no_match", "P1S1 VGML [1]", "upcoming"]
}

test "a verdict has its decision's fields, and the export's text if it changed one" {
  actions = [`"reread":1,"as":"KSML /P1"`, `"dismiss":2`, `"dismiss":3`, `"add":"XBAG /P1"`]
  verdicts = remodel_sample(with_remarks(["VGML", "OSI VIP", "DEAF"]), actions).verdicts
  signed = `"locator":"ABC123","version":"v1","by":"desk 4","reason":"asked"`
  expect verdicts.map(verdict => json.encode(verdict).replace(signed, "…")) == [
    `{"line":1,…,"reread":1,"as":"KSML /P1","outcome":"applied","was":"VGML"}`,
    `{"line":2,…,"dismiss":2,"outcome":"applied","was":"OSI VIP"}`,
    `{"line":3,…,"dismiss":3,"outcome":"refused"}`,
    `{"line":4,…,"add":"XBAG /P1","outcome":"applied"}`,
  ]
}

test "a decision for another version changes nothing, and is queued under its line" {
  action = each(`"dismiss":1`, `"dismiss":9`, `"reread":1,"as":"KSML /P1"`, `"add":"OSI VIP"`)
  actions: List<Text> = [`"add":"XBAG /P1"`, "old {action}", `"add":"BIKE /P1"`]
  sample = with_remarks(["VGML /P1"])
  expect describe(sample, actions) == [
    "applied", "stale", "applied", "P1S1 VGML [1]", "P1S1 XBAG [2]", "P1S1 BIKE [3]",
    "stale_decision", "upcoming",
  ]
  expect json.encode(remodel_sample(sample, actions).review)
    == `[{"locator":"ABC123","version":"v1","problem":"stale_decision","holds_order":false,`
      + `"explanation":"the booking has changed since this decision, so it wasn't carried out",`
      + `"entries":[],"decision":2}]`
}

test "a stale decision is never refused" {
  expect describe(with_remarks(["WCHR /P1"]), [`old "dismiss":1`])
    == ["stale", "P1S1 WCHR [1]", "stale_decision", "upcoming"]
}

test "a stale text holds the order if it would as a remark that can't be placed" {
  text = each("WCHR /P1", "WHCR", "INFT /P1", "OSI CANNOT WALK", "VGML .BLIND", "OSI 1INF")
  action = each("old \"add\":\"{text}\"", "old \"reread\":9,\"as\":\"{text}\"")
  expect describe(with_remarks([]), [action]) == ["stale", "stale_decision", "held"]
}

test "a stale note about an infant doesn't hold an order that lists one" {
  expect describe(booking(["LEE/ANN", "LEE/CY (INF)"], [nonstop]), [`old "add":"OSI 1INF"`])
    == ["stale", "P2S1 lap P1", "stale_decision", "upcoming"]
}

test "an accepted item leaves the queue, and nothing else changes" {
  sample = booking(
    ["LEE/ANN", "LEE/CY (INF)"],
    [
      "ZZ1 OSL LHR 01T09:00Z 01T10:00Z HK 1",
      "ZZ2 LHR CDG 01T10:30Z 01T11:30Z HK 1",
      "ZZ3 CDG FCO 01T11:00Z 01T13:00Z HK 1",
      "ZZ1 OSL LHR 01T09:00Z 01T10:00Z XX 1",
      "ZZ4 CDG FCO 01T15:00Z 01T17:00Z HL 1",
    ],
    ["WCHR /P1 /S5"],
  )
  before = remodel_sample(sample, [])
  expect Set.of(before.review.map(item => item.problem)).size == 6

  chosen = before.review[each(0..6)]
  after =
    remodel_sample(sample, [accept(chosen.problem.name, chosen.traveler else 0, chosen.entries)])
  expect after.verdicts.map(verdict => verdict.outcome) == [:applied]
  expect after.review == before.review.filter(item => item != chosen)
  expect after.order == before.order
  expect (after.standing is :upcoming) == (chosen.problem is :assistance_unconfirmed)
}

test "just six problems can be accepted" {
  names = Problem.all.map(problem => "{problem}") + ["FLIGHTS_OVERLAP", "anything"]
  allowed = names.filter(name => describe(with_remarks([]), [accept(name, 1, [1])])[0] != "refused")
  expect allowed == [
    "flights_overlap", "connection_too_short", "canceled_and_active", "unconfirmed_alternative",
    "assistance_unconfirmed", "infant_left_out",
  ]
}

test "an acceptance needs the very problem, traveler, list and version" {
  sample = booking(
    couple,
    [nonstop, "ZZ3 JFK LAX 02T09:00Z 02T15:00Z HK", marked(home, "HL")],
    ["WCHR /P1 /S3"],
  )
  right = accept("assistance_unconfirmed", 1, [1, 2])
  wrong = each(
    accept("flights_overlap", 1, [1, 2]),
    accept("assistance_unconfirmed", 2, [1, 2]),
    accept("assistance_unconfirmed", 1, [1]),
    accept("assistance_unconfirmed", 1, [2, 1]),
  )
  expect describe(sample, [right]) == ["applied", "P1S3 WCHR [1]", "upcoming"]
  expect describe(sample, [wrong]) == ["no_match"] + describe(sample, [])
  expect describe(sample, ["old {right}"])
    == ["stale", "P1S3 WCHR [1]", "assistance_unconfirmed P1 [1, 2]", "stale_decision", "held"]
}

test "one traveler's acceptance doesn't release another's assistance" {
  sample = booking(couple, [nonstop, marked(home, "HL")], ["WCHR ALL /S2"])
  remodeled = remodel_sample(sample, [accept("assistance_unconfirmed", 2, [1])])
  expect remodeled.review.map(item => item.traveler) == [1] and remodeled.standing == :held
}

test "an acceptance is matched after the other decisions, wherever it is" {
  sample = booking(couple, [nonstop, marked(home, "HL")])
  (waiver, request) = (accept("assistance_unconfirmed", 1, [1]), `"add":"WCHR /P1 /S2"`)
  expect describe(sample, [waiver, request]) == ["applied", "applied", "P1S2 WCHR [1]", "upcoming"]
  expect describe(sample, [request, waiver, `"add":"WCHR /P1 /S1"`])
    == ["applied", "no_match", "applied", "P1S1 WCHR [2]", "P1S2 WCHR [1]", "upcoming"]
}

test "accepting an adult's canceled flight leaves the lap in doubt" {
  sample = booking(["LEE/ANN", "LEE/CY (INF)"], [nonstop, marked(nonstop, "XX 1")])
  expect describe(sample, [accept("canceled_and_active", 1, [1]), accept("lap_in_doubt", 2, [1])])
    == ["applied", "refused", "P2S1 lap P1", "lap_in_doubt P2 [1]", "held"]
}
