import ./samples { decision }

// Returns why the second line is refused.
fn refusal(first: Str, second: Str) -> Text {
  var ledger = Ledger()
  ledger.add_line(1, first)
  ledger.add_line(2, decision(`"dismiss":1`, locator: "Z"))
  ledger.add_line(3, second) catch e { return e.reason }
  "accepted"
}

const dismissal = `"dismiss":1`
const rereading = `"reread":1,"as":"VGML"`
const acceptance = `"accept":"flights_overlap","traveler":1,"entries":[1,2]`

test "a remark or an item is decided just once" {
  (first, second) = (each(dismissal, rereading), each(dismissal, rereading))
  expect refusal(decision(first), decision(second)) == "remark 1 is also decided on line 1"
  expect refusal(decision(acceptance), decision(acceptance))
    == "this item is also decided on line 1"
}

test "another booking, version, remark or item is no repeat, and nor is an added remark" {
  action = each(dismissal, rereading, acceptance)
  first = decision(action)
  expect refusal(first, decision(action, locator: "B")) == "accepted"
  expect refusal(first, decision(action, version: "v2")) == "accepted"
  expect refusal(first, decision(action.replace(":1", ":2"))) == "accepted"

  other = each(acceptance.replace("1,2", "2,1"), acceptance.replace("flights_", ""))
  expect refusal(first, decision(other)) == "accepted"
  expect refusal(decision(`"add":"XBAG"`), decision(`"add":"XBAG"`)) == "accepted"
}

test "a booking gets its own decisions in the file's order, and blank lines are skipped" {
  var ledger = Ledger()
  for at, text in [
    decision(dismissal, version: "v2"),
    decision(dismissal, locator: "B"),
    " ",
    decision(dismissal),
  ] {
    ledger.add_line(at + 1, text)
  }

  expect ledger.decisions_for("ABC123").map(each => each.line) == [1, 4]
  expect ledger.decisions_for("abc123").is_empty()
  expect ledger.summary() == "decisions applied: 0 of 3"
}
