fn line(locator: Str, version: Str, action: Str) -> Text {
  "\{\"locator\":\"{locator}\",\"version\":\"{version}\",\"by\":\"me\",\"reason\":\"asked\",{action}}"
}

// Returns why the second line is refused.
fn refusal(first: Str, second: Str) -> Text {
  var ledger = Ledger()
  ledger.add_line(1, first)
  ledger.add_line(2, line("Z", "v1", `"dismiss":1`))
  ledger.add_line(3, second) catch e { return e.reason }
  "accepted"
}

const dismissal = `"dismiss":1`
const rereading = `"reread":1,"as":"VGML"`
const acceptance = `"accept":"flights_overlap","traveler":1,"entries":[1,2]`

test "a remark or an item is decided just once" {
  (first, second) = (each(dismissal, rereading), each(dismissal, rereading))
  expect refusal(line("A", "v1", first), line("A", "v1", second))
    == "remark 1 is also decided on line 1"
  expect refusal(line("A", "v1", acceptance), line("A", "v1", acceptance))
    == "this item is also decided on line 1"
}

test "another booking, version, remark or item is no repeat, and nor is an added remark" {
  action = each(dismissal, rereading, acceptance)
  first = line("A", "v1", action)
  expect refusal(first, line("B", "v1", action)) == "accepted"
  expect refusal(first, line("A", "v2", action)) == "accepted"
  expect refusal(first, line("A", "v1", action.replace(":1", ":2"))) == "accepted"

  other = each(acceptance.replace("1,2", "2,1"), acceptance.replace("flights_", ""))
  expect refusal(first, line("A", "v1", other)) == "accepted"
  expect refusal(line("A", "v1", `"add":"XBAG"`), line("A", "v1", `"add":"XBAG"`)) == "accepted"
}

test "a booking gets its own decisions in the file's order, and blank lines are skipped" {
  var ledger = Ledger()
  for at, text in [
    line("A", "v2", dismissal),
    line("B", "v1", dismissal),
    " ",
    line("A", "v1", dismissal),
  ] {
    ledger.add_line(at + 1, text)
  }

  expect ledger.decisions_for("A").map(decision => decision.line) == [1, 4]
  expect ledger.decisions_for("a").is_empty()
  expect ledger.summary() == "decisions applied: 0 of 3"
}
