const signed = `"locator":"A","version":"v1","by":"desk 4","reason":"asked"`

fn action_in(fields: Str) -> Action { read_decision(1, "\{{signed},{fields}}").action }

// Returns why a record with these fields is refused.
fn refusal(fields: Str) -> Text {
  _ = read_decision(1, "\{{fields}}") catch e { return e.reason }
  "accepted"
}

test "reads each kind of decision" {
  expect action_in(`"reread":2,"as":"WCHR /P1"`) == :reread(2, "WCHR /P1")
  expect action_in(`"dismiss":2`) == :dismiss(2)
  expect action_in(`"add":"INFT /P1"`) == :add("INFT /P1")
  expect action_in(`"accept":"flights_overlap","traveler":1,"entries":[2,1]`)
    == :accept(Item { problem: "flights_overlap", traveler: 1, entries: [2, 1] })
}

test "what a decision names needn't exist" {
  expect action_in(`"dismiss":0`) == :dismiss(0)
  expect action_in(`"accept":"anything","traveler":-1,"entries":[]`)
    == :accept(Item { problem: "anything", traveler: -1, entries: [] })
}

test "a decision has just one action" {
  fields = each(
    "",
    `,"dismiss":2,"add":"VGML"`,
    `,"dismiss":2,"reread":2,"as":"VGML"`,
    `,"add":"VGML","accept":"flights_overlap","traveler":1,"entries":[1]`,
  )
  expect refusal(signed + fields)
    == `must have exactly one of "reread", "dismiss", "add" and "accept"`
}

test "an action has its own fields, and no other's" {
  for (fields, reason) in [
    (`"reread":4`, `"as": is needed with "reread"`),
    (`"dismiss":4,"as":"VGML"`, `"as": is only allowed with "reread"`),
    (`"accept":"unclear_day","entries":[1]`, `"traveler": is needed with "accept"`),
    (`"accept":"infant_left_out","traveler":1`, `"entries": is needed with "accept"`),
    (`"add":"VGML","traveler":1`, `"traveler": is only allowed with "accept"`),
    (`"add":"VGML","entries":[]`, `"entries": is only allowed with "accept"`),
    (`"ad":"WCHR"`, "ad isn't allowed here. Did you mean add?"),
  ] {
    expect refusal("{signed},{fields}") == reason
  }
}

test "a missing or blank text is refused" {
  fields = "{signed}," + each(`"reread":1,"as":"x"`, `"add":"x"`)
  (name, value) = each(("locator", "A"), ("version", "v1"), ("by", "desk 4"), ("reason", "asked"))
  blank = each(`""`, `" \t"`, `"\u00a0"`)
  expect refusal(fields.replace("\"{name}\":\"{value}\",", "")) == "\"{name}\": is needed"
  expect refusal(fields.replace("\"{value}\"", blank)) == "\"{name}\": can't be blank"
  expect refusal(fields.replace(`"x"`, blank)).ends_with("can't be blank")
  expect refusal("{signed},\"accept\":{blank},\"traveler\":1,\"entries\":[]")
    == `"accept": can't be blank`
}

test "a mistyped or repeated field is refused, even a null" {
  for (fields, name) in [
    (`"dismiss":"2"`, "dismiss"),
    (`"dismiss":1.5`, "dismiss"),
    (`"dismiss":1,"dismiss":2`, "dismiss"),
    (`"dismiss":1,"add":null`, "add"),
    (`"reread":1,"as":2`, "as"),
    (`"accept":"flights_overlap","traveler":1,"entries":1`, "entries"),
    (`"accept":"flights_overlap","traveler":1,"entries":null`, "entries"),
  ] {
    expect refusal("{signed},{fields}").contains("\"{name}\"")
  }
}
