// A reviewer's decision: one line of JSON. Remarks, travelers and entries count from 1 in these.
import json { Json }
import ./bookings { Malformed, undecodable }

pub type Words = Text where not it.is_blank(), "can't be blank"

// A line's fields, just as they're written.
pub data Written {
  locator: Words,
  version: Words,
  by: Words,
  reason: Words,
  reread: Int? = none,
  new_text: Words? = none,
  dismiss: Int? = none,
  add: Words? = none,
  accept: Words? = none,
  traveler: Int? = none,
  entries: List<Int>? = none,
}

pub Written is Json {
  new_text as "as"
  null_is_none = false
}

// A review item, as a reviewer names it. The problem may be one that doesn't exist.
pub data Item { problem: Text, traveler: Int, entries: List<Int> }

pub type Action = reread(remark: Int, text: Text) | dismiss(remark: Int) | add(Text) | accept(Item)

// Returns the number of the export's remark that this is about.
pub fn Action.remark(self) -> Int? {
  if self is :reread(number, _) | :dismiss(number) { number } else { none }
}

// Returns the text that this would give a remark.
pub fn Action.new_text(self) -> read Text? {
  if self is :reread(_, text) | :add(text) { text } else { none }
}

pub data Decision { line: Int, written: Written, action: Action }

pub fn read_decision(line_number: Int, line: [u8]) -> Decision {
  written = json.decode_strict<Written>(line) catch e { fail undecodable(e) }
  Decision { line: line_number, written, action: written.action() }
}

fn Written.action(self) -> Action {
  require_together("reread", @reread is not none, "as", @new_text is not none)
  require_together("accept", @accept is not none, "traveler", @traveler is not none)
  require_together("accept", @accept is not none, "entries", @entries is not none)

  var actions = List<Action>()
  if @reread is some(remark) and @new_text is some(text) { actions.push(:reread(remark, text)) }
  if @dismiss is some(remark) { actions.push(:dismiss(remark)) }
  if @add is some(text) { actions.push(:add(text)) }
  if @accept is some(problem) and @traveler is some(traveler) and @entries is some(entries) {
    actions.push(:accept(Item { problem, traveler, entries }))
  }

  [action] = actions else fail Malformed {
    reason: `must have exactly one of "reread", "dismiss", "add" and "accept"`,
  }

  action
}

fn require_together(action: Str, has_action: Bool, field: Str, has_field: Bool) {
  if has_action == has_field { return }
  rule = if has_action { "is needed" } else { "is only allowed" }
  fail Malformed { reason: "\"{field}\": {rule} with \"{action}\"" }
}
