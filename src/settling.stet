// Decides what becomes of each of a booking's decisions, and carries out those that apply.
part settling_rules

import format { Flat }
import json { Json }
import ./bookings { Booking }
import ./decisions { Decision, Item, Written }
import ./plans { holds_if_unplaced }
import ./remarks { code_of_remark, is_vital, protected_codes }
import ./review { Issue, Problem, any_holds }

pub type Outcome = no_booking | stale | refused | no_match | applied
pub Outcome is Json

// A decision and what became of it. `was` is the export's text of a remark that it changed.
pub data Verdict { line: Int, written: Flat<Written>, outcome: Outcome, was: Text? = none }

pub Verdict is Json

// Returns the outcome of each decision that's ruled out before any is carried out.
fn obstacles_to(booking: Booking, decisions: [Decision]) -> List<Outcome?> {
  claim result.size == decisions.size
  claim every at, decision in decisions { is_obstacle(booking, decisions, decision, result[at]) }

  added = added_codes(booking, decisions)
  decisions.map(decision => obstacle_to(booking, added, decision))
}

fn added_codes(booking: Booking, decisions: [Decision]) -> Set<Text> {
  claim every code: Text { result.has(code) == is_added(booking, decisions, code) }

  var codes = Set<Text>()
  for decision in decisions {
    if decision.written.locator == booking.locator
        and decision.written.version == booking.version
        and decision.action is :add(text) {
      codes.add(code_of_remark(text))
    }
  }

  codes
}

fn obstacle_to(booking: Booking, added: Set<Text>, decision: Decision) -> Outcome? {
  if decision.written.locator != booking.locator { return :no_booking }
  if decision.written.version != booking.version { return :stale }

  match decision.action {
    :reread(number, text) => {
      was = booking.remark_numbered(number) else return :no_match
      (protected, new_code) = (protected_codes(was), code_of_remark(text))
      keeps_all =
        protected.has(new_code) and protected.all(code => code == new_code or added.has(code))
      if protected.is_empty() or keeps_all { none } else { :refused }
    }
    :dismiss(number) => {
      was = booking.remark_numbered(number) else return :no_match
      if protected_codes(was).is_empty() { none } else { :refused }
    }
    :add(_) => none
    :accept(item) => if Problem.from_name(item.problem)?.can_accept == true {
      none
    } else {
      :refused
    }
  }
}

// Returns the remarks as the decisions leave them. A dismissed one is none, and keeps its place.
pub fn decided_remarks(booking: Booking, decisions: [Decision]) -> List<Text?> {
  claim are_decided(booking, decisions, result)
  claim keeps_protected_codes(booking, result)

  obstacles = obstacles_to(booking, decisions)
  var decided: List<Text?> = booking.remarks.map(text => some(text))
  for at, decision in decisions {
    invariant are_decided_by(booking, decisions, decisions[..at], decided)

    if obstacles[at] is not none { continue }
    match decision.action {
      :reread(number, text) => decided[number - 1] = text
      :dismiss(number) => decided[number - 1] = none
      :add(text) => decided.push(text)
      :accept(_) => {}
    }
  }

  decided
}

pub data Settled { queue: List<Issue>, verdicts: List<Verdict> }

// The issues are those of the booking with its decided remarks, so the order of the decisions
// doesn't matter to an acceptance.
pub fn settle(booking: Booking, decisions: [Decision], issues: [Issue]) -> Settled {
  claim are_judged(booking, decisions, result.verdicts)
  claim result.settles(booking, decisions, issues)

  obstacles = obstacles_to(booking, decisions)
  var accepted = Set<Item>(), stale = List<Issue>()
  for at, decision in decisions {
    invariant any_holds(stale) == has_vital_stale(booking, decisions[..at])
    invariant every item: Item {
      accepted.has(item) == any done in decisions[..at] {
        is_allowed(booking, decisions, done) and done.action == :accept(item)
      }
    }

    match obstacles[at] {
      none => if decision.action is :accept(item) { accepted.add(item) }
      some(:stale) => stale.push(stale_issue(booking, decision))
      else => {}
    }
  }

  var queue = List<Issue>(), matched = Set<Item>()
  for at, issue in issues {
    invariant every done in issues[..at] {
      is_accepted(booking, decisions, done) or queue.has(done)
    }

    invariant any_holds(queue) == any done in issues[..at] {
      done.holds_order and not is_accepted(booking, decisions, done)
    }

    invariant every item: Item {
      matched.has(item)
        == (accepted.has(item) and any done in issues[..at] { is_named_by(done, item) })
    }

    if not accepted.is_empty() and item_of(issue) is some(item) and accepted.has(item) {
      matched.add(item)
    } else {
      queue.push(issue)
    }
  }

  Settled {
    queue: queue + stale,
    verdicts: List.filled_by(
      decisions.size,
      at => verdict_on(booking, decisions, at, obstacles[at], matched),
    ),
  }
}

fn item_of(issue: Issue) -> Item? {
  claim every item: Item { (result == item) == is_named_by(issue, item) }

  traveler = try issue.traveler
  Item {
    problem: issue.problem.name,
    traveler: traveler + 1,
    entries: issue.entries.map(entry => entry + 1),
  }
}

// The decision may be the only record of a request, so it holds the order as a remark would.
fn stale_issue(booking: Booking, decision: Decision) -> Issue {
  claim result.holds_order == has_vital_text(booking, decision)

  holds_order = decision.action.new_text() is some(text) and is_vital(text, booking.names)
  Issue { problem: :stale_decision, holds_order, decision: decision.line }
}

fn verdict_on(
  booking: Booking,
  decisions: [Decision],
  at: Size,
  obstacle: Outcome?,
  matched: Set<Item>,
) -> Verdict {
  proved require at < decisions.size and is_obstacle(booking, decisions, decisions[at], obstacle)
  claim result.judges(booking, decisions, decisions[at])
  claim if decisions[at].action is :accept(item) {
    (result.outcome == :applied)
      == (is_allowed(booking, decisions, decisions[at]) and matched.has(item))
  }

  decision = decisions[at]
  is_unmatched = decision.action is :accept(item) and not matched.has(item)
  outcome: Outcome = obstacle else if is_unmatched { :no_match } else { :applied }
  was: Text? = if outcome is :applied and decision.action.remark() is some(number) {
    booking.remarks[number - 1]
  } else {
    none
  }

  Verdict { line: decision.line, written: Flat(decision.written), outcome, was }
}
