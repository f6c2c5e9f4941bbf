// Decides what becomes of each of a booking's decisions, and carries out those that apply.
part settling_rules

import format { Flat }
import json { Json }
import ./bookings { Booking }
import ./decisions { Decision, Item, Written }
import ./plans { holds_if_unplaced }
import ./remarks { code_of_remark, is_vital, protected_codes }
import ./review { Issue, Problem, any_holds }

pub type Outcome = no_booking | stale | refused | no_match | applied
pub Outcome is Json

// A decision and what became of it. `was` is the export's text of a remark that it changed.
pub data Verdict { line: Int, written: Flat<Written>, outcome: Outcome, was: Text? = none }

pub Verdict is Json

// How a decision stands before any is carried out. An acceptance that's allowed still needs its
// item.
pub table Ruling | outcome: Outcome {
  allowed        | :applied
  other_booking  | :no_booking
  other_version  | :stale
  forbidden      | :refused
  no_such_remark | :no_match
}

// Returns a ruling for each decision.
pub fn rule_on(booking: Booking, decisions: [Decision]) -> List<Ruling> {
  claim are_ruled(booking, decisions, result)

  added = added_codes(booking, decisions)
  decisions.map(decision => ruling_on(booking, added, decision))
}

fn added_codes(booking: Booking, decisions: [Decision]) -> Set<Text> {
  claim every code: Text { result.has(code) == is_added(booking, decisions, code) }

  var codes = Set<Text>()
  for decision in decisions {
    if decision.written.locator == booking.locator
        and decision.written.version == booking.version
        and decision.action is :add(text) {
      codes.add(code_of_remark(text))
    }
  }

  codes
}

fn ruling_on(booking: Booking, added: Set<Text>, decision: Decision) -> Ruling {
  if decision.written.locator != booking.locator { return :other_booking }
  if decision.written.version != booking.version { return :other_version }

  match decision.action {
    :reread(number, text) => {
      was = booking.remark_numbered(number) else return :no_such_remark
      (protected, new_code) = (protected_codes(was), code_of_remark(text))
      keeps_all =
        protected.has(new_code) and protected.all(code => code == new_code or added.has(code))
      if protected.is_empty() or keeps_all { :allowed } else { :forbidden }
    }
    :dismiss(number) => {
      was = booking.remark_numbered(number) else return :no_such_remark
      if protected_codes(was).is_empty() { :allowed } else { :forbidden }
    }
    :add(_) => :allowed
    :accept(item) => if Problem.from_name(item.problem)?.can_accept == true {
      :allowed
    } else {
      :forbidden
    }
  }
}

// Returns the remarks as the decisions leave them. A dismissed one is none, and keeps its place.
pub fn decided_remarks(booking: Booking, decisions: [Decision], rulings: [Ruling]) -> List<Text?> {
  proved require are_ruled(booking, decisions, rulings)
  claim are_decided(booking, decisions, result)
  claim keeps_protected_codes(booking, result)

  var decided: List<Text?> = booking.remarks.map(text => some(text))
  for at, decision in decisions {
    invariant are_decided_by(booking, decisions, decisions[..at], decided)

    if rulings[at] is not :allowed { continue }
    match decision.action {
      :reread(number, text) => decided[number - 1] = text
      :dismiss(number) => decided[number - 1] = none
      :add(text) => decided.push(text)
      :accept(_) => {}
    }
  }

  proof decisions_keep_codes(booking, decisions, decided)
  decided
}

pub data Settled { queue: List<Issue>, verdicts: List<Verdict> }

// The issues are those of the booking with its decided remarks, so the order of the decisions
// doesn't matter to an acceptance.
pub fn settle(
  booking: Booking,
  decisions: [Decision],
  rulings: [Ruling],
  issues: [Issue],
) -> Settled {
  proved require are_ruled(booking, decisions, rulings)
  claim are_judged(booking, decisions, result.verdicts)
  claim result.settles(booking, decisions, issues)

  (queue, matched) = without_accepted(issues, accepted_items(booking, decisions, rulings))
  Settled {
    queue: queue + stale_issues(booking, decisions, rulings),
    verdicts: List.filled_by(
      decisions.size,
      at => verdict_on(booking, decisions, at, rulings[at], matched),
    ),
  }
}

fn accepted_items(booking: Booking, decisions: [Decision], rulings: [Ruling]) -> Set<Item> {
  proved require are_ruled(booking, decisions, rulings)
  claim every item: Item {
    result.has(item) == any decision in decisions {
      is_allowed(booking, decisions, decision) and decision.action == :accept(item)
    }
  }

  var accepted = Set<Item>()
  for at, decision in decisions {
    if rulings[at] is :allowed and decision.action is :accept(item) { accepted.add(item) }
  }

  accepted
}

// Returns the issues that stay in the queue, and the accepted items that named one of the others.
fn without_accepted(issues: [Issue], accepted: Set<Item>) -> (List<Issue>, Set<Item>) {
  claim leaves_unaccepted(issues, accepted, result.0, result.1)

  var queue = List<Issue>(), matched = Set<Item>()
  for at, issue in issues {
    invariant leaves_unaccepted(issues[..at], accepted, queue, matched)

    if not accepted.is_empty() and item_of(issue) is some(item) and accepted.has(item) {
      matched.add(item)
    } else {
      queue.push(issue)
    }
  }

  (queue, matched)
}

fn item_of(issue: Issue) -> Item? {
  claim every item: Item { (result == item) == is_named_by(issue, item) }

  traveler = try issue.traveler
  Item {
    problem: issue.problem.name,
    traveler: traveler + 1,
    entries: issue.entries.map(entry => entry + 1),
  }
}

// A stale decision may be the only record of a request, so it holds the order as a remark would.
fn stale_issues(booking: Booking, decisions: [Decision], rulings: [Ruling]) -> List<Issue> {
  proved require are_ruled(booking, decisions, rulings)
  claim any_holds(result) == has_vital_stale(booking, decisions)

  var issues = List<Issue>()
  for at, decision in decisions {
    if rulings[at] is not :other_version { continue }
    holds_order = decision.action.new_text() is some(text) and is_vital(text, booking.names)
    issues.push(Issue { problem: :stale_decision, holds_order, decision: decision.line })
  }

  issues
}

fn verdict_on(
  booking: Booking,
  decisions: [Decision],
  at: Size,
  ruling: Ruling,
  matched: Set<Item>,
) -> Verdict {
  proved require at < decisions.size and is_ruled(booking, decisions, decisions[at], ruling)
  claim result.judges(booking, decisions, decisions[at])
  claim if decisions[at].action is :accept(item) {
    (result.outcome == :applied)
      == (is_allowed(booking, decisions, decisions[at]) and matched.has(item))
  }

  decision = decisions[at]
  is_unmatched = ruling is :allowed and decision.action is :accept(item) and not matched.has(item)
  outcome: Outcome = if is_unmatched { :no_match } else { ruling.outcome }
  was: Text? = if outcome is :applied and decision.action.remark() is some(number) {
    booking.remarks[number - 1]
  } else {
    none
  }

  Verdict { line: decision.line, written: Flat(decision.written), outcome, was }
}
