// Decides what becomes of each of a booking's decisions, and carries out those that apply.
part settling_rules

import format { Flat }
import json { Json }
import ./bookings { Booking }
import ./decisions { Decision, Written }
import ./plans { holds_if_unplaced }
import ./remarks { category_of_remark, code_of_remark, is_vital, notes_unlisted_infant }
import ./review { Issue }

pub type Outcome = no_booking | stale | refused | no_match | applied
pub Outcome is Json

// A decision and what became of it. `was` is the export's text of a remark that it changed.
pub data Verdict { line: Int, written: Flat<Written>, outcome: Outcome, was: Text? = none }

pub Verdict is Json

// Returns the outcome of a decision that the export alone rules out.
fn obstacle(booking: Booking, decision: Decision) -> Outcome? {
  if decision.written.locator != booking.locator { return :no_booking }
  if decision.written.version != booking.version { return :stale }

  match decision.action {
    :reread(number, text) => {
      was = booking.remark_numbered(number) else return :no_match
      changes_code = code_of_remark(text) != code_of_remark(was)
      if category_of_remark(was) is :assistance and changes_code { :refused } else { none }
    }
    :dismiss(number) => {
      was = booking.remark_numbered(number) else return :no_match
      if category_of_remark(was) is :assistance { :refused } else { none }
    }
    :add(_) => none
    :accept(_) => :refused
  }
}

// Returns the remarks as the decisions leave them. A dismissed one is none, and keeps its place.
pub fn decided_remarks(booking: Booking, decisions: [Decision]) -> List<Text?> {
  var remarks: List<Text?> = booking.remarks.map(text => some(text))
  for decision in decisions {
    if obstacle(booking, decision) is not none { continue }
    match decision.action {
      :reread(number, text) => remarks[number - 1] = text
      :dismiss(number) => remarks[number - 1] = none
      :add(text) => remarks.push(text)
      :accept(_) => {}
    }
  }

  remarks
}

// Returns the review queue as the decisions leave it.
pub fn decided_issues(booking: Booking, decisions: [Decision], issues: [Issue]) -> List<Issue> {
  stale = decisions.filter(decision => obstacle(booking, decision) == :stale)
  issues + stale.map(decision => stale_issue(booking, decision))
}

// The decision may be the only record of a request, so it holds the order as a remark would.
fn stale_issue(booking: Booking, decision: Decision) -> Issue {
  holds_order = decision.action.new_text() is some(text)
    and (is_vital(text) or notes_unlisted_infant(text, booking.names))
  Issue { problem: :stale_decision, holds_order, decision: decision.line }
}

pub fn verdict_on(booking: Booking, decision: Decision) -> Verdict {
  outcome = obstacle(booking, decision) else :applied
  was: Text? = if outcome is :applied and decision.action.remark() is some(number) {
    booking.remarks[number - 1]
  } else {
    none
  }

  Verdict { line: decision.line, written: Flat(decision.written), outcome, was }
}
