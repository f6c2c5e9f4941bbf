// What a person has to look at.
import json { Json }

pub table Problem      | explanation: Str {
  flights_overlap      | "the second flight leaves before the first one lands"
  connection_too_short | "there's less time between these flights than the limits allow"
  canceled_and_active  | "this flight was kept, but a later entry cancels the same departure"
  unknown_code         | "the code isn't known, so this may be a request for assistance"
  not_a_service        | "this is a note, which orders have no place for"
  assistance_in_text   | "the text mentions assistance, but the code isn't for assistance"
  unreadable_reference | "something after the code isn't a traveler, a flight or a note"
}

pub Problem is Json

// Travelers and entries are indexes into the booking's lists.
pub data Issue {
  problem: Problem,
  holds_order: Bool = false,
  traveler: Size? = none,
  entries: List<Size> = [],
}
