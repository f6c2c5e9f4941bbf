// What a person has to look at.
import json { Json }

pub table Problem         | explanation: Str {
  flights_overlap         | "the second flight leaves before the first one lands"
  connection_too_short    | "there's less time between these flights than the limits allow"
  canceled_and_active     | "this flight was kept, but a later entry cancels the same departure"
  unclear_day             | "whether these leave on one day depends on which offset is the airport's"
  unconfirmed_alternative | "this flight isn't confirmed, and is an alternative to confirmed travel"
  unknown_code            | "the code isn't known, so this may be a request for assistance"
  not_a_service           | "this is a note, which orders have no place for"
  assistance_in_text      | "the text mentions assistance, but the code isn't for assistance"
  assistance_unconfirmed  | "these confirmed flights lack assistance that an unconfirmed flight has"
  unreadable_reference    | "something after the code isn't a traveler, a flight or a note"
  no_such_traveler        | "nobody in the booking fits the remark"
  ambiguous_traveler      | "the remark could be for more than one traveler"
  travelers_disagree      | "the remark's references point to different travelers"
  no_such_flight          | "none of the traveler's flights fits the remark"
  ambiguous_flight        | "the remark could be for more than one flight"
  flight_discarded        | "the remark's flight was discarded, and nothing replaces it"
  meals_conflict          | "another remark asks for a different meal, so neither is attached to this flight"
  repeated_bag            | "an earlier remark asks for the same bag, which is attached just once"
  unlisted_infant         | "the note mentions an infant, but none of the names is an infant's"
  not_infant_and_adult    | "an INFT remark has to be for one listed infant and one adult"
  no_adult_on_flight      | "the infant's adult isn't on this flight, or no adult on it is free"
  ambiguous_adult         | "more than one adult could hold the infant on this flight"
  lap_taken               | "the adult already holds another infant on this flight"
  lap_in_doubt            | "the infant's adult leaves at another time, or their departure alone is canceled"
  infant_left_out         | "the infant has no flights, or an adult who holds them takes these without them"
  stale_decision          | "the booking has changed since this decision, so it wasn't carried out"
}

pub Problem is Json

// Remarks, travelers and entries are indexes into the booking's lists.
pub data Issue {
  problem: Problem,
  holds_order: Bool = false,
  remark: Size? = none,
  traveler: Size? = none,
  entries: List<Size> = [],
  decision: Int? = none,  // its line number
}

pub spec fn any_holds(issues: [Issue]) -> Bool {
  any issue in issues { issue.holds_order }
}

pub spec fn Problem.is_acceptable(self) -> Bool {
  self is :flights_overlap | :connection_too_short | :canceled_and_active | :unconfirmed_alternative
    | :infant_left_out | :assistance_unconfirmed
}

// Accepting this issue could lift a hold. A decision can't name one that has no traveler.
pub spec fn Issue.is_waivable(self) -> Bool {
  @traveler is not none
    and (@problem == :assistance_unconfirmed or (@holds_order and @problem.is_acceptable()))
}

pub spec fn none_waivable(issues: [Issue]) -> Bool {
  every issue in issues { not issue.is_waivable() }
}

// The order is held whatever a reviewer accepts.
pub spec fn any_holds_firmly(issues: [Issue]) -> Bool {
  any issue in issues { issue.holds_order and not issue.is_waivable() }
}
