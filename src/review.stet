// What a person has to look at.
import json { Json }

// A reviewer may accept some of these as they stand, which takes the item out of the queue.
pub table Problem         | can_accept: Bool | explanation: Str {
  flights_overlap         | true             | "the second flight leaves before the first one lands"
  connection_too_short    | true             | "there's less time between these flights than the limits allow"
  canceled_and_active     | true             | "this flight was kept, but a later entry cancels the same departure"
  unclear_day             | false            | "whether these leave on one day depends on which offset is the airport's"
  unconfirmed_alternative | true             | "this flight isn't confirmed, and is an alternative to confirmed travel"
  unknown_code            | false            | "the code isn't known, so this may be a request for assistance"
  not_a_service           | false            | "this is a note, which orders have no place for"
  assistance_in_text      | false            | "the text mentions assistance, but the code isn't for assistance"
  assistance_unconfirmed  | true             | "these confirmed flights lack assistance that an unconfirmed flight has"
  unreadable_reference    | false            | "something after the code isn't a traveler, a flight or a note"
  no_such_traveler        | false            | "nobody in the booking fits the remark"
  ambiguous_traveler      | false            | "the remark could be for more than one traveler"
  travelers_disagree      | false            | "the remark's references point to different travelers"
  no_such_flight          | false            | "none of the traveler's flights fits the remark"
  ambiguous_flight        | false            | "the remark could be for more than one flight"
  flight_discarded        | false            | "the remark's flight was discarded, and nothing replaces it"
  meals_conflict          | false            | "another remark asks for a different meal, so neither is attached to this flight"
  repeated_bag            | false            | "an earlier remark asks for the same bag, which is attached just once"
  unlisted_infant         | false            | "the note mentions an infant, but none of the names is an infant's"
  not_infant_and_adult    | false            | "an INFT remark has to be for one listed infant and one adult"
  no_adult_on_flight      | false            | "the infant's adult isn't on this flight, or no adult on it is free"
  ambiguous_adult         | false            | "more than one adult could hold the infant on this flight"
  lap_taken               | false            | "the adult already holds another infant on this flight"
  lap_in_doubt            | false            | "the infant's adult leaves at another time, or their departure alone is canceled"
  infant_left_out         | true             | "the infant has no flights, or an adult who holds them takes these without them"
  stale_decision          | false            | "the booking has changed since this decision, so it wasn't carried out"
}

pub Problem is Json

// Remarks, travelers and entries are indexes into the booking's lists.
pub data Issue {
  problem: Problem,
  holds_order: Bool = false,
  remark: Size? = none,
  traveler: Size? = none,
  entries: List<Size> = [],
  decision: Int? = none,  // its line number
}

pub spec fn any_holds(issues: [Issue]) -> Bool {
  any issue in issues { issue.holds_order }
}

pub spec fn Problem.is_acceptable(self) -> Bool {
  self is :flights_overlap | :connection_too_short | :canceled_and_active | :unconfirmed_alternative
    | :infant_left_out | :assistance_unconfirmed
}

// Accepting this issue could lift a hold. A decision can't name one that has no traveler.
pub spec fn Issue.is_waivable(self) -> Bool {
  @traveler is not none
    and (@problem == :assistance_unconfirmed or (@holds_order and @problem.is_acceptable()))
}

pub spec fn none_waivable(issues: [Issue]) -> Bool {
  every issue in issues { not issue.is_waivable() }
}

// The order is held whatever a reviewer accepts.
pub spec fn any_holds_firmly(issues: [Issue]) -> Bool {
  any issue in issues { issue.holds_order and not issue.is_waivable() }
}
