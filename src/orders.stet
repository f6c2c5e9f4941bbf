// Remodels one booking into its order. The records are in order_records.stet, and the terms of the
// claims are in order_rules.stet.
part order_records, order_writing, order_rules, order_proofs

import json { Json }
import ./assistance { is_unassisted, queues_unassisted }
import ./bookings { Booking }
import ./codes { Category }
import ./decisions { Decision }
import ./flights { Designator, Flight, LocalTime, Status }
import ./itineraries { Itinerary, all_grouped, are_exact }
import ./journeys { micros_between, micros_per_minute }
import ./laps {
  LapRequest, all_leave_together, all_linked, are_as_meant, can_hold, can_link_all,
  has_lap_in_doubt, is_infant_pairing, is_lap_meant, leaves_with, none_shared,
}
import ./limits { Limits }
import ./names { Kind, Name }
import ./pairings { Pairing, has_unclear_day, is_active }
import ./plans {
  Plan, Standing, are_lap_requests, asks, can_place, has_vital_unplaced, make_itineraries,
  make_plan, places_or_queues, records_just_what_is_asked,
}
import ./remarks { category_of_remark, code_of_remark }
import ./review { Issue, Problem, any_holds, any_holds_firmly }
import ./services { Request, has_clash, has_remark }
import ./settling {
  Settled, Verdict, are_decided, are_judged, decided_remarks, has_vital_stale, is_accepted,
  is_dismissed, is_waived, keeps_protected_codes, rule_on, settle,
}
import ./skipping {
  SkipList, Skipped, are_kept, are_safe_to_release, lists_skipped, skip_remarks,
  skipping_keeps_holds,
}

pub data Remodeled {
  order: Order,
  standing: Standing,
  review: List<ReviewItem>,
  verdicts: List<Verdict>,  // one for each decision
  skipped: List<Skipped>,

  // These exist only for the claims on `remodel`. A remark that's been taken out is none, so that
  // the others keep their numbers.
  decided: ProofOnly<List<Text?>>,  // the remarks as the decisions leave them
  kept: ProofOnly<List<Text?>>,     // the same, without those that are skipped
  itineraries: ProofOnly<List<Itinerary>>,
  lap_requests: ProofOnly<List<LapRequest>>,
}

// The claims are under the same headings as in README.md, in the order that the work is done.
pub fn remodel(
  booking: Booking,
  limits: Limits,
  as_of: Moment,
  decisions: [Decision] = [],
  skip_list: SkipList = SkipList(),
) -> Remodeled {
  // Flights. Each active pairing is there once, just as the booking has it.
  claim has_each_pairing_once(booking, result.order)
  claim copies_booking(booking, result.order)

  // Journeys. The order has just the journeys, gaps and alternatives that the rules call for.
  claim are_exact(booking, result.itineraries)
  claim all_grouped(booking, limits, result.itineraries)
  claim shows_itineraries(booking, result.order, result.itineraries)

  // Decisions. Only one for this version of the booking is applied, only those change its remarks,
  // and each dismissal is on record.
  claim are_judged(booking, decisions, result.verdicts)
  claim are_decided(booking, decisions, result.decided)
  claim every index, remark in result.decided {
    if remark is none { is_dismissed(booking, decisions, result.verdicts, index) }
  }

  // Skipping. A remark is only skipped if its code is listed, and is then recorded exactly once. No
  // list releases an order whose assistance or baby nobody has looked into.
  claim are_kept(booking, result.itineraries, skip_list, result.decided, result.kept)
  claim lists_skipped(booking, result.decided, result.kept, result.skipped)
  claim every record in result.skipped { skip_list.has(code_of_remark(record.text)) }
  claim result.standing == :held or are_safe_to_release(booking, result.itineraries, result.decided)

  // Remarks. Each is on just the travelers and flights that it means. None vanishes, and nor does a
  // meal that's left off just one of its flights.
  claim has_just_what_is_asked(booking, result.kept, result.order, result.itineraries)
  claim keeps_every_remark(booking, result.kept, result.order, result.review)
  claim queues_clashing_meals(booking, result.kept, result.itineraries, result.review)

  // Assistance. No decision drops a protected code from the remarks. A released order has each
  // request that's then among them, and none waits on a waitlist unless a reviewer accepts that.
  claim keeps_protected_codes(booking, result.decided)
  claim result.standing == :held or has_all_assistance(result.decided, result.order)
  claim result.standing == :held or confirms_assistance(result.order, decisions, result.verdicts)

  // Laps. Each infant is on the lap that's meant, and alone there. The remarks name the same adults
  // before and after skipping, so no list changes whose lap my baby is on.
  claim are_lap_requests(booking, result.itineraries, result.decided, result.lap_requests)
  claim are_lap_requests(booking, result.itineraries, result.kept, result.lap_requests)
  claim has_laps_meant(booking, result.order, result.lap_requests)
  claim shares_no_lap(booking, result.order)
  claim result.standing == :held or has_every_lap(booking, result.order)

  // Holds. An order is held only when it has to be, and for a reason that's in the queue.
  claim (result.standing == :held)
    == (has_vital_unplaced(booking, result.itineraries, result.kept)
      or not confirms_assistance(result.order, decisions, result.verdicts)
      or not can_link_all(booking, result.lap_requests)
      or has_lap_in_doubt(booking, result.lap_requests)
      or has_unclear_day(booking.flights)
      or has_vital_stale(booking, decisions))
  claim (result.standing == :held) == result.review.any(item => item.holds_order)

  // Upcoming. A released order is upcoming until its last flight lands.
  claim result.standing == :held
    or (result.standing == :upcoming) == has_travel_left(result.order, as_of)

  itineraries = make_itineraries(booking, limits)
  rulings = rule_on(booking, decisions)
  var kept = decided_remarks(booking, decisions, rulings)
  spec decided = kept
  skipped = skip_remarks(booking, itineraries, edit kept, skip_list)
  plan = make_plan(booking, itineraries, kept)
  settled = settle(booking, decisions, rulings, plan.issues)
  travelers = List.filled_by(booking.names.size, traveler => traveler_of(booking, plan, traveler))
  order = Order { locator: booking.locator, travelers }
  review = settled.queue.map(issue => review_item(booking, kept, issue))

  proof order_keeps_rules(booking, plan, order)
  proof order_has_services(booking, kept, plan, order)
  proof order_has_assistance(booking, kept, plan, order)
  proof settling_keeps_issues(booking, kept, plan, decisions, settled)
  proof skipping_keeps_holds(booking, plan.itineraries, skip_list, decided, kept, settled.queue)
  proof settling_waives_assistance(booking, plan, order, decisions, settled)
  proof order_keeps_remarks(booking, kept, plan, order, settled.queue, review)

  // Without this, the claim about upcoming orders takes a long search.
  proof order_lands_with_plan(booking, plan, order, as_of)

  Remodeled {
    order,
    standing: plan.standing(booking, settled.queue, as_of),
    review,
    verdicts: settled.verdicts,
    skipped,
    decided: proof_only(decided),
    kept: proof_only(kept),
    itineraries: proof_only(plan.itineraries),
    lap_requests: plan.lap_requests,
  }
}
