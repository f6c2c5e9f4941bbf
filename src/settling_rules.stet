// What a booking's decisions may do.
part of settling

spec fn is_stale(booking: Booking, decision: Decision) -> Bool {
  decision.written.locator == booking.locator and decision.written.version != booking.version
}

// A decision for another version has a text that mustn't be lost.
pub spec fn has_vital_stale(booking: Booking, decisions: [Decision]) -> Bool {
  any decision in decisions {
    is_stale(booking, decision)
      and decision.action is :reread(_, text) | :add(text)
      and holds_if_unplaced(booking, text)
  }
}

// An applied decision accepts this traveler's `assistance_unconfirmed`.
pub spec fn is_waived(decisions: [Decision], verdicts: [Verdict], traveler: Size) -> Bool {
  any at, decision in decisions {
    verdicts.get(at)?.outcome == :applied
      and decision.action is :accept(item)
      and item.problem == "assistance_unconfirmed"
      and item.traveler == traveler + 1
  }
}
