// What a booking's decisions may do.
part of settling

spec fn is_stale(booking: Booking, decision: Decision) -> Bool {
  decision.written.locator == booking.locator and decision.written.version != booking.version
}

spec fn is_current(booking: Booking, decision: Decision) -> Bool {
  decision.written.locator == booking.locator and decision.written.version == booking.version
}

spec fn is_added(booking: Booking, decisions: [Decision], code: Text) -> Bool {
  any decision in decisions {
    is_current(booking, decision) and decision.action is :add(text) and code_of_remark(text) == code
  }
}

// The new text has one of the old one's protected codes, and each of the others is added.
spec fn may_reread(booking: Booking, decisions: [Decision], was: Str, text: Str) -> Bool {
  protected = protected_codes(was)
  protected.is_empty()
    or (protected.has(code_of_remark(text)) and every code in protected {
      code == code_of_remark(text) or is_added(booking, decisions, code)
    })
}

// The decision is for this very version of the booking, and is one that a reviewer may make, given
// the booking's other decisions.
spec fn is_allowed(booking: Booking, decisions: [Decision], decision: Decision) -> Bool {
  is_current(booking, decision) and match decision.action {
    :reread(number, text) => 1 <= number <= booking.remarks.size
      and may_reread(booking, decisions, booking.remarks[number - 1], text)
    :dismiss(number) => 1 <= number <= booking.remarks.size
      and protected_codes(booking.remarks[number - 1]).is_empty()
    :add(_) => true
    :accept(item) => any problem: Problem {
      problem.name == item.problem and problem.is_acceptable()
    }
  }
}

pub spec fn are_ruled(booking: Booking, decisions: [Decision], rulings: [Ruling]) -> Bool {
  rulings.size == decisions.size
    and every at, decision in decisions { is_ruled(booking, decisions, decision, rulings[at]) }
}

spec fn is_ruled(
  booking: Booking,
  decisions: [Decision],
  decision: Decision,
  ruling: Ruling,
) -> Bool {
  (ruling == :allowed) == is_allowed(booking, decisions, decision)
    and (ruling == :other_version) == is_stale(booking, decision)
}

// Each decision is on record as it was written. Only one that's allowed is applied, and it always
// is, unless it's an acceptance, which also needs its item.
pub spec fn are_judged(booking: Booking, decisions: [Decision], verdicts: [Verdict]) -> Bool {
  verdicts.size == decisions.size
    and every at, decision in decisions { verdicts[at].judges(booking, decisions, decision) }
}

spec fn Verdict.judges(self, booking: Booking, decisions: [Decision], decision: Decision) -> Bool {
  @line == decision.line
    and @written.value == decision.written
    and (@outcome == :stale) == is_stale(booking, decision)
    and (if @outcome == :applied { is_allowed(booking, decisions, decision) })
    and (if is_allowed(booking, decisions, decision) and decision.action is not :accept(_) {
      @outcome == :applied
    })
    and (if @outcome == :applied and decision.action is :reread(number, _) | :dismiss(number) {
      1 <= number <= booking.remarks.size and @was == booking.remarks[number - 1]
    })
}

pub spec fn are_decided(booking: Booking, decisions: [Decision], decided: [Text?]) -> Bool {
  are_decided_by(booking, decisions, decisions, decided)
}

// Each of the export's remarks is as an allowed decision in `done` has it, or else is untouched.
// After them come the added ones, in order.
spec fn are_decided_by(
  booking: Booking,
  decisions: [Decision],
  done: [Decision],
  decided: [Text?],
) -> Bool {
  decided.size >= booking.remarks.size
    and (every index, text in booking.remarks {
      (any decision in done {
        rewrites(booking, decisions, decision, index, decided[index])
      })
        or (decided[index] == text and every decision in done {
          not (is_allowed(booking, decisions, decision) and decision.action.remark() == index + 1)
        })
    })
    and decided[booking.remarks.size..] == added_by(booking, done)
}

spec fn rewrites(
  booking: Booking,
  decisions: [Decision],
  decision: Decision,
  index: Size,
  remark: Text?,
) -> Bool {
  is_allowed(booking, decisions, decision) and match decision.action {
    :reread(number, text) => number == index + 1 and remark == text
    :dismiss(number) => number == index + 1 and remark is none
    else => false
  }
}

spec fn added_by(booking: Booking, decisions: [Decision]) -> [Text?] {
  claim every remark in result { remark is not none }
  claim every decision in decisions {
    if is_current(booking, decision) and decision.action is :add(text) { result.has(some(text)) }
  }

  last = decisions.last() else return []
  before = added_by(booking, decisions[..decisions.size - 1])
  if is_current(booking, last) and last.action is :add(text) {
    before + [some(text)]
  } else {
    before
  }
}

// A remark of the export's that has protected codes is untouched, or else it still has one of them,
// and each of the others is the code of another remark.
pub spec fn keeps_protected_codes(booking: Booking, decided: [Text?]) -> Bool {
  decided.size >= booking.remarks.size and every index, was in booking.remarks {
    if decided[index] != was and protected_codes(was) returns protected {
      every code in protected {
        has_code(decided, code)
          and decided[index] is some(text)
          and protected.has(code_of_remark(text))
      }
    }
  }
}

spec fn has_code(decided: [Text?], code: Text) -> Bool {
  any remark in decided { remark is some(text) and code_of_remark(text) == code }
}

proof fn decisions_keep_codes(booking: Booking, decisions: [Decision], decided: [Text?]) {
  require are_decided(booking, decisions, decided)
  claim keeps_protected_codes(booking, decided)
}

// An applied decision dismisses this remark, and its verdict has the remark's text.
pub spec fn is_dismissed(
  booking: Booking,
  decisions: [Decision],
  verdicts: [Verdict],
  index: Size,
) -> Bool {
  index < booking.remarks.size and any at, decision in decisions {
    decision.action is :dismiss(number)
      and number == index + 1
      and verdicts.get(at) is some(verdict)
      and verdict.outcome == :applied
      and verdict.written.value == decision.written
      and verdict.was == booking.remarks[index]
  }
}

// A decision for another version has a text that mustn't be lost.
pub spec fn has_vital_stale(booking: Booking, decisions: [Decision]) -> Bool {
  any decision in decisions {
    is_stale(booking, decision) and has_vital_text(booking, decision)
  }
}

spec fn has_vital_text(booking: Booking, decision: Decision) -> Bool {
  decision.action is :reread(_, text) | :add(text) and holds_if_unplaced(booking, text)
}

spec fn is_named_by(issue: Issue, item: Item) -> Bool {
  item.problem == issue.problem.name
    and issue.traveler is some(traveler)
    and item.traveler == traveler + 1
    and item.entries == issue.entries.map(entry => entry + 1)
}

spec fn is_among(issue: Issue, items: Set<Item>) -> Bool {
  any item: Item { items.has(item) and is_named_by(issue, item) }
}

// The queue has each issue that no accepted item names, and just those can hold the order.
spec fn leaves_unaccepted(
  issues: [Issue],
  accepted: Set<Item>,
  queue: [Issue],
  matched: Set<Item>,
) -> Bool {
  (every issue in issues { is_among(issue, accepted) or queue.has(issue) })
    and any_holds(queue)
      == (any issue in issues { issue.holds_order and not is_among(issue, accepted) })
    and every item: Item {
      matched.has(item) == (accepted.has(item) and any issue in issues { is_named_by(issue, item) })
    }
}

pub spec fn is_accepted(booking: Booking, decisions: [Decision], issue: Issue) -> Bool {
  any decision in decisions {
    is_allowed(booking, decisions, decision)
      and decision.action is :accept(item)
      and is_named_by(issue, item)
  }
}

// Just the accepted issues leave the queue, and only a stale decision can add a hold.
pub spec fn Settled.settles(
  self,
  booking: Booking,
  decisions: [Decision],
  issues: [Issue],
) -> Bool {
  (every issue in issues { is_accepted(booking, decisions, issue) or @queue.has(issue) })
    and any_holds(@queue)
      == (has_vital_stale(booking, decisions) or any issue in issues {
        issue.holds_order and not is_accepted(booking, decisions, issue)
      })
    and every at, decision in decisions {
      if decision.action is :accept(item) {
        (@verdicts.get(at)?.outcome == :applied)
          == (is_allowed(booking, decisions, decision)
            and any issue in issues { is_named_by(issue, item) })
      }
    }
}

// An applied decision accepts this traveler's `assistance_unconfirmed`.
pub spec fn is_waived(decisions: [Decision], verdicts: [Verdict], traveler: Size) -> Bool {
  any at, decision in decisions {
    verdicts.get(at)?.outcome == :applied
      and decision.action is :accept(item)
      and item.problem == "assistance_unconfirmed"
      and item.traveler == traveler + 1
  }
}
