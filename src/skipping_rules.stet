// Which remarks are skipped, and what's recorded of them.
part of skipping

// This asks for assistance that can't be placed, or may be the only record of an infant.
spec fn needs_reviewer(booking: Booking, itineraries: [Itinerary], text: Str) -> Bool {
  (mentions_assistance(text) and not can_place(booking, itineraries, text))
    or notes_unlisted_infant(text, booking.names)
}

// `returns _` says that reading the code ends, which a proof needs before it can use the category.
spec fn is_skipped(
  booking: Booking,
  itineraries: [Itinerary],
  skip_list: SkipList,
  text: Str,
) -> Bool {
  skip_list.has(code_of_remark(text))
    and category_of_remark(text) returns _
    and category_of_remark(text) is not :assistance | :infant
    and protected_codes(text).is_empty()
    and not needs_reviewer(booking, itineraries, text)
}

// Just the skipped remarks are taken out, and the others keep their places.
pub spec fn are_kept(
  booking: Booking,
  itineraries: [Itinerary],
  skip_list: SkipList,
  decided: [Text?],
  kept: [Text?],
) -> Bool {
  kept.size == decided.size and every index, remark in decided {
    if remark is some(text) and is_skipped(booking, itineraries, skip_list, text) {
      kept[index] is none
    } else {
      kept[index] == remark
    }
  }
}

// Each remark that was taken out has exactly one record. There's no other, and they're in order.
pub spec fn lists_skipped(
  booking: Booking,
  decided: [Text?],
  kept: [Text?],
  skipped: [Skipped],
) -> Bool {
  kept.size == decided.size
    and (every index, remark in decided {
      skipped.count(record => record.remark == index + 1)
        == if kept[index] == remark { 0 } else { 1 }
    })
    and (every record in skipped { record.quotes(booking, decided) })
    and every at in 1..skipped.size { skipped[at - 1].remark < skipped[at].remark }
}

spec fn Skipped.quotes(self, booking: Booking, decided: [Text?]) -> Bool {
  @locator == booking.locator
    and @version == booking.version
    and 1 <= @remark <= decided.size
    and decided[@remark - 1] == @text
}

// No remark mentions assistance that can't be placed, or an infant when the names list none.
pub spec fn are_safe_to_release(
  booking: Booking,
  itineraries: [Itinerary],
  decided: [Text?],
) -> Bool {
  every remark in decided {
    if remark is some(text) { is_safe_to_release(booking, itineraries, text) }
  }
}

// The prover can't tell that reading a text never runs out of memory, so `returns` supposes it.
spec fn is_safe_to_release(booking: Booking, itineraries: [Itinerary], text: Str) -> Bool {
  opaque
  if category_of_remark(text) returns category
      and mentions_assistance(text) returns has_mention
      and notes_unlisted_infant(text, booking.names) returns has_unlisted_infant {
    (if has_mention { can_place(booking, itineraries, text) })
      and (if category == :infant { booking.names.any(name => name.kind == :infant) })
      and not has_unlisted_infant
  }
}

pub proof fn skipping_keeps_holds(
  booking: Booking,
  itineraries: [Itinerary],
  skip_list: SkipList,
  decided: [Text?],
  kept: [Text?],
  queue: [Issue],
) {
  require are_kept(booking, itineraries, skip_list, decided, kept)
  require places_or_queues(booking, itineraries, kept, queue)
  claim any_holds(queue) or are_safe_to_release(booking, itineraries, decided)
}
