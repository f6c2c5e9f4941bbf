# Notes

## Open questions about the spec

- **Does a traveler "keep" a flight that was rebooked under another number?** `WCHC ZZ1` may fit two
  discarded entries, of which just one is replaced. That counts as kept, so the remark is
  `ambiguous_flight`. Otherwise it would go to the replacement alone, against rule 14.
- **Should a route be ambiguous too, if it fits a discarded entry that nothing replaces?** The ticket
  leaves routes out. So if LHR-JFK on 1 March becomes an overnight stop in Dublin, and she flies LHR-JFK
  again on 20 March, `WCHC LHRJFK` is released on 20 March alone.
- **Should an `add` that keeps a protected code be for the same traveler?** The ticket only asks for the
  code. So one `add` of `BLND /P1` lets both `WCHR BLND /P1` and `WCHR BLND /P2` be reread as `WCHR`,
  and traveler 2 is released with no BLND.

## Rules that must always hold

1. Each flight that I'm still booked on, alternatives included, is in my order exactly once, and no
   canceled or superseded flight is.
2. My baby has an adult's lap on every flight. That adult is on the same flight, and holds no other
   baby. Otherwise the order isn't released. If the names list my baby, no decision waives this.
3. If I asked for assistance and it can't be placed, nothing of my order is released. A reviewer may
   dismiss or reword a mere mention, but no decision releases my order without each of my protected
   assistance codes.
4. My connections are judged by the time that really passes, using the supplied offsets and limits,
   and never by comparing the clocks of two places.
5. No remark vanishes. It's attached to a traveler's flight, or it's in the review queue, or it's
   recorded as dismissed, with who did it and why, or it's in skipped.jsonl.
6. A run writes all of its results or none, and never replaces a file.
7. A waitlist never splits my confirmed connection, except by a turnaround, as described below.
8. If I have no alternative, all of my flights are grouped alike, whether or not they're confirmed.
9. If my order is released, any assistance on an unconfirmed flight of mine is on all of my confirmed
   flights too, unless a reviewer has accepted that very `assistance_unconfirmed` item.
10. If my order is released, my baby leaves at the same instant as their adult, whose departure no
    later entry cancels unless a later entry cancels the baby's too. No decision waives this.
11. A decision is only carried out on the version of my booking that its reviewer saw.
12. A remark is only skipped if `--skip` lists its code, so without the option none is.
13. Each skipped remark is in skipped.jsonl exactly once, and is neither attached nor queued.
14. My remark never moves from a discarded entry to a flight that goes somewhere else.
15. No list of codes to skip changes whose lap my baby is on.

## Other rules

- The formats of the export, the limits, the decisions and the results are those that README.md
  defines.
- An infant with no adult holds the order.
- A remark with an unknown code holds the order, since `WHCR` may be a mistyped request for a
  wheelchair.
- Overlapping flights and too short a connection are queued for review, and don't hold the order.
- A trip that has begun is upcoming until its last flight lands, and is never split between the
  historical and upcoming orders.
- One malformed booking stops the run, since skipping it would lose its travelers. So does a locator
  that's used twice.
- A canceled entry never cancels another entry. If it comes after an active one for the very same
  departure, the flight is kept and queued for review.
- Waitlisted and requested flights are active, and keep their status in the order.
- A waitlist that's no alternative may cause a turnaround. If a waitlisted JFK-LHR connects to a
  confirmed LHR-DUB-JFK, then DUB-JFK starts a new journey, and a `WCHR LHRJFK` fits none and holds
  the order.
- A flight's day is its local day of departure. Entries that leave at the same instant count as the
  same day, whatever their offsets, and that goes for alternatives and rebookings too.
- Entries with different dates, whose offsets are at most an hour apart, are on different days. The
  clocks may have changed, so that doesn't hold the order.
- A booking with no active flights is historical. An order that has to be held is held even if it's
  in the past.
- The export and the limits may have no unknown fields. Blank lines in the export are skipped.
- The title MSTR makes a child, unless a suffix such as (INF) says otherwise. A name with no suffix
  is malformed if MSTR ends any of its words but a title, as in `LEE/SAMMSTR`.
- A name may have several titles, which come last, and needs no given name or slash before them.
- Names match regardless of case, spaces, hyphens, apostrophes and dots, but accents count. A given
  name has to be whole or an initial. A suffix in a remark, (ADT) included, fits just that kind of
  traveler, but MSTR may mean an infant.
- A title in a remark has to be one of the traveler's. After a given name or an initial, it also fits
  someone who has none, unless it's MSTR for an adult, or MRS, DR, PROF or REV for anyone else. So
  with `LEE/JO DR` and `LEE/JO (CHD)`, `-LEE/JO MR` means the child.
- A remark may begin with SSR. One with an unreadable reference is queued whole, and so is one that
  fits only some of the travelers or flights that it names.
- A remark with no traveler is ambiguous even if the other candidates have canceled that flight.
- ALL leaves out someone who has no flights left. If they've lost just the flight that it names, and
  nothing replaces that, the remark is queued whole.
- `ALL /S1` is for just those whom entry 1 lists, even if other entries are for the same flight.
- Any code of four characters that ends in ML is a meal, so a mistyped `V6ML` is attached as written.
- A baby meal (BBML) with no traveler is for the infant.
- Notes such as OSI, RMK and DOCS are queued, since an order has no place for them.
- Free text that mentions assistance under another code holds the order, and that remark isn't
  attached. In a note, or a remark that can't be placed, a name such as MAAS counts as a mention.
- In a mention, the letters of any alphabet are part of a word, so WALKÜRE isn't WALK. Anything else
  ends the word, even a curly quote or a no-break space.
- Two meals with different codes for one traveler and flight are both left off it, and queued. Two
  with one code and different text, such as `SPML .SEAFOOD` and `SPML .NO SEAFOOD`, are both
  attached, and nothing is queued.
- Remarks with the same code and text on one flight make one service. A repeated bag is also queued,
  since it may be a second bag.
- An INFT remark is kept as a service on the infant's flights, so that its text isn't lost.
- For `unlisted_infant`, a note is a remark with no code, or with one such as OSI, RMK or DOCS. A name
  such as RAJ/INFANT counts there. The free text of a service, as in `XBAG .INFANT SEAT`, doesn't.
- An infant is never given to another adult when the named one isn't aboard. A confirmed infant needs
  a confirmed adult.
- If two infants on the same flight would get the same adult, even through different entries, the
  one who's listed first keeps that lap in the held draft, and the other is queued.
- The `infant_left_out` of an infant who has no flights lists no entries.
- If separate later entries cancel an adult's departure and their infant's, the lap isn't in doubt.
  The order is released, with `canceled_and_active` for both, as when one entry cancels both.
- A decision's field is mistyped if it's null, and unknown if it belongs to another action, as `as`
  does beside `dismiss`. A text of nothing but white space, of any script, is blank.
- A decision of the right shape is never malformed for what it names. An unknown problem is
  `refused`, remark 0 is `no_match`, and a locator or version has to match exactly, case included.
- Only a well-formed line counts as having decided a remark or an item. The same `add` may be repeated.
- A reread remark's code is read as any other, so `ssr wchr` may be reread as `WCHR /P1`.
- A `stale_decision` has no remark, text or traveler, and comes after its booking's other items.
- Bad lines of the decisions are reported before those of the export, and are counted with them.
- The assistance code that a remark is read with is always protected, even after a name, as in
  `SSR -LEE WCHR/P1`. Only an ordinary space begins a remark's names or free text.
- If the names list no infant, a reviewer may dismiss an `INFT` or `OSI 1INF`, which releases the order
  with no baby in it.
- Listing INFT or an assistance code in `--skip` isn't a wrong option. It just skips nothing.
- If the names list an infant, a note such as `OSI 1INF` may be skipped, though it might be about a
  second baby.
- The remarks of a held order are skipped and recorded like those of a released one.
