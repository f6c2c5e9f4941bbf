# Notes

## Rules that must always hold

1. Each flight that I'm still booked on, alternatives included, is in my order exactly once, and no
   canceled or superseded flight is.
2. My connections are judged by the time that really passes, using the supplied offsets and limits,
   and never by comparing the clocks of two places. A waitlist never splits my confirmed connection,
   except by a turnaround.
3. If the names list my baby, my order is only released with an adult's lap on each of the baby's
   flights. That adult is on the same flight, leaves at the same instant, and holds no other baby on
   it. If a later entry cancels the adult's departure, one cancels the baby's too. No decision waives
   this, and no list of codes to skip changes whose lap it is.
4. If I asked for assistance and it can't be placed, nothing of my order is released. A reviewer may
   dismiss or reword a mere mention, but no decision releases my order without each of my protected
   codes. If it's released, any assistance on an unconfirmed flight of mine is on all of my confirmed
   flights too, unless a reviewer has accepted that very `assistance_unconfirmed` item.
5. No remark vanishes. It's attached to a traveler's flight, queued for review, recorded as dismissed
   with who did it and why, or skipped. It's only skipped if `--skip` lists its code, and is then in
   skipped.jsonl exactly once, and neither attached nor queued.
6. My remark never moves from a discarded entry to a flight that goes somewhere else.
7. A decision is only carried out on the version of my booking that its reviewer saw.
8. A run writes all of its results or none, and never replaces a file.

## Other rules

These are the ones that neither SPEC.md nor README.md gives.

### Input

- A locator that's used twice is malformed, and so is an unknown field in the export or the limits.
  Blank lines in the export are skipped.
- A name may have several titles, and needs no given name or slash before them. A suffix such as (INF)
  outranks the title MSTR. A name with no suffix is malformed if MSTR ends any of its words but a
  title, as in `LEE/SAMMSTR`.

### Flights

- A canceled entry never cancels another entry. If it comes after an active one for the very same
  departure, the flight is kept and queued as `canceled_and_active`.
- Entries that leave at the same instant count as the same day, whatever their offsets, and that goes
  for alternatives and rebookings too.
- A waitlist that's no alternative may cause a turnaround. If a waitlisted JFK-LHR connects to a
  confirmed LHR-DUB-JFK, then DUB-JFK starts a new journey, and a `WCHR LHRJFK` fits none and holds
  the order.
- An order that has to be held is held even if it's in the past.

### Remarks

- A remark may begin with SSR. Its names or free text only begin after an ordinary space.
- A remark with an unreadable reference is queued whole, and so is one that fits only some of the
  travelers or flights that it names.
- Names match regardless of case, spaces, hyphens, apostrophes and dots, but accents count. A given
  name has to be whole or an initial. A suffix in a remark, (ADT) included, fits just that kind of
  traveler, but MSTR may mean an infant.
- A title in a remark has to be one of the traveler's. After a given name or an initial, it also fits
  someone who has none, unless it's MSTR for an adult, or MRS, DR, PROF or REV for anyone else. So
  with `LEE/JO DR` and `LEE/JO (CHD)`, `-LEE/JO MR` means the child.
- A remark with no traveler is ambiguous even if the other candidates have canceled that flight. A
  baby meal (BBML) with no traveler is for the infant.
- ALL leaves out someone who has no flights left. If they've lost just the flight that it names, and
  nothing replaces that, the remark is queued whole. `ALL /S1` is for just those whom entry 1 lists,
  even if other entries are for the same flight.
- Any code of four characters that ends in ML is a meal, so a mistyped `V6ML` is attached as written.
- Remarks with the same code and text on one flight make one service. A repeated bag is also queued,
  since it may be a second bag. With one code and different text, as in `SPML .SEAFOOD` and
  `SPML .NO SEAFOOD`, both are attached, and nothing is queued.
- A note is a remark with no code, or with one such as OSI, RMK or DOCS. It's queued, since an order
  has no place for it.
- Free text that mentions assistance under another code holds the order, and that remark isn't
  attached. In a note, or a remark that can't be placed, a name such as MAAS counts as a mention.
- A mention is found in either case, and its words are runs of letters of any alphabet. So `W/CHAIR`
  counts, and WALKER and WALKÜRE don't. Anything else ends a word, even a no-break space.

### Infants

- An INFT remark is kept as a service on the infant's flights, so that its text isn't lost.
- An infant is never given to another adult when the named one isn't aboard.
- If two infants on the same flight would get the same adult, even through different entries, the
  one who's listed first keeps that lap in the held draft, and the other is queued.
- If later entries cancel both an adult's departure and their infant's, whether by one entry or by
  two, the order is released, with `canceled_and_active` for both.
- For `unlisted_infant`, a name such as RAJ/INFANT in a note counts. The free text of a service, as
  in `XBAG .INFANT SEAT`, doesn't.
- The `infant_left_out` of an infant who has no flights lists no entries.

### Decisions and skipping

- A decision's field is mistyped if it's null, and unknown if it belongs to another action, as `as`
  does beside `dismiss`. A text of nothing but white space, of any script, is blank.
- A decision of the right shape is never malformed for what it names. An unknown problem is
  `refused`, remark 0 is `no_match`, and a locator or version has to match exactly, case included.
- Only a well-formed line counts as having decided a remark or an item. The same `add` may be repeated.
- Bad lines of the decisions are reported before those of the export, and are counted with them.
- The assistance code that a remark is read with is always protected, even after a name, as in
  `SSR -LEE WCHR/P1`.
- A `stale_decision` has no remark, text or traveler, and comes after its booking's other items.
- The remarks of a held order are skipped and recorded too.
