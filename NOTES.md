# Notes

## Open questions about the spec

SPEC.md gives no formats, so README.md defines them. These choices are the owner's to confirm:

- **Does an infant with no adult hold the order?** The spec only says so of assistance. But a
  released order can't keep an infant linked on every flight otherwise, so it's held.
- **Does a remark with an unknown code hold the order?** It's held, since `WHCR` may be a mistyped
  request for a wheelchair.
- **Do overlapping flights or too short a connection hold the order?** They're queued for review,
  and the order is released.
- **Is a trip that has begun historical or upcoming?** It's upcoming until its last flight lands,
  and is never split between the two.
- **Should one malformed booking stop the run?** It does, since skipping it would lose its
  travelers. So does a locator that's used twice, though old systems do reuse them over the years.

## Rules that must always hold

1. Each flight that I'm still booked on is in my order exactly once, and no canceled or superseded
   flight is.
2. My baby has an adult's lap on every flight. That adult is on the same flight, and holds no other
   baby. Otherwise the order isn't released.
3. If I asked for assistance and it can't be placed, nothing of my order is released.
4. My connections are judged by the time that really passes, using the supplied offsets and limits,
   and never by comparing the clocks of two places.
5. No remark vanishes. It's attached to a traveler's flight or it's in the review queue.
6. A run writes all of its results or none, and never replaces a file.
