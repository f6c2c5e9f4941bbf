# Reviews

Each review describes the commit that it names. Since then, the bug and cases 1, 5 and 8 have been
mended. So have the second `--decisions` in 3, `--skip INFT` in 9, and the remark that moves in 25. The
owner has settled that `--skip` otherwise stays as it is.

## 2027-01-08, of commit 6fb09eb

I read the code and its claims, and ran the built program on:

- Odd files and paths: repeated keys, nulls, byte-order marks, CR and CRLF, bad UTF-8, a cut line, an
  export given twice, results fed back in, a pipe, links, a full folder, and six runs into one folder.
- Extreme dates, offsets and limits, odd names, and wrong lists for `--skip`.
- Rebookings, waitlists and laps where they meet remarks, decisions and `--skip`.
- 100,000 random bookings with garbled remarks, decisions and `--skip`. Nothing crashed, each booking
  was in one file, and every remark was attached, queued, dismissed or skipped.
- A group of 1,000 with 4,000 entries, 20,000 remarks in one booking, and a 20 MB remark. Each took
  about a second or less.

### Bug: assistance is lost when a flight is rebooked with a stop, and keeps its number

The nonstop LHR-JFK is canceled, and ZZ1 now goes by way of Dublin. Put this on one line, and run it
with example/limits.json and `--as-of 2027-01-01T00:00:00Z`:

```json
{"locator": "A1", "names": ["LEE/ANN MRS"], "remarks": ["WCHC /S1", "OXYG /S1"], "flights": [
 {"flight": "ZZ1", "from": "LHR", "to": "JFK", "status": "UN",
  "departs": "2027-03-01T10:00:00Z", "arrives": "2027-03-01T13:00:00-05:00"},
 {"flight": "ZZ1", "from": "LHR", "to": "DUB", "status": "TK",
  "departs": "2027-03-01T10:00:00Z", "arrives": "2027-03-01T11:00:00Z"},
 {"flight": "ZZ1", "from": "DUB", "to": "JFK", "status": "TK",
  "departs": "2027-03-01T12:00:00Z", "arrives": "2027-03-01T15:00:00-05:00"}]}
```

**The right answer** has the wheelchair and the oxygen on both flights, or else holds the order. She
asked for them as far as JFK, and SPEC.md wants assistance on the correct flights, or the order held.
It is held if the new flights are numbered ZZ5, or if the remark is `WCHC LHRJFK`.

**The program** prints `1 upcoming, 0 historical, 0 held; 0 items to review`. Both services are on
LHR-DUB alone, so she crosses the Atlantic with neither, and nobody is told. README.md does say that a
remark "moves to the same flight", but no owner would want this of it.

It's the same if entry 1 is still HK, and for a bag. If the second flight is ZZ7, `WCHC ZZ1` does it
too. If that ZZ7 leaves the next day, even `WCHC LHRJFK` is released on LHR-DUB alone.

### For the owner to decide

I saw each of these. They follow the written rules, or could fairly be wanted, but could hurt a
traveler. Unless it says otherwise, the order is released with nothing in the queue.

Assistance:

1. **A cancellation can turn an ambiguous request into a wrong one.** She has ZZ1 on 1 and 20 March,
   and the first is rebooked as ZZ3 on 2 March. `WCHC ZZ1` goes to 20 March alone. Likewise,
   `WCHC 01MAR` stays on just the first flight of a connection whose second was moved to 2 March.
2. **`--skip OSI` takes unlisted words for assistance out of the queue,** such as
   `OSI PAX PARAPLEGIC NEEDS LIFT` and `OSI DIFFICULTY WALKING`. They're only in skipped.jsonl.
3. **A second `--decisions` silently replaces the first,** so an `add` of `WCHR` in the first file is
   lost, and isn't in outcomes.jsonl. An `add` with a mistyped locator is lost too, though that one
   is recorded as `no_booking`.
4. **A request can go to the wrong person.** With `LEE/JO DR` and `LEE/JO (CHD)`, `WCHC -LEE/JO MR`
   goes to the child. `WCHR ALL /S1` misses someone who has the same flight as entry 2.
   `WCHR /P1 .ALSO WCHC FOR /P2` gives traveler 2 nothing.
5. **A reviewer may dismiss a plain request that's badly spaced,** such as `WCHR-LEE/ANN`,
   `WCHR.RAMP`, or `WCHR /P1` with a no-break space, though `WCHR /P1` itself is protected.
6. **Accepting `assistance_unconfirmed` covers requests that are added later.** It's accepted for a
   `WCHR /S2`, and a later line adds `OXYG /S2`. The confirmed flight then lacks both.

Babies:

7. **A second baby is missed if the names list one.** `INFT /P1 .LEE/CY` and `INFT /P1 .LEE/DI` are
   both attached to Cy, and Di is in no order. `--skip OSI` skips `OSI 2INF LEE/CY LEE/DI`. Even if no
   infant is listed, `--skip FOID` skips `FOID PP123 .INF LEE/CY`, since FOID isn't a note's code.
8. **A baby can be left off the flight home.** The return is canceled for both, and the rebooking
   lists just the mother. There's no `infant_left_out`, since that's a journey of its own.
9. **An `INFT` can name an adult who isn't aboard.** With `INFT /P1` and `INFT /P3 /S2`, where entry 2
   doesn't list traveler 3, the baby stays with traveler 1, and both remarks are attached. With
   `--skip INFT`, the baby goes to an adult whom no remark names. NOTES.md says "never" of this.
10. **`LEE/SAM MASTER`, `LEE/SAM CHILD`, `LEE/CY BABY` and `LEE/CYINF` are adults,** who need no lap
    and are given an infant to hold.

Flights and meals:

11. **A flight that's retimed past midnight counts twice.** With ZZ1 HK at 23:50 and then TK at 00:20,
    both are released, and `WCHC /S1` is only on the old one. `flights_overlap` is queued.
12. **A canceled flight can be released.** An HK at 10:00 is kept after an XX for that flight at 10:30.
    If the XX is at 10:00 it's kept too, but queued.
13. **Times in UTC can lose a flight.** Of two nights' ZZ1 from JFK, at 00:10Z and 23:50Z on one date,
    the first is discarded.
14. **Landing at JFK and leaving SYD five minutes later** is an ordinary overland gap.
15. **`SPML .SEAFOOD` and `SPML .NO SEAFOOD`** are both attached.

## 2027-01-08, a second review, of commit ed2db4f

**I found no new bug.** The code hasn't changed, so the one above is still there. I read the code
again, and ran the built program where the first review didn't:

- Options in other orders and forms, and `--out` as an empty, current or missing folder. Closed output,
  a limit on file size, and a save that's killed and run again.
- An export that's renamed over, shortened, appended to or overwritten while it's being read.
- 30,000 random bookings, and then the same with their lines, remarks and names in other orders, and
  their remarks in other case and spacing. The same orders were held, and the released ones had the
  same flights, laps and service codes.
- Accepting all 32,279 of their items that can be accepted, copied from review.jsonl. Each was
  applied, and no other item changed.
- 2,000,000 bookings, whose orders make a file of 5 GB. That took 34 s and 5 GB of memory.
- About 45 bookings by hand, on who counts as an adult, requests for a baby, flight numbers that are
  used twice, and remarks at the edge of a limit.

### For the owner to decide

These go on from the list above. Again I saw each, and unless it says otherwise, the order is released
with nothing in the queue.

Assistance:

16. **A baby's oxygen goes to the mother.** With `LEE/ANN MRS` and `LEE/CY (INF)`, `OXYG .FOR INFANT`
    and `OXYG .2LPM -LEE/CY` are attached to Ann alone, since she has the only seat. So is `MEDA ALL`.
17. **One minute can send a wheelchair to another trip.** She flies LHR-DUB-JFK on 1 March and LHR-JFK
    on 20 March. With 360 minutes in Dublin, `WCHC LHRJFK` is ambiguous and holds the order. With 361,
    which is past the limit, it's released on 20 March alone. A connection that's too short does the
    same, though that's queued.
18. **A through flight is only covered until midnight.** ZZ1 leaves LHR on 1 March, and goes on from
    SIN to SYD on 2 March. `WCHC ZZ1 01MAR` is on LHR-SIN alone.
19. **A waitlist and the confirmed flight that it stands for can differ.** A wheelchair on the confirmed
    one isn't on the waitlist, which may clear. And if ZZ1 is canceled, waitlisted again and rebooked as
    ZZ3, `GFML /S1` moves to the waitlist alone. Only `unconfirmed_alternative` is queued.
20. **No decision rightly releases the others when a wheelchair user cancels.** Traveler 2 has no
    flights left, so `WCHR /P2` holds the order, and dismissing it is refused. Rereading it as
    `WCHR /P1` releases the order, with a wheelchair that traveler 1 never asked for.

Babies:

21. **A mother can hold twins on two planes at once.** She's on ZZ1 with Cy and on ZZ3 with Di, both
    LHR-JFK at 10:00, and is the only adult. The order is released with `flights_overlap`, which a
    reviewer may accept, though one baby can't have a lap. Rule 2 in NOTES.md could be read to forbid it.
22. **A baby stays on a flight that the mother seems to have left.** Both have ZZ1 LHR-EDI at 10:00, and
    a later entry puts her alone on ZZ3 LHR-EDI at 15:00. The hours between count as an overland gap.
23. **A baby can be put on a child's lap, or an empty seat's.** `LEE/SAM MISS` is given one despite
    `UMNR /P1 .UM08`, or a `CHLD` remark, which is only queued as a note. An extra seat that's booked
    as `LEE/EXST`, or as `LEE/CBBG` for a cello, is given a mother's second twin.
24. **Some signs of an unlisted baby don't hold the order.** `OSI 2 INFANTS` is only queued as a note,
    since it's plural, and `--skip OSI` skips it and `OSI WITH BABY`. `BBML /P1` goes to the adult.

Flights and files:

25. **A confirmed flight is lost if its number leaves that airport again the same day,** even for
    another place. With ZZ1 KOI-WRY at 08:00, ZZ2 WRY-KOI at 12:00 and ZZ1 KOI-NRL at 16:00, all HK, the
    first is discarded. The trip then starts at WRY, and `WCHC /S1` moves to KOI-NRL.
26. **UTC and British summer time can disagree about a day without a hold.** ZZ1 from LHR is HK at
    `2027-06-01T23:30:00Z` and TK at `2027-06-02T00:45:00+01:00`, 15 minutes later. Both are released,
    with `flights_overlap`, and `WCHC /S1` is only on the old one. README.md says that this is held as
    `unclear_day`. Only NOTES.md has the exception for offsets that are an hour apart.
27. **An export that's overwritten during a run can be read as half old and half new.** I overwrote
    200,000 bookings with 200,000 others, in lines of the same length. The run exited 0, with 89,690 of
    the old and 110,310 of the new. A plain `cp` was noticed in five runs of five, with exit 2, but not
    when the run was paused meanwhile. Renaming a new export over the old one is safe.
