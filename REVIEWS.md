# Reviews

## 2027-01-08, of commit 6fb09eb

I read the code and its claims, and ran the built program on:

- Odd files and paths: repeated keys, nulls, byte-order marks, CR and CRLF, bad UTF-8, a cut line, an
  export given twice, results fed back in, a pipe, links, a full folder, and six runs into one folder.
- Extreme dates, offsets and limits, odd names, and wrong lists for `--skip`.
- Rebookings, waitlists and laps where they meet remarks, decisions and `--skip`.
- 100,000 random bookings with garbled remarks, decisions and `--skip`. Nothing crashed, each booking
  was in one file, and every remark was attached, queued, dismissed or skipped.
- A group of 1,000 with 4,000 entries, 20,000 remarks in one booking, and a 20 MB remark. Each took
  about a second or less.

### Bug: assistance is lost when a flight is rebooked with a stop, and keeps its number

The nonstop LHR-JFK is canceled, and ZZ1 now goes by way of Dublin. Put this on one line, and run it
with example/limits.json and `--as-of 2027-01-01T00:00:00Z`:

```json
{"locator": "A1", "names": ["LEE/ANN MRS"], "remarks": ["WCHC /S1", "OXYG /S1"], "flights": [
 {"flight": "ZZ1", "from": "LHR", "to": "JFK", "status": "UN",
  "departs": "2027-03-01T10:00:00Z", "arrives": "2027-03-01T13:00:00-05:00"},
 {"flight": "ZZ1", "from": "LHR", "to": "DUB", "status": "TK",
  "departs": "2027-03-01T10:00:00Z", "arrives": "2027-03-01T11:00:00Z"},
 {"flight": "ZZ1", "from": "DUB", "to": "JFK", "status": "TK",
  "departs": "2027-03-01T12:00:00Z", "arrives": "2027-03-01T15:00:00-05:00"}]}
```

**The right answer** has the wheelchair and the oxygen on both flights, or else holds the order. She
asked for them as far as JFK, and SPEC.md wants assistance on the correct flights, or the order held.
It is held if the new flights are numbered ZZ5, or if the remark is `WCHC LHRJFK`.

**The program** prints `1 upcoming, 0 historical, 0 held; 0 items to review`. Both services are on
LHR-DUB alone, so she crosses the Atlantic with neither, and nobody is told. README.md does say that a
remark "moves to the same flight", but no owner would want this of it.

It's the same if entry 1 is still HK, and for a bag. If the second flight is ZZ7, `WCHC ZZ1` does it
too. If that ZZ7 leaves the next day, even `WCHC LHRJFK` is released on LHR-DUB alone.

### For the owner to decide

I saw each of these. They follow the written rules, or could fairly be wanted, but could hurt a
traveler. Unless it says otherwise, the order is released with nothing in the queue.

Assistance:

1. **A cancellation can turn an ambiguous request into a wrong one.** She has ZZ1 on 1 and 20 March,
   and the first is rebooked as ZZ3 on 2 March. `WCHC ZZ1` goes to 20 March alone. Likewise,
   `WCHC 01MAR` stays on just the first flight of a connection whose second was moved to 2 March.
2. **`--skip OSI` takes unlisted words for assistance out of the queue,** such as
   `OSI PAX PARAPLEGIC NEEDS LIFT` and `OSI DIFFICULTY WALKING`. They're only in skipped.jsonl.
3. **A second `--decisions` silently replaces the first,** so an `add` of `WCHR` in the first file is
   lost, and isn't in outcomes.jsonl. An `add` with a mistyped locator is lost too, though that one
   is recorded as `no_booking`.
4. **A request can go to the wrong person.** With `LEE/JO DR` and `LEE/JO (CHD)`, `WCHC -LEE/JO MR`
   goes to the child. `WCHR ALL /S1` misses someone who has the same flight as entry 2.
   `WCHR /P1 .ALSO WCHC FOR /P2` gives traveler 2 nothing.
5. **A reviewer may dismiss a plain request that's badly spaced,** such as `WCHR-LEE/ANN`,
   `WCHR.RAMP`, or `WCHR /P1` with a no-break space, though `WCHR /P1` itself is protected.
6. **Accepting `assistance_unconfirmed` covers requests that are added later.** It's accepted for a
   `WCHR /S2`, and a later line adds `OXYG /S2`. The confirmed flight then lacks both.

Babies:

7. **A second baby is missed if the names list one.** `INFT /P1 .LEE/CY` and `INFT /P1 .LEE/DI` are
   both attached to Cy, and Di is in no order. `--skip OSI` skips `OSI 2INF LEE/CY LEE/DI`. Even if no
   infant is listed, `--skip FOID` skips `FOID PP123 .INF LEE/CY`, since FOID isn't a note's code.
8. **A baby can be left off the flight home.** The return is canceled for both, and the rebooking
   lists just the mother. There's no `infant_left_out`, since that's a journey of its own.
9. **An `INFT` can name an adult who isn't aboard.** With `INFT /P1` and `INFT /P3 /S2`, where entry 2
   doesn't list traveler 3, the baby stays with traveler 1, and both remarks are attached. With
   `--skip INFT`, the baby goes to an adult whom no remark names. NOTES.md says "never" of this.
10. **`LEE/SAM MASTER`, `LEE/SAM CHILD`, `LEE/CY BABY` and `LEE/CYINF` are adults,** who need no lap
    and are given an infant to hold.

Flights and meals:

11. **A flight that's retimed past midnight counts twice.** With ZZ1 HK at 23:50 and then TK at 00:20,
    both are released, and `WCHC /S1` is only on the old one. `flights_overlap` is queued.
12. **A canceled flight can be released.** An HK at 10:00 is kept after an XX for that flight at 10:30.
    If the XX is at 10:00 it's kept too, but queued.
13. **Times in UTC can lose a flight.** Of two nights' ZZ1 from JFK, at 00:10Z and 23:50Z on one date,
    the first is discarded.
14. **Landing at JFK and leaving SYD five minutes later** is an ordinary overland gap.
15. **`SPML .SEAFOOD` and `SPML .NO SEAFOOD`** are both attached.
