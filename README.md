# remodel

This command turns an airline's old booking export into structured orders for its new system. It
groups each traveler's flights into journeys, and attaches meals, bags, assistance and lap infants to
the right person and flight. What it can't place goes into a queue for a person to review. If that
could leave someone without assistance, or a baby without a lap, it holds the whole order back.

## Running it

From the top of this project, build the command and run it on the three bookings in the example:

    stet build
    tmp/main example/export.jsonl --limits example/limits.json --out tmp/results --as-of 2027-01-07T00:00:00Z

It prints `1 upcoming, 1 historical, 1 held; 2 items to review`, and creates the folder tmp/results,
which mustn't have files in it already. The orders in upcoming.jsonl and historical.jsonl are
*released*, and so ready to load. Those in held.jsonl are drafts, and review.jsonl says why.

Here the booking H2WC5P is held, because `WCHC -MOREAU/J` could be a wheelchair for Jean or Julie
Moreau. To release an order, find out what's meant and write a *decision*, on one line of a file. Copy
the `locator` and `version` from the review item, and say who you are and why. The draft shows that
Julie is traveler 2, so [example/decisions.jsonl](example/decisions.jsonl) rereads remark 1 for her:

```json
{"locator":"H2WC5P","version":"dd0313b614e7b485","by":"desk 4","reason":"Julie confirmed by phone","reread":1,"as":"WCHC /P2"}
```

Run the command again with that file, into a new folder:

    tmp/main example/export.jsonl --limits example/limits.json --decisions example/decisions.jsonl \
      --out tmp/settled --as-of 2027-01-07T00:00:00Z

It prints `2 upcoming, 1 historical, 0 held; 1 item to review; decisions applied: 1 of 1`. If fewer
were applied than you wrote, outcomes.jsonl says why. Give the file to every later run, since nothing
else remembers the decisions. Read the [known limits](#known-limits) before you load real orders.

## What's proved, and what's only tested

These rules are proved of every booking once it has been read, whatever the decisions and the codes to
skip. The exact claims are in [src/orders.stet](src/orders.stet).

- **Flights.** A traveler's order has each flight that they're still booked on exactly once, as the
  export gives it, and no other.
- **Journeys.** Flights are grouped by the time that really passes and by the supplied limits. An
  alternative never splits a confirmed connection.
- **Decisions.** One is only applied to the version of the booking that it names, and only if the
  rules allow it. Each dismissal is recorded, with who did it and why.
- **Skipping.** A remark is skipped exactly when its code is listed and it's none of the four kinds
  that are never skipped. It's then recorded once.
- **Remarks.** Each is attached, queued, dismissed or skipped. One that's attached is on just the
  travelers and flights that its references mean. It never moves from a discarded entry to a flight
  that goes somewhere else ([src/placing_flights.stet](src/placing_flights.stet)).
- **Assistance.** In a released order, every remark with an assistance code is attached. A remark with
  protected codes is never dismissed, and if a reread changes it, a released order has each of them.
- **Laps.** In a released order, each listed infant has an adult on each of their flights, who leaves
  at the same instant and holds no other infant on it. No skip list changes which adult is named.
- **Holds.** An order is held exactly when a review item says so, and that's just for the reasons under
  [Holds](#holds).
- **Upcoming.** A released order is upcoming exactly when one of its flights lands after `--as-of`.

It's also proved that each order is counted once, as upcoming, historical or held, and that nothing is
saved after a malformed line. The proofs are about calls that return, so they don't rule out a crash.
They rely on these jobs, which are only tested:

- Reading the options, the limits, the export and the decisions, working out versions, and refusing
  repeats.
- Reading a remark's code and references, knowing what each code is, and finding mentions of assistance
  or an infant. A good remark could be queued by mistake with every proof still true.
- Finding a remark's protected codes, and holding the order while a badly written one, such as
  `WCHR BLND`, hasn't been reread.
- Telling whom a name fits, whom an entry lists, a flight's local day and whether that's unclear, and
  which entries are the same flight.
- Giving each booking its own decisions, and choosing between `no_booking`, `refused` and `no_match`.
- Queuing the items about flights, repeated bags and left-out infants, and none about a skipped remark.
  Giving each item the right problem, traveler and entries.
- Writing each record to the right file, and saving all of the files or none, without replacing any.

The tests compare drawn bookings, decisions and skip lists with plain models. They also kill the
program and cut its power as it saves. Run `stet prove` and `stet test --scripts` to check it all.

## Reference

[NOTES.md](NOTES.md) has the finer rules.

### The results

Only you can read the folder. Its files have one JSON record on each line.

| File | Contents |
|-|-|
| upcoming.jsonl | Released orders with a flight that lands after `--as-of`, which is now by default |
| historical.jsonl | The other released orders |
| held.jsonl | Drafts of the orders that mustn't be loaded yet |
| review.jsonl | Each `problem`, with its booking's `locator` and `version`, its remark or flights, and whether it `holds_order` |
| outcomes.jsonl | With `--decisions`, each decision's own fields, `line` and `outcome`, in the file's order |
| skipped.jsonl | With `--skip`, each skipped remark's `locator`, `version`, `remark` number and `text`, in the export's order |

| Exit code | Meaning |
|-|-|
| 0 | The results were written, even if orders are held |
| 1 | The input is malformed. Every bad line is reported, and nothing is written |
| 2 | A file is unreadable, or an option is wrong or given twice |
| 3 | The results can't be saved, as when the folder has files in it |

### The export

Each line is one booking, which is spread out here. Names, flights and remarks are numbered by
position, from 1.

```json
{"locator": "K7QX2M",
 "names": ["OKAFOR/ADA MRS", "OKAFOR/TOBI (CHD)", "OKAFOR/IFE (INF)"],
 "flights": [{"flight": "ZZ801", "from": "NRT", "to": "HNL", "status": "HK", "names": [1, 2, 3],
              "departs": "2027-03-01T21:00:00+09:00", "arrives": "2027-03-01T09:00:00-10:00"}],
 "remarks": ["INFT /P1", "CHML -OKAFOR/TOBI", "WCHR /P1 ZZ801 .RAMP ONLY"]}
```

A name is a surname, a slash and given names, then any titles, and then (CHD) or (INF) unless it's an
adult's. The title MSTR makes a child too. A name with no suffix is malformed if it has the word INF,
INFT, INFANT, CHD or CHLD, so write a real one as `RAJ/INFANT MR (ADT)`. So is any name with a second
slash.

A flight with no `names` is for everyone. Write its departure in the airport's local time, which gives
its day. Its status is confirmed (HK KK KL RR SC TK), waitlisted (HL TL UU), requested (HN NN TN) or
canceled (HX NO UC UN WK XX). An entry is discarded if it's canceled, or if a later one that isn't
canceled has the same traveler, flight number, origin and day. But a confirmed entry always wins over
one that's only waitlisted or requested.

### Remarks

A remark is a code, then any of these references, and then any free text after a space and a dot.
[src/codes.stet](src/codes.stet) lists the codes, and the words that count as mentioning assistance.

| Reference | Meaning |
|-|-|
| `/P1` `/P1,2` | Travelers by number |
| `-OKAFOR/ADA` `-OKAFOR/A MRS` `-OKAFOR` | The one traveler who fits. Put any route before it |
| `ALL` | Everyone with a seat on those flights |
| no traveler | The only one with a seat on those flights |
| `/S2` `/S1,2` | Flight entries by number |
| `ZZ801` `01MAR` `NRTHNL` `NRT-HNL` | The one flight that fits them all. A route may be a whole journey |
| no flight | All of the traveler's flights |

A remark is attached if its references have just one reading, and otherwise it's queued. Two meals with
different codes for one traveler and flight are both left off it, and queued.

A remark on a discarded entry moves to its *replacement*, which has the same destination. That's the
same flight, or else a rebooking on that route and day. With neither, the remark is `flight_discarded`.
A flight number or day with no route or `/S` is `ambiguous_flight` if it fits both a flight that the
traveler keeps, even by a rebooking, and a discarded entry of theirs that nothing replaces.

### Infants

`INFT` names an adult, and the infant too if there are several. Without it, an infant goes to the only
free adult on the flight. The adult has to be booked on that flight to the same airport, and confirmed
if the infant is.

An infant is queued once as `infant_left_out` if they have no flights while others do, or if an adult
who holds them on any flight has one that they aren't on, alternatives aside. The item lists those
entries in ascending order.

### Holds

An order is held just for these reasons. What no decision can settle has to be mended in the export.

- A remark can't be placed, and it asks for assistance, mentions it, is an `INFT` or has an unknown code.
- `unlisted_infant`: the booking lists no infant, and a note has the whole word INF, INFT or INFANT,
  as in `OSI 1INF LEE/CY`. If it mentions assistance too, it's queued as `assistance_in_text`.
- `stale_decision`: a stale decision's `as` or `add` text would hold the order if it were a remark
  that can't be placed.
- `assistance_unconfirmed`: a traveler has an assistance code on a waitlisted or requested flight, and
  a confirmed flight of theirs lacks that code, whatever the free text. It's queued once for the
  traveler, with those confirmed entries in ascending order.
- An infant has no single lap of their own on one of their flights.
- `lap_in_doubt`: the entries of an infant and their adult leave at different instants, or a later
  entry cancels the departure for the adult and not for the infant. It's queued for each such infant
  and flight, with the infant's entry. The draft keeps the lap.
- `unclear_day`: two entries from one airport have the same number or destination, and writing one in
  the other's offset would change whether they leave on the same day. To settle that, write both in
  one offset that gives each its local date.

### Connections and journeys

The file for `--limits` gives the time allowed on the ground. Only `default` is required. Both ends
are allowed, and an `overland` pair applies in one direction.

```json
{"default": {"min_minutes": 45, "max_minutes": 360},
 "airports": {"HNL": {"min_minutes": 90, "max_minutes": 480}},
 "overland": {"LHR-LGW": {"min_minutes": 180, "max_minutes": 600}}}
```

An order has `travelers`, each of whom has `journeys` of `flights` in order of departure, and
`discarded_entries`. A flight has its `status`, its `services` with the numbers of their remarks, and
for an infant, `on_lap_of`. On all but a traveler's first flight and their alternatives, `gap_before`
gives the `minutes` on the ground, `overland_from` if the airport changes, and one of these kinds. All
but the first start a new journey.

| Kind | The next flight |
|-|-|
| connection | leaves within the limits |
| stopover | leaves from the same airport, after the limit |
| overland | leaves from another airport, which has no limits or is past them |
| turnaround | would connect, but goes to an airport that the journey has already left |
| too_short, overlap | leaves too soon, or before the last one lands. Both are queued for review |

A traveler's waitlisted or requested flight is an *alternative* if either of these is true:

- They have a confirmed flight with the same origin, destination and local day of departure.
- It leaves between the departures of two confirmed flights of theirs, both instants included. Those
  two are consecutive among their confirmed flights, with a ground time that's within the limits.

Their other flights, confirmed or not, are grouped without the alternatives. Then come the alternatives,
by departure and then by entry, each as a journey of its own. Each is queued as
`unconfirmed_alternative`, and raises no overlap or short connection. Remarks and laps apply to these
journeys too, so a route that fits both a confirmed journey and an alternative is ambiguous.

### Decisions

Each line that isn't blank has the texts `locator`, `version`, `by` and `reason`, and one action:

| Action | Effect |
|-|-|
| `"reread": 2, "as": "WCHR /P1"` | The export's remark 2 has this text, and keeps its number |
| `"dismiss": 2` | The export's remark 2 affects nothing. The others keep their numbers |
| `"add": "INFT /P1"` | The booking gains this remark. Those that are applied are numbered after its own, in the file's order |
| `"accept": "flights_overlap", "traveler": 1, "entries": [1, 2]` | The item with exactly that problem, traveler and list leaves the queue, and no longer holds the order. It's matched after the booking's other decisions |

Any of the export's remarks may be reread or dismissed, queued or not, and a new text is treated like
any other. But if a remark's first word is an assistance code, then each assistance code among its
words is *protected*, up to its names or free text. A word is a run of letters, in either case, and a
leading SSR is ignored, even in `SSRWCHR`. Such a remark can't be dismissed. A reread has to have one
of its protected codes, and each of the others needs an applied `add` for that booking, anywhere in
the file. So to settle `WCHR BLND /P1`, reread it as `WCHR /P1` and add `BLND /P1`.

A line is malformed if it has a missing, unknown or mistyped field, a blank text, or other than one
action. So is one with the same locator and version as an earlier line that decides the same remark
or accepts the same item.

A booking's version is the first 16 hex digits of the SHA-256 of its line, without white space at
either end. Each decision gets the first outcome that fits:

| Outcome | Meaning |
|-|-|
| no_booking | The export lacks that locator |
| stale | The booking has another version. `stale_decision` is queued, with the line's number as `decision`. Look at the booking again, and then delete the line or give it the new version |
| refused | It drops a protected code. Or it accepts anything but `flights_overlap`, `connection_too_short`, `canceled_and_active`, `unconfirmed_alternative`, `infant_left_out` or `assistance_unconfirmed` |
| no_match | There's no such remark in the export, or no such item |
| applied | It was carried out. A reread or a dismissal also has `was`, the export's text |

### Skipping routine remarks

With an option such as `--skip DOCS,TKNE,OSI,ADTK`, a remark with a listed code is neither attached
nor queued, and doesn't hold its order. The others keep their numbers, and the summary ends like
`; remarks skipped: 3`. Each code is made of the letters A to Z, in either case, or digits, and has to
match a remark's whole code. So ADTK skips `ssr adtk .BY 01FEB`, but not `ADTKX` or `RMK ADTK SENT`.

Decisions come first. A reread or added remark goes by its new text, a dismissed one isn't also
skipped, and the list makes no difference to a stale decision. Four kinds of remark are never skipped,
even if their code is listed:

- One with a protected code.
- One that mentions assistance and can't be placed, such as `OSI CANNOT WALK`.
- An `INFT`.
- A note such as `OSI 1INF`, if the names list no infant.

## Known limits

The program follows the rules above, and those can miss what a traveler meant.

**Requests**

- A request with no traveler goes to the one with a seat, even a baby's oxygen. Free text never changes
  where it goes, so `OXYG .FOR INFANT` is attached to the mother.
- A route or day can fit less of the trip than was meant, or another trip. `WCHC ZZ1 01MAR` only covers
  a through flight until midnight. `WCHC LHRJFK` goes to a later LHR-JFK alone if the first trip has a
  stopover, or was discarded with no replacement.
- Mentions of assistance are found by a list, which has `WALK` and not `WALKING`. So the notes of
  released orders still need reading, in review.jsonl and skipped.jsonl.
- A wheelchair on just a confirmed flight isn't copied to its waitlist, which may clear.

**Flights**

- A flight that's retimed past midnight counts twice, and a number that leaves one airport twice in a
  day counts once.
- Offsets at most an hour apart can put one flight on two days without `unclear_day`, since the clocks
  may have changed.
- The program knows no time zones. If both entries are in UTC, nothing shows that a day is wrong, so a
  flight can be lost or doubled, and a remark or an alternative can get the wrong day.
- A confirmed entry is kept, and isn't queued, if a later one cancels that flight at another time.
- A change of airport with no limits is an overland gap, however little time it leaves.
- A waitlist for another day is grouped as if it will be flown, and isn't queued as an alternative.

**Babies**

- Only the name says who is an adult. `LEE/CY BABY` needs no lap, and a child with no (CHD), or an
  extra seat booked as `LEE/EXST`, can be given an infant.
- An unlisted baby can go unnoticed. `OSI 2 INFANTS` and `OSI WITH BABY` hold no order, and nor does a
  note about a second baby if the names list one. Such notes can be skipped.
- An adult with a baby on each of two overlapping flights is queued, and not held. So is a baby who is
  left off one of their adult's flights.

**Reviewing**

- When a wheelchair user cancels, only mending the export rightly releases the others. The remark can't
  be dismissed, and rereading it gives the wheelchair to someone else.
- An `add` keeps a protected code for the booking, and not for each traveler. One `BLND /P1` lets both
  `WCHR BLND /P1` and `WCHR BLND /P2` be reread as WCHR.
- Only protected codes are safe from a decision. Dismissing `OSI NEEDS WCHR`, a mistyped `WHCR` or an
  `OSI 1INF` lifts its hold, and accepting `assistance_unconfirmed` can cover requests that are added
  later.
- A decision that's `no_booking`, `refused` or `no_match` only shows in outcomes.jsonl.
- Some items are needless. Examples are `ambiguous_flight` after a flight moves to the next day,
  `infant_left_out` when a parent flies on alone, `assistance_unconfirmed` when help is only wanted on
  a waitlisted flight, and `unclear_day` near midnight when the clocks change.

**Running**

- The export mustn't be overwritten during a run, which could then read half of each. It's safe to
  rename a new one over it.
- Results are kept in memory until they're saved. An export of 50,000 bookings (53 MB) takes about a
  second and 125 MB, or 175 MB with a decision for each.
