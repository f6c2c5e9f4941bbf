# remodel

Turns an airline's old booking export into structured orders. It groups each traveler's flights into
journeys, discards superseded entries, attaches meals, bags, assistance and lap infants, and queues
what it can't place for a person to review.

    stet build
    tmp/main example/export.jsonl --limits example/limits.json --out tmp/results --as-of 2027-01-07T00:00:00Z

That prints `1 upcoming, 1 historical, 1 held; 2 items to review`, and creates a folder of these
files, which only you can read. Each has one JSON record on each line.

| File | Contents |
|-|-|
| upcoming.jsonl | Orders with a flight that lands after `--as-of`, which is now by default |
| historical.jsonl | The other released orders |
| held.jsonl | Drafts of the orders that mustn't be loaded yet |
| review.jsonl | Each problem, with its booking's `locator` and `version`, its remark or flights, and whether it `holds_order` |
| outcomes.jsonl | What became of each decision. It's only there with `--decisions` |
| skipped.jsonl | Each remark that was skipped. It's only there with `--skip` |

The exit code is 0 if the results were written, even with held orders. It's 1 for malformed input,
where every bad line of the export and the decisions is reported and nothing is written, 2 for a
wrong option or an unreadable file, and 3 if the results can't be saved, as when the folder already
has files in it. An option that's given twice is wrong, even with the same value.

## Releasing a held order

1. Find the items in review.jsonl that have `"holds_order":true`. In the example, the wheelchair could
   be for Jean or Julie Moreau:

   ```json
   {"locator": "H2WC5P", "version": "dd0313b614e7b485", "problem": "ambiguous_traveler",
    "holds_order": true, "explanation": "the remark could be for more than one traveler",
    "remark": 1, "text": "WCHC -MOREAU/J", "entries": []}
   ```

2. Find out what's meant, and add a decision to a file, all on one line. Copy the item's `locator`
   and `version`, and say who you are and why. held.jsonl shows that Julie is traveler 2, so
   [example/decisions.jsonl](example/decisions.jsonl) has:

   ```json
   {"locator": "H2WC5P", "version": "dd0313b614e7b485", "by": "desk 4",
    "reason": "Julie confirmed by phone", "reread": 1, "as": "WCHC /P2"}
   ```

3. Run again with that file, into a new folder:

       tmp/main example/export.jsonl --limits example/limits.json --decisions example/decisions.jsonl \
         --out tmp/settled --as-of 2027-01-07T00:00:00Z

   That prints `2 upcoming, 1 historical, 0 held; 1 item to review; decisions applied: 1 of 1`, and
   H2WC5P is now in upcoming.jsonl, with Julie's wheelchair.

4. If fewer were applied than you wrote, read outcomes.jsonl. **A decision that's `no_booking`,
   `refused` or `no_match` shows nowhere else.** Keep the file and give it to every later run, since
   nothing else remembers the decisions.

A problem that no decision can settle, such as `unclear_day`, has to be mended in the export.

### Decisions

Each line that isn't blank has the texts `locator`, `version`, `by` and `reason`, and one action:

| Action | Effect |
|-|-|
| `"reread": 2, "as": "WCHR /P1"` | The export's remark 2 has this text, and keeps its number |
| `"dismiss": 2` | The export's remark 2 is neither attached nor queued, and affects nothing. The others keep their numbers |
| `"add": "INFT /P1"` | The booking gains this remark. Those that are applied are numbered after its own, in the file's order |
| `"accept": "flights_overlap", "traveler": 1, "entries": [1, 2]` | The item with exactly that problem, traveler and list leaves the queue, and no longer holds the order. It's matched after the booking's other decisions |

Any of the export's remarks may be reread or dismissed, queued or not, and a new text is placed,
queued and held like any other.

But if a remark's first word is an assistance code, then each assistance code among its words is
*protected*, up to its names or free text (a space, and then a hyphen or a dot). A word is a run of
letters, in either case, and a leading SSR is ignored, even in `SSRWCHR`. Such a remark can't be
dismissed. A reread has to have one of its protected codes, and each of the others needs an applied
`add` for that booking, anywhere in the file. So to settle `WCHR BLND /P1`, reread it as `WCHR /P1` and
add `BLND /P1`.

**Nothing else is protected.** Dismissing `OSI NEEDS WCHR`, a mistyped `WHCR` or an `OSI 1INF` lifts its
hold, so do that only when nobody needs the help, or no baby is coming.

A line is malformed if it has a missing, unknown or mistyped field, a blank text, or other than one
action. So is one with the same locator and version as an earlier line that decides the same remark
or accepts the same item.

A booking's version is the first 16 hex digits of the SHA-256 of its line, without white space at
either end, so any other change to the line makes its decisions stale. Each decision gets the first
outcome that fits, and only the last carries it out. outcomes.jsonl has them in the file's order, each
with its own fields, its `line` and its `outcome`.

| Outcome | Meaning |
|-|-|
| no_booking | The export lacks that locator |
| stale | The booking has another version. `stale_decision` is queued, with the line's number as `decision`. It holds the order if the `as` or `add` text would as a remark that can't be placed. Look at the booking again, and then delete the line or give it the new version |
| refused | It dismisses a remark with a protected code, or rereads one without keeping them all. Or it accepts anything but `flights_overlap`, `connection_too_short`, `canceled_and_active`, `unconfirmed_alternative`, `infant_left_out` or `assistance_unconfirmed` |
| no_match | There's no such remark in the export, or no such item |
| applied | It was carried out. A reread or a dismissal also has `was`, the export's text |

## Skipping routine remarks

    tmp/main export.jsonl --limits limits.json --skip DOCS,TKNE,OSI,ADTK --out results

A remark with a listed code is neither attached nor queued, and doesn't hold its order. The others
keep their numbers. Give all of the codes in one list, with commas between. Each is made of the letters
A to Z, in either case, or digits, and has to match a remark's whole code. So ADTK skips
`ssr adtk .BY 01FEB`, but not `ADTKX` or `RMK ADTK SENT`.

The summary then ends like `; remarks skipped: 3`, and skipped.jsonl has those remarks, in the export's
order and then by number:

```json
{"locator": "DESK5A", "version": "86635ba062b686a9", "remark": 4, "text": "OSI VIP"}
```

Decisions come first. A reread or added remark goes by its new text, and a dismissed one isn't also
skipped. The list makes no difference to a stale decision.

**These are never skipped, even if their code is listed.** They're attached, or hold the order, as
they would without the option:

- A remark with a protected assistance code, such as `WCHR` or `SSRWCHR`.
- One that mentions assistance and can't be placed, such as `OSI CANNOT WALK`.
- An `INFT`, so no list changes whose lap a baby is on.
- A note such as `OSI 1INF`, if the names list no infant.

## The export

Each line is one booking, which is spread out here. Names, flights and remarks are numbered by
position, from 1.

```json
{"locator": "K7QX2M",
 "names": ["OKAFOR/ADA MRS", "OKAFOR/TOBI (CHD)", "OKAFOR/IFE (INF)"],
 "flights": [{"flight": "ZZ801", "from": "NRT", "to": "HNL", "status": "HK", "names": [1, 2, 3],
              "departs": "2027-03-01T21:00:00+09:00", "arrives": "2027-03-01T09:00:00-10:00"}],
 "remarks": ["INFT /P1", "CHML -OKAFOR/TOBI", "WCHR /P1 ZZ801 .RAMP ONLY"]}
```

A name is a surname, a slash and given names, then any titles, and then (CHD) or (INF) unless it's an
adult's. The title MSTR makes a child too. A name with no suffix is malformed if it has the word INF,
INFT, INFANT, CHD or CHLD, so write a real one as `RAJ/INFANT MR (ADT)`. So is any name with a second
slash, such as `2LEE/ANN MRS/BO MR`, since each traveler needs a name of their own.

A flight with no `names` is for everyone. Its status is confirmed (HK KK KL RR SC TK), waitlisted
(HL TL UU), requested (HN NN TN) or canceled (HX NO UC UN WK XX). An entry is discarded if it's
canceled, or if a later one that isn't canceled has the same traveler, flight number, origin and day.
But a confirmed entry always wins over one that's only waitlisted or requested.

**Write each departure in its airport's local time,** since that gives the flight's day, and the
program knows no time zones. Offsets that disagree about a day hold the order, but nothing shows the
mistake if both entries are in UTC. Two nights' flights can then count as one, so that one is
discarded, or a retimed flight can count as two. A remark can also reach the wrong day's flight, and
an alternative can be misjudged. Even in local time, a flight within an hour of midnight may be held
needlessly on the day that the clocks change.

A remark is a code, then any of these references, and then any free text after a space and a dot.
[src/codes.stet](src/codes.stet) lists the codes, and the words that count as mentioning assistance.

| Reference | Meaning |
|-|-|
| `/P1` `/P1,2` | Travelers by number |
| `-OKAFOR/ADA` `-OKAFOR/A MRS` `-OKAFOR` | The one traveler who fits. Put any route before it |
| `ALL` | Everyone with a seat on those flights |
| no traveler | The only one with a seat on those flights |
| `/S2` `/S1,2` | Flight entries by number |
| `ZZ801` `01MAR` `NRTHNL` `NRT-HNL` | The one flight that fits them all. A route may be a whole journey |
| no flight | All of the traveler's flights |

Only a flight to the same destination replaces a discarded entry: the same flight, or else a rebooking
on that route and day. A remark on the entry moves there, and with neither it's `flight_discarded`. So
if ZZ1 LHR-JFK gains a stop in Dublin, `WCHC /S1` holds the order, while `WCHC LHRJFK` covers the new
journey.

A flight number or day with no route or `/S` is `ambiguous_flight` if it fits both a flight that the
traveler keeps, even by a rebooking, and a discarded entry of theirs that nothing replaces. **Some of
these items are needless,** as with `WCHR ZZ1` after ZZ1 moves to the next day. A reviewer can reread
the remark with its new entry.

`INFT` names an adult, and the infant too if there are several. Without it, an infant goes to the
only free adult on the flight.

An infant is queued as `infant_left_out` if they have no flights while others do, or if an adult who
holds them on any flight has one that they aren't on, alternatives aside. There's one item for the
infant, with those entries in ascending order, and it doesn't hold the order. **Some of these are
needless,** as when a parent flies on alone. A reviewer may accept those.

### Holds

An order is held if an infant lacks a lap, or if a remark can't be placed that asks for assistance,
mentions it, is an `INFT` or has an unknown code. It's also held, as `unclear_day`, if two entries
from one airport have the same number or destination, and writing one in the other's offset would
change whether they leave on the same day. To settle that, write both in one offset that gives each
its local date. These problems hold an order too:

- `assistance_unconfirmed`: a traveler has an assistance code on a waitlisted or requested flight,
  and a confirmed flight of theirs lacks that code, whatever the free text. It's queued once for the
  traveler, with those confirmed entries in ascending order. The export can't show which flight a
  waitlist stands for, so **some of these holds are needless**, as when a wheelchair is only wanted
  on a waitlisted flight home. A reviewer may accept those.
- `lap_in_doubt`: the entries of an infant and their adult leave at different instants, or a later
  entry cancels the departure (`canceled_and_active`) for the adult and not for the infant. It's
  queued for each such infant and flight, with the infant's entry. The draft keeps the lap.
- `unlisted_infant`: the booking lists no infant, and a note has the whole word INF, INFT or INFANT,
  as in `OSI 1INF LEE/CY`. If it mentions assistance too, it's queued as `assistance_in_text`.

Mentions of assistance are found by a list, in either case. It includes the whole words WALK, DOG,
WCHAIR and CHAIR, where a word is a run of letters, so `W/CHAIR` counts and `WALKER` doesn't. **No
list is complete, so the notes of released orders still need reading.** They're in review.jsonl, or
in skipped.jsonl if they were skipped.

## The limits

```json
{"default": {"min_minutes": 45, "max_minutes": 360},
 "airports": {"HNL": {"min_minutes": 90, "max_minutes": 480}},
 "overland": {"LHR-LGW": {"min_minutes": 180, "max_minutes": 600}}}
```

Only `default` is required. Both ends are allowed, and an `overland` pair applies in one direction.

## The orders

An order has `travelers`, each of whom has `journeys` of `flights`, and `discarded_entries`. A flight
has its `services`, with the numbers of the remarks behind them, and for an infant, `on_lap_of`.
On all but a traveler's first flight and their alternatives, `gap_before` gives the `minutes` on the
ground, `overland_from` if the airport changes, and one of these kinds. All but the first start a
new journey.

| Kind | The next flight |
|-|-|
| connection | leaves within the limits |
| stopover | leaves from the same airport, after the limit |
| overland | leaves from another airport, which has no limits or is past them |
| turnaround | would connect, but goes to an airport that the journey has already left |
| too_short, overlap | leaves too soon, or before the last one lands. Both are queued for review |

### Alternatives

A traveler's waitlisted or requested flight is an *alternative* if either of these is true:

- They have a confirmed flight with the same origin, destination and local day of departure.
- It leaves between the departures of two confirmed flights of theirs, both instants included. Those
  two are consecutive among their confirmed flights, with a ground time that's within the limits.

Their other flights get the journeys and gaps that they'd have without the alternatives. Then come
the alternatives, by departure and then by entry, each as a journey of its own. Each is queued for
that traveler as `unconfirmed_alternative`, which doesn't hold the order, and raises no overlap or
short connection. Remarks and laps apply to these journeys as to any others, so a route that fits
both a confirmed journey and an alternative is ambiguous.

The export can't show every alternative. Any other unconfirmed flight, such as a waitlist for the
next day, is grouped as if it will be flown, and isn't queued as an alternative.

## What's proved, and what's tested

These rules are proved of each booking once it has been read, whatever the decisions and the codes to
skip. The claims are on `remodel` in [src/orders.stet](src/orders.stet). A remark here is one as the
decisions leave it. A skipped one counts for nothing under Remarks, Laps and Holds.

- **Flights.** A traveler's order has each flight that they're still booked on exactly once,
  alternatives included, and no other. It has the export's flight number, airports, times and status.
  Their other entries are listed as discarded.
- **Journeys.** Flights are grouped in order of departure, and a journey goes on for just as long as
  they connect without turning back. That's judged by the time that really passes, and by the limits
  listed for those airports. Each gap has the right kind, `minutes` and `overland_from`.
- **Alternatives** are just the flights described above, and come last. They never split a confirmed
  connection, whose flights share a journey unless the second turns back.
- **Remarks.** None vanishes: it's attached, queued, dismissed or skipped. If its references have one
  reading, it's on just those travelers and flights, with its code and free text. Otherwise it's
  queued, and attached nowhere. Two meals with different codes on one flight are both left off it,
  and queued.
- **Discarded entries.** If a remark's flight references fit a traveler's entry, and it's placed for
  them, it's for a flight to that entry's destination. With `/S`, or with just a flight number or a day,
  it's for no flight that goes anywhere else. These claims are in [src/placing_flights.stet](src/placing_flights.stet).
- **Assistance.** In a released order, every remark with an assistance code is attached. A remark with
  protected codes is never dismissed, and if it's reread, a released order has each of them. The
  decisions may change their traveler, flights and free text. A code on a traveler's unconfirmed flight
  is on all of their confirmed flights too, unless a reviewer has accepted their
  `assistance_unconfirmed`.
- **Laps.** In a released order, an infant who is in the names has an adult on each of their own
  flights. That's an adult whom an `INFT` names, or if none is named, the only free one. The adult is
  booked on that flight, leaves at the same instant for the same airport, and is confirmed if the
  infant is. If a later entry cancels the adult's departure, one cancels the infant's too. Even in a
  held draft, no adult has two infants on one flight.
- **Holds.** An order is held exactly when a review item says so, and that's just when:
  - a remark of a kind that holds an order can't be placed, or a stale decision has such a text
  - a confirmed flight lacks assistance that an unconfirmed one has, and nobody has accepted that
  - an infant has no single lap of their own, or has one that's in doubt, or
  - a flight's day is unclear.
- **Upcoming.** A released order is upcoming exactly when one of its flights lands after `--as-of`.
- **Decisions.** One is only applied if it has the booking's locator and version, and isn't of a kind
  that's refused. If so, an `add` is always applied, and so is a reread or dismissal of a remark that
  the export has. No other decision changes a remark. A dismissal is recorded with the remark's text,
  who did it and why.
- **Skipping.** A remark is skipped exactly when its code is listed and it's none of the four kinds
  that are never skipped. It's then attached nowhere. The booking's skipped remarks are each recorded
  once, in order, with their number and text, and no other is. Whatever is listed, the order is held if
  a remark mentions assistance and can't be placed, or if the names list no infant and there's an
  `INFT` or a note about one. No list changes which adults are named for an infant.

Two more things are proved of a run. Each order is counted once, as upcoming, historical or held, and
a held one is never added to the released ones. And files are only written by one save, which never
follows a line that was refused as malformed.

**It isn't proved that a traveler gets all that they asked for.** The proofs follow a remark's
references by the rules above, and free text never changes where it goes. So `WCHC ZZ1 01MAR` only
covers a through flight until midnight, and a route that fits both a later trip and a discarded entry
with no replacement goes to the later trip alone. Nor is it proved that a baby is on all of their
adult's flights, or that a second baby who isn't in the names is noticed. [REVIEWS.md](REVIEWS.md) has
more such cases.

The proofs rely on these jobs, which are only tested:

- Reading the options, the limits and every line of the export, including times, status codes, names
  and who is an infant. Refusing a repeated locator.
- Reading a remark's code and references, what each code is, whether text mentions assistance or an
  infant, and which kinds of remark hold an order. A good remark could be queued by mistake, and hold
  its order, with every proof still true.
- Finding a remark's protected codes, and holding the order while a badly written one, such as
  `WCHR BLND`, hasn't been reread.
- Telling whether a name in a remark fits a traveler, whom an entry lists, a flight's local day and
  whether that's unclear, and which entries are the same flight.
- Working out a booking's version, reading the decisions, refusing a repeated one, giving each booking
  its own, and choosing between `no_booking`, `refused` and `no_match`.
- Queuing the items about flights, repeated bags and left-out infants, and none about a skipped remark.
  Giving each item the right problem, traveler and entries, and saying what's stale.
- Putting each order, review item, outcome and skipped remark in the right file, in order, as JSON.
  Saving all of the files or none, without replacing any.

The proofs are about calls that return, so they don't rule out a crash. The tests compare drawn
bookings, with every kind of reference in their remarks, with plain models of the journeys, remarks,
laps and review queue, and drawn decisions and lists of codes with editing the export by hand. They
also kill the program and cut its power as it saves.

Results are kept in memory until they're saved. An export of 50,000 bookings (53 MB) takes about a
second and 125 MB, or 175 MB with a decision for each.
