#!/bin/sh
# Runs the built program with a decision for each of many bookings, and with many for one booking.
set -eu

# Writes BOOKINGS bookings of TRAVELERS travelers, and the decisions that release them. Each
# traveler has two assistance codes in one remark, which is held, and
# WAITS alternatives to their flight.
generate() {
  python3 - "$@" <<'END'
import hashlib, json, sys

bookings, travelers, waits = map(int, sys.argv[1:])
flights = [
    {"flight": f"ZZ{entry}", "from": "LHR", "to": "JFK", "status": "HL" if entry else "HK",
     "departs": "2027-03-01T10:00:00Z", "arrives": "2027-03-01T18:00:00Z"}
    for entry in range(1 + waits)
]
with open("export.jsonl", "w") as export, open("decided.jsonl", "w") as decided:
    for number in range(bookings):
        line = json.dumps({"locator": f"L{number}", "names": ["LEE/ANN"] * travelers,
                           "flights": flights, "remarks": ["WCHR BLND"] * travelers})
        print(line, file=export)
        signed = {"locator": f"L{number}", "version": hashlib.sha256(line.encode()).hexdigest()[:16],
                  "by": "desk 4", "reason": "asked"}
        for traveler in range(1, travelers + 1):
            actions = [{"reread": traveler, "as": f"WCHR /P{traveler}"}, {"add": f"BLND /P{traveler}"}]
            actions += [
                {"accept": "unconfirmed_alternative", "traveler": traveler, "entries": [2 + wait]}
                for wait in range(waits)
            ]
            for action in actions:
                print(json.dumps(signed | action), file=decided)
END
}

check() {
  generate "$@"
  count=$(($1 * $2 * (2 + $3)))
  start=$(date +%s)
  "$PROGRAM" export.jsonl --limits limits.json --decisions decided.jsonl --out results \
    --as-of 2027-01-01T00:00:00Z > summary
  echo "$1 bookings with $count decisions took $(($(date +%s) - start)) s"
  echo "$1 upcoming, 0 historical, 0 held; 0 items to review; decisions applied: $count of $count" \
    | diff - summary
  [ "$(grep -c '"outcome":"applied"' results/outcomes.jsonl)" -eq "$count" ]
  rm -r results
}

echo '{"default":{"min_minutes":45,"max_minutes":360}}' > limits.json
check 50000 1 0
check 1 1000 100
check 1 20000 0
