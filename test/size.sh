#!/bin/sh
# Runs the built program on a long export and on one huge group booking, and counts the pairings.
set -eu

# Prints BOOKINGS bookings, each with FAMILIES pairs of an adult and an infant on FLIGHTS flights.
# Every flight is listed twice, and so has a superseded entry.
generate() {
  awk -v bookings="$1" -v families="$2" -v flights="$3" 'BEGIN {
    for (b = 0; b < bookings; b++) {
      printf "{\"locator\":\"L%d\",\"names\":[", b
      for (n = 0; n < families; n++) printf "%s\"LEE/ANN\",\"LEE/BO (INF)\"", n ? "," : ""
      printf "],\"flights\":["
      for (e = 0; e < 2 * flights; e++) {
        f = e % flights
        day = sprintf("2027-03-%02d", 1 + f / 4)
        printf "%s{\"flight\":\"ZZ%d\",\"from\":\"AA%c\",\"to\":\"AA%c\",", e ? "," : "", f, 65 + f % 26, 65 + (f + 1) % 26
        printf "\"departs\":\"%sT%02d:00:00Z\",\"arrives\":\"%sT%02d:00:00Z\",\"status\":\"HK\"}", day, f % 4 * 3, day, f % 4 * 3 + 2
      }
      printf "],\"remarks\":["
      for (n = 1; n <= families; n++) printf "\"INFT /P%d,%d\",\"VGML /P%d\",\"WCHR /P%d /S1\",", 2 * n - 1, 2 * n, 2 * n - 1, 2 * n - 1
      print "\"OSI VIP\"]}"
    }
  }'
}

check() {
  generate "$@" > export.jsonl
  start=$(date +%s)
  "$PROGRAM" export.jsonl --limits limits.json --out results --as-of 2027-01-01T00:00:00Z > summary
  echo "$1 bookings of $((2 * $2)) names and $3 flights took $(($(date +%s) - start)) s"
  grep -q "^$1 upcoming, 0 historical, 0 held;" summary
  [ "$(tr '{' '\n' < results/upcoming.jsonl | grep -c '^"entry"')" -eq $(($1 * 2 * $2 * $3)) ]
  [ "$(wc -l < results/review.jsonl)" -eq "$1" ]
  rm -r results
}

echo '{"default":{"min_minutes":45,"max_minutes":360}}' > limits.json
check 50000 1 4
check 1 500 100
