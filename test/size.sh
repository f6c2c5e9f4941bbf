#!/bin/sh
# Runs the built program on a long export and on one huge group booking, and counts the pairings.
set -eu

# Prints BOOKINGS bookings, each with FAMILIES pairs of an adult and an infant on FLIGHTS flights.
# Every flight is listed twice, and so has a superseded entry. If WAITS is 1, the second listing is
# a waitlist under another number instead, and so is an alternative.
generate() {
  awk -v bookings="$1" -v families="$2" -v flights="$3" -v waits="$4" 'BEGIN {
    for (b = 0; b < bookings; b++) {
      printf "{\"locator\":\"L%d\",\"names\":[", b
      for (n = 0; n < families; n++) printf "%s\"LEE/ANN\",\"LEE/BO (INF)\"", n ? "," : ""
      printf "],\"flights\":["
      for (e = 0; e < 2 * flights; e++) {
        f = e % flights
        waiting = waits && e >= flights
        day = sprintf("2027-03-%02d", 1 + f / 4)
        printf "%s{\"flight\":\"ZZ%d\",\"from\":\"AA%c\",\"to\":\"AA%c\",", e ? "," : "", waiting ? e : f, 65 + f % 26, 65 + (f + 1) % 26
        printf "\"departs\":\"%sT%02d:00:00Z\",\"arrives\":\"%sT%02d:00:00Z\",\"status\":\"%s\"}", day, f % 4 * 3, day, f % 4 * 3 + 2, waiting ? "HL" : "HK"
      }
      printf "],\"remarks\":["
      for (n = 1; n <= families; n++) printf "\"INFT /P%d,%d\",\"VGML /P%d\",\"WCHR /P%d /S1\",", 2 * n - 1, 2 * n, 2 * n - 1, 2 * n - 1
      print "\"OSI VIP\"]}"
    }
  }'
}

check() {
  generate "$@" > export.jsonl
  seats=$(($1 * 2 * $2 * $3))
  alternatives=$((seats * $4))
  start=$(date +%s)
  "$PROGRAM" export.jsonl --limits limits.json --out results --as-of 2027-01-01T00:00:00Z > summary
  echo "$1 bookings of $((2 * $2)) names and $3 flights, with $alternatives alternatives, took $(($(date +%s) - start)) s"
  grep -q "^$1 upcoming, 0 historical, 0 held;" summary
  [ "$(tr '{' '\n' < results/upcoming.jsonl | grep -c '^"entry"')" -eq $((seats + alternatives)) ]
  [ "$(wc -l < results/review.jsonl)" -eq $(($1 + alternatives)) ]
  rm -r results
}

echo '{"default":{"min_minutes":45,"max_minutes":360}}' > limits.json
check 50000 1 4 0
check 1 500 100 0
check 50000 1 4 1
check 1 500 100 1
