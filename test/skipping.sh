#!/bin/sh
# Runs the built program with remarks to skip in many bookings, and with many in one booking.
set -eu

# Prints BOOKINGS bookings, each with a wheelchair and then SETS sets of four routine remarks.
generate() {
  awk -v bookings="$1" -v sets="$2" 'BEGIN {
    for (b = 0; b < bookings; b++) {
      printf "{\"locator\":\"L%d\",\"names\":[\"LEE/ANN\"],", b
      printf "\"flights\":[{\"flight\":\"ZZ1\",\"from\":\"LHR\",\"to\":\"JFK\",\"status\":\"HK\","
      printf "\"departs\":\"2027-03-01T10:00:00Z\",\"arrives\":\"2027-03-01T18:00:00Z\"}],"
      printf "\"remarks\":[\"WCHR\""
      for (n = 0; n < sets; n++) printf ",\"DOCS .P/GBR/%d\",\"TKNE .%d\",\"ADTK\",\"OSI VIP\"", n, n
      print "]}"
    }
  }'
}

check() {
  generate "$@" > export.jsonl
  count=$(($1 * $2 * 4))
  start=$(date +%s)
  "$PROGRAM" export.jsonl --limits limits.json --skip "$(seq -s , 10000),DOCS,TKNE,OSI,ADTK,WCHR" \
    --out results --as-of 2027-01-01T00:00:00Z > summary
  echo "$1 bookings with $count remarks to skip took $(($(date +%s) - start)) s"
  echo "$1 upcoming, 0 historical, 0 held; 0 items to review; remarks skipped: $count" | diff - summary
  [ "$(wc -l < results/skipped.jsonl)" -eq "$count" ]
  [ "$(sort -u results/skipped.jsonl | wc -l)" -eq "$count" ]
  [ "$(grep -c '"code":"WCHR"' results/upcoming.jsonl)" -eq "$1" ]
  rm -r results
}

echo '{"default":{"min_minutes":45,"max_minutes":360}}' > limits.json
check 50000 1
check 1 50000
