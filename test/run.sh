#!/bin/sh
# Runs the built program, $PROGRAM, on a real disk. It starts in an empty folder.
set -eu

echo '{"default":{"min_minutes":45,"max_minutes":360}}' > limits.json
echo '{"locator":"A","names":["LEE/ANN"],"flights":[]}' > export.jsonl

"$PROGRAM" export.jsonl --limits limits.json --out results > summary
echo '0 upcoming, 1 historical, 0 held; 0 items to review' | diff - summary
grep -q LEE/ANN results/historical.jsonl

# A folder that has files in it is refused, and so an input is never replaced.
for taken in results . export.jsonl; do
  code=0
  "$PROGRAM" export.jsonl --limits limits.json --out "$taken" || code=$?
  [ "$code" = 3 ]
done
grep -q '"names"' export.jsonl

# The results are written by the time the summary is, so losing it doesn't fail the run.
"$PROGRAM" export.jsonl --limits limits.json --out unreported > /dev/full 2> errors
grep -q LEE/ANN unreported/historical.jsonl
grep -q "the results were saved, but the summary wasn't printed" errors

# The example in README.md.
example=$(dirname "$0")/../example
"$PROGRAM" "$example/export.jsonl" --limits "$example/limits.json" --out demo \
  --as-of 2027-01-07T00:00:00Z > summary
echo '1 upcoming, 1 historical, 1 held; 2 items to review' | diff - summary
grep -q '"WCHR","note":"RAMP ONLY"' demo/upcoming.jsonl
grep -q '"kind":"connection","minutes":225,"overland_from":"LHR"' demo/historical.jsonl
grep -q H2WC5P demo/held.jsonl
grep -q '"holds_order":true.*WCHC -MOREAU/J' demo/review.jsonl

# Its walk from a held order to a released one.
grep -q '"locator":"H2WC5P","version":"dd0313b614e7b485"' demo/review.jsonl
"$PROGRAM" "$example/export.jsonl" --limits "$example/limits.json" --out settled \
  --decisions "$example/decisions.jsonl" --as-of 2027-01-07T00:00:00Z > summary
echo '2 upcoming, 1 historical, 0 held; 1 item to review; decisions applied: 1 of 1' | diff - summary
grep -q 'H2WC5P.*MOREAU/JULIE.*"code":"WCHC"' settled/upcoming.jsonl
grep -q '"outcome":"applied","was":"WCHC -MOREAU/J"' settled/outcomes.jsonl
