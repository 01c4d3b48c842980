#!/bin/sh
# On generated missions, the built command prints what flying every campaign in full would.
set -eu

stet build "$(dirname "$0")/../checks/full_reports.stet" -o full_reports
./full_reports

for mission in *.json; do
  study=${mission%.json}
  expected_code=1
  if grep -q '^Recommended' "$study.txt"; then expected_code=0; fi

  code=0
  "$PROGRAM" "$mission" $(cat "$study.options") > out || code=$?
  if ! diff "$study.txt" out || [ "$code" != "$expected_code" ]; then
    echo "exit code $code, with $(cat "$study.options") on $(cat "$mission")"
    exit 1
  fi
done

# Reports that all recommended nothing would show little.
[ "$(grep -l '^Recommended' ./*.txt | wc -l)" -ge 50 ]
[ "$(grep -l '^Stay with' ./*.txt | wc -l)" -ge 10 ]
[ "$(grep -l '^Change from' ./*.txt | wc -l)" -ge 10 ]
