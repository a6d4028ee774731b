#!/bin/sh
# Runs each command on a large organization's year: 500 teenagers with 500 shifts each, many of
# them over some limit. TEENS sets another number.
set -eu
teens=${TEENS:-500}

{
  sed '/"teens"/q' "$(dirname "$0")/../example/setup.json"
  awk -v teens="$teens" 'BEGIN {
    for (t = 0; t < teens; t++)
      printf "%s{\"name\": \"T%d\", \"born\": \"%d-%02d-%02d\", \"school\": \"%s\"}\n", t ? "," : "",
        t, 2009 + t % 5, 1 + t % 12, 1 + t % 28, t % 2 ? "Lincoln High" : "Valley Academy"
    print "]}"
  }'
} > setup.json

awk -v teens="$teens" 'BEGIN {
  srand(1)
  print "teen,employer,date,start,end"
  for (row = 0; row < teens * 500; row++) {
    month = 8 + int(rand() * 11)
    start = 300 + int(rand() * 1080)
    end = (start + 30 + int(rand() * 300)) % 1440
    printf "T%d,E%d,%d-%02d-%02d,%d:%02d,%d:%02d\n", row % teens, row % 7, 2026 + int(month / 12),
      1 + month % 12, 1 + int(rand() * 28), start / 60, start % 60, end / 60, end % 60
  }
}' > shifts.csv

code=0
"$PROGRAM" check setup.json shifts.csv > out || code=$?
[ "$code" = 1 ]

"$PROGRAM" trim setup.json shifts.csv > out
"$PROGRAM" trim setup.json shifts.csv --csv > trimmed.csv
[ "$(wc -l < trimmed.csv)" -gt $((teens * 100)) ]
"$PROGRAM" check setup.json trimmed.csv > out
[ "$(cat out)" = "No violations." ]

# Once the plan is accepted, a second one has only the worked shifts to list.
code=0
"$PROGRAM" plan setup.json shifts.csv --from 2027-01-13 --csv > planned.csv || code=$?
[ "$code" = 1 ]
"$PROGRAM" plan setup.json shifts.csv --from 2027-01-13 | grep -c 'already worked' > worked
"$PROGRAM" plan setup.json planned.csv --from 2027-01-13 | tail -n +2 | wc -l > out
[ "$(cat out)" -eq "$(cat worked)" ]

"$PROGRAM" plan setup.json shifts.csv --from 2026-01-01 --csv > planned.csv
[ "$(wc -l < planned.csv)" -gt $((teens * 100)) ]
"$PROGRAM" check setup.json planned.csv > out
[ "$(cat out)" = "No violations." ]

# One employer's schedule is just its rows of the whole one.
"$PROGRAM" plan setup.json shifts.csv --from 2026-01-01 --csv --employer e3 > out
grep -e '^teen,' -e ',E3,' planned.csv | cmp - out
"$PROGRAM" trim setup.json shifts.csv --csv --employer e3 > out
grep -e '^teen,' -e ',E3,' trimmed.csv | cmp - out
"$PROGRAM" check setup.json shifts.csv | grep ' E3 ' | tr -s ' ' > marked
"$PROGRAM" check setup.json shifts.csv --employer e3 | tail -n +2 | tr -s ' ' | cmp - marked
[ -s marked ]

"$PROGRAM" limits setup.json --from 2026-08-09 --to 2027-08-08 > out
[ "$(wc -l < out)" -eq $((teens * 365 + 1)) ]
"$PROGRAM" room setup.json trimmed.csv --from 2026-08-09 --to 2027-08-08 > out
[ "$(wc -l < out)" -eq $((teens * 365 + 1)) ]
