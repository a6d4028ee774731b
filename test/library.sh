#!/bin/sh
# Adds the library to a new project, as a user would, and runs the demo there.
set -eu
project=$(cd "$(dirname "$0")/.." && pwd)

stet new app tool empty
cd app
stet add "$project" mentors/teen_hours
sed 's|^import teen_hours|import mentors/teen_hours|' "$project/example/demo.stet" > src/main.stet
stet run src/main.stet > printed

diff - printed <<'END'
shift 2, 18:00-19:00: over_daily(3:00)
keep 15:00-17:00 of shift 1
keep 17:00-18:00 of shift 2
plan on 15:00-17:00 of shift 1
the first shift alone leaves 60 minutes
END

# Runs the demo with one slip in it, which a type's `where` has to stop before anything is answered.
cp src/main.stet ../demo.stet
expect_refused() {
  sed "$1" ../demo.stet > src/main.stet
  if stet run src/main.stet > printed 2> err || [ -s printed ] || ! grep -q '^stopped: Where' err; then
    echo "$1: expected a refusal, but got: $(cat printed err)"
    exit 1
  fi
}

expect_refused 's|terms: \[january\]|&, holidays: [Date { ..monday, year: 2026 }]|'
expect_refused 's|earliest_start: at(7)|earliest_start: at(0)|'
