#!/bin/sh
# Adds the library to a new project, as a user would, and runs the demo there.
set -eu
project=$(cd "$(dirname "$0")/.." && pwd)

stet new app tool empty
cd app
stet add "$project" mentors/teen_hours
sed 's|^import teen_hours|import mentors/teen_hours|' "$project/example/demo.stet" > src/main.stet
stet run src/main.stet > printed

diff - printed <<'END'
shift 2, 18:00-19:00: over_daily(3:00)
keep 15:00-17:00 of shift 1
keep 17:00-18:00 of shift 2
the first shift alone leaves 60 minutes
END
