#!/bin/sh
# The tower clock with too little lock, so it's watched for 30,000 periods more, and repaired.
set -eu

cp "$(dirname "$0")/tower.json" .

"$PROGRAM" tower.json --inspect --deepen -0.2 > report
tail -n 8 report
grep -qx 'The clock ticks evenly.' report
grep -qx 'Inspection of the last 240 landings' report
grep -qx '  The exit face has too little lock on every tooth.' report
tail -n 1 report | grep -qx 'Repair: it passes with --deepen 0.0.'
