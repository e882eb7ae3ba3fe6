#!/bin/sh
# The tower clock has the largest wheel, the longest and heaviest pendulum, the highest Q and the finest
# tolerance.
set -eu

cp "$(dirname "$0")/tower.json" .

"$PROGRAM" tower.json > report
cat report
grep -qx 'The clock ticks evenly.' report
grep -q 'Its swing has settled' report
grep -q 'teeth skipped  *0$' report
grep -q 'deepest sink  *0.000' report
tail -n 1 clock.svg | grep -qx '</svg>'

"$PROGRAM" tower.json --tilt 0.2 --click 0.07 > report
head -n 11 report
grep -qxF 'With clicks of 0.07°, turn it 3 clicks counterclockwise (--tilt -0.01).' report
