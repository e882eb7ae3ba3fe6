#!/bin/sh
# The largest wheel, the longest and heaviest pendulum, the highest Q and the finest tolerance.
set -eu

cat > tower.json <<'END'
{
  "wheel": { "teeth": 120, "radius_mm": 200, "inertia_grams": 5 },
  "tooth": { "height_mm": 12, "tip_mm": 0.3, "root_mm": 3 },
  "catch": {
    "span_teeth": 30.5,
    "entry": { "width_mm": 3.5, "depth_degrees": 0.4, "lift_degrees": 0.6 },
    "exit": { "width_mm": 3.5, "depth_degrees": 0.4, "lift_degrees": 0.6 }
  },
  "pendulum": { "length_mm": 20000, "bob_grams": 100000, "quality": 10000, "start_degrees": 1.2 },
  "drive_newtons": 0.5,
  "tolerance_mm": 0.001
}
END

"$PROGRAM" tower.json > report
cat report
grep -qx 'The clock ticks evenly.' report
grep -q 'Its swing has settled' report
grep -q 'teeth skipped  *0$' report
grep -q 'deepest sink  *0.000' report
tail -n 1 clock.svg | grep -qx '</svg>'

"$PROGRAM" tower.json --tilt 0.2 --click 0.07 > report
head -n 11 report
grep -qxF 'With clicks of 0.07°, turn it 3 clicks counterclockwise (--tilt -0.01).' report
