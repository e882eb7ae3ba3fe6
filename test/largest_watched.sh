#!/bin/sh
# The clock in largest.sh with too little lock, so it's watched for 30,000 periods more, and repaired.
set -eu

cat > tower.json <<'END'
{
  "wheel": { "teeth": 120, "radius_mm": 200, "inertia_grams": 5 },
  "tooth": { "height_mm": 12, "tip_mm": 0.3, "root_mm": 3 },
  "catch": {
    "span_teeth": 30.5,
    "entry": { "width_mm": 3.5, "depth_degrees": 0.4, "lift_degrees": 0.6 },
    "exit": { "width_mm": 3.5, "depth_degrees": 0.4, "lift_degrees": 0.6 }
  },
  "pendulum": { "length_mm": 20000, "bob_grams": 100000, "quality": 10000, "start_degrees": 1.2 },
  "drive_newtons": 0.5,
  "tolerance_mm": 0.001
}
END

"$PROGRAM" tower.json --inspect --deepen -0.2 > report
tail -n 8 report
grep -qx 'The clock ticks evenly.' report
grep -qx 'Inspection of the last 240 landings' report
grep -qx '  The exit face has too little lock on every tooth.' report
tail -n 1 report | grep -qx 'Repair: it passes with --deepen 0.0.'
