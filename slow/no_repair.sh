#!/bin/sh
# The tower clock with so much lift that no depth repairs it, so all 21 are tried. At --deepen -0.4 its
# pendulum rattles, and filming that run to its end would take five minutes and 13 GB.
# Run this in an empty folder, with PROGRAM set to the built program.
set -eu

cat > tower.json <<'END'
{
  "wheel": { "teeth": 120, "radius_mm": 200, "inertia_grams": 5 },
  "tooth": { "height_mm": 12, "tip_mm": 0.3, "root_mm": 3 },
  "catch": {
    "span_teeth": 30.5,
    "entry": { "width_mm": 3.5, "depth_degrees": 0.4, "lift_degrees": 3 },
    "exit": { "width_mm": 3.5, "depth_degrees": 0.4, "lift_degrees": 3 }
  },
  "pendulum": { "length_mm": 20000, "bob_grams": 100000, "quality": 10000, "start_degrees": 1.2 },
  "drive_newtons": 0.5,
  "tolerance_mm": 0.001
}
END

"$PROGRAM" tower.json --inspect > report
tail -n 10 report
tail -n 1 report | grep -qx 'No repair was found within 1.0° of depth.'
