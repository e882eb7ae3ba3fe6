#!/bin/sh
# The tower clock with so much lift that no depth repairs it, so all 21 are tried. At --deepen -0.4 its
# pendulum rattles, and filming that run to its end would take five minutes and 13 GB.
# Run this in an empty folder, with PROGRAM set to the built program.
set -eu

sed 's/"lift_degrees": 0.6/"lift_degrees": 3/' "$(dirname "$0")/../test/tower.json" > tower.json

"$PROGRAM" tower.json --inspect > report
tail -n 10 report
tail -n 1 report | grep -qx 'No repair was found within 1.0° of depth.'
