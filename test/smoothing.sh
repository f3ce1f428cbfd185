#!/bin/sh
# Smooths a whole noisy apartment in the optimized code, on one core and on all. The sizes and
# counts are the ones that README.md gives.
set -eu

program=$(mktemp)
trap 'rm -f "$program" "$program".*' EXIT
stet build demo/noisy.stet -o "$program"

expected="0 passes: 1542212 bytes, and 400 unsmoothed probes are over the limit
1 pass: 898020 bytes, and 6315 unsmoothed probes are over the limit
2 passes: 897700 bytes, and 8792 unsmoothed probes are over the limit
8 passes: 900932 bytes, and 15639 unsmoothed probes are over the limit
checksum 2333902006"

for cores in 1 4; do
  printed=$(STET_CORES=$cores "$program")
  found=$(echo "$printed" | grep -v ' ms ')
  ms=$(echo "$printed" | sed -n 's/ ms .*//p')
  if ! { [ "$found" = "$expected" ] && [ "$ms" -lt 1000 ]; }; then
    echo "On $cores cores, the demo printed: $printed"
    exit 1
  fi
done
