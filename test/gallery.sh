#!/bin/sh
# Runs four of the gallery's apartments through the optimized code, on one core and on all. The
# checksums are those of the package before it was tuned, so every byte and light has to match. The
# stepped ones are what light_in gave for points that were stepped by hand, by the rule in README.md.
set -eu

program=$(mktemp)
trap 'rm -f "$program" "$program".*' EXIT
stet build demo/gallery.stet -o "$program"

expected="4 models, 165620 probes, 4538390 bytes, checksum 2488672764
16000000 lookups, checksum 2735774209
stepped lookups, checksum 2850225012 singly and 2850225012 in batches"

for cores in 1 4; do
  found=$(STET_CORES=$cores "$program" 4 | grep checksum)
  if [ "$found" != "$expected" ]; then
    echo "On $cores cores, the gallery printed: $found"
    exit 1
  fi
done
