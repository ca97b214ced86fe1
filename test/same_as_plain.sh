#!/bin/sh
# Compares the optimized build with the plain version: on middling pictures, on strips, and on a
# full photo. The vector loops are built once for each instruction set, so a narrower one is run too.
set -eu
folder=$(mktemp -d)
trap 'rm -r "$folder"' EXIT

stet build test/compare/compare.stet -o "$folder/wide"
"$folder/wide" usual 1 6000 4000 1 &
largest=$!
"$folder/wide" aimed 12 1800 1200 1 &
aimed=$!

stet build test/compare/compare.stet --no-avx512 -o "$folder/narrow"
status=0
for program in wide narrow; do
  for sizes in "120 700 500" "40 5000 20" "40 20 5000"; do
    "$folder/$program" usual $sizes 1 || status=1
  done

  # These get a new seed each time. To repeat a run that fails, add the seed that it printed.
  "$folder/$program" usual 400 300 200 || status=1
  "$folder/$program" crowded 150 400 300 || status=1
  "$folder/$program" traced 100 150 120 || status=1
  "$folder/$program" aimed 300 300 200 || status=1
  "$folder/$program" strewn 150 300 200 || status=1
  "$folder/$program" pinned 300 300 200 || status=1
  "$folder/$program" gapped 300 400 300 || status=1
done

wait $aimed || status=1
wait $largest
exit $status
