#!/bin/sh
# Compares the optimized build with the plain version: on middling pictures, on strips, and on a
# full photo. The vector loops are built once for each instruction set, so a narrower one is run too.
set -eu
folder=$(mktemp -d)
trap 'rm -r "$folder"' EXIT

stet build test/compare/compare.stet -o "$folder/wide"
"$folder/wide" 1 6000 4000 &
largest=$!

stet build test/compare/compare.stet --no-avx512 -o "$folder/narrow"
status=0
for program in wide narrow; do
  for sizes in "120 700 500" "40 5000 20" "40 20 5000"; do
    "$folder/$program" $sizes || status=1
  done
done

wait $largest
exit $status
