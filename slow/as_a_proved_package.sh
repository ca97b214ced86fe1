#!/bin/sh
# Proves that README.md's example can't panic, in a program that adds the package. That proves the
# package's claims again, without proofs/, which `stet add` leaves behind. It takes a few minutes, so
# the gate doesn't run it: run it from the package's folder after a change to a proof.
set -eu
package=$(pwd)
folder=$(mktemp -d)
trap 'rm -r "$folder"' EXIT

stet new "$folder/user" tool empty
cd "$folder/user"
rm -f src/*.tests
stet add "$package" stock/watermark
printf 'must only panic explicitly\n\n' > src/main.stet
sed -n '/^```stet$/,/^```$/p' "$package/README.md" | grep -v '^```' >> src/main.stet
stet prove
