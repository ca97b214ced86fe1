#!/bin/sh
# A million protected areas should take well under a second. The limit allows for a slow machine,
# but not for comparing each area with every other.
set -eu
folder=$(mktemp -d)
trap 'rm -r "$folder"' EXIT

stet build test/outline/outline.stet -o "$folder/outline"
timeout 30 "$folder/outline"
