#!/bin/sh
# Checks what tables and searches cost. The limits are for an optimized build, which the other
# scripts don't get. Each run has a process of its own, since some read its peak memory.
set -eu

cd "$(dirname "$0")/.."
folder=$(mktemp -d)
trap 'rm -rf "$folder"' EXIT

stet build costs/main.stet -o "$folder/costs"
"$folder/costs" > "$folder/runs"

status=0
while read -r check run; do
  "$folder/costs" "$check" "$run" || status=1
done < "$folder/runs"

exit $status
