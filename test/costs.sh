#!/bin/sh
# Checks what tables and searches cost. The limits are for an optimized build, which the other
# scripts don't get.
set -eu

cd "$(dirname "$0")/.."
folder=$(mktemp -d)
trap 'rm -rf "$folder"' EXIT

stet build costs/main.stet -o "$folder/costs"

status=0
for check in $("$folder/costs"); do
  "$folder/costs" "$check" || status=1
done

exit $status
