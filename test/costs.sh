#!/bin/sh
# Checks what tables and searches cost. The limits are for an optimized build, which the other
# scripts don't get. Each check has a process of its own, since some read its peak memory.
set -eu

cd "$(dirname "$0")/.."
folder=$(mktemp -d)
trap 'rm -rf "$folder"' EXIT

stet build costs/main.stet -o "$folder/costs"

status=0
for check in $("$folder/costs"); do
  "$folder/costs" "$check" || status=1
done

exit $status
