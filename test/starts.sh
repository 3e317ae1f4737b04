#!/bin/sh
# Starts the built saving program 40 times at once, on a real disk. Half of them open a case.
set -eu

folder=$(mktemp -d)
trap 'rm -rf "$folder"' EXIT
stet build demo/restart/main.stet --dev -o "$folder/restart"
cd "$folder"

starts=
for n in $(seq 20); do
  ./restart "case$n" > "opened$n" &
  starts="$starts $!"
  ./restart > /dev/null &
  starts="$starts $!"
done

for start in $starts; do wait "$start"; done

# Each start prints its own case last.
for n in $(seq 20); do tail -n 1 "opened$n"; done | sort > printed
test "$(sort -u printed | wc -l)" -eq 20
./restart | sort | diff printed -
