#!/bin/sh
# Asks the built package the questions that would take minutes in an unoptimized test. Each takes a
# few seconds at most.
set -e
folder=$(mktemp -d)
trap 'rm -r "$folder"' EXIT
stet build bench/many_suppliers.stet -o "$folder/ask" >/dev/null

# The arguments are the right count, and then the benchmark's own.
check() {
  parts=$1
  shift
  timeout 60 "$folder/ask" "$@" >"$folder/answer" || { echo "$*: no answer"; exit 1; }
  if ! grep -q "^$parts parts " "$folder/answer" || ! grep -q "^1000 examples" "$folder/answer"; then
    echo "$*: expected $parts parts and 1000 examples"
    cat "$folder/answer"
    exit 1
  fi
}

check 4945093036 not_single_sourced 24 600 0
check 4077731326 not_single_sourced 40 200 0

# These counts are from a separate program.
check 5905068196 not_single_sourced 40 600 200
check 6330616975 not_single_sourced 40 3000 0
check 6330617014 any_gap 40 2000 200
