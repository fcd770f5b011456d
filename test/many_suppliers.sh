#!/bin/sh
# Asks the built package the questions that would take minutes in an unoptimized test. Each takes a
# few seconds at most.
set -e
folder=$(mktemp -d)
trap 'rm -r "$folder"' EXIT
stet build bench/main.stet -o "$folder/ask" >/dev/null

# The arguments are the right count, and then the benchmark's own.
check() {
  parts=$1
  shift
  timeout 60 "$folder/ask" many_suppliers "$@" >"$folder/answer" || { echo "$*: no answer"; exit 1; }
  if [ "$(awk '{ print $2, $5 }' "$folder/answer" | paste -s -d ' ')" != "count $parts examples_it_has 1000" ]; then
    echo "$*: expected $parts parts and 1000 examples"
    cat "$folder/answer"
    exit 1
  fi
}

check 4945093036 not_single_sourced 24 600 0
check 4077731326 not_single_sourced 40 200 0

# These counts are from a separate program.
check 5905068196 not_single_sourced 40 600 200
check 6330616975 not_single_sourced 40 3000 0
check 6330617014 any_gap 40 2000 200
