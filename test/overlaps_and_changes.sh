#!/bin/sh
# Asks the built package about shared parts, repeats and daily changes, at their full size.
set -e
folder=$(mktemp -d)
trap 'rm -r "$folder"' EXIT
stet build bench/main.stet -o "$folder/ask" >/dev/null
timeout 100 sh -ec 'for suite in shared_parts repeats daily_changes; do "$0" $suite; done' "$folder/ask" \
  >"$folder/answers" || { echo "no answer after:"; tail -1 "$folder/answers"; exit 1; }

wrong() {
  echo "$1"
  cat "$folder/answers"
  exit 1
}

# The arguments are a benchmark, a question, and the column to print from their line.
column_of() { awk -v name="$1" -v question="$2" -v at="$3" '$1 == name && $2 == question { print $at }' "$folder/answers"; }
answer_of() { column_of "$1" "$2" 5; }
time_of() { column_of "$1" "$2" 3 | cut -d . -f 1; }

# The arguments are a name, the right answer, and the questions that should give it.
check() {
  name=$1 answer=$2
  shift 2
  for question; do
    [ "$(answer_of "$name" "$question")" = "$answer" ] || wrong "$name $question isn't $answer"
  done
}

# The two should take about as long as each other. This leaves room for a busy machine.
no_slower() {
  [ "$(time_of "$1" "$2")" -le $((4 * $(time_of "$1" "$3") + 2000)) ] || wrong "$1 $2 is far slower than $3"
}

check sold_by_all 121 count examples breakdown
check same_lines 16113635764 count breakdown
check both_lists 162 count examples breakdown
check shorter_lists 90 count examples page sample breakdown
check same_stock 300000 count breakdown
check up_to_date 24035633199 count breakdown
for name in same_lines same_stock up_to_date; do check $name 1000 examples; done
for name in sold_by_all same_lines both_lists same_stock up_to_date; do check $name 100 page sample; done

check long_suppliers 12883358133 first_3
check long_suppliers 2079112176 first_5

check two_of_10 47185146509 two_counts outside subtracted
check two_of_24 127565993935 two_counts outside subtracted
no_slower two_of_24 outside two_counts
no_slower two_of_24 subtracted two_counts

check all_examples 768000 768000 768001 1000000
no_slower all_examples 1000000 768000
