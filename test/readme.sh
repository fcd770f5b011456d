#!/bin/sh
# Follows README.md's steps in a new project, and checks that its examples print what it shows.
set -e
PARTMASK=$PWD
folder=$(mktemp -d)
trap 'rm -r "$folder"' EXIT
cd "$folder"

# Prints the lines of README.md's blocks in a language, from one block's number to another's.
blocks() {
  awk -v language="$1" -v from="$2" -v to="$3" '
    /^```/ { inside = $0 == "```" language; number += inside; next }
    inside && from <= number && number <= to
  ' "$PARTMASK/README.md"
}

# Runs the program, and compares what it prints with the first so many blocks of output.
check() {
  stet run >printed
  blocks text 1 "$1" | diff - printed
}

eval "$(blocks sh 1 1)" >/dev/null
blocks stet 1 1 >src/main.stet
check 1

# The other examples go at the end of main.
{ blocks stet 1 1 | sed '$d'; blocks stet 2 99; echo "}"; } >src/main.stet
check 99
