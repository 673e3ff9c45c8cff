#!/bin/sh
# Builds the library for C, and runs the C tests, README.md's example and the demo. It runs in the
# package's folder.
set -eu

stet build --lib c garage.stet -o dist/c

compile() {
  cc -O2 -Wall -Wextra -Werror -iquote dist/c "$@" dist/c/libgarage.a -pthread
}

compile -o dist/tests hosts/c/tests.c
dist/tests

# README.md's first example is a whole program, and prints what the text says.
awk '/^```$/ { exit } is_code { print } /^```c$/ { is_code = 1 }' README.md > dist/example.c
compile -o dist/example dist/example.c
printed=$(dist/example)
grep -qF "which prints \`$printed\`" README.md

# The demo's afternoon is busy enough for a queue and for misleading signs. A lone visitor meets neither.
compile -o dist/planner hosts/c/planner.c
dist/planner > dist/busy.txt
grep -q '^Street queue from' dist/busy.txt
grep -q '^Signs misled a driver [1-9]' dist/busy.txt

# A planner relies on these figures, so they should change only with a rule in README.md or NOTES.md.
grep -qx '345 parked, and 8 of them were late. 55 gave up inside, and 0 in the street.' dist/busy.txt
grep -qx 'Searches: median 102 s, 90th percentile 720 s, longest 721 s.' dist/busy.txt
grep -qx 'Signs misled a driver 452 times.' dist/busy.txt

# It ends with the comparison, which README.md shows, and in which each cure changes the figures.
tail -n 6 dist/busy.txt | while IFS= read -r row; do grep -qxF "    $row" README.md; done
test "$(tail -n 4 dist/busy.txt | cut -c 21- | sort -u | wc -l)" -eq 4

dist/planner 1 > dist/quiet.txt
grep -q '^1 parked, and 0 of them were late' dist/quiet.txt
grep -q '^Signs misled a driver 0 times' dist/quiet.txt

# A caller who checks their own program with valgrind should hear nothing from the library.
if command -v valgrind > /dev/null; then
  valgrind --quiet --error-exitcode=1 --leak-check=full dist/planner > /dev/null
else
  echo "valgrind isn't installed, so memory use wasn't checked." >&2
fi
