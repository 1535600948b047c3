#!/bin/sh
# Runs --absences 2 on fifteen proposals and 30 different rankings, which has to take under ten
# seconds, and checks each entry against the report and a replay.
set -eu
. "$(dirname "$0")/helpers.sh"

# These leave so many close votes that almost every pair of absentees has to be worked out afresh.
meeting shuffled rankings=30 members=30 > in
run_in_time in --absences 2 > out
grep -q ' could win without ' out
grep -q " couldn't win without " out

grep ' win without ' out | tr -d ';' > entries
while read -r name verb _ _ first second; do
  set -- --absent "$first" ${second:+--absent "$second"}
  "$PROGRAM" in "$@" > report
  agenda=$(sed -n "s/^  $name wins with: //p" report)
  if [ "$verb" = could ]; then
    grep -qxF "  $name wins with: $agenda" out
    test "$("$PROGRAM" in "$@" --replay "$agenda" | tail -n 1)" = "$name wins."
  else
    test -z "$agenda"
  fi
done < entries

# It's the number of different rankings that matters, and not how many members hold them.
meeting shuffled rankings=30 members=15000 > in
run_in_time in --absences 2 > out
grep -q '^Members: 15,000$' out
