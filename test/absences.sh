#!/bin/sh
# Runs --absences 2 on fifteen proposals and 30 different rankings, which has to take under ten
# seconds, and checks each entry against the report and a replay.
set -eu

# The rankings are shuffled by a fixed generator. They leave so many close votes that almost every
# group has to be worked out afresh.
meeting_of() {
  awk -v members="$1" 'BEGIN {
    state = 3
    printf "proposals: P0"
    for (p = 1; p < 15; p++) printf ", P%d", p
    print "\nmajority: simple"
    for (r = 0; r < 30; r++) {
      for (p = 0; p < 15; p++) {
        state = state * 16807 % 2147483647
        other = state % (p + 1)
        order[p] = order[other]
        order[other] = p
      }
      ranking[r] = "P" order[0]
      for (p = 1; p < 15; p++) ranking[r] = ranking[r] " > P" order[p]
    }
    for (m = 0; m < members; m++) print "member M" m ": " ranking[m % 30]
  }'
}

# The limit is on processor time, so that a busy machine doesn't fail the test.
run_in_time() { (ulimit -t 10; "$PROGRAM" in --absences 2 > out); }

meeting_of 30 > in
run_in_time
grep -q ' could win without ' out
grep -q " couldn't win without " out

grep ' win without ' out | tr -d ';' > entries
while read -r name verb _ _ first second; do
  set -- --absent "$first" ${second:+--absent "$second"}
  "$PROGRAM" in "$@" > report
  agenda=$(sed -n "s/^  $name wins with: //p" report)
  if [ "$verb" = could ]; then
    grep -qxF "  $name wins with: $agenda" out
    test "$("$PROGRAM" in "$@" --replay "$agenda" | tail -n 1)" = "$name wins."
  else
    test -z "$agenda"
  fi
done < entries

# It's the number of different rankings that matters, and not how many members hold them.
meeting_of 15000 > in
run_in_time
grep -q '^Members: 15,000$' out
