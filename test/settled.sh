#!/bin/sh
# Runs --absences 3 on fifteen proposals and many rankings, where the result is beyond doubt. Each
# meeting has to take under ten seconds.
set -eu

# Writes the file `in`, for a majority and a number of members. Member m puts proposal p at the
# place that the awk expression $3 gives, in which random() is between 0 and 1.
write_meeting() {
  awk -v majority="$1" -v members="$2" '
    function random() { state = state * 16807 % 2147483647; return state / 2147483647 }
    BEGIN {
      state = 3
      printf "proposals: P0"
      for (p = 1; p < 15; p++) printf ", P%d", p
      print "\nmajority: " majority
      for (m = 0; m < members; m++) {
        for (p = 0; p < 15; p++) {
          place[p] = '"$3"'
          for (at = p; at > 0 && place[order[at - 1]] > place[p]; at--) order[at] = order[at - 1]
          order[at] = p
        }
        printf "member M%d: P%d", m, order[0]
        for (at = 1; at < 15; at++) {
          printf " %s P%d", (place[order[at]] == place[order[at - 1]] ? "=" : ">"), order[at]
        }
        print ""
      }
    }' > in
}

# The limit is on processor time, so that a busy machine doesn't fail the test.
expect_winners() {
  winners=$1
  shift
  (ulimit -t 10; "$PROGRAM" in --absences 3 "$@" > out) || { head -n 3 in; exit 1; }
  grep -qxF 'Who can win is the same with up to 3 absent.' out
  grep -qxF "Can win now: $winners" out
}

# All put P0 first, and rank the rest at random.
write_meeting simple 120 '(p == 0 ? -1 : random())'
expect_winners P0

# They broadly agree.
write_meeting simple 1000 'p + 7 * random()'
expect_winners P0

# One proposal displaces every rival, under each kind of majority, by the least that three absences
# can't undo. The first $2 members put it first, the others put it last, and the rest is at random.
expect_leader() {
  write_meeting "$1" 1000 "(p != 7 ? random() : m < $2 ? -1 : 2)"
  expect_winners P7
}

expect_leader simple 502
expect_leader 2/3 668
expect_leader 'more than 60% of all members' 604
expect_leader 100% 1000
expect_leader '700 votes' 703
expect_leader '300 votes' 502

# The same, with a required order and apologies.
write_meeting simple 1000 '(p != 7 ? random() : m < 502 ? -1 : 2)'
echo 'order: P7 before P3 before P9' >> in
expect_winners P7 --absent M0 --absent M999

# No proposal displaces every rival, but no vote could turn. Three factions make a circle, or else
# the majority is out of everyone's reach.
everyone=$(awk 'BEGIN { printf "P0"; for (p = 1; p < 15; p++) printf ", P%d", p }')
for majority in simple 'simple of all members' '300 votes'; do
  write_meeting "$majority" 1000 '(p + 5 * m) % 15 + 3 * random()'
  expect_winners "$everyone"
done

for majority in 2/3 100% '60% of all members' '700 votes'; do
  write_meeting "$majority" 1000 'int(10 * random())'
  expect_winners "$everyone"
done
