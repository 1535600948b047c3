#!/bin/sh
# Runs --absences 3 on fifteen proposals and many rankings, where the result is beyond doubt. Each
# meeting has to take under ten seconds.
set -eu
. "$(dirname "$0")/helpers.sh"

members=1000
absences=3

# expect_winners WINNERS OPTION...
# Expects just these to be able to win the meeting in the file `in`, whoever stays away.
expect_winners() {
  winners=$1
  shift
  run_in_time in --absences $absences "$@" > out || { head -n 3 in; exit 1; }
  grep -qxF "Who can win is the same with up to $absences absent." out
  grep -qxF "Can win now: $winners" out
}

# All put P0 first, and rank the rest at random.
meeting leader leader=P0 members=120 supporters=120 > in
expect_winners P0

# They broadly agree.
meeting factions members=$members factions=1 spread=7 > in
expect_winners P0

# narrow_lead MAJORITY VOTES
# Prints a meeting in which P7 displaces every rival by the least that the absences can't undo. If
# they're all among its supporters, it's left with VOTES, the fewest that carry under MAJORITY.
narrow_lead() {
  meeting leader leader=P7 members=$members majority="$1" supporters=$(($2 + absences))
}

expect_leader() {
  narrow_lead "$@" > in
  expect_winners P7
}

remaining=$((members - absences))
over_half=$((remaining / 2 + 1))
two_thirds=$((remaining - remaining / 3))
over_60_percent_of_all=$((members * 60 / 100 + 1))

expect_leader simple $over_half
expect_leader 2/3 $two_thirds
expect_leader 'more than 60% of all members' $over_60_percent_of_all
expect_leader 100% $remaining
expect_leader '700 votes' 700
expect_leader '300 votes' $over_half  # It needs more for than against too.

# The same, with a required order and an apology from each side.
narrow_lead simple $over_half > in
echo 'order: P7 before P3 before P9' >> in
expect_winners P7 --absent M0 --absent M$((members - 1))

# No proposal displaces every rival, but no vote could turn. Three factions make a circle.
for majority in simple 'simple of all members' '300 votes'; do
  meeting factions members=$members factions=3 spread=3 majority="$majority" > in
  expect_winners "$(all_proposals)"
done

# Or else the majority is out of every proposal's reach.
for majority in 2/3 100% '60% of all members' '700 votes'; do
  meeting graded members=$members grades=10 majority="$majority" > in
  expect_winners "$(all_proposals)"
done
