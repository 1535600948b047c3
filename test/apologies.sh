#!/bin/sh
# Runs --absences 3 with many apologies. Wherever the absent members' lines stand, it has to give
# the answer that it would without them, and as promptly.
set -eu
. "$(dirname "$0")/helpers.sh"

# Every second member is absent, which leaves 250 for P0 and 251 for P1.
meeting two_camps members=1001 for_p0=500 > in
run_in_time in $(seq -f --absent=M%g 2 2 1000) --absences 3 > out
cat > expected <<END
Who can win could change with 1 absent.

Members: 1,001
Absent: $(seq -f M%g -s '; ' 2 2 1000)
To displace the survivor: more than 1/2 of the votes cast
Can win now: P1

P0 could win without M501
  P0 wins with: $(all_proposals)
P1 couldn't win without M501; M503
END
cmp out expected

# All hold one ranking, and every third is absent.
meeting two_camps members=3000 for_p0=3000 > in
run_in_time in $(seq -f --absent=M%g 3 3 3000) --absences 3 > out
grep -qxF 'Who can win is the same with up to 3 absent.' out

seed=0
for placement in first last in_turn in_runs at_random; do
  seed=$((seed + 1))
  meeting tied_with_apologies proposals=10 rankings=12 present=1200 absent=20000 \
    placement=$placement seed=$seed > in
  run_in_time without --absences 3 | grep -v '^Members: ' > expected
  grep -q '^Who can win could change' expected
  run_in_time in $(cat apologies) --absences 3 > out || { echo "failed for $placement"; exit 1; }
  grep -v -e '^Members: ' -e '^Absent: ' out | cmp - expected
done
