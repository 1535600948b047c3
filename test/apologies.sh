#!/bin/sh
# Runs --absences 3 on fifteen proposals with many apologies. Wherever the absent members' lines
# stand, they mustn't slow it down.
set -eu

# The limit is on processor time, so that a busy machine doesn't fail the test.
run_in_time() { (ulimit -t 10; "$PROGRAM" "$@" --absences 3); }

# The first 500 members prefer A to B, and the other 501 prefer B. Every second one is absent.
awk 'BEGIN {
  print "proposals: A, B, C, D, E, F, G, H, I, J, K, L, M, N, O\nmajority: simple"
  for (m = 1; m <= 1001; m++) {
    print "member M" m ": " (m <= 500 ? "A>B" : "B>A") ">C>D>E>F>G>H>I>J>K>L>M>N>O"
  }
}' > in
run_in_time in $(seq -f --absent=M%g 2 2 1000) > out
cat > expected <<END
Who can win could change with 1 absent.

Members: 1,001
Absent: $(seq -f M%g -s '; ' 2 2 1000)
To displace the survivor: more than 1/2 of the votes cast
Can win now: B

A could win without M501
  A wins with: A, B, C, D, E, F, G, H, I, J, K, L, M, N, O
B couldn't win without M501; M503
END
cmp out expected

# 3,000 members hold one ranking, and every third is absent.
awk 'BEGIN {
  print "proposals: A, B, C, D, E, F, G, H, I, J, K, L, M, N, O\nmajority: simple"
  for (m = 1; m <= 3000; m++) print "member M" m ": A>B>C>D>E>F>G>H>I>J>K>L>M>N>O"
}' > in
run_in_time in $(seq -f --absent=M%g 3 3 3000) > out
grep -qxF 'Who can win is the same with up to 3 absent.' out
