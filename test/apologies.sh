#!/bin/sh
# Runs --absences 3 with many apologies. Wherever the absent members' lines stand, it has to give
# the answer that it would without them, and as promptly.
set -eu

# The limit is on processor time, so that a busy machine doesn't fail the test.
run_in_time() { (ulimit -t 10; "$PROGRAM" "$@" --absences 3); }

# The first 500 members prefer A to B, and the other 501 prefer B. Every second one is absent.
awk 'BEGIN {
  print "proposals: A, B, C, D, E, F, G, H, I, J, K, L, M, N, O\nmajority: simple"
  for (m = 1; m <= 1001; m++) {
    print "member M" m ": " (m <= 500 ? "A>B" : "B>A") ">C>D>E>F>G>H>I>J>K>L>M>N>O"
  }
}' > in
run_in_time in $(seq -f --absent=M%g 2 2 1000) > out
cat > expected <<END
Who can win could change with 1 absent.

Members: 1,001
Absent: $(seq -f M%g -s '; ' 2 2 1000)
To displace the survivor: more than 1/2 of the votes cast
Can win now: B

A could win without M501
  A wins with: A, B, C, D, E, F, G, H, I, J, K, L, M, N, O
B couldn't win without M501; M503
END
cmp out expected

# 3,000 members hold one ranking, and every third is absent.
awk 'BEGIN {
  print "proposals: A, B, C, D, E, F, G, H, I, J, K, L, M, N, O\nmajority: simple"
  for (m = 1; m <= 3000; m++) print "member M" m ": A>B>C>D>E>F>G>H>I>J>K>L>M>N>O"
}' > in
run_in_time in $(seq -f --absent=M%g 3 3 3000) > out
grep -qxF 'Who can win is the same with up to 3 absent.' out

# Draws 1,200 members who are present and 20,000 who aren't. Six rankings and their opposites are
# held equally, so every vote is tied. The awk expression $1 says whether the next line is an absent
# member's, while both kinds are left. It writes the meeting, its apologies, and the same meeting
# with those lines blank.
draw_meeting() {
  awk -v state="$2" '
    function below(n) { state = state * 16807 % 2147483647; return state % n }
    function both(text) { print text > "in"; print text > "without"; line++ }
    BEGIN {
      both("proposals: P0, P1, P2, P3, P4, P5, P6, P7, P8, P9")
      both("majority: simple")
      for (r = 0; r < 12; r += 2) {
        for (p = 0; p < 10; p++) { other = below(p + 1); order[p] = order[other]; order[other] = p }
        ranking[r] = ranking[r + 1] = "P" order[0]
        for (p = 1; p < 10; p++) {
          ranking[r] = ranking[r] " > P" order[p]
          ranking[r + 1] = "P" order[p] " > " ranking[r + 1]
        }
      }
      present = 1200
      absent = 20000
      while (present + absent > 0) {
        label = (below(2) ? "member M" line : "1 member")
        if (absent == 0 || present > 0 && !('"$1"')) {
          both(label ": " ranking[present-- % 12])
        } else {
          print label ": " ranking[below(12)] > "in"
          print "" > "without"
          print "--absent=" (label == "1 member" ? "line:" (line + 1) : "M" line) > "apologies"
          line++
          absent--
        }
      }
    }'
}

# First, last, in turn with the others, in runs, and at random.
seed=0
for is_absent in 1 0 'line % 2' 'line % 50' 'below(present + absent) < absent'; do
  seed=$((seed + 1))
  draw_meeting "$is_absent" "$seed"
  run_in_time without | grep -v '^Members: ' > expected
  grep -q '^Who can win could change' expected
  run_in_time in $(cat apologies) > out || { echo "failed where absent is: $is_absent"; exit 1; }
  grep -v -e '^Members: ' -e '^Absent: ' out | cmp - expected
done
