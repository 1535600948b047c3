#!/bin/sh
# Runs fifteen proposals and 15,000 members through the built program, and replays every example.
# Every proposal can win, so each has to be in a circle that's shown.
set -eu
. "$(dirname "$0")/helpers.sh"

# By symmetry, each proposal wins 14! of the 15! agendas.
meeting rotations members=15000 > in
"$PROGRAM" in > out
grep -q '^The agenda decides: 15 proposals can win' out
grep -q '^All permitted  *1,307,674,368,000$' out
test "$(grep -c '^P[0-9]*  *87,178,291,200  *6.7%$' out)" = 15

test "$(sed -n 's/^  Circle: //p' out | tr -d ' ' | tr , '\n' | sort -u | wc -l)" -eq 15

sed -n 's/^  \(P[0-9]*\) wins with: /\1 /p' out > examples
test "$(wc -l < examples)" -eq 15
while read -r winner agenda; do
  "$PROGRAM" in --replay "$agenda" > minutes
  test "$(tail -n 1 minutes)" = "$winner wins."
done < examples

# A chain of three leaves one agenda in six, and a separate pair halves that.
printf 'order: P3 before P9 before P1\norder: P14 before P0\n' >> in
"$PROGRAM" in > out
grep -q '^All permitted  *108,972,864,000$' out
