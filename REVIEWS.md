# Reviews

## 2027-01-09, at 2225685
No wrong answer and no crash was found. There's one bug, which is of speed.

### What was tried
- About 92,000 random meetings of up to six proposals, against a separate brute force, with ties,
  required orders, absences, shares and numbers of votes. The counts, shares, examples, circles,
  grid, replays and `--absences` entries all agreed.
- Some fifty ways to write a majority, the largest numbers, odd and Unicode names, odd orders and
  options, 20,000 damaged files, a file given twice or through a link, and the report piped back in.
- The example cut short at every byte. It's refused unless the cut is at the end of a ranking.
- Fifteen proposals with 300,000 members (2 s), with 20,000 apologies, and with 100,000 orders.

### Bug: `--absences 3` takes minutes on a large group whose winner is beyond doubt
Here 120 members all put P0 first, and rank the other fourteen proposals at random:

    awk 'BEGIN { s = 3
      printf "proposals: P0"; for (p = 1; p < 15; p++) printf ", P%d", p
      print "\nmajority: simple"
      for (m = 0; m < 120; m++) {
        for (p = 1; p < 15; p++) {
          s = s * 16807 % 2147483647; k = 1 + s % p; o[p] = o[k]; o[k] = p
        }
        printf "member M%d: P0", m; for (p = 1; p < 15; p++) printf " > P%d", o[p]; print ""
      }
    }' > in
    tmp/main in --absences 3

**Right:** `Who can win is the same with up to 3 absent.`, in seconds at most. P0 displaces every
rival 120 to 0, so no three absences can matter, and the plain report on such a file takes 0.1 s.

**Seen:** that answer after 140 s of processor time, with nothing printed meanwhile. The same file
with 60, 100 and 150 members took 38 s, 64 s and 70 s.

It doesn't take close votes. These 1,000 members broadly agree, so that three absences can't turn
any vote at all, and the same answer took 216 s (27 s with 500 members):

    python3 - > in <<'END'
    import random
    r = random.Random(1)
    print("proposals: " + ", ".join(f"P{p}" for p in range(15)) + "\nmajority: simple")
    for m in range(1000):
        ranking = sorted(range(15), key=lambda p: p + r.gauss(0, 2))
        print(f"member M{m}: " + " > ".join(f"P{p}" for p in ranking))
    END

README.md does warn that the time grows with the number of rankings, and the time that the owner
asked for (30 rankings and N of 2 in ten seconds) is met, at 0.9 s.

### For the owner to decide
- **A challenger can have the stated number of votes and still fail.** This is NOTES.md's open
  question. With `majority: 4 votes`, `4 members: A > B` and `4 members: B > A`, `--replay "A, B"`
  says "at least 4 votes", and then "B fails to displace A, 4 to 4." and "A wins." A charter that's
  read to the letter gives B. Nothing in a report or a replay mentions "more for than against".
- **A circle can say "displaces" of a proposal that's never the challenger in that vote.**
  examples/wire-format.txt requires JSON before CBOR, and its circle says "JSON displaces CBOR, 5 to
  3." Every replay in which they meet says "CBOR fails to displace JSON, 3 to 5." The tally and the
  survivor are right, but a reader who looks for that line in a replay won't find it.
