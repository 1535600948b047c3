# Reviews

## 2027-01-09, at 2225685
No wrong answer and no crash was found. There's one bug, which is of speed.

### What was tried
- About 92,000 random meetings of up to six proposals, against a separate brute force, with ties,
  required orders, absences, shares and numbers of votes. The counts, shares, examples, circles,
  grid, replays and `--absences` entries all agreed.
- Some fifty ways to write a majority, the largest numbers, odd and Unicode names, odd orders and
  options, 20,000 damaged files, a file given twice or through a link, and the report piped back in.
- The example cut short at every byte. It's refused unless the cut is at the end of a ranking.
- Fifteen proposals with 300,000 members (2 s), with 20,000 apologies, and with 100,000 orders.

### Bug: `--absences 3` takes minutes on a large group whose winner is beyond doubt
Here 120 members all put P0 first, and rank the other fourteen proposals at random:

    awk 'BEGIN { s = 3
      printf "proposals: P0"; for (p = 1; p < 15; p++) printf ", P%d", p
      print "\nmajority: simple"
      for (m = 0; m < 120; m++) {
        for (p = 1; p < 15; p++) {
          s = s * 16807 % 2147483647; k = 1 + s % p; o[p] = o[k]; o[k] = p
        }
        printf "member M%d: P0", m; for (p = 1; p < 15; p++) printf " > P%d", o[p]; print ""
      }
    }' > in
    tmp/main in --absences 3

**Right:** `Who can win is the same with up to 3 absent.`, in seconds at most. P0 displaces every
rival 120 to 0, so no three absences can matter, and the plain report on such a file takes 0.1 s.

**Seen:** that answer after 140 s of processor time, with nothing printed meanwhile. The same file
with 60, 100 and 150 members took 38 s, 64 s and 70 s.

It doesn't take close votes. These 1,000 members broadly agree, so that three absences can't turn
any vote at all, and the same answer took 216 s (27 s with 500 members):

    python3 - > in <<'END'
    import random
    r = random.Random(1)
    print("proposals: " + ", ".join(f"P{p}" for p in range(15)) + "\nmajority: simple")
    for m in range(1000):
        ranking = sorted(range(15), key=lambda p: p + r.gauss(0, 2))
        print(f"member M{m}: " + " > ".join(f"P{p}" for p in ranking))
    END

README.md does warn that the time grows with the number of rankings, and the time that the owner
asked for (30 rankings and N of 2 in ten seconds) is met, at 0.9 s.

### For the owner to decide
- **A challenger can have the stated number of votes and still fail.** This is NOTES.md's open
  question. With `majority: 4 votes`, `4 members: A > B` and `4 members: B > A`, `--replay "A, B"`
  says "at least 4 votes", and then "B fails to displace A, 4 to 4." and "A wins." A charter that's
  read to the letter gives B. Nothing in a report or a replay mentions "more for than against".
- **A circle can say "displaces" of a proposal that's never the challenger in that vote.**
  examples/wire-format.txt requires JSON before CBOR, and its circle says "JSON displaces CBOR, 5 to
  3." Every replay in which they meet says "CBOR fails to displace JSON, 3 to 5." The tally and the
  survivor are right, but a reader who looks for that line in a replay won't find it.

## 2027-01-09, second review, at 83bd799
Two bugs were found: a member can be counted twice, and apologies can make `--absences` take minutes.
The code hasn't changed since the review above, so its bug and its two questions still stand.

### What was tried
- About 26,000 random meetings of seven to fifteen proposals, against a separate counter. They had
  ties, chains and lists of required orders, apologies, shares, numbers of votes, over 10^18
  members, and names such as `C#`, `--help`, `line:8` and `member Ann`. The counts, shares, first
  examples, circles, grid, replays and `--absences` entries for N of 1 to 3 all agreed.
- One member under two spellings, in Turkish, Greek, German and Japanese, and some 25 slips in a line.
- Repeated, empty and misplaced options, arguments that aren't UTF-8, closed or full streams, a slow
  pipe, a folder, UTF-16, lines that end in CR alone, and a report appended to its own file.
- The time that `--absences` takes together with many `--absent`.

### Bug 1: a Turkish name in two cases is counted as two members
    proposals: A, B
    majority: simple
    member Yılmaz: A > B
    member Bo: B > A
    member YILMAZ: A > B

**Right:** exit 1 and `line 5: 'YILMAZ' already has a ranking`, which is what `Yilmaz` with a dotted i
gets. YILMAZ is Yılmaz in capitals. NOTES.md says that names match in any case, and that a named
member may have only one ranking.

**Seen:** exit 0, `Members: 3`, and `The result is independent of the agenda: A wins under every
permitted agenda.` The two real members tie, so without line 5 the agenda decides. With
`--absent Yılmaz`, the report lists Yılmaz as absent and still counts line 5's vote.

`İpek` and `ipek` are counted twice too, and so are the Greek `Νίκος` and `ΝΙΚΟΣ`, whose capitals are
written without the accent. A right name is also refused: without line 5, `--absent YILMAZ` "isn't
one of the members", and `KIRMIZI` in a ranking isn't the proposal `Kırmızı`.

### Bug 2: scattered apologies make `--absences` take minutes, even with just one ranking
Here 3,000 named members all hold the same ranking, and every third one is absent:

    python3 - > in <<'END'
    P = [f"P{p}" for p in range(15)]
    print("proposals: " + ", ".join(P) + "\nmajority: simple")
    for m in range(1, 3001): print(f"member M{m}: " + " > ".join(P))
    END
    tmp/main in $(seq 3 3 3000 | sed 's/^/--absent=M/') --absences 3

**Right:** `Who can win is the same with up to 3 absent.`, at once. With the first 1,000 absent instead
(`seq 1 1000`), every tally is the same, and that answer takes 0.02 s. README.md says that the time
grows with the number of different rankings, and here there's one.

**Seen:** that answer after 200 s of processor time, with nothing printed meanwhile. Unlike the bug
in the review above, it doesn't need many rankings, but it does need hundreds of apologies. With
rankings and apologies drawn at random:

| Proposals | Rankings | Members | Apologies | N | Time | With their lines deleted instead |
|-|-|-|-|-|-|-|
| 15 | 30 | 1,000 | 300 | 3 | 2.6 s | 0.03 s |
| 15 | 30 | 2,000 | 800 | 3 | 29 s | 0.04 s |
| 4 | 24 | 5,000 | 2,000 | 3 | 47 s | 0.01 s |
| 15 | 30 | 15,000 | 7,000 | 2 | 9.6 s | 0.04 s |

The last is at the edge of the owner's ten seconds for 30 rankings and N of 2.

### For the owner to decide
- **Should other near spellings be one member?** Each of these pairs is counted as two, with no
  warning, and changes the verdict as in bug 1: `O'Brien` and `O’Brien`, as a word processor writes
  it; `J. Lee` and `J.Lee`; `山田 太郎` and `山田太郎`; `Ann` and the full-width `Ａｎｎ`. NOTES.md's "any
  case and spacing" could be read to cover the middle two.
- **Should a space be allowed inside a share?** `majority: 2 / 3` and `majority: 60 %` are refused
  with a reason, though the ticket says that spacing doesn't matter in a majority.
