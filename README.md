# Does the Agenda Decide

This command tells a working group whether the chair's order of voting would settle the outcome.

The group compares rival proposals two at a time. The first proposal on the agenda opens as the
*survivor*, and each of the others then challenges it in turn. A challenger that has the required
majority *displaces* the survivor and takes its place, and the last survivor wins. So the same
members can choose different winners under different agendas.

You write down how the members rank up to fifteen proposals. The command counts the permitted
agendas that each proposal would win, gives an example for every possible winner, and explains why
the order matters. It assumes that members vote as they ranked.

## A first report

Write the meeting in a text file. This one is examples/wire-format.txt:

    # Which wire format should the standard require?
    proposals: JSON, CBOR, Protobuf, XML
    majority: simple
    order: JSON before CBOR

    member Ann: JSON > CBOR > Protobuf > XML
    member Bo: JSON > CBOR = XML > Protobuf
    3 members: CBOR > Protobuf > JSON > XML
    3 members: Protobuf > XML > JSON > CBOR

It lists the proposals, the majority that a challenger needs, an order that every agenda has to
keep, and the members' rankings, best first. Build the command in this folder, and give it the file:

    stet build
    tmp/main examples/wire-format.txt

It prints this report, which takes a fraction of a second even for fifteen proposals:

    The agenda decides: 2 proposals can win, depending on the order.

    Members: 8
    To displace the survivor: more than 1/2 of the votes cast
    Required order: JSON before CBOR

    Proposal       Agendas won  Share
    CBOR                     8  66.7%
    Protobuf                 4  33.3%
    JSON                     0   0.0%
    XML                      0   0.0%
    All permitted           12

    Example agendas
      CBOR wins with: JSON, Protobuf, CBOR, XML
      Protobuf wins with: JSON, CBOR, Protobuf, XML

    Why the order matters
      No proposal can displace every rival.
      A proposal can win only if each rival that displaces it is knocked out before they meet.

      Circle: Protobuf, JSON, CBOR
        Protobuf displaces JSON, 6 to 2.
        JSON displaces CBOR, 5 to 3.
        CBOR displaces Protobuf, 5 to 3.

    Members who prefer the row to the column (* is enough to displace it)
                     (1)  (2)  (3)  (4)
      (1)  JSON       -    5*   2    5*
      (2)  CBOR       3    -    5*   4*
      (3)  Protobuf   6*   3    -    7*
      (4)  XML        3    3    1    -

The first line is the verdict. If one proposal wins under every permitted agenda, it says instead
that the result is independent of the agenda. Otherwise the report shows what makes the order matter:

- In a **circle**, each proposal has the votes to displace the next, and the last has the votes to
  displace the first.
- In a **standoff**, neither of two proposals has the votes to displace the other, so whichever is
  already the survivor stays. A tie makes one, and so does a vote of 5 to 4 if two thirds are needed.
- A **circle with a standoff** has steps of both kinds.

Circles with no standoff are listed first, and after that the shorter come before the longer.

To check an agenda, replay it vote by vote:

    tmp/main examples/wire-format.txt --replay "JSON, Protobuf, CBOR, XML"

That prints:

    To displace the survivor: more than 1/2 of the votes cast

    JSON opens.
    Protobuf displaces JSON, 6 to 2.
    CBOR displaces Protobuf, 5 to 3.
    XML fails to displace CBOR, 3 to 4.
    CBOR wins.

If the first name starts with a dash, join it on, as in `--replay="-O2, -O3"`.

## Writing the file

With no file, or with `-`, the command reads standard input. These are the kinds of line:

| Line | Meaning |
|-|-|
| `proposals: A, B, C` | This names one to fifteen proposals. It comes once, before any line that uses them. A name can't contain `,`, `>`, `=` or the word `before`. |
| `majority: simple` | This is what a challenger needs to displace the survivor, and it comes once. `simple` is more for than against. `2/3` or `60%` is at least that share of the votes cast, and you can write `more than 2/3`. Add `of all members` to count those who abstain too. |
| `majority: 5 votes` | The majority can be a number instead. Here at least five of those present have to prefer the challenger. You can write `at least 5 votes`, or `1 vote`. It's in digits, from 1 to the number of members. |
| `order: A before B` | A must come somewhere earlier than B. Give any number of these. `A before B before C` and `A, B before C` work too. |
| `member Ann: A > B = C` | Ann ranks all the proposals, best first. She abstains between B and C. |
| `3 members: C > B > A` | Three members share this ranking. |
| `# …` | A comment goes on a line of its own. |

Abstentions and absences don't lower a number of votes. If too few are present to reach it, nothing
is displaced, and whichever proposal opens the agenda wins. A challenger always needs more for than
against too, so under `3 votes` it fails on 3 to 5, or 4 to 4. That only matters if the number is
half the members or fewer, counting any who are absent, and then the rule is stated as `at least 3
votes, and more for than against`.

Wherever the names of members or proposals are compared, these differences don't count:

- Case, extra spaces, and characters that aren't drawn.
- `I`, `İ`, `ı` and `i`, which are one letter.
- Accents on a Greek letter, so `Νίκος` is `ΝΙΚΟΣ`.
- `'`, `‘` and `’`, which are one apostrophe.

Any other difference makes two names. So `José` and `Jose` are two members, with a vote each, as are
`J. Lee` and `J.Lee`, or a name in full-width letters and in ordinary ones.

## Members who stay away

Give `--absent WHO` for each apology. WHO is a member's name, or `line:8` for one of those who share
the ranking on line 8, which you can repeat for more of them. An absent member casts no vote, but
still counts in "Members:" and in a majority of all members. The report and a replay list who is
absent.

`--absences N`, where N is 1, 2 or 3, considers every way in which up to N of those present could
stay away too, so long as one remains. It can't be used with `--replay`.

    tmp/main examples/wire-format.txt --absent Bo --absences 3

That prints this in place of the report:

    Who can win could change with 1 absent.

    Members: 8
    Absent: Bo
    To displace the survivor: more than 1/2 of the votes cast
    Required order: JSON before CBOR
    Can win now: CBOR, Protobuf

    CBOR couldn't win without Ann
    Protobuf couldn't win without Ann; line:9

Each entry lists the fewest further people who bring it about. A proposal that can't win now, and
then could, gets a "could win" entry with an example agenda.

It answers at once if one proposal displaces every rival whichever N stay away, or if no N absences
could turn any vote. Otherwise the time grows with the number of different rankings to the power of
N. Fifteen proposals with 30 rankings and close votes take about a second for N of 2, and ten
seconds for N of 3. With 60 rankings, N of 3 takes over a minute. Members who are given to
`--absent` add next to nothing, wherever their lines stand.

## Exit codes

| Code | Meaning |
|-|-|
| 0 | The answer was printed, whatever the verdict. |
| 1 | There's a mistake in the file, in an absence or in the replayed agenda. The reason is printed on standard error. |
| 2 | An option is wrong, or the file can't be read. |
| 3 | The report, the replay or the answer to `--absences` couldn't be written, as on a full disk. |
| 101 | The text of `--help` couldn't be written. |
| 141 | The output went to a pipe that was closed. No message is printed. |

## What's proved, and what's only tested

You can rely on the counts, the examples and the verdict: they're proved right for every meeting,
whoever is absent. The proofs start from the meeting as it was read, and stop at the results before
they're put into words. So reading the file and printing the answer are only tested.

### Proved

**Votes**

- Each vote is tallied as the rankings of those present say, and a challenger displaces the survivor
  exactly when it has the required majority. A tie or a minority never displaces the survivor.
- A challenger with fewer votes than a stated number never displaces the survivor. One with that
  many does, if it has more for than against, which it always has if the number is over half the
  members.
- An absent member still counts in a majority of all members. A ranking that nobody present holds
  changes no tally and no vote's result.

**Counts, examples and replays**

- A file that's accepted permits at least one agenda, and asks for no more votes than it has members.
- Each proposal's count is exactly the number of permitted agendas that it wins, and the counts add
  up exactly to the number of permitted agendas.
- Every proposal that can win has an example agenda, which is permitted and which it wins.
- The result is found to be independent of the agenda when one proposal wins under every permitted
  agenda, and only then.
- Once a replay's names have been read, it's refused exactly when the agenda isn't permitted. It
  finds its survivors by the same rule as the counts.
- Counting, finding the examples and finding the circles always end, with no crash and no overflow.

**The explanation**

- When order matters, no proposal displaces every rival, and every possible winner is in one of the
  circles or standoffs that are found. None of those has a proposal twice, and they're in the order
  that's given above.
- Each step of a circle is true of the rankings. In some permitted agenda its two proposals meet,
  and the first survives. It may survive as the one that's challenged: above, JSON has the votes to
  displace CBOR, but must come earlier, so a replay says "CBOR fails to displace JSON".
- An agenda's winner never meets a rival that displaces it, since each is knocked out earlier.
- When only the required order makes a winner certain, the rivals that are found as able to beat it
  otherwise are exactly those that it can't displace.

**`--absences N`**

- The proposals that it finds can win now are exactly those that can.
- A proposal gets an entry exactly when up to N more absences, leaving somebody, could change
  whether it can win. So it finds no change only when there is none, and otherwise finds the fewest
  absences that make one.
- An entry's people are all present. With them absent too, the proposal can win if it couldn't, or
  can't if it could, and no fewer people would do that.
- The agenda for a "could win" entry is permitted, and the proposal wins it with those people absent.

### Only tested

- **Reading** the file, who is absent and a replay's names is only tested. That includes refusing a
  mistake with its reason, and telling which spellings are one name, so that nobody has two votes.
- **Everything that's printed** is only tested, along with the code that hands each result on to be
  printed. The tests compare it with a slow model that holds every agenda vote by vote, on meetings
  that are small enough for that, and check some larger ones whose answer is known.
- **The choice among right answers** is only tested: which example is given, which circles are
  shown and that they link all the winners to each other, and which people an entry lists.
- **How long `--absences` takes** is only tested, on sample meetings.
- **That reading, tallying, trying absences, replaying and printing never crash** is only tested.
  Their arithmetic and indexes are checked as the program runs, so a slip there would stop it and
  not give a wrong number.

To run the proofs and the tests, use `stet prove --thorough` and `stet test --thorough --scripts`.
NOTES.md has the rules that must always hold, and the finer points that this page leaves out.
