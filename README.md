# Does the Agenda Decide

A working group compares rival proposals two at a time, and each survivor faces the next. Given the
members' rankings, this command counts the permitted agendas that each of up to fifteen proposals
would win. It gives an example agenda for every possible winner, and explains the circles of
preference that make the order matter. It can also show whose absence would change who can win. It
assumes that members vote as they ranked.

    stet build
    tmp/main examples/wire-format.txt

That file holds:

    # Which wire format should the standard require?
    proposals: JSON, CBOR, Protobuf, XML
    majority: simple
    order: JSON before CBOR

    member Ann: JSON > CBOR > Protobuf > XML
    member Bo: JSON > CBOR = XML > Protobuf
    3 members: CBOR > Protobuf > JSON > XML
    3 members: Protobuf > XML > JSON > CBOR

and the report is:

    The agenda decides: 2 proposals can win, depending on the order.

    Members: 8
    To displace the survivor: more than 1/2 of the votes cast
    Required order: JSON before CBOR

    Proposal       Agendas won  Share
    CBOR                     8  66.7%
    Protobuf                 4  33.3%
    JSON                     0   0.0%
    XML                      0   0.0%
    All permitted           12

    Example agendas
      CBOR wins with: JSON, Protobuf, CBOR, XML
      Protobuf wins with: JSON, CBOR, Protobuf, XML

    Why the order matters
      No proposal can displace every rival.
      A proposal can win only if each rival that displaces it is knocked out before they meet.

      Circle: Protobuf, JSON, CBOR
        Protobuf displaces JSON, 6 to 2.
        JSON displaces CBOR, 5 to 3.
        CBOR displaces Protobuf, 5 to 3.

    Members who prefer the row to the column (* is enough to displace it)
                     (1)  (2)  (3)  (4)
      (1)  JSON       -    5*   2    5*
      (2)  CBOR       3    -    5*   4*
      (3)  Protobuf   6*   3    -    7*
      (4)  XML        3    3    1    -

To see one agenda vote by vote:

    tmp/main examples/wire-format.txt --replay "JSON, Protobuf, CBOR, XML"

If the first name starts with a dash, join it on, as in `--replay="-O2, -O3"`.

With no file, or `-`, it reads standard input. It exits with 0 whatever the verdict, with 1 for a
mistake in the file, an absence or the replayed agenda, with 2 for a wrong option or a file that
can't be read, and with 3 if output was lost, or quietly with 141 if that's because a pipe was
closed. A report on fifteen proposals takes a fraction of a second.

## Members who stay away

Give `--absent WHO` for each apology. WHO is a member's name, or `line:8` for one of those who share
the ranking on line 8, which you can repeat for more of them. An absent member casts no vote, but
still counts in "Members:" and in a majority of all members. The report and a replay list who is
absent.

`--absences N`, where N is 1, 2 or 3, considers every way in which up to N of those present could
stay away too, so long as one remains. It can't be used with `--replay`.

    tmp/main examples/wire-format.txt --absent Bo --absences 3

prints this in place of the report:

    Who can win could change with 1 absent.

    Members: 8
    Absent: Bo
    To displace the survivor: more than 1/2 of the votes cast
    Required order: JSON before CBOR
    Can win now: CBOR, Protobuf

    CBOR couldn't win without Ann
    Protobuf couldn't win without Ann; line:9

Each entry lists the fewest further people who bring it about. A proposal that can't win now, and
then could, gets a "could win" entry with an example agenda.

It answers at once if one proposal displaces every rival whichever N stay away, or if no N absences
could turn any vote. Otherwise the time grows with the number of different rankings to the power of
N. Fifteen proposals with 30 rankings and close votes take about a second for N of 2, and ten
seconds for N of 3. With 60 rankings, N of 3 takes over a minute. Members who are given to
`--absent` add next to nothing, wherever their lines stand.

## The file

| Line | Meaning |
|-|-|
| `proposals: A, B, C` | One to fifteen names. It comes once, before any line that uses them. A name can't contain `,`, `>`, `=` or the word `before`. |
| `majority: simple` | What a challenger needs to displace the survivor. It comes once. `simple` is more for than against. `2/3` or `60%` is at least that share of the votes cast, and you can write `more than 2/3`. Add `of all members` to count those who abstain too. |
| `majority: 5 votes` | The majority as a number instead: at least five of those present have to prefer the challenger. You can write `at least 5 votes`, or `1 vote`. It's in digits, from 1 to the number of members. |
| `order: A before B` | A must come somewhere earlier than B. Give any number of these. `A before B before C` and `A, B before C` work too. |
| `member Ann: A > B = C` | One member's ranking of all the proposals, best first. Ann abstains between B and C. |
| `3 members: C > B > A` | A ranking that several members share. |
| `# …` | A comment, on a line of its own. |

Wherever the names of members or proposals are compared, these differences don't count:

- Case, extra spaces, and characters that aren't drawn.
- `I`, `İ`, `ı` and `i`, which are one letter.
- Accents on a Greek letter, so `Νίκος` is `ΝΙΚΟΣ`.
- `'`, `‘` and `’`, which are one apostrophe.

Any other difference makes two names. So `José` and `Jose` are two members, with a vote each, as are
`J. Lee` and `J.Lee`, or a name in full-width letters and in ordinary ones.

Abstentions and absences don't lower a number of votes. If too few are present to reach it, nothing
is displaced, and whichever proposal opens the agenda wins. A challenger always needs more for than
against too, so under `3 votes` it fails on 3 to 5, or 4 to 4. That only matters if the number is
half the members or fewer, counting any who are absent, and then the rule is stated as `at least 3
votes, and more for than against`.

## What's proved, and what's only tested

These are proved for every meeting, whoever is absent.

**Votes**

- Each vote is tallied as the rankings of those present say, and a challenger displaces the survivor
  exactly when it has the required majority. A tie or a minority never displaces the survivor.
- A challenger with fewer votes than a stated number never displaces the survivor. One with that
  many does, if it has more for than against, which it always has if the number is over half the
  members.
- An absent member still counts in a majority of all members. A ranking that nobody present holds
  changes no tally and no vote's result.

**Counts, examples and replays**

- A file that's accepted permits at least one agenda, and asks for no more votes than it has members.
- Each proposal's count is exactly the number of permitted agendas that it wins, and the counts add
  up exactly to the number of permitted agendas.
- Every proposal that can win has an example agenda, which is permitted and which it wins.
- The result is found to be independent of the agenda when one proposal wins under every permitted
  agenda, and only then.
- Once a replay's names have been read, it's refused exactly when the agenda isn't permitted. It
  finds its survivors by the same rule as the counts.
- Counting, finding the examples and finding the circles always end, with no crash and no overflow.

**The explanation**

- When order matters, no proposal displaces every rival, and every possible winner is in one of the
  circles or standoffs that are found. None of those has a proposal twice. Circles with no standoff
  are listed first, and after that the shorter come before the longer.
- Each step of a circle is true of the rankings. In some permitted agenda its two proposals meet,
  and the first survives. It may survive as the one that's challenged: above, JSON has the votes to
  displace CBOR, but must come earlier, so a replay says "CBOR fails to displace JSON".
- An agenda's winner never meets a rival that displaces it, since each is knocked out earlier.
- When only the required order makes a winner certain, the rivals that are found as able to beat it
  otherwise are exactly those that it can't displace.

**`--absences N`**

- The proposals that it finds can win now are exactly those that can.
- A proposal gets an entry exactly when up to N more absences, leaving somebody, could change
  whether it can win. So it finds no change only when there is none, and otherwise finds the fewest
  absences that make one.
- An entry's people are all present. With them absent too, the proposal can win if it couldn't, or
  can't if it could, and no smaller group would do that.
- The agenda for a "could win" entry is permitted, and the proposal wins it with those people absent.

The proofs start from the rankings, majority, orders and absences as they were read, and stop at the
results before they're put into words. These are only tested:

- **Reading the file, who is absent and a replay's names,** including that a mistake is refused with
  its reason, and that a correct file is accepted. Which spellings are one name, and so that nobody
  has two votes, is tried on names drawn from Latin, Turkish, Greek and Cyrillic letters.
- **Everything that's printed,** and the code that hands each result on to be printed. The report and
  the replay are compared with a model that holds every permitted meeting vote by vote. That covers
  the verdict, the ground rules, the counts, shares and order of the rows, the examples, each step of
  the explanation, and the grid. The model tries any required order for up to six proposals, and for
  seven to fifteen, orders that leave under 2,000 agendas. Every order of up to five proposals is
  replayed. Fifteen with no required order are tried on rankings whose answer is known by symmetry,
  in a test and through the built program. The model has six shares and three numbers of votes, of
  which one is small enough for a minority to reach. Under each of those, the rule is also read
  back from the printed words, and compared with the result of every vote of up to four a side.
- **What's printed when members are absent.** The report and the replay are compared with the same
  model, with up to three absent. `--absences` is compared with trying every absence, for up to four
  proposals. That covers which of the smallest groups is chosen, and that an entry's example is the
  report's. Entries are also checked against the report and a replay, for up to eight proposals, and
  for fifteen through the built program.
- **How long `--absences` takes.** The built program has ten seconds for 30 rankings and N of 2. It
  has the same for N of 3 on 1,000 members whose result is beyond doubt, and on close votes with
  20,000 apologies.
- **Which example and which circles are chosen:** that the example is the first in dictionary order,
  that the search for a way round a circle finds a shortest one, and that the circles link all the
  winners to each other with none that adds nothing.
- **That reading, tallying, trying absences, replaying and printing never crash.** Their arithmetic
  and indexes are checked as the program runs, so a slip there would stop it and not give a wrong
  number.
