# Does the Agenda Decide

A working group compares rival proposals two at a time, and each survivor faces the next. Given the
members' rankings, this command counts the permitted agendas that each of up to fifteen proposals
would win. It gives an example agenda for every possible winner, and explains the circles of
preference that make the order matter. It assumes that members vote as they ranked.

    stet build
    tmp/main examples/wire-format.txt

That file holds:

    # Which wire format should the standard require?
    proposals: JSON, CBOR, Protobuf, XML
    majority: simple
    order: JSON before CBOR

    member Ann: JSON > CBOR > Protobuf > XML
    member Bo: JSON > CBOR = XML > Protobuf
    3 members: CBOR > Protobuf > JSON > XML
    3 members: Protobuf > XML > JSON > CBOR

and the report is:

    The agenda decides: 2 proposals can win, depending on the order.

    Members: 8
    To displace the survivor: more than 1/2 of the votes cast
    Required order: JSON before CBOR

    Proposal       Agendas won  Share
    CBOR                     8  66.7%
    Protobuf                 4  33.3%
    JSON                     0   0.0%
    XML                      0   0.0%
    All permitted           12

    Example agendas
      CBOR wins with: JSON, Protobuf, CBOR, XML
      Protobuf wins with: JSON, CBOR, Protobuf, XML

    Why the order matters
      No proposal can displace every rival.
      In a circle, a proposal can win if its threat is knocked out before they meet.

      Circle: Protobuf, JSON, CBOR
        Protobuf displaces JSON, 6 to 2.
        JSON displaces CBOR, 5 to 3.
        CBOR displaces Protobuf, 5 to 3.

    Members who prefer the row to the column (* is enough to displace it)
                     (1)  (2)  (3)  (4)
      (1)  JSON       -    5*   2    5*
      (2)  CBOR       3    -    5*   4*
      (3)  Protobuf   6*   3    -    7*
      (4)  XML        3    3    1    -

To see one agenda vote by vote:

    tmp/main examples/wire-format.txt --replay "JSON, Protobuf, CBOR, XML"

With no file, or `-`, it reads standard input. It exits with 0 whatever the verdict, with 1 for a
mistake in the file or the replayed agenda, with 2 for a wrong option or a file that can't be read,
and with 3 if output was lost. Fifteen proposals take a fraction of a second.

## The file

| Line | Meaning |
|-|-|
| `proposals: A, B, C` | One to fifteen names. It comes once, before any line that uses them. A name can't contain `,`, `>`, `=` or the word `before`. |
| `majority: simple` | What a challenger needs to displace the survivor. It comes once. `simple` is more for than against. `2/3` or `60%` is at least that share of the votes cast, and you can write `more than 2/3`. Add `of all members` to count those who abstain too. |
| `order: A before B` | A must come somewhere earlier than B. Give any number of these. `A before B before C` and `A, B before C` work too. |
| `member Ann: A > B = C` | One member's ranking of all the proposals, best first. Ann abstains between B and C. |
| `3 members: C > B > A` | A ranking that several members share. |
| `# …` | A comment, on a line of its own. |

## What's proved, and what's only tested

These are proved for every meeting, whenever the program gets as far as an answer:

- Each proposal's count is exactly the number of permitted agendas that it wins, and the counts add
  up exactly to the number of permitted agendas.
- Every proposal that can win has an example agenda, which is permitted and which it wins. A replay
  finds its survivors by the same rule.
- The result is found to be independent of the agenda when one proposal wins under every permitted
  agenda, and only then.
- Each vote is tallied as the rankings say, and a challenger displaces the survivor exactly when it
  has the required majority. A tie or a minority never displaces the survivor.

Reading the file, printing those results, refusing to replay an agenda that isn't permitted, and
finding the circles are only tested. The printed counts, examples and verdict are compared with a
model that holds every possible meeting of up to five proposals, and a script runs fifteen through
the built program. That the program always reaches an answer is only tested too. Arithmetic is
checked for overflow as it runs, where that isn't proved.
