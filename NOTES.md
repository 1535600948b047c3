# Notes

## Open questions about the spec
- **Should a share of the votes cast say that it takes at least one vote?** If everyone abstains,
  0 to 0 is "at least 2/3 of the votes cast" by arithmetic alone, which rule 13 could be read to
  mean. Rule 5 keeps the survivor, and the line is printed with nothing added.

## Rules that must always hold
1. A proposal's count is exactly the number of permitted agendas that it would win.
2. The winners' counts add up exactly to the number of permitted agendas.
3. Every possible winner has an example, which is permitted and really produces that winner when
   it's replayed.
4. The result is called independent of the agenda when one proposal wins under all permitted
   agendas, and only then.
5. A survivor is displaced when the challenger has the required majority, and only then. It's never
   displaced by a proposal that no more of the members present prefer. So where the majority is a
   number of votes, a challenger needs that many, and also more for than against.
6. When order matters, every possible winner is in a circle or a standoff that is shown, and every
   step of those is true of the rankings of those present, and is a vote that some permitted agenda
   holds.
7. A file with a mistake in it is refused with the reason, and is never counted on a guess.
8. Whoever is absent, the rules above hold, and an absent member's ranking affects no answer. An
   absent member still counts in "Members:" and in a majority of all members.
9. Who can win is called the same only when no absences of up to N of those present, leaving at
   least one, would change it. No entry is missing, and no smaller group brings an entry about.
10. Every entry is borne out by the report with those people absent too, and its agenda then replays
    to that winner.
11. A challenger with fewer votes than a stated number never displaces the survivor, whoever is
    absent. Abstentions and absences don't lower the number.
12. A member has one ranking and one vote, under every spelling that counts as the same name.
13. A challenger displaces the survivor exactly when it meets the rule as it's printed. If no votes
    are cast, nobody has a share of them.
14. With up to 1,000 different rankings, `--absences N` takes under ten seconds if one proposal
    displaces every rival whichever N stay away, or if no N absences could turn any vote.
15. `--absences` takes about as long as it would if the absent members' lines weren't in the file.

## Other rules that a user would notice
- A majority that's a share is of the votes cast, unless the file says `of all members`.
- Exactly half is no majority. A share that half or fewer could meet is refused, and a tied vote
  keeps the survivor.
- A number of votes is written in digits alone, with a space after it, so `+5 votes`, `1,200 votes`
  and `5votes` are refused. The number is stated as `at least 1 vote` or `at least 1,200 votes`.
- A number of votes is refused at the majority's line if it's below 1, isn't whole, follows
  `more than`, has `of all members` or `of the votes cast` after it, or is more than the members,
  counting any who are absent. That last is only reported if the file has no other mistake.
- If too few are present to reach a number of votes, nothing is displaced, and the opener wins.
- A ranking that leaves a proposal out is refused.
- A, B, C and B, A, C are two agendas, since the first proposal is the first survivor.
- `member Ann, Bo: …` is one member, since a name may be written `Lee, Ann`.
- A member's name may hold a semicolon, though `member Ann; Bo:` then reads as two in a list of
  people.
- `order: A before B, B` is read as `A before B`, and `A before B, B before C` as a chain.
- Keywords and names match in any case and spacing. The report spells names as `proposals:` does.
- Characters that aren't drawn, such as a zero-width space, don't tell two names apart, and aren't a
  name by themselves.
- A Greek letter's breathing or diaeresis is an accent, so doesn't tell two names apart. An iota
  subscript is the letter ι, as it is in capitals, so `ᾳ` matches `αι` and not `α`.
- `İ` and `ı` stand for `i` in names, but not in keywords.
- There has to be at least one ranking.
- A vote in which everyone abstains keeps the survivor.
- A percentage is a whole number. Two thirds is written `2/3`.
- A share may have spaces on either side of its slash or before its percent sign, and is stated
  without them. A space inside a number, as in `6 0%`, is refused.
- Required orders that contradict each other are refused, so at least one agenda is permitted.
- `order: A before B, C before D` is refused, since it could be one chain or two rules.
- A line with a control character other than a tab is refused, even if it's a comment. So is one
  with a Unicode line separator or a mark that changes the direction of text. A line may end in CR LF.
- The example is the winner's first agenda in dictionary order, taking proposals as they were listed.
- Proposals are shown with most wins first, and ties as they were listed.
- A share is rounded to the nearest tenth of a percent, and a half goes to the even digit.
- A share that would round to none or to all, and isn't, is shown as `<0.1%` or `>99.9%`.
- Not every circle is shown, only enough to link all the possible winners. Circles whose every step
  is decisive come first, and then shorter ones. A circle may include a proposal that can't win.
- A circle's votes needn't all be held in the same agenda, and settling the circles that are shown
  may bring others to light.
- Two proposals that can't displace each other are explained as a standoff.
- Two proposals are shown as a standoff by themselves only if either could be the survivor when they
  meet. If the required order lets it go just one way, it's shown as a step of a longer circle.
- If the result is independent of the agenda only because of the required order, the report says so.
- `--absent` takes a name, or `line:8` in any case and spacing. The member on a `1 member:` line has
  no name, so is given by line too. A named member can't be given by line.
- `--absent` refuses an unknown member, a member given twice, a line with no shared ranking, more
  absent than share a ranking, and an absence that leaves nobody. The first such WHO is quoted.
- People are listed in the file's order and spelling, with semicolons between them.
- An entry of `--absences` lists the fewest further people who bring it about. Among groups of that
  size, it's the one whose line numbers, in ascending order, come first in dictionary order.
- "The same with up to N absent" gives the N that was asked for, even if fewer could stay away.
