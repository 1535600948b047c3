# Notes

## Rules that must always hold
1. A proposal's count is exactly the number of permitted agendas that it would win, and the counts
   add up exactly to the number of permitted agendas.
2. Every possible winner has an example, which is permitted and really produces that winner when
   it's replayed.
3. The result is called independent of the agenda when one proposal wins under all permitted
   agendas, and only then.
4. A challenger displaces the survivor exactly when it has the required majority, as that's printed.
   That always takes more for than against, so a tie or a minority keeps the survivor, and so does a
   vote in which everyone abstains. A stated number of votes has to be reached in full, however many
   abstain or are absent.
5. When order matters, every possible winner is in a circle or a standoff that is shown, and every
   step of those is true of the rankings of those present, and is a vote that some permitted agenda
   holds.
6. A file with a mistake in it is refused with the reason, and is never counted on a guess.
7. A member has one ranking and one vote, under every spelling that counts as the same name.
8. Whoever is absent, the rules above hold, and an absent member's ranking affects no answer. An
   absent member still counts in "Members:" and in a majority of all members.
9. `--absences N` calls who can win the same only when no absences of up to N of those present,
   leaving at least one, would change it. No entry is missing, and no fewer people bring one about.
   Every entry is borne out by the report with those people absent too, and its agenda then replays
   to that winner.
10. With up to 1,000 different rankings, `--absences N` takes under ten seconds if one proposal
    displaces every rival whichever N stay away, or if no N absences could turn any vote. On any
    file, it takes about as long as it would if the absent members' lines weren't there.

## Other rules that a user would notice
### The file
- There has to be at least one ranking, and one that leaves a proposal out is refused.
- A line with a control character other than a tab is refused, even if it's a comment. So is one
  with a Unicode line separator or a mark that changes the direction of text.
- A line may end in CR LF.
- Keywords match in any case and spacing, but `İ` and `ı` don't stand for `i` in them.
- `order: A before B, B` is read as `A before B`, and `A before B, B before C` as a chain.
  `A before B, C before D` is refused, since it could be one chain or two rules.
- Required orders that contradict each other are refused.

### Names
- A member's name may hold a comma or a semicolon. So `member Lee, Ann:` is one member, as is
  `member Ann; Bo:`, though that reads as two in a list of people.
- Characters that aren't drawn, such as a zero-width space, aren't a name by themselves.
- A Greek letter's breathing or diaeresis counts as an accent. An iota subscript is the letter ι, as
  it is in capitals, so `ᾳ` matches `αι` and not `α`.

### Majorities
- Exactly half is no majority, so a share that half or fewer could meet is refused.
- A percentage is a whole number. Two thirds is written `2/3`.
- A share may have spaces on either side of its slash or before its percent sign, but not inside a
  number, as in `6 0%`.
- A share is stated without those spaces, and with nothing added about a vote in which everyone
  abstains. A number of votes is stated as `at least 1 vote` or `at least 1,200 votes`.
- A number of votes is written in digits alone, with a space after it, so `+5 votes`, `2.5 votes`,
  `1,200 votes` and `5votes` are refused. So is one that follows `more than`, or has
  `of all members` or `of the votes cast` after it.
- A number of votes that's out of range is refused at the majority's line. Absent members count
  toward the range, and too many votes are only reported if the file has no other mistake.

### The report
- A, B, C and B, A, C are two agendas, since the first proposal is the first survivor.
- Proposals are spelled as in `proposals:`, and shown with most wins first, and ties as they were
  listed.
- A share of the agendas is rounded to the nearest tenth of a percent, and a half goes to the even
  digit. One that would round to none or to all, and isn't, is shown as `<0.1%` or `>99.9%`.
- The example is the winner's first agenda in dictionary order, taking proposals as they were listed.
- Not every circle is shown, only enough to link all the possible winners, and settling those may
  bring others to light. A circle may include a proposal that can't win, and its votes needn't all
  be held in the same agenda.
- Two proposals that can't displace each other are shown as a standoff by themselves only if either
  could be the survivor when they meet. If the required order lets it go just one way, it's shown as
  a step of a longer circle.
- If the result is independent of the agenda only because of the required order, the report says so.

### Absences
- `--absent` takes `line:8` in any case and spacing. The member on a `1 member:` line has no name,
  so is given by line too. A named member can't be given by line.
- `--absent` refuses an unknown member, a member given twice, a line with no shared ranking, more
  absent than share a ranking, and an absence that leaves nobody. The first such WHO is quoted.
- People are listed in the file's order and spelling, with semicolons between them.
- If several sets of people are the fewest for an entry of `--absences`, it lists the one whose line
  numbers, in ascending order, come first in dictionary order.
- "The same with up to N absent" gives the N that was asked for, even if fewer could stay away.
