# Notes

## Open questions about the spec
- **What is a majority a share of?** The spec doesn't say. It's a share of the votes cast, and a
  member who ranks two proposals equally abstains between them. The secretary can ask for a share
  of all members instead.
- **May a ranking leave proposals out?** It's refused, since an omission could mean "last", "no
  opinion" or a slip, and each gives different counts.
- **Is exactly half a majority?** No. A rule that half or fewer could meet is refused, and a tied
  vote keeps the survivor.
- **Does "before" mean immediately before?** No, it means anywhere earlier on the agenda.
- **Are A, B, C and B, A, C two agendas?** Yes. They open with the same pair, but the first proposal
  is the first survivor, which matters when neither has the majority.
- **What if order matters and there is no circle of preference?** A tie or a large required majority
  can leave two proposals unable to displace each other. That is explained as a standoff.
- **Should every circle be shown?** Only enough are shown to link the possible winners, since there
  can be billions. Each step is a vote that some permitted agenda holds, though not always the same
  agenda. So settling the circles that are shown may bring others to light.
- **Is `member Ann, Bo: …` one member or two?** One, since a name may be written `Lee, Ann`. Refusing
  the comma would catch a secretary who meant two.
- **Is `order: A before B, B` a slip?** It's read as `A before B`. Refusing it would catch a mistyped
  name, but would also refuse `A before B, B before C`, which is read as a chain.

## Rules that must always hold
1. A proposal's count is exactly the number of permitted agendas that it would win.
2. The winners' counts add up exactly to the number of permitted agendas.
3. Every possible winner has an example, which is permitted and really produces that winner when
   it's replayed.
4. The result is called independent of the agenda when one proposal wins under all permitted
   agendas, and only then.
5. A survivor is displaced when the challenger has the required majority, and only then. It's never
   displaced by a proposal that no more members prefer.
6. When order matters, every possible winner is in a circle or a standoff that is shown, and every
   step of those is true of the members' rankings, and is a vote that some permitted agenda holds.
7. A file with a mistake in it is refused with the reason, and is never counted on a guess.

## Other rules that a user would notice
- Keywords and names match in any case and spacing. The report spells names as `proposals:` does.
- Characters that aren't drawn, such as a zero-width space, don't tell two names apart, and aren't a
  name by themselves.
- A named member may have only one ranking. There has to be at least one ranking.
- A vote in which everyone abstains keeps the survivor.
- A percentage is a whole number. Two thirds is written `2/3`.
- Required orders that contradict each other are refused, so at least one agenda is permitted.
- `order: A before B, C before D` is refused, since it could be one chain or two rules.
- A line with a control character other than a tab is refused, even if it's a comment. So is one
  with a Unicode line separator or a mark that changes the direction of text. A line may end in CR LF.
- The example is the winner's first agenda in dictionary order, taking proposals as they were listed.
- Proposals are shown with most wins first, and ties as they were listed.
- A share is rounded to the nearest tenth of a percent, and a half goes to the even digit.
- A share that would round to none or to all, and isn't, is shown as `<0.1%` or `>99.9%`.
- Not every circle is shown, only enough to link all the possible winners. Circles whose every step
  is decisive come first, and then shorter ones. A circle may include a proposal that can't win.
- Two proposals are shown as a standoff by themselves only if either could be the survivor when they
  meet. If the required order lets it go just one way, it's shown as a step of a longer circle.
- If the result is independent of the agenda only because of the required order, the report says so.
