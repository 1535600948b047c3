// Why the search misses no list of absentees, for all its shortcuts.
part of absences

spec fn are_alike(ballots: [Ballot], alike: [Int?]) -> Bool {
  alike.size == ballots.size and every person in 0..ballots.size {
    if alike[person] is some(earlier) {
      0 <= earlier < person and ballots[earlier].places == ballots[person].places
    }
  }
}

spec fn Plan.is_right(self) -> Bool {
  are_alike(@meeting().ballots, @alike)
    and @most_absent < @meeting().ballots.sum(ballot => ballot.members - ballot.absent)
}

spec fn is_cache_right(meeting: Meeting, cache: WinnersCache) -> Bool {
  every displaces, winners in cache {
    every proposal: Int {
      winners.has(proposal) == can_win(
        Contest { size: meeting.proposals.size, displaces, precedes: meeting.precedes },
        proposal,
      )
    }
  }
}

spec fn is_noted(
  before: Outlook,
  after: Outlook,
  absentees: [Int],
  winners: [Int],
  proposal: Int,
) -> Bool {
  if not (0 <= proposal < before.absentees.size == after.absentees.size) { return false }
  is_changed = winners.has(proposal) != before.winners.has(proposal)
  if is_changed and not (before.absentees[proposal] is some(kept) and kept.size <= absentees.size) {
    after.absentees[proposal] is some(found) and found == absentees
  } else {
    after.absentees[proposal] == before.absentees[proposal]
  }
}

spec fn loses_nothing(meeting: Meeting, before: Outlook, after: Outlook) -> Bool {
  every absentees: [Int] {
    if before.covers(meeting, absentees) { after.covers(meeting, absentees) }
  }
}

proof fn noting_covers(
  meeting: Meeting,
  limit: Int,
  before: Outlook,
  after: Outlook,
  absentees: [Int],
  winners: [Int],
) {
  require before.is_true_of(meeting, limit), could_stay_away(meeting, limit, absentees)
  require every proposal: Int {
    winners.has(proposal) == can_win_without(meeting, absentees, proposal)
  }

  require after.winners == before.winners, after.absentees.size == before.absentees.size
  require every proposal in 0..after.absentees.size {
    is_noted(before, after, absentees, winners, proposal)
  }

  claim after.is_true_of(meeting, limit)
  claim after.covers(meeting, absentees)
  claim loses_nothing(meeting, before, after)
}

spec fn has_more(ballots: [Ballot], absentees: [Int], person: Int) -> Bool {
  ballots.get(person) is some(ballot)
    and absentees.count(other => other == person) < ballot.members - ballot.absent
}

// Whether someone earlier with the same ranking isn't one of the absentees, and could go instead.
spec fn has_stand_in(ballots: [Ballot], alike: [Int?], absentees: [Int], person: Int) -> Bool {
  0 <= person < alike.size
    and alike[person] is some(earlier)
    and has_more(ballots, absentees, earlier)
}

spec fn is_next_to_go(ballots: [Ballot], alike: [Int?], absentees: [Int], person: Int) -> Bool {
  has_more(ballots, absentees, person) and not has_stand_in(ballots, alike, absentees, person)
}

// Whether the search comes to this list of absentees.
spec fn is_tried(plan: Plan, absentees: [Int]) -> Bool {
  opaque

  absentees.size <= plan.most_absent and every at in 0..absentees.size {
    (at == 0 or absentees[at - 1] <= absentees[at])
      and is_next_to_go(plan.meeting().ballots, plan.alike, absentees[..at], absentees[at])
  }
}

// Whether `start` is covered, and so is each list that's tried which goes on from it with someone
// before `next`.
spec fn covers_all_from(plan: Plan, outlook: Outlook, start: [Int], next: Int) -> Bool {
  opaque

  every absentees: [Int] {
    if is_tried(plan, absentees)
        and start.is_prefix_of(absentees)
        and (absentees.size == start.size or absentees[start.size] < next) {
      outlook.covers(plan.meeting(), absentees)
    }
  }
}

proof fn next_absentee(plan: Plan, start: [Int], absentees: [Int]) {
  require is_tried(plan, absentees), start.is_prefix_of(absentees), start.size < absentees.size
  claim start.size < plan.most_absent
    and (start.last() else 0) <= absentees[start.size] < plan.meeting().ballots.size
  claim is_next_to_go(plan.meeting().ballots, plan.alike, start, absentees[start.size])
  claim (start + [absentees[start.size]]).is_prefix_of(absentees)
}

proof fn nothing_comes_before(plan: Plan, outlook: Outlook, start: [Int]) {
  require outlook.covers(plan.meeting(), start)

  spec next = if start.size >= plan.most_absent {
    plan.meeting().ballots.size
  } else {
    start.last() else 0
  }

  claim covers_all_from(plan, outlook, start, next)
}

proof fn one_more_is_covered(
  plan: Plan,
  before: Outlook,
  after: Outlook,
  start: [Int],
  person: Int,
) {
  require covers_all_from(plan, before, start, person), loses_nothing(plan.meeting(), before, after)
  require if is_next_to_go(plan.meeting().ballots, plan.alike, start, person) {
    covers_all_from(plan, after, start + [person], plan.meeting().ballots.size)
  }

  claim covers_all_from(plan, after, start, person + 1)
}

// Whether `candidates` are ballots from `first` on, in order, and lack none that anyone present
// holds.
spec fn has_all_present_from(ballots: [Ballot], candidates: [Int], first: Int) -> Bool {
  first >= 0
    and (every at in 0..candidates.size {
      first <= candidates[at] < ballots.size
        and every earlier in 0..at { candidates[earlier] < candidates[at] }
    })
    and every person in first..ballots.size {
      ballots[person].absent == ballots[person].members or candidates.has(person)
    }
}

spec fn first_of(plan: Plan, candidates: [Int]) -> Int {
  candidates.first() else plan.meeting().ballots.size
}

// No list goes on with someone who is absent already.
proof fn absent_are_covered(
  plan: Plan,
  outlook: Outlook,
  start: [Int],
  candidates: [Int],
  next: Int,
) {
  require covers_all_from(plan, outlook, start, next)
  require has_all_present_from(plan.meeting().ballots, candidates, next)
  claim covers_all_from(plan, outlook, start, first_of(plan, candidates))
}

spec fn vote_alike(ballots: [Ballot], one: [Int], other: [Int]) -> Bool {
  one.size == other.size and every better in 0..max_proposals {
    every worse in 0..max_proposals {
      preferring_among(ballots, one, better, worse)
        == preferring_among(ballots, other, better, worse)
    }
  }
}

proof fn alike_are_covered_together(meeting: Meeting, outlook: Outlook, one: [Int], other: [Int]) {
  require vote_alike(meeting.ballots, one, other), outlook.covers(meeting, one)
  claim outlook.covers(meeting, other)

  prove every challenger in 0..max_proposals {
    every survivor in 0..max_proposals {
      meeting.displaces_without(one, challenger, survivor)
        == meeting.displaces_without(other, challenger, survivor)
    }
  }

  prove every proposal: Int {
    can_win_without(meeting, one, proposal) == can_win_without(meeting, other, proposal)
  }
}

proof fn sorted_absentees_are_tried(plan: Plan, absentees: [Int]) {
  require plan.is_right(),
    could_stay_away(plan.meeting(), plan.most_absent, absentees),
    absentees.is_sorted()
  require every person in absentees {
    not has_stand_in(plan.meeting().ballots, plan.alike, absentees, person)
  }

  claim is_tried(plan, absentees)

  prove every at in 0..absentees.size {
    is_next_to_go(plan.meeting().ballots, plan.alike, absentees[..at], absentees[at])
  } by {
    prove absentees[at..].count(other => other == absentees[at]) > 0
    if plan.alike[absentees[at]] is some(earlier) {
      prove absentees[at..].count(other => other == earlier) == 0
    }
  }
}

// The heart of it: swapping people for earlier ones with the same ranking changes no vote, and in
// the end gives a list that's tried, once it's put in order.
proof fn no_absentees_are_missed(plan: Plan, outlook: Outlook, absentees: [Int]) {
  require plan.is_right(), covers_all_from(plan, outlook, [], plan.meeting().ballots.size)
  require could_stay_away(plan.meeting(), plan.most_absent, absentees)
  decreases absentees.sum()
  claim outlook.covers(plan.meeting(), absentees)

  ballots = plan.meeting().ballots
  if absentees.find_where(person => has_stand_in(ballots, plan.alike, absentees, person))
      is some(at) {
    if plan.alike[absentees[at]] is some(earlier) {
      swapped = absentees.with_item_at(at, earlier)
      no_absentees_are_missed(plan, outlook, swapped)
      alike_are_covered_together(plan.meeting(), outlook, swapped, absentees)
    }
  } else {
    sorted = absentees.sorted()
    sorted_absentees_are_tried(plan, sorted)
    if sorted.size > 0 { next_absentee(plan, [], sorted) }
    alike_are_covered_together(plan.meeting(), outlook, sorted, absentees)
  }
}
