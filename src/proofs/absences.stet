// Why the search misses no group, for all its shortcuts.
part of absences

spec fn are_votes_of(meeting: Meeting, votes: Votes) -> Bool {
  every better in 0..meeting.proposals.size {
    every worse in 0..meeting.proposals.size {
      votes[better][worse] == preferring(meeting.ballots, better, worse)
    }
  }
}

spec fn are_alike(ballots: [Ballot], alike: [Int?]) -> Bool {
  alike.size == ballots.size and every person in 0..ballots.size {
    if alike[person] is some(earlier) {
      0 <= earlier < person and ballots[earlier].places == ballots[person].places
    }
  }
}

spec fn Roll.is_right(self) -> Bool {
  @members == @meeting.ballots.sum(ballot => ballot.members)
    and are_votes_of(@meeting, @votes)
    and are_alike(@meeting.ballots, @alike)
    and @largest < @meeting.ballots.sum(ballot => ballot.members - ballot.absent)
}

spec fn is_known_right(meeting: Meeting, known: Known) -> Bool {
  every displaces, winners in known {
    every proposal: Int {
      winners.has(proposal) == can_win(
        Contest { size: meeting.proposals.size, displaces, precedes: meeting.precedes },
        proposal,
      )
    }
  }
}

// A group leaves just one contest.
proof fn contest_decides(meeting: Meeting, group: [Int], contest: Contest) {
  require meeting.has_contest_without(group, contest)
  claim every proposal: Int {
    can_win_without(meeting, group, proposal) == can_win(contest, proposal)
  }

  prove every other: Contest {
    if meeting.has_contest_without(group, other) { other == contest }
  }
}

// So what's found of a group is what the report finds, once its people have been marked absent.
pub proof fn report_agrees(meeting: Meeting, group: [Int], after: Meeting, contest: Contest) {
  require lacks_just(meeting, group, after), after.has_contest_without([], contest)
  claim every proposal: Int {
    can_win_without(meeting, group, proposal) == can_win(contest, proposal)
  }

  contest_decides(meeting, group, contest)
}

spec fn is_noted(
  before: Outlook,
  after: Outlook,
  group: [Int],
  winners: [Int],
  proposal: Int,
) -> Bool {
  if not (0 <= proposal < before.groups.size == after.groups.size) { return false }
  is_changed = winners.has(proposal) != before.winners.has(proposal)
  if is_changed and not (before.groups[proposal] is some(kept) and kept.size <= group.size) {
    after.groups[proposal] is some(found) and found == group
  } else {
    after.groups[proposal] == before.groups[proposal]
  }
}

spec fn loses_nothing(meeting: Meeting, before: Outlook, after: Outlook) -> Bool {
  every group: [Int] {
    if before.covers(meeting, group) { after.covers(meeting, group) }
  }
}

proof fn noting_covers(
  meeting: Meeting,
  limit: Int,
  before: Outlook,
  after: Outlook,
  group: [Int],
  winners: [Int],
) {
  require before.is_true_of(meeting, limit), could_stay_away(meeting, limit, group)
  require every proposal: Int {
    winners.has(proposal) == can_win_without(meeting, group, proposal)
  }

  require after.winners == before.winners, after.groups.size == before.groups.size
  require every proposal in 0..after.groups.size {
    is_noted(before, after, group, winners, proposal)
  }

  claim after.is_true_of(meeting, limit)
  claim after.covers(meeting, group)
  claim loses_nothing(meeting, before, after)
}

spec fn has_more(ballots: [Ballot], group: [Int], person: Int) -> Bool {
  ballots.get(person) is some(ballot)
    and group.count(other => other == person) < ballot.members - ballot.absent
}

// Whether someone earlier with the same ranking is outside the group, and could go instead.
spec fn has_stand_in(ballots: [Ballot], alike: [Int?], group: [Int], person: Int) -> Bool {
  0 <= person < alike.size and alike[person] is some(earlier) and has_more(ballots, group, earlier)
}

spec fn is_next_to_go(ballots: [Ballot], alike: [Int?], group: [Int], person: Int) -> Bool {
  has_more(ballots, group, person) and not has_stand_in(ballots, alike, group, person)
}

// Whether the search comes to this group.
spec fn is_tried(roll: Roll, group: [Int]) -> Bool {
  opaque

  group.size <= roll.largest and every at in 0..group.size {
    (at == 0 or group[at - 1] <= group[at])
      and is_next_to_go(roll.meeting.ballots, roll.alike, group[..at], group[at])
  }
}

// Whether `start` is covered, and so is each group that's tried which goes on from it with someone
// before `next`.
spec fn covers_all_from(roll: Roll, outlook: Outlook, start: [Int], next: Int) -> Bool {
  opaque

  every group: [Int] {
    if is_tried(roll, group)
        and start.is_prefix_of(group)
        and (group.size == start.size or group[start.size] < next) {
      outlook.covers(roll.meeting, group)
    }
  }
}

proof fn next_in_group(roll: Roll, start: [Int], group: [Int]) {
  require is_tried(roll, group), start.is_prefix_of(group), start.size < group.size
  claim start.size < roll.largest
    and (start.last() else 0) <= group[start.size] < roll.meeting.ballots.size
  claim is_next_to_go(roll.meeting.ballots, roll.alike, start, group[start.size])
  claim (start + [group[start.size]]).is_prefix_of(group)
}

proof fn nothing_comes_before(roll: Roll, outlook: Outlook, start: [Int]) {
  require outlook.covers(roll.meeting, start)

  spec next = if start.size >= roll.largest {
    roll.meeting.ballots.size
  } else {
    start.last() else 0
  }

  claim covers_all_from(roll, outlook, start, next)
}

proof fn one_more_is_covered(
  roll: Roll,
  before: Outlook,
  after: Outlook,
  start: [Int],
  person: Int,
) {
  require covers_all_from(roll, before, start, person), loses_nothing(roll.meeting, before, after)
  require if is_next_to_go(roll.meeting.ballots, roll.alike, start, person) {
    covers_all_from(roll, after, start + [person], roll.meeting.ballots.size)
  }

  claim covers_all_from(roll, after, start, person + 1)
}

// Whether `people` are ballots from `first` on, in order, and lack none that anyone present holds.
spec fn has_all_present_from(ballots: [Ballot], people: [Int], first: Int) -> Bool {
  first >= 0
    and (every at in 0..people.size {
      first <= people[at] < ballots.size and every earlier in 0..at { people[earlier] < people[at] }
    })
    and every person in first..ballots.size {
      ballots[person].absent == ballots[person].members or people.has(person)
    }
}

spec fn first_of(roll: Roll, people: [Int]) -> Int { people.first() else roll.meeting.ballots.size }

// No group goes on with someone who is absent already.
proof fn absent_are_covered(roll: Roll, outlook: Outlook, start: [Int], people: [Int], next: Int) {
  require covers_all_from(roll, outlook, start, next)
  require has_all_present_from(roll.meeting.ballots, people, next)
  claim covers_all_from(roll, outlook, start, first_of(roll, people))
}

spec fn vote_alike(ballots: [Ballot], one: [Int], other: [Int]) -> Bool {
  one.size == other.size and every better in 0..max_proposals {
    every worse in 0..max_proposals {
      preferring_among(ballots, one, better, worse)
        == preferring_among(ballots, other, better, worse)
    }
  }
}

proof fn alike_are_covered_together(meeting: Meeting, outlook: Outlook, one: [Int], other: [Int]) {
  require vote_alike(meeting.ballots, one, other), outlook.covers(meeting, one)
  claim outlook.covers(meeting, other)

  prove every challenger in 0..max_proposals {
    every survivor in 0..max_proposals {
      meeting.displaces_without(one, challenger, survivor)
        == meeting.displaces_without(other, challenger, survivor)
    }
  }

  prove every proposal: Int {
    can_win_without(meeting, one, proposal) == can_win_without(meeting, other, proposal)
  }
}

proof fn sorted_group_is_tried(roll: Roll, group: [Int]) {
  require roll.is_right(), could_stay_away(roll.meeting, roll.largest, group), group.is_sorted()
  require every person in group {
    not has_stand_in(roll.meeting.ballots, roll.alike, group, person)
  }

  claim is_tried(roll, group)

  prove every at in 0..group.size {
    is_next_to_go(roll.meeting.ballots, roll.alike, group[..at], group[at])
  } by {
    prove group[at..].count(other => other == group[at]) > 0
    if roll.alike[group[at]] is some(earlier) {
      prove group[at..].count(other => other == earlier) == 0
    }
  }
}

// The heart of it: swapping people for earlier ones with the same ranking changes no vote, and in
// the end gives a group that's tried, once it's put in order.
proof fn no_group_is_missed(roll: Roll, outlook: Outlook, group: [Int]) {
  require roll.is_right(), covers_all_from(roll, outlook, [], roll.meeting.ballots.size)
  require could_stay_away(roll.meeting, roll.largest, group)
  decreases group.sum()
  claim outlook.covers(roll.meeting, group)

  ballots = roll.meeting.ballots
  if group.find_where(person => has_stand_in(ballots, roll.alike, group, person)) is some(at) {
    if roll.alike[group[at]] is some(earlier) {
      swapped = group.with_item_at(at, earlier)
      no_group_is_missed(roll, outlook, swapped)
      alike_are_covered_together(roll.meeting, outlook, swapped, group)
    }
  } else {
    sorted = group.sorted()
    sorted_group_is_tried(roll, sorted)
    if sorted.size > 0 { next_in_group(roll, [], sorted) }
    alike_are_covered_together(roll.meeting, outlook, sorted, group)
  }
}
