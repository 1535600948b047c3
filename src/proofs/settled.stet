// Why no group need be tried when the margins are wide enough.
part of absences

// Whether a vote has the same result without any group that could stay away.
spec fn never_turns(meeting: Meeting, limit: Int, challenger: Int, survivor: Int) -> Bool {
  opaque

  every group: [Int] {
    if could_stay_away(meeting, limit, group) {
      meeting.displaces_without(group, challenger, survivor)
        == meeting.displaces_without([], challenger, survivor)
    }
  }
}

spec fn no_vote_turns(meeting: Meeting, limit: Int) -> Bool {
  every challenger in 0..meeting.proposals.size {
    every survivor in 0..meeting.proposals.size {
      never_turns(meeting, limit, challenger, survivor)
    }
  }
}

spec fn is_safe_leader(meeting: Meeting, limit: Int, contest: Contest, leader: Int) -> Bool {
  displaces_every_rival(contest, leader) and every rival in 0..contest.size {
    rival == leader or never_turns(meeting, limit, leader, rival)
  }
}

spec fn has_safe_leader(meeting: Meeting, limit: Int, contest: Contest) -> Bool {
  any leader in 0..contest.size { is_safe_leader(meeting, limit, contest, leader) }
}

// A group takes no more votes from a side than that side has.
proof fn group_is_within_side(ballots: [Ballot], group: [Int], better: Int, worse: Int) {
  require are_present(ballots, group), 0 <= better < max_proposals, 0 <= worse < max_proposals
  claim preferring_among(ballots, group, better, worse) <= preferring(ballots, better, worse)

  if ballots.size > 0 {
    last = ballots.size - 1
    rest = group.filter(person => person != last)
    group_is_within_side(ballots[..last], rest, better, worse)
    prove preferring_among(ballots, group, better, worse)
      == preferring_among(ballots[..last], rest, better, worse)
        + if ballots[last].places[better] < ballots[last].places[worse] {
          group.count(other => other == last)
        } else {
          0
        }
  }
}

// Every group leaves a vote between the worst and the best that the challenger could get.
proof fn margin_is_enough(roll: Roll, challenger: Int, survivor: Int) {
  require roll.is_right(), roll.largest >= 0
  require 0 <= challenger < roll.meeting.proposals.size, 0 <= survivor < roll.meeting.proposals.size

  spec (ballots, rule) = (roll.meeting.ballots, roll.meeting.majority)
  spec in_favor = preferring(ballots, challenger, survivor)
  spec against = preferring(ballots, survivor, challenger)
  spec least_for = in_favor - min(in_favor, roll.largest)
  spec least_against = against - min(against, roll.largest)

  require rule.is_reached(least_for, against, roll.members)
    == rule.is_reached(in_favor, least_against, roll.members)

  claim never_turns(roll.meeting, roll.largest, challenger, survivor)

  prove every group: [Int] {
    if are_present(ballots, group) and group.size <= roll.largest {
      roll.meeting.displaces_without(group, challenger, survivor)
        == rule.is_reached(least_for, against, roll.members)
    }
  } by {
    if are_present(ballots, group) and group.size <= roll.largest {
      group_is_within_side(ballots, group, challenger, survivor)
      group_is_within_side(ballots, group, survivor, challenger)
      yes = in_favor - preferring_among(ballots, group, challenger, survivor)
      no = against - preferring_among(ballots, group, survivor, challenger)

      // If the worst carries then so does this, and if this carries then so does the best.
      support_never_hurts(rule, least_for, against, yes, no, roll.members)
      support_never_hurts(rule, yes, no, in_favor, least_against, roll.members)
    }
  }
}

// The results without a group, of the first `count` votes in the grid. The rest are blank.
spec fn results_without(meeting: Meeting, group: [Int], count: Int) -> Relation {
  claim every challenger in 0..max_proposals {
    every survivor in 0..max_proposals {
      result[challenger][survivor]
        == (challenger * max_proposals + survivor < count
          and meeting.displaces_without(group, challenger, survivor))
    }
  }

  if count <= 0 { return no_pairs }
  var results = results_without(meeting, group, count - 1)
  (row, column) = ((count - 1) / max_proposals, (count - 1) % max_proposals)
  if row < max_proposals {
    results[row][column] = meeting.displaces_without(group, row, column)
  }

  results
}

spec fn contest_left_by(meeting: Meeting, group: [Int]) -> Contest {
  claim meeting.has_contest_without(group, result)

  displaces = results_without(meeting, group, max_proposals * max_proposals)
  Contest { size: meeting.proposals.size, displaces, precedes: meeting.precedes }
}

proof fn only_one_displaces(meeting: Meeting, group: [Int], one: Int, other: Int) {
  require 0 <= one < meeting.proposals.size, 0 <= other < meeting.proposals.size
  claim not (meeting.displaces_without(group, one, other)
    and meeting.displaces_without(group, other, one))

  ballots = meeting.ballots
  members = ballots.sum(ballot => ballot.members)
  prove preferring(ballots, one, other) + preferring(ballots, other, one) <= members
}

// A safe leader is the only winner with or without the group. Otherwise the contest is the same.
proof fn settled_never_changes(
  meeting: Meeting,
  limit: Int,
  contest: Contest,
  group: [Int],
  proposal: Int,
) {
  require meeting.has_contest_without([], contest), is_one_way(contest)
  require no_vote_turns(meeting, limit) or has_safe_leader(meeting, limit, contest)
  require could_stay_away(meeting, limit, group)
  claim not changes(meeting, group, proposal)

  after = contest_left_by(meeting, group)
  contest_decides(meeting, [], contest)
  contest_decides(meeting, group, after)
  if range_list(0, contest.size)
        .first_where(leader => is_safe_leader(meeting, limit, contest, leader))
      is some(leader) {
    prove every one in 0..after.size {
      every other in 0..after.size {
        not (after.displaces[one][other] and after.displaces[other][one])
      }
    } by {
      only_one_displaces(meeting, group, one, other)
    }

    strongest_always_wins(contest, leader, proposal)
    strongest_always_wins(after, leader, proposal)
    prove every agenda: [Int] { is_permitted(contest, agenda) == is_permitted(after, agenda) }
    prove agendas_permitted(contest) == agendas_permitted(after)
  } else {
    contest_decides(meeting, group, contest)
  }
}

proof fn settled_is_covered(
  meeting: Meeting,
  limit: Int,
  largest: Int,
  contest: Contest,
  outlook: Outlook,
) {
  require meeting.has_contest_without([], contest), is_one_way(contest)
  require no_vote_turns(meeting, largest) or has_safe_leader(meeting, largest, contest)
  require largest == min(limit, meeting.ballots.sum(ballot => ballot.members - ballot.absent) - 1)
  claim every group: [Int] {
    if could_stay_away(meeting, limit, group) { outlook.covers(meeting, group) }
  } by {
    if could_stay_away(meeting, limit, group) {
      prove every proposal: Int { not changes(meeting, group, proposal) } by {
        settled_never_changes(meeting, largest, contest, group, proposal)
      }
    }
  }
}
