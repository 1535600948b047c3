// Why no absences need be tried when the margins are wide enough.
part of margins

// Whether a vote has the same result whoever stays away.
spec fn never_turns(meeting: Meeting, limit: Int, challenger: Int, survivor: Int) -> Bool {
  opaque

  every absentees: [Int] {
    if could_stay_away(meeting, limit, absentees) {
      meeting.displaces_without(absentees, challenger, survivor)
        == meeting.displaces_without([], challenger, survivor)
    }
  }
}

spec fn no_vote_turns(meeting: Meeting, limit: Int) -> Bool {
  every challenger in 0..meeting.proposals.size {
    every survivor in 0..meeting.proposals.size {
      never_turns(meeting, limit, challenger, survivor)
    }
  }
}

spec fn is_lasting_leader(meeting: Meeting, limit: Int, contest: Contest, leader: Int) -> Bool {
  displaces_every_rival(contest, leader) and every rival in 0..contest.size {
    rival == leader or never_turns(meeting, limit, leader, rival)
  }
}

spec fn has_lasting_leader(meeting: Meeting, limit: Int, contest: Contest) -> Bool {
  any leader in 0..contest.size { is_lasting_leader(meeting, limit, contest, leader) }
}

// Absentees take no more votes from a side than that side has.
proof fn absentees_are_within_side(ballots: [Ballot], absentees: [Int], better: Int, worse: Int) {
  require are_present(ballots, absentees), 0 <= better < max_proposals, 0 <= worse < max_proposals
  claim preferring_among(ballots, absentees, better, worse) <= preferring(ballots, better, worse)

  if ballots.size > 0 {
    last = ballots.size - 1
    rest = absentees.filter(person => person != last)
    absentees_are_within_side(ballots[..last], rest, better, worse)
    prove preferring_among(ballots, absentees, better, worse)
      == preferring_among(ballots[..last], rest, better, worse)
        + if ballots[last].places[better] < ballots[last].places[worse] {
          absentees.count(other => other == last)
        } else {
          0
        }
  }
}

// Any absentees leave a vote between the worst and the best that the challenger could get.
proof fn margin_is_enough(meeting: Meeting, limit: Int, challenger: Int, survivor: Int) {
  require limit >= 0
  require 0 <= challenger < meeting.proposals.size, 0 <= survivor < meeting.proposals.size

  spec (ballots, rule) = (meeting.ballots, meeting.majority)
  spec members = ballots.sum(ballot => ballot.members)
  spec in_favor = preferring(ballots, challenger, survivor)
  spec against = preferring(ballots, survivor, challenger)
  spec least_for = in_favor - min(in_favor, limit)
  spec least_against = against - min(against, limit)

  require rule.is_reached(least_for, against, members)
    == rule.is_reached(in_favor, least_against, members)

  claim never_turns(meeting, limit, challenger, survivor)

  prove every absentees: [Int] {
    if are_present(ballots, absentees) and absentees.size <= limit {
      meeting.displaces_without(absentees, challenger, survivor)
        == rule.is_reached(least_for, against, members)
    }
  } by {
    if are_present(ballots, absentees) and absentees.size <= limit {
      absentees_are_within_side(ballots, absentees, challenger, survivor)
      absentees_are_within_side(ballots, absentees, survivor, challenger)  // The other side too.
      yes = in_favor - preferring_among(ballots, absentees, challenger, survivor)
      no = against - preferring_among(ballots, absentees, survivor, challenger)

      // If the worst carries then so does this.
      support_never_hurts(rule, least_for, against, yes, no, members)

      // If this carries then so does the best.
      support_never_hurts(rule, yes, no, in_favor, least_against, members)
    }
  }
}

// The results without these absentees, of the first `count` votes in the grid. The rest are blank.
spec fn results_without(meeting: Meeting, absentees: [Int], count: Int) -> Relation {
  claim every challenger in 0..max_proposals {
    every survivor in 0..max_proposals {
      result[challenger][survivor]
        == (challenger * max_proposals + survivor < count
          and meeting.displaces_without(absentees, challenger, survivor))
    }
  }

  if count <= 0 { return no_pairs }
  var results = results_without(meeting, absentees, count - 1)
  (row, column) = ((count - 1) / max_proposals, (count - 1) % max_proposals)
  if row < max_proposals {
    results[row][column] = meeting.displaces_without(absentees, row, column)
  }

  results
}

spec fn contest_left_by(meeting: Meeting, absentees: [Int]) -> Contest {
  claim meeting.has_contest_without(absentees, result)

  displaces = results_without(meeting, absentees, max_proposals * max_proposals)
  Contest { size: meeting.proposals.size, displaces, precedes: meeting.precedes }
}

proof fn only_one_displaces(meeting: Meeting, absentees: [Int], one: Int, other: Int) {
  require 0 <= one < meeting.proposals.size, 0 <= other < meeting.proposals.size
  claim not (meeting.displaces_without(absentees, one, other)
    and meeting.displaces_without(absentees, other, one))

  ballots = meeting.ballots
  members = ballots.sum(ballot => ballot.members)
  prove preferring(ballots, one, other) + preferring(ballots, other, one) <= members
}

// A lasting leader is the only winner, whoever stays away. Otherwise the contest is the same.
proof fn winners_never_change(
  meeting: Meeting,
  limit: Int,
  contest: Contest,
  absentees: [Int],
  proposal: Int,
) {
  require meeting.has_contest_without([], contest), is_one_way(contest)
  require no_vote_turns(meeting, limit) or has_lasting_leader(meeting, limit, contest)
  require could_stay_away(meeting, limit, absentees)
  claim not changes(meeting, absentees, proposal)

  after = contest_left_by(meeting, absentees)
  contest_decides(meeting, [], contest)
  contest_decides(meeting, absentees, after)
  if range_list(0, contest.size)
        .first_where(leader => is_lasting_leader(meeting, limit, contest, leader))
      is some(leader) {
    prove every one in 0..after.size {
      every other in 0..after.size {
        not (after.displaces[one][other] and after.displaces[other][one])
      }
    } by {
      only_one_displaces(meeting, absentees, one, other)
    }

    strongest_always_wins(contest, leader, proposal)
    strongest_always_wins(after, leader, proposal)
    prove agendas_permitted(contest) == agendas_permitted(after)
  } else {
    contest_decides(meeting, absentees, contest)
  }
}

proof fn margins_decide(meeting: Meeting, limit: Int, contest: Contest) {
  require meeting.has_contest_without([], contest), is_one_way(contest)
  require no_vote_turns(meeting, limit) or has_lasting_leader(meeting, limit, contest)
  claim changes_nothing(meeting, limit)

  prove every absentees: [Int] {
    every proposal: Int {
      if could_stay_away(meeting, limit, absentees) { not changes(meeting, absentees, proposal) }
    }
  } by {
    if could_stay_away(meeting, limit, absentees) {
      winners_never_change(meeting, limit, contest, absentees, proposal)
    }
  }
}
