import ./samples { circle_of_three }

fn ballot(members: Members, places: [Int]) -> Ballot {
  var all_places = [0; max_proposals]
  for proposal, place in places { all_places[proposal] = place }
  Ballot { line: 1, name: none, members, places: all_places }
}

fn meeting_of(ballots: [Ballot]) -> Meeting {
  simple = Majority.share(majority.over_half)
  Meeting { proposals: ["A", "B", "C"], majority: simple, ballots, precedes: no_pairs }
}

test "members vote as they ranked, and abstain on a tie" {
  meeting = meeting_of([ballot(4, [0, 1, 2]), ballot(3, [1, 0, 0]), ballot(2, [0, 0, 1])])
  expect meeting.tally(0, 1) == Tally { in_favor: 4, against: 3, members: 9 }
  expect meeting.tally(2, 1) == Tally { in_favor: 0, against: 6, members: 9 }
}

test "three rotated rankings make a circle" {
  meeting = meeting_of([ballot(1, [0, 1, 2]), ballot(1, [2, 0, 1]), ballot(1, [1, 2, 0])])
  expect meeting.contest() == circle_of_three([])
}

test "an absent member casts no vote, and is still a member" {
  var meeting = meeting_of([ballot(2, [0, 1, 2]), ballot(1, [1, 0, 2])])
  meeting.mark_absent(0)
  expect meeting.tally(0, 1) == Tally { in_favor: 1, against: 1, members: 3 }
  expect meeting.members() == 3 and meeting.present() == 2
}
