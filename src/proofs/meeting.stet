// Why the contest has the votes of those present, and an absent member's ranking changes none.
part of meeting

// Whether the votes are filled in as far as this pair, and the rest are blank.
spec fn Meeting.is_filled_to(self, displaces: Relation, row: Int, column: Int) -> Bool {
  every challenger in 0..max_proposals {
    every survivor in 0..max_proposals {
      is_done = challenger < row or challenger == row and survivor < column
      displaces[challenger][survivor] == (is_done and @displaces_without([], challenger, survivor))
    }
  }
}

// Whether these differ only in rankings that nobody present holds.
spec fn differ_only_in_the_absent(one: [Ballot], other: [Ballot]) -> Bool {
  one.size == other.size and every person in 0..one.size {
    (ballot, twin) = (one[person], other[person])
    ballot.members == twin.members
      and ballot.absent == twin.absent
      and (ballot.absent == ballot.members or ballot.places == twin.places)
  }
}

proof fn same_votes(one: [Ballot], other: [Ballot], better: Int, worse: Int) {
  require differ_only_in_the_absent(one, other)
  require 0 <= better < max_proposals, 0 <= worse < max_proposals
  claim preferring(one, better, worse) == preferring(other, better, worse)
  claim one.sum(ballot => ballot.members) == other.sum(ballot => ballot.members)

  if one.size > 0 {
    same_votes(one[..one.size - 1], other[..other.size - 1], better, worse)
  }
}

pub proof fn absent_ranking_is_ignored(
  one: Meeting,
  other: Meeting,
  challenger: Int,
  survivor: Int,
) {
  require one.proposals == other.proposals, one.majority == other.majority
  require differ_only_in_the_absent(one.ballots, other.ballots)
  require 0 <= challenger < one.proposals.size, 0 <= survivor < one.proposals.size
  claim one.tally(challenger, survivor) == other.tally(challenger, survivor)
  claim one.contest().displaces[challenger][survivor]
    == other.contest().displaces[challenger][survivor]

  same_votes(one.ballots, other.ballots, challenger, survivor)
  same_votes(one.ballots, other.ballots, survivor, challenger)
}

// A challenger with fewer votes than a stated number never displaces the survivor, whoever is
// absent. The report and a replay use the contest without `[]`, and --absences uses it without each
// list of absentees.
pub proof fn too_few_votes_never_displace(
  meeting: Meeting,
  absentees: [Int],
  contest: Contest,
  challenger: Int,
  survivor: Int,
) {
  require meeting.has_contest_without(absentees, contest),
    contest.has(challenger),
    contest.has(survivor)
  claim if meeting.majority is :votes(needed) and contest.displaces[challenger][survivor] {
    preferring(meeting.ballots, challenger, survivor)
        - preferring_among(meeting.ballots, absentees, challenger, survivor)
      >= needed
  }
}
