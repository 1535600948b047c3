// Holds the votes again with more members absent, without going through every ballot each time.
import ./contest { Contest, max_proposals, no_pairs }
import ./majority { Tally }
import ./meeting { Meeting, are_present, preferring, preferring_among }

// votes[a][b]: how many of those present prefer a to b.
pub type Votes = [[Int; max_proposals]; max_proposals]

pub spec fn are_votes_of(meeting: Meeting, votes: Votes) -> Bool {
  every better in 0..meeting.proposals.size {
    every worse in 0..meeting.proposals.size {
      votes[better][worse] == preferring(meeting.ballots, better, worse)
    }
  }
}

// A meeting's totals, from which absentees' votes can be taken away.
pub type Recount {
  pub readonly meeting: read Meeting,
  pub readonly members: Int,
  pub readonly votes: Votes,
}
  claim @members == @meeting.ballots.sum(ballot => ballot.members)
  claim are_votes_of(@meeting, @votes)

fn votes_of(meeting: Meeting) -> Votes {
  claim are_votes_of(meeting, result)

  var votes: Votes = [[0; max_proposals]; max_proposals]
  for better in 0..meeting.proposals.size {
    for worse in 0..meeting.proposals.size {
      votes[better][worse] = meeting.tally(better, worse).in_favor
    }
  }

  votes
}

pub fn Recount.of(meeting: Meeting) -> Recount {
  claim identical(result.meeting, meeting)

  Recount { meeting, members: meeting.members(), votes: votes_of(meeting) }
}

fn Recount.votes_without(self, absentees: [Int], better: Int, worse: Int) -> Int {
  proved require are_present(@meeting.ballots, absentees)
  proved require 0 <= better < @meeting.proposals.size, 0 <= worse < @meeting.proposals.size
  claim result
    == preferring(@meeting.ballots, better, worse)
      - preferring_among(@meeting.ballots, absentees, better, worse)

  lost = absentees.count(person => @meeting.ballots[person].prefers(better, worse))
  @votes[better][worse] - lost
}

// The contest with these absent too.
pub fn Recount.contest_without(self, absentees: [Int]) -> Contest {
  proved require are_present(@meeting.ballots, absentees)
  claim @meeting.has_contest_without(absentees, result)

  size = @meeting.proposals.size
  var displaces = no_pairs
  for challenger in 0..size {
    for survivor in 0..size {
      displaces[challenger][survivor] = @meeting.majority.is_met(Tally {
        in_favor: @votes_without(absentees, challenger, survivor),
        against: @votes_without(absentees, survivor, challenger),
        members: @members,
      })
    }
  }

  Contest { size, displaces, precedes: @meeting.precedes }
}
