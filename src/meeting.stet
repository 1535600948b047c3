// What the secretary enters, and the votes that follow from it.
import ./contest { Contest, Relation, is_one_way, max_proposals, no_pairs }
import ./majority { Majority, Members, Tally }

part proofs/meeting

pub type Names = List<Text> where 1 <= it.size <= max_proposals

// Each proposal's place in a ranking. Lower is better, and ties are equal.
pub type Places = [Int; max_proposals]

// A ranking, and the members who hold it.
pub data Ballot {
  line: Int,    // Where it is in the file.
  name: Text?,  // The members on an "N members:" line have none.
  members: Members,
  absent: Members = 0,
  places: Places,
} where absent <= members

pub fn Ballot.present(self) -> Members { @members - @absent }

pub fn Ballot.prefers(self, better: Int, worse: Int) -> Bool { @places[better] < @places[worse] }

pub data Meeting { proposals: Names, majority: Majority, ballots: List<Ballot>, precedes: Relation }

// How many of those present prefer one proposal to another.
pub spec fn preferring(ballots: [Ballot], better: Int, worse: Int) -> Int {
  ballots.sum(ballot => if ballot.places[better] < ballot.places[worse] {
    ballot.members - ballot.absent
  } else {
    0
  })
}

// How many of these people prefer one proposal to another.
pub spec fn preferring_among(ballots: [Ballot], absentees: [Int], better: Int, worse: Int) -> Int {
  absentees.count(
    person => ballots.get(person) is some(ballot) and ballot.places[better] < ballot.places[worse]
  )
}

// Whether these people are all present, with no ballot given more often than it has members there.
pub spec fn are_present(ballots: [Ballot], absentees: [Int]) -> Bool {
  every person in absentees {
    0 <= person < ballots.size
      and absentees.count(other => other == person)
        <= ballots[person].members - ballots[person].absent
  }
}

// Whether a challenger would have the majority with these people absent too. They cast no vote, and
// are still members.
pub spec fn Meeting.displaces_without(
  self,
  absentees: [Int],
  challenger: Int,
  survivor: Int,
) -> Bool {
  opaque

  0 <= challenger < @proposals.size
    and 0 <= survivor < @proposals.size
    and @majority.is_reached(
      preferring(@ballots, challenger, survivor)
        - preferring_among(@ballots, absentees, challenger, survivor),
      preferring(@ballots, survivor, challenger)
        - preferring_among(@ballots, absentees, survivor, challenger),
      @ballots.sum(ballot => ballot.members),
    )
}

pub spec fn Meeting.has_contest_without(self, absentees: [Int], contest: Contest) -> Bool {
  contest.size == @proposals.size
    and contest.precedes == @precedes
    and every challenger in 0..max_proposals {
      every survivor in 0..max_proposals {
        contest.displaces[challenger][survivor]
          == @displaces_without(absentees, challenger, survivor)
      }
    }
}

// Whether a survivor is only ever displaced by a proposal that more of those present prefer.
spec fn favors_the_preferred(ballots: [Ballot], displaces: Relation) -> Bool {
  every challenger in 0..max_proposals {
    every survivor in 0..max_proposals {
      if displaces[challenger][survivor] {
        preferring(ballots, challenger, survivor) > preferring(ballots, survivor, challenger)
      }
    }
  }
}

// The proposals' numbers, in the order that they were entered.
pub fn Meeting.numbers(self) -> List<Int> { List.filled_by(@proposals.size, proposal => proposal) }

// Those who are absent are members too.
pub fn Meeting.members(self) -> Int { @ballots.sum(ballot => ballot.members) }

pub fn Meeting.present(self) -> Int { @ballots.sum(ballot => ballot.present()) }

pub fn Meeting.mark_absent(edit self, person: Int) {
  require 0 <= person < @ballots.size, @ballots[person].present() > 0
  claim lacks_just(old self, [person], self)

  @ballots[person].absent += 1
}

// Whether `after` has the same members and rules as `before`, and lacks just these people's votes.
pub spec fn lacks_just(before: Meeting, absentees: [Int], after: Meeting) -> Bool {
  after.proposals == before.proposals
    and after.majority == before.majority
    and after.precedes == before.precedes
    and after.ballots.size == before.ballots.size
    and (every person in 0..after.ballots.size {
      after.ballots[person].places == before.ballots[person].places
    })
    and after.ballots.sum(ballot => ballot.members) == before.ballots.sum(ballot => ballot.members)
    and every better in 0..max_proposals {
      every worse in 0..max_proposals {
        preferring(after.ballots, better, worse)
          == preferring(before.ballots, better, worse)
            - preferring_among(before.ballots, absentees, better, worse)
      }
    }
}

// The same meeting with these people absent too.
pub fn Meeting.without(take self, absentees: [Int]) -> Meeting {
  proved require are_present(@ballots, absentees)
  claim lacks_just(old self, absentees, result)

  for at, person in absentees {
    invariant lacks_just(old self, absentees[..at], self)

    @mark_absent(person)
  }

  self
}

// The vote on whether `challenger` should displace `survivor`.
pub fn Meeting.tally(self, challenger: Int, survivor: Int) -> Tally {
  require 0 <= challenger < @proposals.size, 0 <= survivor < @proposals.size
  claim result.in_favor == preferring(@ballots, challenger, survivor)
  claim result.against == preferring(@ballots, survivor, challenger)
  claim result.members == @ballots.sum(ballot => ballot.members)

  var in_favor = 0, against = 0, members = 0
  for ballot in @ballots {
    members += ballot.members
    if ballot.prefers(challenger, survivor) { in_favor += ballot.present() }
    if ballot.prefers(survivor, challenger) { against += ballot.present() }
  }

  Tally { in_favor, against, members }
}

pub fn Meeting.contest(self) -> Contest {
  claim result.size == @proposals.size and result.precedes == @precedes
  claim every challenger in 0..result.size {
    every survivor in 0..result.size {
      result.displaces[challenger][survivor] == @majority.is_met(@tally(challenger, survivor))
    }
  }

  claim @has_contest_without([], result)
  claim favors_the_preferred(@ballots, result.displaces) and is_one_way(result)

  var displaces = no_pairs
  for challenger in 0..@proposals.size {
    invariant @is_filled_to(displaces, challenger, 0)

    for survivor in 0..@proposals.size {
      invariant @is_filled_to(displaces, challenger, survivor)

      displaces[challenger][survivor] = @majority.is_met(@tally(challenger, survivor))
    }
  }

  Contest { size: @proposals.size, displaces, precedes: @precedes }
}
