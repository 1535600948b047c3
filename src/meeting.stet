// What the secretary enters, and the votes that follow from it.
import ./contest { Contest, Relation, is_one_way, max_proposals, no_pairs }
import ./majority { Majority, Members, Tally }

pub type Names = List<Text> where 1 <= it.size <= max_proposals

// A ranking, and how many members hold it.
pub data Ballot {
  members: Members,
  places: [Int; max_proposals],  // Each proposal's place. Lower is better, and ties are equal.
}

pub data Meeting { proposals: Names, majority: Majority, ballots: List<Ballot>, precedes: Relation }

spec fn preferring(ballots: [Ballot], better: Int, worse: Int) -> Int {
  ballots.sum(ballot => if ballot.places[better] < ballot.places[worse] {
    ballot.members
  } else {
    0
  })
}

// Whether a survivor is only ever displaced by a proposal that more members prefer.
spec fn favors_the_preferred(ballots: [Ballot], displaces: Relation) -> Bool {
  every challenger in 0..max_proposals {
    every survivor in 0..max_proposals {
      if displaces[challenger][survivor] {
        preferring(ballots, challenger, survivor) > preferring(ballots, survivor, challenger)
      }
    }
  }
}

// The proposals' numbers, in the order that they were entered.
pub fn Meeting.numbers(self) -> List<Int> { List.filled_by(@proposals.size, proposal => proposal) }

pub fn Meeting.list_names(self, proposals: [Int]) -> Text {
  proposals.map(proposal => @proposals[proposal]).join(", ")
}

pub fn Meeting.members(self) -> Int { @ballots.sum(ballot => ballot.members) }

// The vote on whether `challenger` should displace `survivor`.
pub fn Meeting.tally(self, challenger: Int, survivor: Int) -> Tally {
  require 0 <= challenger < @proposals.size, 0 <= survivor < @proposals.size
  claim result.in_favor == preferring(@ballots, challenger, survivor)
  claim result.against == preferring(@ballots, survivor, challenger)
  claim result.members == @ballots.sum(ballot => ballot.members)

  var in_favor = 0, against = 0
  for ballot in @ballots {
    if ballot.places[challenger] < ballot.places[survivor] { in_favor += ballot.members }
    if ballot.places[survivor] < ballot.places[challenger] { against += ballot.members }
  }

  Tally { in_favor, against, members: @members() }
}

pub fn Meeting.contest(self) -> Contest {
  claim result.size == @proposals.size and result.precedes == @precedes
  claim every challenger in 0..result.size {
    every survivor in 0..result.size {
      result.displaces[challenger][survivor] == @majority.is_met(@tally(challenger, survivor))
    }
  }

  claim favors_the_preferred(@ballots, result.displaces) and is_one_way(result)

  var displaces = no_pairs
  for challenger in 0..@proposals.size {
    for survivor in 0..@proposals.size {
      displaces[challenger][survivor] = @majority.is_met(@tally(challenger, survivor))
    }
  }

  Contest { size: @proposals.size, displaces, precedes: @precedes }
}
