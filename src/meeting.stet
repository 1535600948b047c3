// What the secretary enters, and the votes that follow from it.
import ./contest { Contest, Relation, is_one_way, max_proposals, no_pairs }
import ./majority { Majority, Members, Tally }

pub type Names = List<Text> where 1 <= it.size <= max_proposals

// Each proposal's place in a ranking. Lower is better, and ties are equal.
pub type Places = [Int; max_proposals]

// A ranking, and the members who hold it.
pub data Ballot {
  line: Int,    // Where it is in the file.
  name: Text?,  // The members on an "N members:" line have none.
  members: Members,
  absent: Members = 0,
  places: Places,
} where absent <= members

pub fn Ballot.present(self) -> Members { @members - @absent }

pub fn Ballot.prefers(self, better: Int, worse: Int) -> Bool { @places[better] < @places[worse] }

// How one of its members is listed.
fn Ballot.who(self) -> Text { @name else "line:{@line}" }

pub data Meeting { proposals: Names, majority: Majority, ballots: List<Ballot>, precedes: Relation }

// How many of those present prefer one proposal to another.
spec fn preferring(ballots: [Ballot], better: Int, worse: Int) -> Int {
  ballots.sum(ballot => if ballot.places[better] < ballot.places[worse] {
    ballot.members - ballot.absent
  } else {
    0
  })
}

// Whether a survivor is only ever displaced by a proposal that more of those present prefer.
spec fn favors_the_preferred(ballots: [Ballot], displaces: Relation) -> Bool {
  every challenger in 0..max_proposals {
    every survivor in 0..max_proposals {
      if displaces[challenger][survivor] {
        preferring(ballots, challenger, survivor) > preferring(ballots, survivor, challenger)
      }
    }
  }
}

// The proposals' numbers, in the order that they were entered.
pub fn Meeting.numbers(self) -> List<Int> { List.filled_by(@proposals.size, proposal => proposal) }

pub fn Meeting.list_names(self, proposals: [Int]) -> Text {
  proposals.map(proposal => @proposals[proposal]).join(", ")
}

// A person is known by the number of their ballot, since those who share one are all alike.
pub fn Meeting.list_people(self, people: [Int]) -> Text {
  people.map(person => @ballots[person].who()).join("; ")
}

// The line that lists who is absent, or nothing if everyone is present.
pub fn Meeting.absent_line(self) -> Text {
  var people = List<Int>()
  for person, ballot in @ballots { people.grow_by(ballot.absent, person) }
  if people.is_empty() { "" } else { "Absent: {@list_people(people)}\n" }
}

// Those who are absent are members too.
pub fn Meeting.members(self) -> Int { @ballots.sum(ballot => ballot.members) }

pub fn Meeting.present(self) -> Int { @ballots.sum(ballot => ballot.present()) }

pub fn Meeting.mark_absent(edit self, person: Int) {
  require 0 <= person < @ballots.size, @ballots[person].present() > 0

  @ballots[person].absent += 1
}

// The same meeting with these people absent too.
pub fn Meeting.without(take self, people: [Int]) -> Meeting {
  for person in people { @mark_absent(person) }
  self
}

// The vote on whether `challenger` should displace `survivor`.
pub fn Meeting.tally(self, challenger: Int, survivor: Int) -> Tally {
  require 0 <= challenger < @proposals.size, 0 <= survivor < @proposals.size
  claim result.in_favor == preferring(@ballots, challenger, survivor)
  claim result.against == preferring(@ballots, survivor, challenger)
  claim result.members == @ballots.sum(ballot => ballot.members)

  var in_favor = 0, against = 0
  for ballot in @ballots {
    if ballot.prefers(challenger, survivor) { in_favor += ballot.present() }
    if ballot.prefers(survivor, challenger) { against += ballot.present() }
  }

  Tally { in_favor, against, members: @members() }
}

pub fn Meeting.contest(self) -> Contest {
  claim result.size == @proposals.size and result.precedes == @precedes
  claim every challenger in 0..result.size {
    every survivor in 0..result.size {
      result.displaces[challenger][survivor] == @majority.is_met(@tally(challenger, survivor))
    }
  }

  claim favors_the_preferred(@ballots, result.displaces) and is_one_way(result)

  var displaces = no_pairs
  for challenger in 0..@proposals.size {
    for survivor in 0..@proposals.size {
      displaces[challenger][survivor] = @majority.is_met(@tally(challenger, survivor))
    }
  }

  Contest { size: @proposals.size, displaces, precedes: @precedes }
}
