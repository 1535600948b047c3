// The answer to --absences, and what it takes for that to be right. src/absences.stet finds it.
//
// Absentees are listed by their ballots' numbers, so a shared ballot may be listed more than once.
import ./contest { Contest, can_win }
import ./meeting { Meeting, are_present, lacks_just }

// How many more people might stay away.
pub type Limit = Int where 1 <= it <= 3, "expected 1, 2 or 3"

pub data Outlook {
  winners: List<Int>,           // The proposals that can win now.
  absentees: List<List<Int>?>,  // For each proposal, the fewest that change that, if any do.
}

// Whether these are up to `limit` of those present, and would leave somebody.
pub spec fn could_stay_away(meeting: Meeting, limit: Int, absentees: [Int]) -> Bool {
  are_present(meeting.ballots, absentees)
    and absentees.size <= limit
    and absentees.size < meeting.ballots.sum(ballot => ballot.members - ballot.absent)
}

// Whether a proposal would win some permitted agenda with these absent too.
pub spec fn can_win_without(meeting: Meeting, absentees: [Int], proposal: Int) -> Bool {
  opaque

  any contest: Contest {
    meeting.has_contest_without(absentees, contest) and can_win(contest, proposal)
  }
}

pub spec fn changes(meeting: Meeting, absentees: [Int], proposal: Int) -> Bool {
  can_win_without(meeting, absentees, proposal) != can_win_without(meeting, [], proposal)
}

// Whether the winners are right, and the absentees that are given could stay away to that effect.
pub spec fn Outlook.is_true_of(self, meeting: Meeting, limit: Int) -> Bool {
  @absentees.size == meeting.proposals.size
    and (every proposal: Int {
      @winners.has(proposal) == can_win_without(meeting, [], proposal)
    })
    and every proposal in 0..@absentees.size {
      if @absentees[proposal] is some(absentees) {
        could_stay_away(meeting, limit, absentees) and changes(meeting, absentees, proposal)
      }
    }
}

// Whether each proposal that these absentees change has been given some, and no more than these.
pub spec fn Outlook.covers(self, meeting: Meeting, absentees: [Int]) -> Bool {
  opaque

  every proposal in 0..@absentees.size {
    if changes(meeting, absentees, proposal) {
      @absentees[proposal] is some(found) and found.size <= absentees.size
    }
  }
}

// A list of absentees leaves just one contest.
pub proof fn contest_decides(meeting: Meeting, absentees: [Int], contest: Contest) {
  require meeting.has_contest_without(absentees, contest)
  claim every proposal: Int {
    can_win_without(meeting, absentees, proposal) == can_win(contest, proposal)
  }

  prove every other: Contest {
    if meeting.has_contest_without(absentees, other) { other == contest }
  }
}

// So what's found of some absentees is what the report finds, once they have been marked absent.
pub proof fn report_agrees(meeting: Meeting, absentees: [Int], after: Meeting, contest: Contest) {
  require lacks_just(meeting, absentees, after), after.has_contest_without([], contest)
  claim every proposal: Int {
    can_win_without(meeting, absentees, proposal) == can_win(contest, proposal)
  }

  contest_decides(meeting, absentees, contest)
}

// The fewest people whose absence changes who can win, or none if it stays the same.
pub fn Outlook.fewest(self) -> Int? {
  claim every found in @absentees {
    if found is some(absentees) { result is some(fewest) and fewest <= absentees.size }
  }

  claim if result is some(fewest) {
    any found in @absentees { found is some(absentees) and absentees.size == fewest }
  }

  @absentees.filter_map(absentees => absentees?.size).min()
}
