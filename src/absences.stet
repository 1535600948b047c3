// Finds the fewest people whose absence would change whether a proposal can win.
//
// A group of people is a list of their ballots' numbers. Groups are tried in dictionary order, with
// two shortcuts: of those who hold one ranking only the first few are tried, and who can win is
// worked out just once for all the groups that leave every vote with the same result.
import ./contest { Contest, Relation, max_proposals, no_pairs }
import ./counting
import ./majority { Tally }
import ./meeting { Ballot, Meeting, Places }

// How many more people might stay away.
pub type Limit = Int where 1 <= it <= 3, "expected 1, 2 or 3"

pub data Outlook {
  winners: List<Int>,        // The proposals that can win now.
  groups: List<List<Int>?>,  // For each proposal, a smallest group that changes that, if any does.
}

// votes[a][b]: how many of those present prefer a to b.
type Votes = [[Int; max_proposals]; max_proposals]

// What stays the same for every group that's tried.
type Roll {
  meeting: read Meeting,
  members: Int,
  votes: Votes,
  alike: List<Int?>,  // For each ballot, the last one before it with the same ranking.
  largest: Int,       // The size of the largest group.
}

fn votes_of(meeting: Meeting) -> Votes {
  var votes: Votes = [[0; max_proposals]; max_proposals]
  for better in 0..meeting.proposals.size {
    for worse in 0..meeting.proposals.size {
      votes[better][worse] = meeting.tally(better, worse).in_favor
    }
  }

  votes
}

fn link_alike(ballots: [Ballot]) -> List<Int?> {
  var alike = List<Int?>(), latest = Map<Places, Int>()
  for person, ballot in ballots {
    alike.push(latest.get(ballot.places))
    latest[ballot.places] = person
  }

  alike
}

fn Roll.votes_without(self, group: [Int], better: Int, worse: Int) -> Int {
  lost = group.count(person => @meeting.ballots[person].prefers(better, worse))
  @votes[better][worse] - lost
}

// The contest with this group absent too. It takes their votes away, and doesn't count afresh.
fn Roll.contest_without(self, group: [Int]) -> Contest {
  size = @meeting.proposals.size
  var displaces = no_pairs
  for challenger in 0..size {
    for survivor in 0..size {
      displaces[challenger][survivor] = @meeting.majority.is_met(Tally {
        in_favor: @votes_without(group, challenger, survivor),
        against: @votes_without(group, survivor, challenger),
        members: @members,
      })
    }
  }

  Contest { size, displaces, precedes: @meeting.precedes }
}

// Whether any of a ballot's members would still be present without this group.
fn Roll.has_one_left(self, group: [Int], person: Int) -> Bool {
  group.count(other => other == person) < @meeting.ballots[person].present()
}

// Whether this person could join the group, and nobody earlier with the same ranking could instead.
fn Roll.is_worth_adding(self, group: [Int], person: Int) -> Bool {
  if @alike[person] is some(earlier) and @has_one_left(group, earlier) { return false }
  @has_one_left(group, person)
}

// Keeps the group for each proposal that it changes, unless an earlier one is as small.
fn Outlook.note(edit self, group: [Int], winners: [Int]) {
  for proposal in 0..@groups.size {
    if winners.has(proposal) == @winners.has(proposal) { continue }
    if @groups[proposal] is some(kept) and kept.size <= group.size { continue }
    @groups[proposal] = copy group
  }
}

// Tries this group, and then the larger ones that begin with it. `known` has who can win for each
// set of results that has been met so far.
fn explore(roll: Roll, group: [Int], edit known: Map<Relation, List<Int>>, edit outlook: Outlook) {
  contest = roll.contest_without(group)
  outlook.note(
    group,
    known.get_or_insert_by(contest.displaces, () => counting.possible_winners(contest)),
  )
  if group.size >= roll.largest { return }

  for person in (group.last() else 0)..roll.meeting.ballots.size {
    if roll.is_worth_adding(group, person) {
      explore(roll, group + [person], edit known, edit outlook)
    }
  }
}

// Considers every way in which up to `limit` of those present could stay away, if one remains.
pub fn search(meeting: Meeting, limit: Limit) -> Outlook {
  roll = Roll {
    meeting,
    members: meeting.members(),
    votes: votes_of(meeting),
    alike: link_alike(meeting.ballots),
    largest: min(limit, meeting.present() - 1),
  }

  var known = Map<Relation, List<Int>>()
  var outlook = Outlook {
    winners: counting.possible_winners(meeting.contest()),
    groups: List.filled(meeting.proposals.size, none),
  }

  explore(roll, [], edit known, edit outlook)
  outlook
}

// The fewest people whose absence changes who can win, or none if it stays the same.
pub fn Outlook.fewest(self) -> Int? { @groups.filter_map(group => group?.size).min() }
