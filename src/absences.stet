// Finds the fewest people whose absence would change whether a proposal can win.
//
// A group of people is a list of their ballots' numbers. Groups are tried in dictionary order, with
// two shortcuts: of those who hold one ranking only the first few are tried, and who can win is
// worked out just once for all the groups that leave every vote with the same result. No group is
// tried if the margins alone show that none could matter.
import ./contest {
  Contest, Relation, agendas_permitted, can_win, displaces_every_rival, is_one_way, is_permitted,
  max_proposals, no_pairs, strongest_always_wins,
}
import ./counting
import ./majority { Tally, support_never_hurts }
import ./meeting { Ballot, Meeting, Places, are_present, lacks_just, preferring, preferring_among }

part proofs/absences, proofs/settled

// How many more people might stay away.
pub type Limit = Int where 1 <= it <= 3, "expected 1, 2 or 3"

pub data Outlook {
  winners: List<Int>,        // The proposals that can win now.
  groups: List<List<Int>?>,  // For each proposal, a smallest group that changes that, if any does.
}

// Whether up to `limit` of those present could stay away as this group, and leave somebody.
pub spec fn could_stay_away(meeting: Meeting, limit: Int, group: [Int]) -> Bool {
  are_present(meeting.ballots, group)
    and group.size <= limit
    and group.size < meeting.ballots.sum(ballot => ballot.members - ballot.absent)
}

// Whether a proposal would win some permitted agenda with this group absent too.
pub spec fn can_win_without(meeting: Meeting, group: [Int], proposal: Int) -> Bool {
  opaque

  any contest: Contest {
    meeting.has_contest_without(group, contest) and can_win(contest, proposal)
  }
}

pub spec fn changes(meeting: Meeting, group: [Int], proposal: Int) -> Bool {
  can_win_without(meeting, group, proposal) != can_win_without(meeting, [], proposal)
}

// Whether the winners are right, and each group that's given could stay away and has its effect.
pub spec fn Outlook.is_true_of(self, meeting: Meeting, limit: Int) -> Bool {
  @groups.size == meeting.proposals.size
    and (every proposal: Int {
      @winners.has(proposal) == can_win_without(meeting, [], proposal)
    })
    and every proposal in 0..@groups.size {
      if @groups[proposal] is some(group) {
        could_stay_away(meeting, limit, group) and changes(meeting, group, proposal)
      }
    }
}

// Whether each proposal that a group changes has been given a group, and one that's no larger.
pub spec fn Outlook.covers(self, meeting: Meeting, group: [Int]) -> Bool {
  opaque

  every proposal in 0..@groups.size {
    if changes(meeting, group, proposal) {
      @groups[proposal] is some(found) and found.size <= group.size
    }
  }
}

// votes[a][b]: how many of those present prefer a to b.
type Votes = [[Int; max_proposals]; max_proposals]

// What stays the same for every group that's tried.
type Roll {
  meeting: read Meeting,
  members: Int,
  votes: Votes,
  // For each ballot, the last one before it with its ranking and someone present.
  alike: List<Int?>,
  largest: Int,  // The size of the largest group.
}

fn votes_of(meeting: Meeting) -> Votes {
  claim are_votes_of(meeting, result)

  var votes: Votes = [[0; max_proposals]; max_proposals]
  for better in 0..meeting.proposals.size {
    for worse in 0..meeting.proposals.size {
      votes[better][worse] = meeting.tally(better, worse).in_favor
    }
  }

  votes
}

fn link_alike(ballots: [Ballot]) -> List<Int?> {
  claim are_alike(ballots, result)

  var alike = List<Int?>(), latest = Map<Places, Int>()
  for person, ballot in ballots {
    invariant every places, last in latest { 0 <= last < person and ballots[last].places == places }

    alike.push(latest.get(ballot.places))
    if ballot.present() > 0 { latest[ballot.places] = person }
  }

  alike
}

fn Roll.votes_without(self, group: [Int], better: Int, worse: Int) -> Int {
  proved require @is_right(), are_present(@meeting.ballots, group)
  proved require 0 <= better < @meeting.proposals.size, 0 <= worse < @meeting.proposals.size
  claim result
    == preferring(@meeting.ballots, better, worse)
      - preferring_among(@meeting.ballots, group, better, worse)

  lost = group.count(person => @meeting.ballots[person].prefers(better, worse))
  @votes[better][worse] - lost
}

// The contest with this group absent too. It takes their votes away, and doesn't count afresh.
fn Roll.contest_without(self, group: [Int]) -> Contest {
  proved require @is_right(), are_present(@meeting.ballots, group)
  claim @meeting.has_contest_without(group, result)

  size = @meeting.proposals.size
  var displaces = no_pairs
  for challenger in 0..size {
    for survivor in 0..size {
      displaces[challenger][survivor] = @meeting.majority.is_met(Tally {
        in_favor: @votes_without(group, challenger, survivor),
        against: @votes_without(group, survivor, challenger),
        members: @members,
      })
    }
  }

  Contest { size, displaces, precedes: @meeting.precedes }
}

// Whether a vote has the same result even if all who stay away are on one side of it.
fn Roll.is_safe(self, challenger: Int, survivor: Int) -> Bool {
  proved require @is_right(), @largest >= 0
  proved require 0 <= challenger < @meeting.proposals.size, 0 <= survivor < @meeting.proposals.size
  claim if result { never_turns(@meeting, @largest, challenger, survivor) } by {
    if result { margin_is_enough(self, challenger, survivor) }
  }

  (in_favor, against) = (@votes[challenger][survivor], @votes[survivor][challenger])
  worst = Tally { in_favor: in_favor - min(in_favor, @largest), against, members: @members }
  best = Tally { in_favor, against: against - min(against, @largest), members: @members }
  @meeting.majority.is_met(worst) == @meeting.majority.is_met(best)
}

// Whether no vote could turn, or else one proposal displaces every rival whoever stays away.
fn Roll.is_settled(self, contest: Contest) -> Bool {
  proved require @is_right(), @largest >= 0, @meeting.has_contest_without([], contest)
  claim if result {
    no_vote_turns(@meeting, @largest) or has_safe_leader(@meeting, @largest, contest)
  }

  all = @meeting.numbers()
  all.all(challenger => all.all(survivor => @is_safe(challenger, survivor)))
    or all.any(leader => all.all(rival => {
      rival == leader or contest.displaces[leader][rival] and @is_safe(leader, rival)
    }))
}

// Whether any of a ballot's members would still be present without this group.
fn Roll.has_one_left(self, group: [Int], person: Int) -> Bool {
  group.count(other => other == person) < @meeting.ballots[person].present()
}

// Whether this person could join the group, and nobody earlier with the same ranking could instead.
fn Roll.is_worth_adding(self, group: [Int], person: Int) -> Bool {
  proved require @is_right(), 0 <= person < @meeting.ballots.size
  claim result == is_next_to_go(@meeting.ballots, @alike, group, person)

  if @alike[person] is some(earlier) and @has_one_left(group, earlier) { return false }
  @has_one_left(group, person)
}

// Keeps the group for each proposal that it changes, unless an earlier one is as small.
fn Outlook.note(edit self, group: [Int], winners: [Int]) {
  claim @winners == old @winners and @groups.size == (old @groups).size
  claim every proposal in 0..@groups.size { is_noted(old self, self, group, winners, proposal) }

  for proposal in 0..@groups.size {
    if winners.has(proposal) == @winners.has(proposal) { continue }
    if @groups[proposal] is some(kept) and kept.size <= group.size { continue }
    @groups[proposal] = copy group
  }
}

// Who can win, for each set of results that has been met so far.
type Known = Map<Relation, List<Int>>

fn try_group(roll: Roll, group: [Int], edit known: Known, edit outlook: Outlook) {
  proved require roll.is_right(), could_stay_away(roll.meeting, roll.largest, group)
  proved require is_known_right(roll.meeting, known), outlook.is_true_of(roll.meeting, roll.largest)
  claim is_known_right(roll.meeting, known) and outlook.is_true_of(roll.meeting, roll.largest)
  claim outlook.covers(roll.meeting, group) and loses_nothing(roll.meeting, old outlook, outlook)

  contest = roll.contest_without(group)
  winners = known.get_or_insert_by(contest.displaces, () => counting.possible_winners(contest))
  proof contest_decides(roll.meeting, group, contest)
  spec before = outlook
  outlook.note(group, winners)
  proof noting_covers(roll.meeting, roll.largest, before, outlook, group, winners)
}

// The ballots that are held by someone who is present. The search never looks at the others.
fn attended(ballots: [Ballot]) -> List<Int> {
  claim has_all_present_from(ballots, result, 0)

  var people = List<Int>()
  for person, ballot in ballots {
    if ballot.present() > 0 { people.push(person) }
  }

  people
}

// Tries this group, and then the larger ones that go on from it with some of `people`.
fn explore(roll: Roll, group: [Int], people: [Int], edit known: Known, edit outlook: Outlook) {
  proved require roll.is_right(), could_stay_away(roll.meeting, roll.largest, group)
  proved require has_all_present_from(roll.meeting.ballots, people, group.last() else 0)
  proved require is_known_right(roll.meeting, known), outlook.is_true_of(roll.meeting, roll.largest)
  claim is_known_right(roll.meeting, known) and outlook.is_true_of(roll.meeting, roll.largest)
  claim loses_nothing(roll.meeting, old outlook, outlook)
  claim covers_all_from(roll, outlook, group, roll.meeting.ballots.size)

  try_group(roll, group, edit known, edit outlook)
  proof nothing_comes_before(roll, outlook, group)
  if group.size >= roll.largest { return }

  for at, person in people {
    // Each group that goes on with someone earlier has been dealt with.
    invariant covers_all_from(roll, outlook, group, first_of(roll, people[at..]))

    spec before = outlook
    if roll.is_worth_adding(group, person) {
      explore(roll, group + [person], people[at..], edit known, edit outlook)
    }

    proof one_more_is_covered(roll, before, outlook, group, person)
    proof absent_are_covered(roll, outlook, group, people[at + 1..], person + 1)
  }
}

// Considers every way in which up to `limit` of those present could stay away, if one remains.
pub fn search(meeting: Meeting, limit: Limit) -> Outlook {
  require meeting.present() > 0
  claim result.is_true_of(meeting, limit)
  claim every group: [Int] {
    if could_stay_away(meeting, limit, group) { result.covers(meeting, group) }
  }

  roll = Roll {
    meeting,
    members: meeting.members(),
    votes: votes_of(meeting),
    alike: link_alike(meeting.ballots),
    largest: min(limit, meeting.present() - 1),
  }

  contest = meeting.contest()
  proof contest_decides(meeting, [], contest)
  var outlook = Outlook {
    winners: counting.possible_winners(contest),
    groups: List.filled(meeting.proposals.size, none),
  }

  if roll.is_settled(contest) {
    proof settled_is_covered(meeting, limit, roll.largest, contest, outlook)
    return outlook
  }

  var known: Known = Map()
  explore(roll, [], attended(meeting.ballots), edit known, edit outlook)
  prove every group: [Int] {
    if could_stay_away(meeting, limit, group) { outlook.covers(meeting, group) }
  } by {
    if could_stay_away(meeting, limit, group) { no_group_is_missed(roll, outlook, group) }
  }

  outlook
}

// The fewest people whose absence changes who can win, or none if it stays the same.
pub fn Outlook.fewest(self) -> Int? {
  claim every found in @groups {
    if found is some(group) { result is some(fewest) and fewest <= group.size }
  }

  claim if result is some(fewest) {
    any found in @groups { found is some(group) and group.size == fewest }
  }

  @groups.filter_map(group => group?.size).min()
}
