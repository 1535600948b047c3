// Finds the fewest people whose absence would change whether a proposal can win.
//
// Lists of absentees are tried in dictionary order, with two shortcuts: of those who hold one
// ranking only the first few are tried, and who can win is worked out just once for all the lists
// that leave every vote with the same result. No list is tried if the margins alone show that none
// could matter.
import ./contest {
  Contest, Relation, agendas_permitted, can_win, displaces_every_rival, is_one_way, is_permitted,
  max_proposals, no_pairs, strongest_always_wins,
}
import ./counting
import ./majority { Tally, support_never_hurts }
import ./meeting { Ballot, Meeting, Places, are_present, preferring, preferring_among }
import ./outlook { Limit, Outlook, can_win_without, changes, contest_decides, could_stay_away }

part proofs/absences, proofs/settled

// votes[a][b]: how many of those present prefer a to b.
type Votes = [[Int; max_proposals]; max_proposals]

// What stays the same whoever is tried.
type Roll {
  meeting: read Meeting,
  members: Int,
  votes: Votes,
  // For each ballot, the last one before it with its ranking and someone present.
  alike: List<Int?>,
  most_absent: Int,  // The limit, or fewer if it would leave nobody.
}

fn votes_of(meeting: Meeting) -> Votes {
  claim are_votes_of(meeting, result)

  var votes: Votes = [[0; max_proposals]; max_proposals]
  for better in 0..meeting.proposals.size {
    for worse in 0..meeting.proposals.size {
      votes[better][worse] = meeting.tally(better, worse).in_favor
    }
  }

  votes
}

fn link_alike(ballots: [Ballot]) -> List<Int?> {
  claim are_alike(ballots, result)

  var alike = List<Int?>(), latest = Map<Places, Int>()
  for person, ballot in ballots {
    invariant every places, last in latest { 0 <= last < person and ballots[last].places == places }

    alike.push(latest.get(ballot.places))
    if ballot.present() > 0 { latest[ballot.places] = person }
  }

  alike
}

fn Roll.votes_without(self, absentees: [Int], better: Int, worse: Int) -> Int {
  proved require @is_right(), are_present(@meeting.ballots, absentees)
  proved require 0 <= better < @meeting.proposals.size, 0 <= worse < @meeting.proposals.size
  claim result
    == preferring(@meeting.ballots, better, worse)
      - preferring_among(@meeting.ballots, absentees, better, worse)

  lost = absentees.count(person => @meeting.ballots[person].prefers(better, worse))
  @votes[better][worse] - lost
}

// The contest with these absent too. It takes their votes away, and doesn't count afresh.
fn Roll.contest_without(self, absentees: [Int]) -> Contest {
  proved require @is_right(), are_present(@meeting.ballots, absentees)
  claim @meeting.has_contest_without(absentees, result)

  size = @meeting.proposals.size
  var displaces = no_pairs
  for challenger in 0..size {
    for survivor in 0..size {
      displaces[challenger][survivor] = @meeting.majority.is_met(Tally {
        in_favor: @votes_without(absentees, challenger, survivor),
        against: @votes_without(absentees, survivor, challenger),
        members: @members,
      })
    }
  }

  Contest { size, displaces, precedes: @meeting.precedes }
}

// Whether a vote has the same result even if all who stay away are on one side of it.
fn Roll.vote_cannot_turn(self, challenger: Int, survivor: Int) -> Bool {
  proved require @is_right(), @most_absent >= 0
  proved require 0 <= challenger < @meeting.proposals.size, 0 <= survivor < @meeting.proposals.size
  claim if result { never_turns(@meeting, @most_absent, challenger, survivor) } by {
    if result { margin_is_enough(self, challenger, survivor) }
  }

  (in_favor, against) = (@votes[challenger][survivor], @votes[survivor][challenger])
  worst = Tally { in_favor: in_favor - min(in_favor, @most_absent), against, members: @members }
  best = Tally { in_favor, against: against - min(against, @most_absent), members: @members }
  @meeting.majority.is_met(worst) == @meeting.majority.is_met(best)
}

// Whether no vote could turn, or else one proposal displaces every rival whoever stays away.
fn Roll.no_absence_matters(self, contest: Contest) -> Bool {
  proved require @is_right(), @most_absent >= 0, @meeting.has_contest_without([], contest)
  claim if result {
    no_vote_turns(@meeting, @most_absent) or has_lasting_leader(@meeting, @most_absent, contest)
  }

  all = @meeting.numbers()
  all.all(challenger => all.all(survivor => @vote_cannot_turn(challenger, survivor)))
    or all.any(leader => all.all(rival => {
      rival == leader or contest.displaces[leader][rival] and @vote_cannot_turn(leader, rival)
    }))
}

// Whether any of a ballot's members would still be present without these absentees.
fn Roll.has_one_left(self, absentees: [Int], person: Int) -> Bool {
  absentees.count(other => other == person) < @meeting.ballots[person].present()
}

// Whether this person could join the absentees, and nobody earlier with the same ranking could
// instead.
fn Roll.is_worth_adding(self, absentees: [Int], person: Int) -> Bool {
  proved require @is_right(), 0 <= person < @meeting.ballots.size
  claim result == is_next_to_go(@meeting.ballots, @alike, absentees, person)

  if @alike[person] is some(earlier) and @has_one_left(absentees, earlier) { return false }
  @has_one_left(absentees, person)
}

// Keeps these absentees for each proposal that they change, unless as few were found earlier.
fn note(edit outlook: Outlook, absentees: [Int], winners: [Int]) {
  claim outlook.winners == old outlook.winners
    and outlook.absentees.size == (old outlook.absentees).size
  claim every proposal in 0..outlook.absentees.size {
    is_noted(old outlook, outlook, absentees, winners, proposal)
  }

  for proposal in 0..outlook.absentees.size {
    if winners.has(proposal) == outlook.winners.has(proposal) { continue }
    if outlook.absentees[proposal] is some(kept) and kept.size <= absentees.size { continue }
    outlook.absentees[proposal] = copy absentees
  }
}

// Who can win, for each set of results that has been met so far.
type WinnersCache = Map<Relation, List<Int>>

fn try_absentees(roll: Roll, absentees: [Int], edit cache: WinnersCache, edit outlook: Outlook) {
  proved require roll.is_right(), could_stay_away(roll.meeting, roll.most_absent, absentees)
  proved require is_cache_right(roll.meeting, cache),
    outlook.is_true_of(roll.meeting, roll.most_absent)
  claim is_cache_right(roll.meeting, cache) and outlook.is_true_of(roll.meeting, roll.most_absent)
  claim outlook.covers(roll.meeting, absentees)
    and loses_nothing(roll.meeting, old outlook, outlook)

  contest = roll.contest_without(absentees)
  winners = cache.get_or_insert_by(contest.displaces, () => counting.possible_winners(contest))
  proof contest_decides(roll.meeting, absentees, contest)
  spec before = outlook
  note(edit outlook, absentees, winners)
  proof noting_covers(roll.meeting, roll.most_absent, before, outlook, absentees, winners)
}

// The ballots that are held by someone who is present. The search never looks at the others.
fn attended_ballots(ballots: [Ballot]) -> List<Int> {
  claim has_all_present_from(ballots, result, 0)

  var candidates = List<Int>()
  for person, ballot in ballots {
    if ballot.present() > 0 { candidates.push(person) }
  }

  candidates
}

// Tries these absentees, and then the longer lists that go on from them with some of `candidates`.
fn explore(
  roll: Roll,
  absentees: [Int],
  candidates: [Int],
  edit cache: WinnersCache,
  edit outlook: Outlook,
) {
  proved require roll.is_right(), could_stay_away(roll.meeting, roll.most_absent, absentees)
  proved require has_all_present_from(roll.meeting.ballots, candidates, absentees.last() else 0)
  proved require is_cache_right(roll.meeting, cache),
    outlook.is_true_of(roll.meeting, roll.most_absent)
  claim is_cache_right(roll.meeting, cache) and outlook.is_true_of(roll.meeting, roll.most_absent)
  claim loses_nothing(roll.meeting, old outlook, outlook)
  claim covers_all_from(roll, outlook, absentees, roll.meeting.ballots.size)

  try_absentees(roll, absentees, edit cache, edit outlook)
  proof nothing_comes_before(roll, outlook, absentees)
  if absentees.size >= roll.most_absent { return }

  for at, person in candidates {
    // Each list that goes on with someone earlier has been dealt with.
    invariant covers_all_from(roll, outlook, absentees, first_of(roll, candidates[at..]))

    spec before = outlook
    if roll.is_worth_adding(absentees, person) {
      explore(roll, absentees + [person], candidates[at..], edit cache, edit outlook)
    }

    proof one_more_is_covered(roll, before, outlook, absentees, person)
    proof absent_are_covered(roll, outlook, absentees, candidates[at + 1..], person + 1)
  }
}

// Considers every way in which up to `limit` of those present could stay away, if one remains.
pub fn search(meeting: Meeting, limit: Limit) -> Outlook {
  require meeting.present() > 0
  claim result.is_true_of(meeting, limit)
  claim every absentees: [Int] {
    if could_stay_away(meeting, limit, absentees) { result.covers(meeting, absentees) }
  }

  roll = Roll {
    meeting,
    members: meeting.members(),
    votes: votes_of(meeting),
    alike: link_alike(meeting.ballots),
    most_absent: min(limit, meeting.present() - 1),
  }

  contest = meeting.contest()
  proof contest_decides(meeting, [], contest)
  var outlook = Outlook {
    winners: counting.possible_winners(contest),
    absentees: List.filled(meeting.proposals.size, none),
  }

  if roll.no_absence_matters(contest) {
    proof no_change_is_covered(meeting, limit, roll.most_absent, contest, outlook)
    return outlook
  }

  var cache: WinnersCache = Map()
  explore(roll, [], attended_ballots(meeting.ballots), edit cache, edit outlook)
  prove every absentees: [Int] {
    if could_stay_away(meeting, limit, absentees) { outlook.covers(meeting, absentees) }
  } by {
    if could_stay_away(meeting, limit, absentees) {
      no_absentees_are_missed(roll, outlook, absentees)
    }
  }

  outlook
}
