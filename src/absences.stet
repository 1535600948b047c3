// Finds the fewest people whose absence would change whether a proposal can win.
//
// Lists of absentees are tried in dictionary order, with two shortcuts: of those who hold one
// ranking only the first few are tried, and who can win is worked out just once for all the lists
// that leave every vote with the same result. No list is tried if the margins alone show that none
// could matter.
import ./contest { Contest, Relation, can_win, max_proposals }
import ./counting
import ./margins
import ./meeting { Ballot, Meeting, Places, preferring_among }
import ./outlook { Limit, Outlook, can_win_without, contest_decides, could_stay_away }
import ./recount { Recount }

part proofs/absences

// What stays the same throughout a search.
type Plan {
  recount: Recount,
  // For each ballot, the last one before it with its ranking and someone present.
  alike: List<Int?>,
  most_absent: Size,  // The limit, or fewer if it would leave nobody.
}

fn Plan.meeting(self) -> read Meeting { @recount.meeting }

fn link_alike(ballots: [Ballot]) -> List<Int?> {
  claim are_alike(ballots, result)

  var alike = List<Int?>(), latest = Map<Places, Int>()
  for person, ballot in ballots {
    invariant every places, last in latest { 0 <= last < person and ballots[last].places == places }

    alike.push(latest.get(ballot.places))
    if ballot.present() > 0 { latest[ballot.places] = person }
  }

  alike
}

// Whether any of a ballot's members would still be present without these absentees.
fn Plan.has_one_left(self, absentees: [Int], person: Int) -> Bool {
  absentees.count(other => other == person) < @meeting().ballots[person].present()
}

// Whether this person could join the absentees, and nobody earlier with the same ranking could
// instead.
fn Plan.is_worth_adding(self, absentees: [Int], person: Int) -> Bool {
  proved require @is_right(), 0 <= person < @meeting().ballots.size
  claim result == is_next_to_go(@meeting().ballots, @alike, absentees, person)

  if @alike[person] is some(earlier) and @has_one_left(absentees, earlier) { return false }
  @has_one_left(absentees, person)
}

// Keeps these absentees for each proposal that they change, unless as few were found earlier.
fn note(edit outlook: Outlook, absentees: [Int], winners: [Int]) {
  claim outlook.winners == old outlook.winners
    and outlook.absentees.size == (old outlook.absentees).size
  claim every proposal in 0..outlook.absentees.size {
    is_noted(old outlook, outlook, absentees, winners, proposal)
  }

  for proposal in 0..outlook.absentees.size {
    if winners.has(proposal) == outlook.winners.has(proposal) { continue }
    if outlook.absentees[proposal] is some(kept) and kept.size <= absentees.size { continue }
    outlook.absentees[proposal] = copy absentees
  }
}

// Who can win, for each set of results that has been met so far.
type WinnersCache = Map<Relation, List<Int>>

fn try_absentees(plan: Plan, absentees: [Int], edit cache: WinnersCache, edit outlook: Outlook) {
  proved require plan.is_right(), could_stay_away(plan.meeting(), plan.most_absent, absentees)
  proved require is_cache_right(plan.meeting(), cache),
    outlook.is_true_of(plan.meeting(), plan.most_absent)
  claim is_cache_right(plan.meeting(), cache)
    and outlook.is_true_of(plan.meeting(), plan.most_absent)
  claim outlook.covers(plan.meeting(), absentees)
    and loses_nothing(plan.meeting(), old outlook, outlook)

  contest = plan.recount.contest_without(absentees)
  winners = cache.get_or_insert_by(contest.displaces, () => counting.possible_winners(contest))
  proof contest_decides(plan.meeting(), absentees, contest)
  spec before = outlook
  note(edit outlook, absentees, winners)
  proof noting_covers(plan.meeting(), plan.most_absent, before, outlook, absentees, winners)
}

// The ballots that are held by someone who is present. The search never looks at the others.
fn attended_ballots(ballots: [Ballot]) -> List<Int> {
  claim has_all_present_from(ballots, result, 0)

  var candidates = List<Int>()
  for person, ballot in ballots {
    if ballot.present() > 0 { candidates.push(person) }
  }

  candidates
}

// Tries these absentees, and then the longer lists that go on from them with some of `candidates`.
fn explore(
  plan: Plan,
  absentees: [Int],
  candidates: [Int],
  edit cache: WinnersCache,
  edit outlook: Outlook,
) {
  proved require plan.is_right(), could_stay_away(plan.meeting(), plan.most_absent, absentees)
  proved require has_all_present_from(plan.meeting().ballots, candidates, absentees.last() else 0)
  proved require is_cache_right(plan.meeting(), cache),
    outlook.is_true_of(plan.meeting(), plan.most_absent)
  claim is_cache_right(plan.meeting(), cache)
    and outlook.is_true_of(plan.meeting(), plan.most_absent)
  claim loses_nothing(plan.meeting(), old outlook, outlook)
  claim covers_all_from(plan, outlook, absentees, plan.meeting().ballots.size)

  try_absentees(plan, absentees, edit cache, edit outlook)
  proof nothing_comes_before(plan, outlook, absentees)
  if absentees.size >= plan.most_absent { return }

  for at, person in candidates {
    // Each list that goes on with someone earlier has been dealt with.
    invariant covers_all_from(plan, outlook, absentees, first_of(plan, candidates[at..]))

    spec before = outlook
    if plan.is_worth_adding(absentees, person) {
      explore(plan, absentees + [person], candidates[at..], edit cache, edit outlook)
    }

    proof one_more_is_covered(plan, before, outlook, absentees, person)
    proof absent_are_covered(plan, outlook, absentees, candidates[at + 1..], person + 1)
  }
}

// Considers every way in which up to `limit` of those present could stay away, if one remains.
pub fn search(meeting: Meeting, limit: Limit) -> Outlook {
  require meeting.present() > 0
  claim result.is_true_of(meeting, limit)
  claim every absentees: [Int] {
    if could_stay_away(meeting, limit, absentees) { result.covers(meeting, absentees) }
  }

  plan = Plan {
    recount: Recount.of(meeting),
    alike: link_alike(meeting.ballots),
    most_absent: min(limit, meeting.present() - 1),
  }

  contest = meeting.contest()
  proof contest_decides(meeting, [], contest)
  var outlook = Outlook {
    winners: counting.possible_winners(contest),
    absentees: List.filled(meeting.proposals.size, none),
  }

  if margins.no_absence_matters(plan.recount, plan.most_absent, contest) { return outlook }

  var cache: WinnersCache = Map()
  explore(plan, [], attended_ballots(meeting.ballots), edit cache, edit outlook)
  prove every absentees: [Int] {
    if could_stay_away(meeting, limit, absentees) { outlook.covers(meeting, absentees) }
  } by {
    if could_stay_away(meeting, limit, absentees) {
      no_absentees_are_missed(plan, outlook, absentees)
    }
  }

  outlook
}
