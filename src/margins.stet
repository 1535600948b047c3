// Tells from the margins alone that no absences could change who can win, so none need be tried.
import ./contest {
  Contest, Relation, agendas_permitted, displaces_every_rival, is_one_way, is_permitted,
  max_proposals, no_pairs, strongest_always_wins,
}
import ./majority { Tally, support_never_hurts }
import ./meeting { Ballot, Meeting, are_present, preferring, preferring_among }
import ./outlook { changes, contest_decides, could_stay_away }
import ./recount { Recount }

part proofs/margins

pub spec fn changes_nothing(meeting: Meeting, limit: Int) -> Bool {
  every absentees: [Int] {
    every proposal: Int {
      if could_stay_away(meeting, limit, absentees) { not changes(meeting, absentees, proposal) }
    }
  }
}

// Whether a vote has the same result even if all who stay away are on one side of it.
fn vote_cannot_turn(recount: Recount, limit: Size, challenger: Int, survivor: Int) -> Bool {
  proved require 0 <= challenger < recount.meeting.proposals.size
  proved require 0 <= survivor < recount.meeting.proposals.size
  claim if result { never_turns(recount.meeting, limit, challenger, survivor) } by {
    if result {
      margin_is_enough(recount.meeting, limit, challenger, survivor)
    }
  }

  (in_favor, against) = (recount.votes[challenger][survivor], recount.votes[survivor][challenger])
  (rule, members) = (recount.meeting.majority, recount.members)
  worst = Tally { in_favor: in_favor - min(in_favor, limit), against, members }
  best = Tally { in_favor, against: against - min(against, limit), members }
  rule.is_met(worst) == rule.is_met(best)
}

fn no_vote_can_turn(recount: Recount, limit: Size) -> Bool {
  claim if result { no_vote_turns(recount.meeting, limit) }

  all = recount.meeting.numbers()
  all.all(challenger => all.all(survivor => vote_cannot_turn(recount, limit, challenger, survivor)))
}

// Whether a proposal displaces every rival, whoever stays away.
fn keeps_the_lead(recount: Recount, limit: Size, contest: Contest, leader: Int) -> Bool {
  proved require contest.size == recount.meeting.proposals.size, contest.has(leader)
  claim if result { is_lasting_leader(recount.meeting, limit, contest, leader) }

  for rival in 0..contest.size {
    if rival == leader { continue }
    if not contest.displaces[leader][rival] { return false }
    if not vote_cannot_turn(recount, limit, leader, rival) { return false }
  }

  true
}

// Whether the margins show that up to `limit` more absences couldn't change who can win. If they
// don't show it, it may still be so.
pub fn no_absence_matters(recount: Recount, limit: Size, contest: Contest) -> Bool {
  proved require recount.meeting.has_contest_without([], contest), is_one_way(contest)
  claim if result { changes_nothing(recount.meeting, limit) } by {
    if result { margins_decide(recount.meeting, limit, contest) }
  }

  if no_vote_can_turn(recount, limit) { return true }
  for leader in 0..contest.size {
    if keeps_the_lead(recount, limit, contest, leader) { return true }
  }

  false
}
