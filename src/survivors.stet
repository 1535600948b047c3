// Finds who can be the survivor at each point of a meeting, by following the states forward from
// the opening. The possible winners and the possible knockouts are both read from that.
//
// It counts nothing, and holds a challenger's votes against all the possible survivors at once, so
// it's quick enough to repeat for thousands of absences.
part of counting

// A challenger's part of the contest.
type Rivals { displaced: ProposalSet, earlier: ProposalSet }

fn rivals_of(contest: Contest, challenger: Int) -> Rivals {
  proved require contest.has(challenger)
  claim are_rivals_of(contest, challenger, result, contest.size)

  var rivals = Rivals { displaced: 0, earlier: 0 }
  for other in 0..contest.size {
    if contest.displaces[challenger][other] {
      rivals.displaced = including(rivals.displaced, other)
    }

    if contest.precedes[other][challenger] { rivals.earlier = including(rivals.earlier, other) }
  }

  rivals
}

// Those that can be left after a challenger, which displaces `displaced`, meets any of `survivors`.
fn after_vote(survivors: ProposalSet, challenger: Int, displaced: ProposalSet) -> ProposalSet {
  holding = survivors & ~displaced
  if survivors & displaced == 0 { holding } else { including(holding, challenger) }
}

// Holds the votes of each challenger that can come up while just these are waiting.
fn follow(contest: Contest, rivals: [Rivals], waiting: ProposalSet, edit survivors: [ProposalSet]) {
  proved require are_all_rivals(contest, rivals), waiting <= everyone(contest)
  proved require can_all_survive(contest, survivors)
  claim never panics
  claim can_all_survive(contest, survivors)
  claim only_adds(old survivors, survivors, waiting)
  claim every challenger in 0..contest.size { is_followed(contest, survivors, waiting, challenger) }

  before = survivors[waiting]
  for challenger, its in rivals {
    invariant can_all_survive(contest, survivors) and only_adds(old survivors, survivors, waiting)
    invariant every done in 0..challenger { is_followed(contest, survivors, waiting, done) }

    proof overlap_is_shared(waiting, its.earlier)
    if not contains(waiting, challenger) or waiting & its.earlier != 0 { continue }
    rest = without(waiting, challenger)
    after = after_vote(before, challenger, its.displaced)
    proof without_clears_one_bit(waiting, challenger)
    proof votes_are_held_together(contest, waiting, before, challenger, its)
    survivors[rest] |= after
  }
}

// For each set of waiting proposals, those that can have survived until then.
fn possible_survivors(contest: Contest) -> List<ProposalSet> {
  claim never panics
  claim terminates
  claim are_the_survivors(contest, result)

  all = everyone(contest)
  rivals = List.filled_by(contest.size, challenger => rivals_of(contest, challenger))
  var survivors = List<ProposalSet>.filled(all + 1, 0)
  for first in 0..contest.size {
    invariant can_all_survive(contest, survivors) and has_openings(contest, survivors, first)

    if not is_ready(contest, all, first) { continue }
    rest = without(all, first)
    proof opening_is_possible(contest, first)
    proof including_sets_one_bit(survivors[rest], first)
    survivors[rest] = including(survivors[rest], first)
  }

  // Taking a proposal makes a set's number smaller, so a set is complete when its turn comes.
  for waiting in reverse 0..all + 1 {
    // Nothing is found that can't happen, and nothing is missed in the sets that are done.
    invariant can_all_survive(contest, survivors)
    invariant has_openings(contest, survivors, contest.size)
    invariant are_followed_from(contest, survivors, waiting)

    follow(contest, rivals, waiting, edit survivors)
  }

  proof no_survivor_is_missed(contest, survivors)
  survivors
}

// The proposals that win some permitted agenda, in the order that they were listed.
pub fn possible_winners(contest: Contest) -> List<Int> {
  claim never panics
  claim terminates
  claim every proposal: Int { result.has(proposal) == can_win(contest, proposal) }

  survivors = possible_survivors(contest)
  proof last_survivors_are_the_winners(contest)
  List
    .filled_by(contest.size, proposal => proposal)
    .filter(proposal => contains(survivors[0], proposal))
}
