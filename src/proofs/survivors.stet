// Why following sets of survivors finds each proposal that can survive, and no other.
part of counting

// Whether some start of an agenda leaves just these proposals waiting, and this survivor.
spec fn can_survive(contest: Contest, waiting: ProposalSet, survivor: Int) -> Bool {
  opaque

  any start: [Int] {
    start.size > 0 and leaves(contest, start, waiting) and survivor_of(contest, start) == survivor
  }
}

spec fn are_the_survivors(contest: Contest, survivors: [ProposalSet]) -> Bool {
  survivors.size == everyone(contest) + 1 and every waiting in 0..survivors.size {
    every survivor in 0..max_proposals {
      contains(survivors[waiting], survivor)
        == (contest.has(survivor) and can_survive(contest, waiting, survivor))
    }
  }
}

proof fn survivors_after_vote(survivors: ProposalSet, challenger: Int, displaced: ProposalSet) {
  require 0 <= challenger < max_proposals
  claim every proposal in 0..max_proposals {
    contains(after_vote(survivors, challenger, displaced), proposal)
      == (contains(survivors, proposal) and not contains(displaced, proposal)
        or proposal == challenger and survivors & displaced != 0)
  }
}

// Whether these are a challenger's rivals among the proposals below `limit`.
spec fn are_rivals_of(contest: Contest, challenger: Int, rivals: Rivals, limit: Int) -> Bool {
  contest.has(challenger) and every other in 0..max_proposals {
    contains(rivals.displaced, other) == (other < limit and contest.displaces[challenger][other])
      and contains(rivals.earlier, other) == (other < limit and contest.precedes[other][challenger])
  }
}

spec fn are_all_rivals(contest: Contest, rivals: [Rivals]) -> Bool {
  rivals.size == contest.size and every challenger in 0..contest.size {
    are_rivals_of(contest, challenger, rivals[challenger], contest.size)
  }
}

spec fn can_each_survive(contest: Contest, waiting: ProposalSet, set: ProposalSet) -> Bool {
  every survivor in 0..max_proposals {
    if contains(set, survivor) {
      contest.has(survivor) and can_survive(contest, waiting, survivor)
    }
  }
}

// Whether all that has been found so far can really happen.
spec fn can_all_survive(contest: Contest, survivors: [ProposalSet]) -> Bool {
  survivors.size == everyone(contest) + 1 and every waiting in 0..survivors.size {
    can_each_survive(contest, waiting, survivors[waiting])
  }
}

// Whether nothing that was found is lost, and only the sets below `limit` have changed.
spec fn only_adds(had: [ProposalSet], survivors: [ProposalSet], limit: Int) -> Bool {
  survivors.size == had.size and every waiting in 0..had.size {
    (waiting < limit or survivors[waiting] == had[waiting]) and every survivor in 0..max_proposals {
      if contains(had[waiting], survivor) { contains(survivors[waiting], survivor) }
    }
  }
}

spec fn has_openings(contest: Contest, survivors: [ProposalSet], limit: Int) -> Bool {
  survivors.size == everyone(contest) + 1 and every first in 0..limit {
    if can_take(contest, everyone(contest), first) {
      contains(survivors[without(everyone(contest), first)], first)
    }
  }
}

// Whether `after` has the victor of each vote between a challenger and one of `before`.
spec fn has_victors(
  contest: Contest,
  before: ProposalSet,
  challenger: Int,
  after: ProposalSet,
) -> Bool {
  contest.has(challenger) and every survivor in 0..contest.size {
    if contains(before, survivor) { contains(after, contest.vote(survivor, challenger)) }
  }
}

spec fn is_followed(
  contest: Contest,
  survivors: [ProposalSet],
  waiting: ProposalSet,
  challenger: Int,
) -> Bool {
  waiting < survivors.size
    and if can_take(contest, waiting, challenger) {
      has_victors(contest, survivors[waiting], challenger, survivors[without(waiting, challenger)])
    }
}

spec fn are_followed_from(contest: Contest, survivors: [ProposalSet], lowest: Int) -> Bool {
  lowest >= 0 and every waiting in lowest..everyone(contest) + 1 {
    every challenger in 0..contest.size { is_followed(contest, survivors, waiting, challenger) }
  }
}

proof fn opening_is_possible(contest: Contest, first: Int) {
  require can_take(contest, everyone(contest), first)
  claim can_survive(contest, without(everyone(contest), first), first)

  take_next(contest, [], everyone(contest), first)
}

proof fn victor_can_survive(
  contest: Contest,
  waiting: ProposalSet,
  survivor: Int,
  challenger: Int,
) {
  require contest.has(survivor), can_survive(contest, waiting, survivor)
  require can_take(contest, waiting, challenger)

  spec victor = contest.vote(survivor, challenger)
  claim can_survive(contest, without(waiting, challenger), victor)

  prove every start: [Int] {
    if start.size > 0
        and leaves(contest, start, waiting)
        and survivor_of(contest, start) == survivor {
      can_survive(contest, without(waiting, challenger), victor)
    }
  } by {
    if start.size > 0
        and leaves(contest, start, waiting)
        and survivor_of(contest, start) == survivor {
      take_next(contest, start, waiting, challenger)
      prove survivor_of(contest, start + [challenger]) == victor
    }
  }
}

proof fn votes_are_held_together(
  contest: Contest,
  waiting: ProposalSet,
  before: ProposalSet,
  challenger: Int,
  rivals: Rivals,
) {
  require can_take(contest, waiting, challenger), can_each_survive(contest, waiting, before)
  require are_rivals_of(contest, challenger, rivals, contest.size)

  spec after = after_vote(before, challenger, rivals.displaced)
  claim has_victors(contest, before, challenger, after)
  claim can_each_survive(contest, without(waiting, challenger), after)

  survivors_after_vote(before, challenger, rivals.displaced)
  overlap_is_shared(before, rivals.displaced)
  prove every survivor in 0..contest.size {
    if contains(before, survivor) {
      can_survive(contest, without(waiting, challenger), contest.vote(survivor, challenger))
    }
  } by {
    if contains(before, survivor) { victor_can_survive(contest, waiting, survivor, challenger) }
  }
}

spec fn waiting_after(contest: Contest, start: [Int]) -> ProposalSet {
  last = start.last() else return everyone(contest)
  before = waiting_after(contest, start[..start.size - 1])
  if contest.has(last) { without(before, last) } else { before }
}

proof fn start_can_survive(contest: Contest, start: [Int]) {
  require start.size > 0, is_in_order(contest, start)
  claim leaves(contest, start, waiting_after(contest, start))
  claim contest.has(survivor_of(contest, start))
  claim can_survive(contest, waiting_after(contest, start), survivor_of(contest, start))

  (earlier, next) = (start[..start.size - 1], start[start.size - 1])
  if earlier.size > 0 { start_can_survive(contest, earlier) }

  take_next(contest, earlier, waiting_after(contest, earlier), next)
}

proof fn start_is_followed(contest: Contest, survivors: [ProposalSet], start: [Int]) {
  require has_openings(contest, survivors, contest.size)
  require are_followed_from(contest, survivors, 0)
  require start.size > 0, is_in_order(contest, start)

  spec waiting = waiting_after(contest, start)
  claim waiting < survivors.size and contains(survivors[waiting], survivor_of(contest, start))

  (earlier, next) = (start[..start.size - 1], start[start.size - 1])
  if earlier.size > 0 {
    start_can_survive(contest, earlier)
    start_is_followed(contest, survivors, earlier)
  }

  take_next(contest, earlier, waiting_after(contest, earlier), next)
}

proof fn same_proposals_wait(contest: Contest, start: [Int], one: ProposalSet, other: ProposalSet) {
  require leaves(contest, start, one), leaves(contest, start, other)
  claim one == other
}

proof fn no_survivor_is_missed(contest: Contest, survivors: [ProposalSet]) {
  require can_all_survive(contest, survivors), has_openings(contest, survivors, contest.size)
  require are_followed_from(contest, survivors, 0)
  claim are_the_survivors(contest, survivors)

  prove every start: [Int] {
    every waiting in 0..survivors.size {
      if start.size > 0 and leaves(contest, start, waiting) {
        contains(survivors[waiting], survivor_of(contest, start))
      }
    }
  } by {
    if start.size > 0 and leaves(contest, start, waiting) {
      start_can_survive(contest, start)
      start_is_followed(contest, survivors, start)
      same_proposals_wait(contest, start, waiting, waiting_after(contest, start))
    }
  }
}

proof fn last_survivors_are_the_winners(contest: Contest) {
  claim every proposal in 0..contest.size {
    can_survive(contest, 0, proposal) == can_win(contest, proposal)
  } by {
    agendas = all_lists(contest.size, contest.size)
    if agendas.first_where(agenda => is_won_by(contest, agenda, proposal)) is some(agenda) {
      start_can_survive(contest, agenda)
    }

    if can_survive(contest, 0, proposal) { last_survivor_wins(contest, proposal) }
  }
}

proof fn last_survivor_wins(contest: Contest, survivor: Int) {
  require can_survive(contest, 0, survivor)
  claim can_win(contest, survivor)

  winners_are_counted(contest)
}
