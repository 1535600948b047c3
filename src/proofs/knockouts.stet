// Why following the states finds every vote that a permitted agenda holds, and no other.
part of counting

spec fn can_survive(contest: Contest, waiting: ProposalSet, survivor: Int) -> Bool {
  opaque

  any start: [Int] {
    start.size > 0 and leaves(contest, start, waiting) and survivor_of(contest, start) == survivor
  }
}

// Whether all that has been found so far can really happen.
spec fn are_all_possible(contest: Contest, survivors: [Survivors], knockouts: Relation) -> Bool {
  survivors.size == everyone(contest) + 1
    and (every waiting in 0..survivors.size {
      every survivor in 0..contest.size {
        if survivors[waiting][survivor] { can_survive(contest, waiting, survivor) }
      }
    })
    and every victor in 0..contest.size {
      every loser in 0..contest.size {
        if knockouts[victor][loser] { can_knock_out(contest, victor, loser) }
      }
    }
}

// Whether nothing that was found is lost, and only the rows below `limit` have changed.
spec fn only_adds(
  contest: Contest,
  had_survivors: [Survivors],
  had_knockouts: Relation,
  survivors: [Survivors],
  knockouts: Relation,
  limit: Int,
) -> Bool {
  survivors.size == had_survivors.size
    and (every waiting in 0..survivors.size {
      every survivor in 0..contest.size {
        if had_survivors[waiting][survivor] or waiting >= limit {
          survivors[waiting][survivor] == had_survivors[waiting][survivor]
        }
      }
    })
    and every victor in 0..contest.size {
      every loser in 0..contest.size {
        if had_knockouts[victor][loser] { knockouts[victor][loser] }
      }
    }
}

spec fn has_openings(contest: Contest, survivors: [Survivors], limit: Int) -> Bool {
  survivors.size == everyone(contest) + 1 and every first in 0..limit {
    if can_take(contest, everyone(contest), first) {
      survivors[without(everyone(contest), first)][first]
    }
  }
}

// Whether a challenger's votes against the survivors below `limit` have been followed.
spec fn has_votes_of(
  contest: Contest,
  survivors: [Survivors],
  knockouts: Relation,
  waiting: ProposalSet,
  challenger: Int,
  limit: Int,
) -> Bool {
  waiting < survivors.size and limit <= contest.size and every survivor in 0..limit {
    if can_take(contest, waiting, challenger) and survivors[waiting][survivor] {
      after = survivors[without(waiting, challenger)]
      if contest.displaces[challenger][survivor] {
        after[challenger] and knockouts[challenger][survivor]
      } else {
        after[survivor] and knockouts[survivor][challenger]
      }
    }
  }
}

// Whether every vote has been followed, in the rows from `lowest` up.
spec fn has_votes_from(
  contest: Contest,
  survivors: [Survivors],
  knockouts: Relation,
  lowest: Int,
) -> Bool {
  lowest >= 0 and every waiting in lowest..everyone(contest) + 1 {
    every challenger in 0..contest.size {
      has_votes_of(contest, survivors, knockouts, waiting, challenger, contest.size)
    }
  }
}

proof fn opening_is_possible(contest: Contest, first: Int) {
  require can_take(contest, everyone(contest), first)
  claim can_survive(contest, without(everyone(contest), first), first)

  take_next(contest, [], everyone(contest), first)
}

// A start that breaks no rule can go on with whatever is left of any permitted agenda.
spec fn finished(start: [Int], known: [Int]) -> [Int] {
  next = known.last() else return start
  so_far = finished(start, known[..known.size - 1])
  if so_far.has(next) { so_far } else { so_far + [next] }
}

proof fn finished_is_in_order(contest: Contest, start: [Int], known: [Int]) {
  require is_in_order(contest, start), is_in_order(contest, known)
  claim is_in_order(contest, finished(start, known)) and start.is_prefix_of(finished(start, known))
  claim every proposal in known { finished(start, known).has(proposal) }

  if known.last() is some(next) {
    earlier = known[..known.size - 1]
    finished_is_in_order(contest, start, earlier)
  }
}

proof fn start_is_held(contest: Contest, start: [Int], known: [Int], victor: Int, loser: Int) {
  require is_in_order(contest, start), is_permitted(contest, known)
  require ends_in_knockout(contest, start, victor, loser)
  claim can_knock_out(contest, victor, loser)

  agenda = finished(start, known)
  finished_is_in_order(contest, start, known)
  pigeonhole_in_range(agenda, proposal => proposal, 0, contest.size)
  pigeonhole(known, proposal => proposal, agenda)
}

spec fn is_vote_possible(contest: Contest, waiting: ProposalSet, victor: Int, loser: Int) -> Bool {
  can_survive(contest, waiting, victor) and can_knock_out(contest, victor, loser)
}

proof fn vote_is_possible(contest: Contest, waiting: ProposalSet, survivor: Int, challenger: Int) {
  require permits_an_agenda(contest.size, contest.precedes), contest.has(survivor)
  require can_survive(contest, waiting, survivor), can_take(contest, waiting, challenger)

  spec victor = contest.vote(survivor, challenger)
  spec loser = if victor == survivor { challenger } else { survivor }
  claim is_vote_possible(contest, without(waiting, challenger), victor, loser)

  prove every start: [Int] {
    every known: [Int] {
      if start.size > 0
          and leaves(contest, start, waiting)
          and survivor_of(contest, start) == survivor
          and keeps_order(contest.size, contest.precedes, known) {
        is_vote_possible(contest, without(waiting, challenger), victor, loser)
      }
    }
  } by {
    if start.size > 0
        and leaves(contest, start, waiting)
        and survivor_of(contest, start) == survivor
        and keeps_order(contest.size, contest.precedes, known) {
      permitted_keeps_order(contest, known)
      take_next(contest, start, waiting, challenger)
      start_is_held(contest, start + [challenger], known, victor, loser)
    }
  }
}

spec fn waiting_after(contest: Contest, start: [Int]) -> ProposalSet {
  last = start.last() else return everyone(contest)
  before = waiting_after(contest, start[..start.size - 1])
  if contest.has(last) { without(before, last) } else { before }
}

proof fn start_is_followed(
  contest: Contest,
  survivors: [Survivors],
  knockouts: Relation,
  start: [Int],
) {
  require has_openings(contest, survivors, contest.size)
  require has_votes_from(contest, survivors, knockouts, 0)
  require start.size > 0, is_in_order(contest, start)
  claim leaves(contest, start, waiting_after(contest, start))
  claim contest.has(survivor_of(contest, start))
  claim survivors[waiting_after(contest, start)][survivor_of(contest, start)]
  claim every victor in 0..contest.size {
    every loser in 0..contest.size {
      if ends_in_knockout(contest, start, victor, loser) { knockouts[victor][loser] }
    }
  }

  (earlier, next) = (start[..start.size - 1], start[start.size - 1])
  waiting = waiting_after(contest, earlier)
  if earlier.size > 0 {
    start_is_followed(contest, survivors, knockouts, earlier)
    prove has_votes_of(contest, survivors, knockouts, waiting, next, contest.size)
  }

  take_next(contest, earlier, waiting, next)
}

proof fn no_knockout_is_missed(contest: Contest, survivors: [Survivors], knockouts: Relation) {
  require has_openings(contest, survivors, contest.size)
  require has_votes_from(contest, survivors, knockouts, 0)
  claim every victor in 0..contest.size {
    every loser in 0..contest.size {
      if can_knock_out(contest, victor, loser) { knockouts[victor][loser] }
    }
  }

  prove every agenda: [Int] {
    every taken in 1..agenda.size + 1 {
      every victor in 0..contest.size {
        every loser in 0..contest.size {
          if is_permitted(contest, agenda)
              and ends_in_knockout(contest, agenda[..taken], victor, loser) {
            knockouts[victor][loser]
          }
        }
      }
    }
  } by {
    if is_permitted(contest, agenda) {
      start_is_followed(contest, survivors, knockouts, agenda[..taken])
    }
  }
}
