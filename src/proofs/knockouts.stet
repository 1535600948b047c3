// Why the possible survivors give every vote that a permitted agenda holds, and no other.
part of counting

// Whether a challenger can come up against this survivor, while a set below `limit` is waiting.
spec fn can_challenge(contest: Contest, challenger: Int, survivor: Int, limit: Int) -> Bool {
  contest.has(survivor) and limit <= everyone(contest) + 1 and any waiting in 0..limit {
    can_take(contest, waiting, challenger) and can_survive(contest, waiting, survivor)
  }
}

spec fn are_opponents_of(contest: Contest, challenger: Int, set: ProposalSet, limit: Int) -> Bool {
  every survivor in 0..max_proposals {
    contains(set, survivor) == can_challenge(contest, challenger, survivor, limit)
  }
}

// Whether the victor can displace the loser as its challenger, or hold it off as the survivor.
spec fn can_win_vote(contest: Contest, victor: Int, loser: Int) -> Bool {
  all_sets = everyone(contest) + 1
  contest.has(victor)
    and contest.has(loser)
    and (can_challenge(contest, victor, loser, all_sets) and contest.displaces[victor][loser]
      or can_challenge(contest, loser, victor, all_sets) and not contest.displaces[loser][victor])
}

// Whether `knockouts` is right about this victor, and each loser below `limit`.
spec fn has_knockouts_by(contest: Contest, knockouts: Relation, victor: Int, limit: Int) -> Bool {
  contest.has(victor) and limit <= contest.size and every loser in 0..limit {
    knockouts[victor][loser] == can_knock_out(contest, victor, loser)
  }
}

// A start that breaks no rule can go on with whatever is left of any permitted agenda.
spec fn finished(start: [Int], known: [Int]) -> [Int] {
  next = known.last() else return start
  so_far = finished(start, known[..known.size - 1])
  if so_far.has(next) { so_far } else { so_far + [next] }
}

proof fn finished_is_in_order(contest: Contest, start: [Int], known: [Int]) {
  require is_in_order(contest, start), is_in_order(contest, known)
  claim is_in_order(contest, finished(start, known)) and start.is_prefix_of(finished(start, known))
  claim every proposal in known { finished(start, known).has(proposal) }

  if known.last() is some(next) {
    earlier = known[..known.size - 1]
    finished_is_in_order(contest, start, earlier)
  }
}

proof fn start_is_held(contest: Contest, start: [Int], known: [Int], victor: Int, loser: Int) {
  require is_in_order(contest, start), is_permitted(contest, known)
  require ends_in_knockout(contest, start, victor, loser)
  claim can_knock_out(contest, victor, loser)

  agenda = finished(start, known)
  finished_is_in_order(contest, start, known)
  pigeonhole_in_range(agenda, proposal => proposal, 0, contest.size)
  pigeonhole(known, proposal => proposal, agenda)
}

proof fn vote_is_possible(contest: Contest, waiting: ProposalSet, survivor: Int, challenger: Int) {
  require permits_an_agenda(contest.size, contest.precedes), contest.has(survivor)
  require can_survive(contest, waiting, survivor), can_take(contest, waiting, challenger)

  spec victor = contest.vote(survivor, challenger)
  spec loser = if victor == survivor { challenger } else { survivor }
  claim can_knock_out(contest, victor, loser)

  prove every start: [Int] {
    every known: [Int] {
      if start.size > 0
          and leaves(contest, start, waiting)
          and survivor_of(contest, start) == survivor
          and keeps_order(contest.size, contest.precedes, known) {
        can_knock_out(contest, victor, loser)
      }
    }
  } by {
    if start.size > 0
        and leaves(contest, start, waiting)
        and survivor_of(contest, start) == survivor
        and keeps_order(contest.size, contest.precedes, known) {
      start_is_held(contest, start + [challenger], known, victor, loser)
    }
  }
}

proof fn last_vote_is_won(contest: Contest, start: [Int], victor: Int, loser: Int) {
  require is_in_order(contest, start), ends_in_knockout(contest, start, victor, loser)
  claim can_win_vote(contest, victor, loser)

  (earlier, next) = (start[..start.size - 1], start[start.size - 1])
  start_can_survive(contest, earlier)
  take_next(contest, earlier, waiting_after(contest, earlier), next)
}

proof fn knockout_is_a_vote_won(contest: Contest, victor: Int, loser: Int) {
  require permits_an_agenda(contest.size, contest.precedes), contest.has(victor), contest.has(loser)
  claim can_knock_out(contest, victor, loser) == can_win_vote(contest, victor, loser)

  // A vote that the victor wins as the challenger is held in some agenda.
  prove every waiting in 0..everyone(contest) + 1 {
    if can_take(contest, waiting, victor)
        and can_survive(contest, waiting, loser)
        and contest.displaces[victor][loser] {
      can_knock_out(contest, victor, loser)
    }
  } by {
    vote_is_possible(contest, waiting, loser, victor)
  }

  // So is one that it wins as the survivor.
  prove every waiting in 0..everyone(contest) + 1 {
    if can_take(contest, waiting, loser)
        and can_survive(contest, waiting, victor)
        and not contest.displaces[loser][victor] {
      can_knock_out(contest, victor, loser)
    }
  } by {
    vote_is_possible(contest, waiting, victor, loser)
  }

  // And every vote that an agenda holds is one of those.
  prove every agenda: [Int] {
    every taken in 0..agenda.size + 1 {
      if is_permitted(contest, agenda)
          and ends_in_knockout(contest, agenda[..taken], victor, loser) {
        can_win_vote(contest, victor, loser)
      }
    }
  } by {
    last_vote_is_won(contest, agenda[..taken], victor, loser)
  }
}
