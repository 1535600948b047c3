// Why the search for a chain misses none, and why a possible winner always has one.
part of circles

// `chains[at]` leads from `start` to `reached[at]`, and no proposal is in it or is reached twice.
spec fn are_chains_to(
  contest: Contest,
  steps: Relation,
  chains: [List<Int>],
  start: Int,
  reached: [Int],
) -> Bool {
  chains.size == reached.size
    and reached.has(start)
    and reached.all_distinct(proposal => proposal)
    and every at in 0..reached.size {
      is_chain(contest, steps, chains[at], start, reached[at])
        and chains[at].size <= at + 1
        and chains[at].all_distinct(proposal => proposal)
        and every proposal in chains[at] { reached.has(proposal) }
    }
}

// Whether `reached` has each proposal below `limit` that's one step on from `first`.
spec fn has_steps_from(
  contest: Contest,
  steps: Relation,
  reached: [Int],
  first: Int,
  limit: Int,
) -> Bool {
  contest.has(first) and limit <= contest.size and every next in 0..limit {
    if steps[first][next] { reached.has(next) }
  }
}

proof fn reached_are_few(
  contest: Contest,
  steps: Relation,
  chains: [List<Int>],
  start: Int,
  reached: [Int],
) {
  require are_chains_to(contest, steps, chains, start, reached)
  claim reached.size <= contest.size

  pigeonhole_in_range(reached, proposal => proposal, 0, contest.size)
}

// The chain from the survivor of `order` to one of its proposals, by way of the votes that were
// held.
spec fn chain_of_votes(contest: Contest, order: [Int], goal: Int) -> [Int] {
  claim result.size <= max(order.size, 1)

  if order.size <= 1 { return [goal] }
  earlier = order[..order.size - 1]
  (survivor, challenger) = (survivor_of(contest, earlier), order[order.size - 1])
  if survivor_of(contest, order) == survivor {
    if goal == challenger { [survivor, goal] } else { chain_of_votes(contest, earlier, goal) }
  } else {
    if goal == challenger { [goal] } else { [challenger] + chain_of_votes(contest, earlier, goal) }
  }
}

// Whether `steps` has each vote that can be held, if its victor displaces or `goal` is its loser.
spec fn has_steps_toward(contest: Contest, steps: Relation, goal: Int) -> Bool {
  every victor in 0..contest.size {
    every loser in 0..contest.size {
      if can_knock_out(contest, victor, loser)
          and (contest.displaces[victor][loser] or loser == goal) {
        steps[victor][loser]
      }
    }
  }
}

proof fn votes_make_a_chain(
  contest: Contest,
  steps: Relation,
  agenda: [Int],
  taken: Int,
  goal: Int,
) {
  require has_steps_toward(contest, steps, goal), is_permitted(contest, agenda)
  require 0 < taken <= agenda.size, agenda[..taken].has(goal)
  decreases taken
  claim is_chain(
    contest,
    steps,
    chain_of_votes(contest, agenda[..taken], goal),
    survivor_of(contest, agenda[..taken]),
    goal,
  )

  if taken > 1 and goal != agenda[taken - 1] {
    votes_make_a_chain(contest, steps, agenda, taken - 1, goal)
  }
}

proof fn winner_has_a_chain(contest: Contest, steps: Relation, winner: Int, goal: Int) {
  require has_steps_toward(contest, steps, goal), can_win(contest, winner), contest.has(goal)
  claim any chain: [Int] { is_chain(contest, steps, chain, winner, goal) }

  agendas = all_lists(contest.size, contest.size)
  if agendas.first_where(agenda => is_won_by(contest, agenda, winner)) is some(agenda) {
    permitted_lists_each_once(contest, agenda)
    votes_make_a_chain(contest, steps, agenda, agenda.size, goal)
  }
}

// Nothing knocks out itself, or a proposal that displaces it.
proof fn victors_hold(contest: Contest) {
  require is_one_way(contest)
  claim every victor in 0..contest.size {
    every loser in 0..contest.size {
      if can_knock_out(contest, victor, loser) {
        victor != loser and not contest.displaces[loser][victor]
      }
    }
  }

  prove every agenda: [Int] {
    every taken in 2..agenda.size + 1 {
      every victor in 0..contest.size {
        every loser in 0..contest.size {
          if is_permitted(contest, agenda)
              and ends_in_knockout(contest, agenda[..taken], victor, loser) {
            victor != loser and not contest.displaces[loser][victor]
          }
        }
      }
    }
  } by {
    if is_permitted(contest, agenda) { vote_is_held(contest, agenda, taken - 1) }
  }
}

spec fn are_joined(circles: [Circle], one: Int, other: Int) -> Bool {
  any circle in circles { circle.proposals.has(one) and circle.proposals.has(other) }
}

spec fn is_linked(clusters: Clusters, proposal: Int) -> Bool {
  0 <= proposal < max_proposals and any other in 0..max_proposals {
    other != proposal and clusters[other] == clusters[proposal]
  }
}
