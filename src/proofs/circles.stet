// Why the search for a chain misses none, and why a possible winner always has one.
part of circles

// `chains[at]` leads from `start` to `reached[at]`, and no proposal is reached twice.
spec fn are_chains_to(
  contest: Contest,
  step: Step,
  chains: [List<Int>],
  start: Int,
  reached: [Int],
) -> Bool {
  chains.size == reached.size
    and reached.has(start)
    and reached.all_distinct(proposal => proposal)
    and every at in 0..reached.size {
      is_chain(contest, step, chains[at], start, reached[at])
        and chains[at].size <= at + 1
        and chains[at].all_distinct(proposal => proposal)
        and every proposal in chains[at] { reached.has(proposal) }
    }
}

// Whether `reached` has each proposal below `limit` that's one step on from `first`.
spec fn has_steps_from(
  contest: Contest,
  step: Step,
  reached: [Int],
  first: Int,
  limit: Int,
) -> Bool {
  contest.has(first) and limit <= contest.size and every next in 0..limit {
    if is_step(contest, step, first, next) { reached.has(next) }
  }
}

proof fn reached_are_few(
  contest: Contest,
  step: Step,
  chains: [List<Int>],
  start: Int,
  reached: [Int],
) {
  require are_chains_to(contest, step, chains, start, reached)
  claim reached.size <= contest.size

  pigeonhole_in_range(reached, proposal => proposal, 0, contest.size)
}

// The chain from the survivor of `order` to one of its proposals, by way of the votes that were
// held.
spec fn chain_of_votes(contest: Contest, order: [Int], goal: Int) -> [Int] {
  claim result.size <= max(order.size, 1)

  if order.size <= 1 { return [goal] }
  earlier = order[..order.size - 1]
  (survivor, challenger) = (survivor_of(contest, earlier), order[order.size - 1])
  if survivor_of(contest, order) == survivor {
    if goal == challenger { [survivor, goal] } else { chain_of_votes(contest, earlier, goal) }
  } else {
    if goal == challenger { [goal] } else { [challenger] + chain_of_votes(contest, earlier, goal) }
  }
}

proof fn votes_make_a_chain(contest: Contest, order: [Int], goal: Int) {
  require is_one_way(contest), order.has(goal), every proposal in order { contest.has(proposal) }
  claim is_chain(
    contest,
    :holding,
    chain_of_votes(contest, order, goal),
    survivor_of(contest, order),
    goal,
  )

  if order.size > 1 {
    earlier = order[..order.size - 1]
    votes_make_a_chain(
      contest,
      earlier,
      if goal == order[order.size - 1] { order[0] } else { goal },
    )
  }
}

proof fn winner_has_a_chain(contest: Contest, winner: Int, goal: Int) {
  require is_one_way(contest), can_win(contest, winner), contest.has(goal)
  claim any chain: [Int] { is_chain(contest, :holding, chain, winner, goal) }

  agendas = all_lists(contest.size, contest.size)
  if agendas.first_where(agenda => is_won_by(contest, agenda, winner)) is some(agenda) {
    permitted_lists_each_once(contest, agenda)
    votes_make_a_chain(contest, agenda, goal)
  }
}

spec fn are_joined(circles: [Circle], one: Int, other: Int) -> Bool {
  any circle in circles { circle.proposals.has(one) and circle.proposals.has(other) }
}

spec fn is_linked(groups: Groups, proposal: Int) -> Bool {
  0 <= proposal < max_proposals
    and any other in 0..max_proposals { other != proposal and groups[other] == groups[proposal] }
}
