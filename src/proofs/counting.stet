// Why the table of states gives the same counts as trying every agenda.
part of counting

spec fn can_take(contest: Contest, waiting: ProposalSet, proposal: Int) -> Bool {
  contest.has(proposal) and contains(waiting, proposal) and every other in 0..contest.size {
    not (contest.precedes[other][proposal] and contains(waiting, other))
  }
}

// What the table holds: the ways to go on from a state so that `goal` wins.
spec fn finishes(contest: Contest, waiting: ProposalSet, survivor: Int, goal: Int) -> Int {
  decreases (waiting, max_proposals + 1)

  if waiting == 0 { return Int(survivor == goal) }
  finishes_below(contest, waiting, survivor, goal, contest.size)
}

// Those whose next challenger has a number below `limit`.
spec fn finishes_below(
  contest: Contest,
  waiting: ProposalSet,
  survivor: Int,
  goal: Int,
  limit: Int,
) -> Int {
  decreases (waiting, limit)

  if not (0 < limit <= contest.size and contest.has(survivor)) { return 0 }
  challenger = limit - 1
  others = finishes_below(contest, waiting, survivor, goal, challenger)
  if not can_take(contest, waiting, challenger) { return others }
  others + finishes(contest, without(waiting, challenger), contest.vote(survivor, challenger), goal)
}

spec fn are_rows_right(contest: Contest, ways: [Row], goal: Int) -> Bool {
  ways.size <= 1 << max_proposals and every waiting in 0..ways.size {
    every survivor in 0..contest.size {
      ways[waiting][survivor] == finishes(contest, waiting, survivor, goal)
    }
  }
}

spec fn is_table(contest: Contest, ways: [Row], goal: Int) -> Bool {
  ways.size == everyone(contest) + 1 and are_rows_right(contest, ways, goal)
}

// How many of the permitted agendas that begin with `start` are won by `goal`.
spec fn wins_from(contest: Contest, start: [Int], goal: Int) -> Int {
  all_lists(contest.size, contest.size - start.size)
    .count(rest => is_won_by(contest, start + rest, goal))
}

proof fn wins_from_nothing(contest: Contest, goal: Int) {
  claim wins_from(contest, [], goal) == agendas_won(contest, goal)
}

proof fn count_by_first(firsts: [Int], lists: [List<Int>], f: fn([Int]) -> Bool) {
  claim firsts.flat_map(first => lists.map(rest => [first] + rest)).count(list => f(list))
    == firsts.sum(first => lists.count(rest => f([first] + rest)))

  if firsts.last() is some(last) { count_by_first(firsts[..firsts.size - 1], lists, f) }
}

proof fn wins_split_by_next(contest: Contest, start: [Int], goal: Int) {
  require start.size < contest.size
  claim wins_from(contest, start, goal)
    == range_list(0, contest.size).sum(next => wins_from(contest, start + [next], goal))

  shorter = all_lists(contest.size, contest.size - start.size - 1)
  count_by_first(
    range_list(0, contest.size),
    shorter,
    rest => is_won_by(contest, start + rest, goal),
  )
}

// `start` breaks no rule, and `waiting` has just the proposals that aren't in it.
spec fn leaves(contest: Contest, start: [Int], waiting: ProposalSet) -> Bool {
  is_in_order(contest, start)
    and waiting <= everyone(contest)
    and start.size + waiting.count_ones() == contest.size
    and every proposal in 0..contest.size { contains(waiting, proposal) == not start.has(proposal) }
}

proof fn everyone_waits_at_first(contest: Contest) { claim leaves(contest, [], everyone(contest)) }

proof fn one_more_in_order(contest: Contest, start: [Int], next: Int) {
  claim is_in_order(contest, start + [next])
    == (is_in_order(contest, start) and may_follow(contest, start, next))
}

proof fn take_next(contest: Contest, start: [Int], waiting: ProposalSet, next: Int) {
  require leaves(contest, start, waiting)
  claim is_in_order(contest, start + [next]) == can_take(contest, waiting, next)
  claim if can_take(contest, waiting, next) {
    leaves(contest, start + [next], without(waiting, next))
  }

  one_more_in_order(contest, start, next)
  if can_take(contest, waiting, next) { without_clears_one_bit(waiting, next) }
}

// A start that breaks a rule leads to no permitted agenda.
proof fn broken_start_wins_nothing(contest: Contest, start: [Int], goal: Int) {
  require not is_in_order(contest, start)
  claim wins_from(contest, start, goal) == 0
}

// The heart of it: all that matters about a start is who is waiting and who has survived.
proof fn state_counts_agendas(contest: Contest, start: [Int], waiting: ProposalSet, goal: Int) {
  require start.size > 0, leaves(contest, start, waiting), contest.has(survivor_of(contest, start))
  decreases (waiting, max_proposals + 1)
  claim finishes(contest, waiting, survivor_of(contest, start), goal)
    == wins_from(contest, start, goal)

  if waiting != 0 {
    wins_split_by_next(contest, start, goal)
    state_counts_agendas_below(contest, start, waiting, goal, contest.size)
  }
}

proof fn state_counts_agendas_below(
  contest: Contest,
  start: [Int],
  waiting: ProposalSet,
  goal: Int,
  limit: Int,
) {
  require start.size > 0, leaves(contest, start, waiting), contest.has(survivor_of(contest, start))
  require 0 <= limit <= contest.size
  decreases (waiting, limit)
  claim finishes_below(contest, waiting, survivor_of(contest, start), goal, limit)
    == range_list(0, limit).sum(next => wins_from(contest, start + [next], goal))

  if limit > 0 {
    next = limit - 1
    state_counts_agendas_below(contest, start, waiting, goal, next)
    take_next(contest, start, waiting, next)
    if can_take(contest, waiting, next) {
      without_clears_one_bit(waiting, next)
      state_counts_agendas(contest, start + [next], without(waiting, next), goal)
    } else {
      broken_start_wins_nothing(contest, start + [next], goal)
    }
  }
}

proof fn opening_counts_agendas(contest: Contest, first: Int, goal: Int) {
  claim wins_from(contest, [first], goal)
    == if can_take(contest, everyone(contest), first) {
      finishes(contest, without(everyone(contest), first), first, goal)
    } else {
      0
    }

  all = everyone(contest)
  take_next(contest, [], all, first)
  if can_take(contest, all, first) {
    state_counts_agendas(contest, [first], without(all, first), goal)
  }
}

spec fn wins_below(contest: Contest, limit: Int) -> Int {
  range_list(0, limit).sum(goal => agendas_won(contest, goal))
}

proof fn survivor_is_a_proposal(contest: Contest, agenda: [Int]) {
  require is_permitted(contest, agenda)
  claim contest.has(survivor_of(contest, agenda))
}

proof fn wins_below_add_up(contest: Contest, limit: Int) {
  require limit >= 0
  claim wins_below(contest, limit)
    == all_lists(contest.size, contest.size).count(agenda => is_won_below(contest, agenda, limit))

  if limit > 0 {
    wins_below_add_up(contest, limit - 1)
    one_more_winner(contest, all_lists(contest.size, contest.size), limit - 1)
  }
}

spec fn is_won_below(contest: Contest, agenda: [Int], limit: Int) -> Bool {
  is_permitted(contest, agenda) and 0 <= survivor_of(contest, agenda) < limit
}

proof fn one_more_winner(contest: Contest, agendas: [List<Int>], goal: Int) {
  require goal >= 0
  claim agendas.count(agenda => is_won_below(contest, agenda, goal + 1))
    == agendas.count(agenda => is_won_below(contest, agenda, goal))
      + agendas.count(agenda => is_won_by(contest, agenda, goal))
}

// Each permitted agenda has exactly one winner.
proof fn wins_add_up(contest: Contest) {
  claim wins_below(contest, contest.size) == agendas_permitted(contest)

  agendas = all_lists(contest.size, contest.size)
  wins_below_add_up(contest, contest.size)
  prove every agenda in agendas {
    is_won_below(contest, agenda, contest.size) == is_permitted(contest, agenda)
  } by {
    if is_permitted(contest, agenda) { survivor_is_a_proposal(contest, agenda) }
  }
}

// A permitted agenda is counted from each of its starts.
proof fn agenda_is_counted(contest: Contest, agenda: [Int], taken: Int) {
  require is_permitted(contest, agenda), 0 <= taken <= agenda.size
  decreases agenda.size - taken
  claim wins_from(contest, agenda[..taken], survivor_of(contest, agenda)) > 0

  goal = survivor_of(contest, agenda)
  start = agenda[..taken]
  if taken < agenda.size {
    agenda_is_counted(contest, agenda, taken + 1)
    wins_split_by_next(contest, start, goal)
    term_is_within_sum(
      contest.size,
      agenda[taken],
      next => wins_from(contest, start + [next], goal),
    )
  }
}

proof fn term_is_within_sum(limit: Int, at: Int, f: fn(Int) -> Int) {
  require 0 <= at < limit, every i in 0..limit { f(i) >= 0 }
  claim f(at) <= range_list(0, limit).sum(f)
}

pub proof fn winners_are_counted(contest: Contest) {
  claim every agenda: [Int] {
    if is_permitted(contest, agenda) {
      contest.has(survivor_of(contest, agenda))
        and agendas_won(contest, survivor_of(contest, agenda)) > 0
    }
  } by {
    if is_permitted(contest, agenda) {
      survivor_is_a_proposal(contest, agenda)
      agenda_is_counted(contest, agenda, 0)
    }
  }
}

// Why a positive count always leads to an example.
proof fn some_opening_wins(contest: Contest, goal: Int) {
  require agendas_won(contest, goal) > 0
  claim any first in 0..contest.size {
    can_take(contest, everyone(contest), first)
      and finishes(contest, without(everyone(contest), first), first, goal) > 0
  }

  wins_from_nothing(contest, goal)
  wins_split_by_next(contest, [], goal)
  if range_list(0, contest.size).first_where(next => wins_from(contest, [] + [next], goal) > 0)
      is some(first) {
    opening_counts_agendas(contest, first, goal)
  }
}

proof fn some_challenger_goes_on(
  contest: Contest,
  waiting: ProposalSet,
  survivor: Int,
  goal: Int,
  limit: Int,
) {
  require finishes_below(contest, waiting, survivor, goal, limit) > 0
  claim any next in 0..limit {
    can_take(contest, waiting, next)
      and finishes(contest, without(waiting, next), contest.vote(survivor, next), goal) > 0
  }
}

// Why no count overflows: at each step there are at most fifteen choices.
const most_agendas = max_proposals.pow(max_proposals)

spec fn most_ways(steps: Int) -> Int {
  claim result >= 1

  if steps <= 0 { 1 } else { max_proposals * most_ways(steps - 1) }
}

proof fn finishes_are_few(contest: Contest, waiting: ProposalSet, survivor: Int, goal: Int) {
  decreases (waiting, max_proposals + 1)
  claim 0 <= finishes(contest, waiting, survivor, goal) <= most_ways(waiting.count_ones())

  if waiting != 0 {
    finishes_below_are_few(contest, waiting, survivor, goal, contest.size)
  }
}

proof fn finishes_below_are_few(
  contest: Contest,
  waiting: ProposalSet,
  survivor: Int,
  goal: Int,
  limit: Int,
) {
  require 0 <= limit <= contest.size
  decreases (waiting, limit)
  claim 0
    <= finishes_below(contest, waiting, survivor, goal, limit)
    <= limit * most_ways(waiting.count_ones() - 1)

  if limit > 0 and contest.has(survivor) {
    next = limit - 1
    finishes_below_are_few(contest, waiting, survivor, goal, next)
    if can_take(contest, waiting, next) {
      without_clears_one_bit(waiting, next)
      finishes_are_few(contest, without(waiting, next), contest.vote(survivor, next), goal)
    }
  }
}

proof fn row_fits(contest: Contest, waiting: ProposalSet, survivor: Int, goal: Int, limit: Int) {
  require 0 <= limit <= contest.size
  claim 0 <= finishes_below(contest, waiting, survivor, goal, limit) <= Int.max_value()

  finishes_below_are_few(contest, waiting, survivor, goal, limit)
}

proof fn size_by_first(firsts: [Int], lists: [List<Int>]) {
  claim firsts.flat_map(first => lists.map(rest => [first] + rest)).size == firsts.size * lists.size

  if firsts.size > 0 { size_by_first(firsts[..firsts.size - 1], lists) }
}

proof fn lists_are_few(choices: Int, length: Int) {
  require 0 <= choices <= max_proposals
  claim all_lists(choices, length).size <= most_ways(length)

  if length > 0 {
    lists_are_few(choices, length - 1)
    size_by_first(range_list(0, choices), all_lists(choices, length - 1))
  }
}

proof fn counts_fit(contest: Contest, goal: Int) {
  claim 0 <= agendas_won(contest, goal) <= most_agendas

  lists_are_few(contest.size, contest.size)
}

proof fn first_terms_are_within_sum(limit: Int, taken: Int, f: fn(Int) -> Int) {
  require 0 <= taken <= limit, every i in 0..limit { f(i) >= 0 }
  claim 0 <= range_list(0, taken).sum(f) <= range_list(0, limit).sum(f)
}

proof fn possible_order_is_counted(contest: Contest) {
  claim if permits_an_agenda(contest.size, contest.precedes) { agendas_permitted(contest) > 0 }

  prove every agenda: [Int] {
    if keeps_order(contest.size, contest.precedes, agenda) { agendas_permitted(contest) > 0 }
  } by {
    permitted_keeps_order(contest, agenda)
    winners_are_counted(contest)
  }
}
