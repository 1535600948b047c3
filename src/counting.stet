// Counts the agendas that each proposal wins, without trying them one by one.
//
// Fifteen proposals have over a trillion agendas. But how a meeting can end depends only on which
// proposals are still waiting and which one has survived so far, and there are under half a million
// such states.
import ./contest {
  Contest, Relation, agendas_permitted, agendas_won, all_lists, are_the_knockouts, are_the_winners,
  can_knock_out, can_win, ends_in_knockout, is_in_order, is_permitted, is_won_by, keeps_order,
  max_proposals, may_follow, no_pairs, permits_an_agenda, permitted_keeps_order, survivor_of,
}
import ./proposal_set {
  ProposalSet, contains, including, including_sets_one_bit, overlap_is_shared, without,
  without_clears_one_bit,
}

part survivors, knockouts, proofs/counting, proofs/survivors, proofs/knockouts

// For each survivor, the number of ways to finish the meeting so that a chosen proposal wins.
type Row = [Int; max_proposals]

pub data Outcome {
  agendas: Int,                // How many agendas are permitted.
  wins: List<Int>,             // How many of them each proposal wins.
  examples: List<List<Int>?>,  // For each proposal, an agenda that it wins, if there is one.
  winners: List<Int>,          // The proposals that win any.
}

fn everyone(contest: Contest) -> ProposalSet { (1 << contest.size) - 1 }

// Whether a proposal can be taken next.
fn is_ready(contest: Contest, waiting: ProposalSet, proposal: Int) -> Bool {
  proved require contest.has(proposal)
  claim result == can_take(contest, waiting, proposal)

  if not contains(waiting, proposal) { return false }
  for other in 0..contest.size {
    if contest.precedes[other][proposal] and contains(waiting, other) { return false }
  }

  true
}

// Returns a row for each set of waiting proposals. Taking a proposal out of a set makes its number
// smaller, so each row needs only the rows before it.
fn ways_to_win(contest: Contest, goal: Int) -> List<Row> {
  proved require contest.has(goal)
  claim never panics
  claim is_table(contest, result, goal)

  var finished: Row = [0; max_proposals]
  finished[goal] = 1
  var ways: List<Row> = [finished]
  for waiting in 1..everyone(contest) + 1 {
    invariant ways.size == waiting and are_rows_right(contest, ways, goal)

    var row: Row = [0; max_proposals]
    for challenger in 0..contest.size {
      invariant every survivor in 0..contest.size {
        row[survivor] == finishes_below(contest, waiting, survivor, goal, challenger)
      }

      if not is_ready(contest, waiting, challenger) { continue }
      after = ways[without(waiting, challenger)]
      for survivor in 0..contest.size {
        invariant every other in 0..contest.size {
          row[other]
            == finishes_below(contest, waiting, other, goal, challenger + Int(other < survivor))
        }

        proof row_fits(contest, waiting, survivor, goal, challenger + 1)
        row[survivor] += after[contest.vote(survivor, challenger)]
      }
    }

    ways.push(row)
  }

  ways
}

// The first proposal on an agenda survives without a vote.
fn wins_opening_with(contest: Contest, ways: [Row], first: Int) -> Int {
  proved require contest.has(first)

  all = everyone(contest)
  if is_ready(contest, all, first) { ways[without(all, first)][first] } else { 0 }
}

fn count_wins(contest: Contest, ways: [Row], goal: ProofOnly<Int>) -> Int {
  proved require is_table(contest, ways, goal)
  claim never panics
  claim result == agendas_won(contest, goal)

  proof counts_fit(contest, goal)
  proof wins_from_nothing(contest, goal)
  proof wins_split_by_next(contest, [], goal)
  var wins = 0
  for first in 0..contest.size {
    invariant wins == range_list(0, first).sum(next => wins_from(contest, [] + [next], goal))

    proof opening_counts_agendas(contest, first, goal)
    proof first_terms_are_within_sum(
      contest.size,
      first + 1,
      next => wins_from(contest, [] + [next], goal),
    )
    wins += wins_opening_with(contest, ways, first)
  }

  wins
}

// Builds the first agenda in dictionary order that the table's proposal wins, by always taking the
// first proposal that leaves it a way to win. It has to win at least one.
fn find_example(contest: Contest, ways: [Row], goal: ProofOnly<Int>) -> List<Int> {
  proved require is_table(contest, ways, goal)
  proved require agendas_won(contest, goal) > 0
  claim never panics
  claim terminates
  claim is_won_by(contest, result, goal)

  proof some_opening_wins(contest, goal)
  var survivor = first_opener(contest, ways)
  proof everyone_waits_at_first(contest)
  proof take_next(contest, [], everyone(contest), survivor)
  var agenda: List<Int> = [survivor], waiting = without(everyone(contest), survivor)
  while waiting != 0 {
    invariant agenda.size > 0 and leaves(contest, agenda, waiting)
    invariant contest.has(survivor) and survivor == survivor_of(contest, agenda)
    invariant finishes(contest, waiting, survivor, goal) > 0
    decreases waiting

    proof some_challenger_goes_on(contest, waiting, survivor, goal, contest.size)
    challenger = first_challenger(contest, ways, waiting, survivor)
    proof take_next(contest, agenda, waiting, challenger)
    agenda.push(challenger)
    waiting = without(waiting, challenger)
    survivor = contest.vote(survivor, challenger)
  }

  agenda
}

fn first_opener(contest: Contest, ways: [Row]) -> Int {
  proved require ways.size == everyone(contest) + 1
  proved require any first in 0..contest.size {
    can_take(contest, everyone(contest), first)
      and ways[without(everyone(contest), first)][first] > 0
  }

  claim never panics
  claim can_take(contest, everyone(contest), result)
  claim ways[without(everyone(contest), result)][result] > 0

  for first in 0..contest.size {
    if wins_opening_with(contest, ways, first) > 0 { return first }
  }

  panic("a winning agenda opens with some proposal")
}

fn first_challenger(contest: Contest, ways: [Row], waiting: ProposalSet, survivor: Int) -> Int {
  proved require waiting < ways.size and contest.has(survivor)
  proved require any next in 0..contest.size {
    can_take(contest, waiting, next)
      and ways[without(waiting, next)][contest.vote(survivor, next)] > 0
  }

  claim never panics
  claim can_take(contest, waiting, result)
  claim ways[without(waiting, result)][contest.vote(survivor, result)] > 0

  for challenger in 0..contest.size {
    if not is_ready(contest, waiting, challenger) { continue }
    after = ways[without(waiting, challenger)]
    if after[contest.vote(survivor, challenger)] > 0 { return challenger }
  }

  panic("a way to win goes on with some proposal")
}

// The example that `count` gives for one proposal, without the work of counting for the others.
pub fn example_for(contest: Contest, goal: Int) -> List<Int> {
  proved require can_win(contest, goal)
  claim is_won_by(contest, result, goal)

  find_example(contest, ways_to_win(contest, goal), proof_only(goal))
}

spec fn is_example(contest: Contest, example: List<Int>?, goal: Int) -> Bool {
  if example is some(agenda) {
    is_won_by(contest, agenda, goal)
  } else {
    agendas_won(contest, goal) == 0
  }
}

pub fn count(contest: Contest) -> Outcome {
  claim never panics
  claim terminates
  claim result.wins.size == contest.size
  claim every goal in 0..contest.size { result.wins[goal] == agendas_won(contest, goal) }
  claim result.wins.sum() == result.agendas == agendas_permitted(contest)
  claim if permits_an_agenda(contest.size, contest.precedes) { result.agendas > 0 }

  // Each proposal that can win has an example, which is permitted and which it wins.
  claim result.examples.size == contest.size
  claim every goal in 0..contest.size { is_example(contest, result.examples[goal], goal) }

  // Nobody is named as a possible winner who isn't, and no agenda has a winner who isn't named.
  claim are_the_winners(contest, result.winners)
  claim every agenda: [Int] {
    if is_permitted(contest, agenda) { result.winners.has(survivor_of(contest, agenda)) }
  }

  // The result is independent of the agenda when one proposal wins them all, and only then.
  claim if result.certain_winner() is some(winner) {
    every agenda: [Int] {
      if is_permitted(contest, agenda) { survivor_of(contest, agenda) == winner }
    }
  }

  claim every goal in 0..contest.size {
    (result.certain_winner() == goal)
      == (agendas_won(contest, goal) == agendas_permitted(contest)
        and agendas_permitted(contest) > 0)
  }

  var wins = List<Int>(), examples = List<List<Int>?>(), winners = List<Int>()
  for goal in 0..contest.size {
    invariant wins.size == goal and examples.size == goal
    invariant every done in 0..goal { wins[done] == agendas_won(contest, done) }
    invariant every won in wins { 0 <= won <= most_agendas }
    invariant every done in 0..goal { is_example(contest, examples[done], done) }
    invariant every other: Int {
      winners.has(other) == (0 <= other < goal and agendas_won(contest, other) > 0)
    }

    invariant winners.all_distinct(winner => winner)
    invariant if winners.size == 0 { wins.sum() == 0 }
    invariant if winners.size == 1 { wins.sum() == agendas_won(contest, winners[0]) }
    invariant if winners.size > 1 {
      every done in 0..goal { agendas_won(contest, done) < wins.sum() }
    }

    proof counts_fit(contest, goal)
    ways = ways_to_win(contest, goal)
    won = count_wins(contest, ways, proof_only(goal))
    wins.push(won)
    if won > 0 {
      examples.push(find_example(contest, ways, proof_only(goal)))
      winners.push(goal)
    } else {
      examples.push(none)
    }
  }

  proof wins_add_up(contest)
  prove every won in wins { 0 <= won <= most_agendas }
  proof winners_are_counted(contest)
  proof possible_order_is_counted(contest)
  Outcome { agendas: wins.sum(), wins, examples, winners }
}

// The proposal that wins whatever the agenda, if there is one.
pub fn Outcome.certain_winner(self) -> Int? {
  if @winners.size == 1 { @winners[0] } else { none }
}
