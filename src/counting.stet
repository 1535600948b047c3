// Counts the agendas that each proposal wins, without trying them one by one.
//
// Fifteen proposals have over a trillion agendas. But how a meeting can end depends only on which
// proposals are still waiting and which one has survived so far, and there are under half a million
// such states.
import ./contest {
  Contest, agendas_permitted, agendas_won, all_lists, is_in_order, is_permitted, is_won_by,
  max_proposals, may_follow, survivor_of,
}

part proofs/counting

// A set of proposals, with a bit for each.
type Waiting = Int where 0 <= it < 1 << max_proposals

// For each survivor, the number of ways to finish the meeting so that a chosen proposal wins.
type Row = [Int; max_proposals]

pub data Outcome {
  agendas: Int,                // How many agendas are permitted.
  wins: List<Int>,             // How many of them each proposal wins.
  examples: List<List<Int>?>,  // For each proposal, an agenda that it wins, if there is one.
  winners: List<Int>,          // The proposals that win any.
}

fn everyone(contest: Contest) -> Waiting { (1 << contest.size) - 1 }

fn is_waiting(waiting: Waiting, proposal: Int) -> Bool {
  0 <= proposal < max_proposals and (waiting >> proposal) & 1 == 1
}

fn without(waiting: Waiting, proposal: Int) -> Waiting { waiting & ~(1 << proposal) }

// Whether a proposal can be taken next.
fn is_ready(contest: Contest, waiting: Waiting, proposal: Int) -> Bool {
  proved require contest.has(proposal)
  claim result == can_take(contest, waiting, proposal)

  if not is_waiting(waiting, proposal) { return false }
  for other in 0..contest.size {
    if contest.precedes[other][proposal] and is_waiting(waiting, other) { return false }
  }

  true
}

// Returns a row for each set of waiting proposals. Taking a proposal out of a set makes its number
// smaller, so each row needs only the rows before it.
fn ways_to_win(contest: Contest, goal: Int) -> List<Row> {
  proved require contest.has(goal)
  claim is_table(contest, result, goal)

  var finished: Row = [0; max_proposals]
  finished[goal] = 1
  var ways: List<Row> = [finished]
  for waiting in 1..everyone(contest) + 1 {
    invariant ways.size == waiting and are_rows_right(contest, ways, goal)

    var row: Row = [0; max_proposals]
    for challenger in 0..contest.size {
      invariant every survivor in 0..contest.size {
        row[survivor] == finishes_below(contest, waiting, survivor, goal, challenger)
      }

      if not is_ready(contest, waiting, challenger) { continue }
      after = ways[without(waiting, challenger)]
      for survivor in 0..contest.size { row[survivor] += after[contest.vote(survivor, challenger)] }
    }

    ways.push(row)
  }

  ways
}

// The first proposal on an agenda survives without a vote.
fn wins_opening_with(contest: Contest, ways: [Row], first: Int) -> Int {
  proved require contest.has(first)

  all = everyone(contest)
  if is_ready(contest, all, first) { ways[without(all, first)][first] } else { 0 }
}

fn count_wins(contest: Contest, ways: [Row], goal: ProofOnly<Int>) -> Int {
  proved require is_table(contest, ways, goal)
  claim result == agendas_won(contest, goal)

  proof wins_from_nothing(contest, goal)
  proof wins_split_by_next(contest, [], goal)
  var wins = 0
  for first in 0..contest.size {
    invariant wins == range_list(0, first).sum(next => wins_from(contest, [] + [next], goal))

    proof opening_counts_agendas(contest, first, goal)
    wins += wins_opening_with(contest, ways, first)
  }

  wins
}

// Builds the first agenda in dictionary order that the table's proposal wins, by always taking the
// first proposal that leaves it a way to win. It has to win at least one.
fn find_example(contest: Contest, ways: [Row]) -> List<Int> {
  var survivor = first_opener(contest, ways)
  var agenda: List<Int> = [survivor], waiting = without(everyone(contest), survivor)
  while waiting != 0 {
    challenger = first_challenger(contest, ways, waiting, survivor)
    agenda.push(challenger)
    waiting = without(waiting, challenger)
    survivor = contest.vote(survivor, challenger)
  }

  agenda
}

fn first_opener(contest: Contest, ways: [Row]) -> Int {
  for first in 0..contest.size {
    if wins_opening_with(contest, ways, first) > 0 { return first }
  }

  panic("a winning agenda opens with some proposal")
}

fn first_challenger(contest: Contest, ways: [Row], waiting: Waiting, survivor: Int) -> Int {
  for challenger in 0..contest.size {
    if not is_ready(contest, waiting, challenger) { continue }
    after = ways[without(waiting, challenger)]
    if after[contest.vote(survivor, challenger)] > 0 { return challenger }
  }

  panic("a way to win goes on with some proposal")
}

pub fn count(contest: Contest) -> Outcome {
  claim result.wins.size == contest.size
  claim every goal in 0..contest.size { result.wins[goal] == agendas_won(contest, goal) }

  var wins = List<Int>(), examples = List<List<Int>?>()
  for goal in 0..contest.size {
    ways = ways_to_win(contest, goal)
    won = count_wins(contest, ways, proof_only(goal))
    wins.push(won)
    examples.push(if won > 0 { find_example(contest, ways) } else { none })
  }

  winners = List.filled_by(contest.size, goal => goal).filter(goal => wins[goal] > 0)
  Outcome { agendas: wins.sum(), wins, examples, winners }
}

// The proposal that wins whatever the agenda, if there is one.
pub fn Outcome.certain_winner(self) -> Int? {
  if @winners.size == 1 { @winners[0] } else { none }
}
