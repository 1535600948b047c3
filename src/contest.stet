// How one agenda is voted through, and which agendas are permitted.
//
// Proposals are numbered from 0, and an agenda is a list of those numbers.

part proofs/contest

pub const max_proposals = 15

pub type ProposalCount = Int where 1 <= it <= max_proposals

// A yes or a no for each ordered pair of proposals.
pub type Relation = [[Bool; max_proposals]; max_proposals]

pub const no_pairs: Relation = [[false; max_proposals]; max_proposals]

// All that the winner of an agenda depends on.
pub data Contest {
  size: ProposalCount,
  displaces: Relation,  // displaces[a][b]: challenger a has the majority to displace survivor b.
  precedes: Relation,   // precedes[a][b]: a must come somewhere before b.
}

pub spec fn Contest.has(self, proposal: Int) -> Bool { 0 <= proposal < @size }

// The proposal that is left standing after these have been taken in order.
pub spec fn survivor_of(contest: Contest, order: [Int]) -> Int {
  if order.size <= 1 { return order.first() else 0 }
  survivor = survivor_of(contest, order[..order.size - 1])
  challenger = order[order.size - 1]
  is_displaced =
    contest.has(challenger) and contest.has(survivor) and contest.displaces[challenger][survivor]
  if is_displaced { challenger } else { survivor }
}

// A proposal may come up once, and only after all those that must come before it.
pub spec fn may_follow(contest: Contest, earlier: [Int], next: Int) -> Bool {
  contest.has(next) and not earlier.has(next) and every other in 0..contest.size {
    if contest.precedes[other][next] { earlier.has(other) }
  }
}

// Whether these proposals break no rule so far, as the start of an agenda.
pub spec fn is_in_order(contest: Contest, start: [Int]) -> Bool {
  every at in 0..start.size { may_follow(contest, start[..at], start[at]) }
}

pub spec fn is_permitted(contest: Contest, agenda: [Int]) -> Bool {
  agenda.size == contest.size and is_in_order(contest, agenda)
}

// Whether a list has each of the numbers below `size` exactly once, and nothing else.
pub spec fn lists_each_once(size: Int, list: [Int]) -> Bool {
  list.size == size
    and (every at in 0..list.size { 0 <= list[at] < size and not list[..at].has(list[at]) })
    and every proposal in 0..size { list.has(proposal) }
}

pub proof fn permitted_lists_each_once(contest: Contest, agenda: [Int]) {
  require is_permitted(contest, agenda)
  claim lists_each_once(contest.size, agenda)

  pigeonhole_in_range(agenda, proposal => proposal, 0, contest.size)
}

// Whether an agenda lists every proposal, and none before one that must come before it.
pub spec fn keeps_order(size: Int, precedes: Relation, agenda: [Int]) -> Bool {
  size <= max_proposals and lists_each_once(size, agenda) and every later in 0..size {
    every earlier in 0..later + 1 { not precedes[agenda[later]][agenda[earlier]] }
  }
}

pub spec fn permits_an_agenda(size: Int, precedes: Relation) -> Bool {
  any agenda: [Int] { keeps_order(size, precedes, agenda) }
}

// A second wording of which agendas are permitted, which has to agree with the first.
pub proof fn permitted_keeps_order(contest: Contest, agenda: [Int]) {
  claim is_permitted(contest, agenda) == keeps_order(contest.size, contest.precedes, agenda)

  if is_permitted(contest, agenda) { permitted_lists_each_once(contest, agenda) }
}

pub spec fn is_won_by(contest: Contest, agenda: [Int], goal: Int) -> Bool {
  is_permitted(contest, agenda) and survivor_of(contest, agenda) == goal
}

// Once the last survivor has come up, it's the survivor after every vote.
pub proof fn winner_stays(contest: Contest, order: [Int], taken: Int) {
  require is_in_order(contest, order), 0 < taken <= order.size
  require order[..taken].has(survivor_of(contest, order))
  claim survivor_of(contest, order[..taken]) == survivor_of(contest, order)

  if taken < order.size {
    earlier = order[..order.size - 1]
    winner_stays(contest, earlier, taken)
  }
}

// Every list of this length whose items are in `0..choices`, once each.
pub spec fn all_lists(choices: Int, length: Int) -> [List<Int>] {
  if length <= 0 { return [[]] }
  shorter = all_lists(choices, length - 1)
  range_list(0, choices).flat_map(first => shorter.map(rest => [first] + rest))
}

// So counting over `all_lists` misses no agenda, and counts none twice.
pub proof fn every_list_is_counted_once(choices: Int, list: [Int]) {
  require every item in list { 0 <= item < choices }
  claim all_lists(choices, list.size).count(other => other == list) == 1

  if list.size > 0 {
    every_list_is_counted_once(choices, list[1..])
    count_with_first(choices, all_lists(choices, list.size - 1), list)
  }
}

pub spec fn agendas_permitted(contest: Contest) -> Int {
  all_lists(contest.size, contest.size).count(agenda => is_permitted(contest, agenda))
}

pub spec fn agendas_won(contest: Contest, goal: Int) -> Int {
  all_lists(contest.size, contest.size).count(agenda => is_won_by(contest, agenda, goal))
}

pub spec fn can_win(contest: Contest, proposal: Int) -> Bool {
  contest.has(proposal) and agendas_won(contest, proposal) > 0
}

// Whether the last vote of `order` is between these two, and `victor` survives it.
pub spec fn ends_in_knockout(contest: Contest, order: [Int], victor: Int, loser: Int) -> Bool {
  if order.size < 2 { return false }
  (survivor, challenger) = (survivor_of(contest, order[..order.size - 1]), order[order.size - 1])
  survivor_of(contest, order) == victor
    and (survivor == victor and challenger == loser or survivor == loser and challenger == victor)
}

// Whether some permitted agenda has a vote between these two that `victor` survives.
pub spec fn can_knock_out(contest: Contest, victor: Int, loser: Int) -> Bool {
  any agenda: [Int] {
    is_permitted(contest, agenda) and any taken in 0..agenda.size + 1 {
      ends_in_knockout(contest, agenda[..taken], victor, loser)
    }
  }
}

pub spec fn are_the_knockouts(contest: Contest, knockouts: Relation) -> Bool {
  every victor in 0..contest.size {
    every loser in 0..contest.size {
      knockouts[victor][loser] == can_knock_out(contest, victor, loser)
    }
  }
}

// Whether a list has each proposal that can win, once, and no other.
pub spec fn are_the_winners(contest: Contest, winners: [Int]) -> Bool {
  winners.all_distinct(winner => winner)
    and every proposal: Int { winners.has(proposal) == can_win(contest, proposal) }
}

// Whether no two proposals displace each other, as under any real majority.
pub spec fn is_one_way(contest: Contest) -> Bool {
  every one in 0..contest.size {
    every other in 0..contest.size {
      not (contest.displaces[one][other] and contest.displaces[other][one])
    }
  }
}

pub spec fn displaces_every_rival(contest: Contest, proposal: Int) -> Bool {
  contest.has(proposal)
    and every rival in 0..contest.size { rival == proposal or contest.displaces[proposal][rival] }
}

// A proposal that displaces every rival wins every permitted agenda, and no other can win.
pub proof fn strongest_always_wins(contest: Contest, strongest: Int, proposal: Int) {
  require is_one_way(contest), displaces_every_rival(contest, strongest)
  claim can_win(contest, proposal) == (proposal == strongest and agendas_permitted(contest) > 0)

  prove every agenda: [Int] {
    if is_permitted(contest, agenda) { survivor_of(contest, agenda) == strongest }
  } by {
    if is_permitted(contest, agenda) {
      permitted_lists_each_once(contest, agenda)
      strongest_survives(contest, strongest, agenda)
    }
  }
}

// The proposal that survives one vote.
pub fn Contest.vote(self, survivor: Int, challenger: Int) -> Int {
  if @displaces[challenger][survivor] { challenger } else { survivor }
}

// The survivor after each item of the agenda. The last one is the winner.
pub fn Contest.replay(self, agenda: [Int]) -> List<Int> {
  require agenda.all(proposal => 0 <= proposal < @size)
  claim result.size == agenda.size
  claim every at in 0..agenda.size { result[at] == survivor_of(self, agenda[..at + 1]) }

  var survivors = List<Int>()
  for next in agenda {
    survivors.push(if survivors.last() is some(survivor) { @vote(survivor, next) } else { next })
  }

  survivors
}
