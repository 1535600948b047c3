// Finds the circles of preference that let several proposals win.
//
// Say that one proposal holds against another if that one can't displace it. An agenda's winner
// held against the survivor that it displaced and against all that came later, and so on back to
// the opening. So a chain of such steps leads from any possible winner to every other proposal, and
// any two possible winners are in a circle together.
import ./contest {
  Contest, all_lists, are_the_winners, can_knock_out, can_win, is_one_way, is_won_by, max_proposals,
  permitted_lists_each_once, survivor_of,
}

part proofs/circles

pub type Kind =
  | decisive  // Each proposal displaces the next.
  | standoff  // Two proposals, neither of which displaces the other.
  | mixed     // Some steps are decisive, and some are standoffs.

// Each proposal holds against the next, and the last against the first.
pub data Circle { kind: Kind, proposals: List<Int> }

// What each proposal of a chain does to the next.
type Step = displacing | holding

fn is_step(contest: Contest, step: Step, first: Int, second: Int) -> Bool {
  match step {
    :displacing => contest.displaces[first][second]
    :holding => not contest.displaces[second][first]
  }
}

spec fn is_chain(contest: Contest, step: Step, chain: [Int], start: Int, goal: Int) -> Bool {
  chain.size > 0
    and chain[0] == start
    and chain[chain.size - 1] == goal
    and (every proposal in chain { contest.has(proposal) })
    and every at in 1..chain.size { is_step(contest, step, chain[at - 1], chain[at]) }
}

// A breadth-first search. It's written out because graph's `shortest_path` has no claims.
fn shortest_chain(contest: Contest, step: Step, start: Int, goal: Int) -> List<Int>? {
  proved require contest.has(start)
  claim never panics
  claim terminates
  claim if result is some(chain) {
    is_chain(contest, step, chain, start, goal) and chain.all_distinct(proposal => proposal)
  } else {
    every chain: [Int] { not is_chain(contest, step, chain, start, goal) }
  }

  var reached: List<Int> = [start], chains: List<List<Int>> = [[start]], done = 0
  while done < reached.size {
    invariant 0 <= done <= reached.size and not reached[..done].has(goal)
    invariant are_chains_to(contest, step, chains, start, reached)
    decreases contest.size - done

    // So once all are done, no step leads out of `reached`.
    invariant every at in 0..done {
      has_steps_from(contest, step, reached, reached[at], contest.size)
    }

    proof reached_are_few(contest, step, chains, start, reached)
    (last, chain) = (reached[done], chains[done])
    if last == goal { return chain }
    spec earlier = reached
    for next in 0..contest.size {
      invariant earlier.is_prefix_of(reached)
        and are_chains_to(contest, step, chains, start, reached)
      invariant has_steps_from(contest, step, reached, last, next)

      if reached.has(next) or not is_step(contest, step, last, next) { continue }
      reached.push(next)
      chains.push(chain + [next])
    }

    done += 1
  }

  none
}

// The last proposal of a circle is followed by the first.
spec fn Circle.after(self, at: Int) -> Int { @proposals.get(at + 1) else @proposals.first() else 0 }

// Whether a circle has no proposal twice, and each of its steps is as its kind says, and is a vote
// that some permitted agenda holds.
pub spec fn is_true_of(contest: Contest, circle: Circle) -> Bool {
  opaque

  size = circle.proposals.size
  if size < 2 or circle.proposals.any(proposal => not contest.has(proposal)) { return false }
  if not circle.proposals.all_distinct(proposal => proposal) { return false }
  holds = every at in 0..size {
    not contest.displaces[circle.after(at)][circle.proposals[at]]
      and can_knock_out(contest, circle.proposals[at], circle.after(at))
  }

  has_victory = any at in 0..size { contest.displaces[circle.proposals[at]][circle.after(at)] }
  has_standoff = any at in 0..size {
    not contest.displaces[circle.proposals[at]][circle.after(at)]
  }

  holds and match circle.kind {
    :decisive => not has_standoff
    :standoff => size == 2 and not has_victory
    :mixed => has_victory and has_standoff
  }
}

// Two possible winners' standoff, or else the shortest circle that has the vote between them, and a
// decisive one if there is any.
fn circle_through(contest: Contest, one: Int, other: Int) -> Circle {
  proved require is_one_way(contest), can_win(contest, one), can_win(contest, other), one != other
  claim never panics
  claim terminates
  claim is_true_of(contest, result) and result.proposals.has(one) and result.proposals.has(other)

  if not contest.displaces[one][other] and not contest.displaces[other][one] {
    return Circle { kind: :standoff, proposals: [one, other] }
  }

  // One of them displaces the other, and a chain back from the loser closes the circle.
  (victor, loser) = if contest.displaces[one][other] { (one, other) } else { (other, one) }
  if shortest_chain(contest, :displacing, loser, victor) is some(chain) {
    return Circle { kind: :decisive, proposals: chain }
  }

  proof winner_has_a_chain(contest, loser, victor)
  chain = shortest_chain(contest, :holding, loser, victor)
    else panic("a possible winner has a chain to every other proposal")
  Circle { kind: :mixed, proposals: chain }
}

// Whether one circle is at least as plain as another: decisive ones first, and then shorter ones.
pub spec fn is_as_plain(one: Circle, other: Circle) -> Bool {
  if (one.kind == :decisive) != (other.kind == :decisive) { return one.kind == :decisive }
  one.proposals.size <= other.proposals.size
}

pub spec fn are_plainest_first(circles: [Circle]) -> Bool {
  every later in 0..circles.size {
    every earlier in 0..later { is_as_plain(circles[earlier], circles[later]) }
  }
}

pub spec fn is_shown(circles: [Circle], proposal: Int) -> Bool {
  any circle in circles { circle.proposals.has(proposal) }
}

// A circle for each two possible winners.
fn candidates_for(contest: Contest, winners: [Int]) -> List<Circle> {
  proved require is_one_way(contest), are_the_winners(contest, winners)
  claim never panics
  claim terminates
  claim every circle in result { is_true_of(contest, circle) }
  claim every at in 1..winners.size { are_joined(result, winners[0], winners[at]) }

  var candidates = List<Circle>()
  for at, other in winners {
    for before, one in winners[..at] {
      invariant if before > 0 { are_joined(candidates, winners[0], other) }

      candidates.push(circle_through(contest, one, other))
    }
  }

  candidates
}

// For each proposal, a number that it shares with those that are linked to it.
type Groups = [Int; max_proposals]

// Puts these proposals and all that are linked to them in one group, unless they already are.
fn link(edit groups: Groups, proposals: [Int]) -> Bool {
  proved require every proposal in proposals { 0 <= proposal < max_proposals }
  claim never panics
  claim if not result {
    groups == old groups and every one in proposals {
      every other in proposals { groups[one] == groups[other] }
    }
  }

  claim every proposal in 0..max_proposals {
    if is_linked(groups, proposal) { is_linked(old groups, proposal) or proposals.has(proposal) }
  }

  joined = proposals.map(proposal => groups[proposal])
  if joined.all(group => group == joined[0]) { return false }
  for edit group in groups {
    if joined.has(group) { group = joined[0] }
  }

  true
}

// Returns a few circles that between them link all the possible winners. There can be billions of
// circles, so this takes the plainest first, and leaves out any that links nothing new.
pub fn linking(contest: Contest, winners: [Int]) -> List<Circle> {
  proved require is_one_way(contest), are_the_winners(contest, winners)
  claim never panics
  claim terminates
  claim every circle in result { is_true_of(contest, circle) }
  claim if winners.size > 1 {
    every winner in winners { is_shown(result, winner) }
  }

  claim are_plainest_first(result)

  var candidates = candidates_for(contest, winners)
  candidates.sort_by(circle => (circle.kind != :decisive, circle.proposals.size))

  var groups: Groups = [0; max_proposals], circles = List<Circle>()
  for proposal in 0..max_proposals { groups[proposal] = proposal }
  for at, circle in candidates {
    invariant every shown in circles {
      every later in at..candidates.size { is_as_plain(shown, candidates[later]) }
    }

    invariant every proposal in 0..max_proposals {
      if is_linked(groups, proposal) { is_shown(circles, proposal) }
    }

    invariant every other in 1..winners.size {
      if are_joined(candidates[..at], winners[0], winners[other]) {
        is_shown(circles, winners[0]) and is_shown(circles, winners[other])
      }
    }

    on_circle = circle.proposals.filter(proposal => winners.has(proposal))
    is_new = link(edit groups, on_circle)
    if is_new { circles.push(circle) }

    // Two winners on a circle that's left out were linked already, so they're shown already.
    prove every other in 1..winners.size {
      if not is_new and circle.proposals.has(winners[0]) and circle.proposals.has(winners[other]) {
        is_linked(groups, winners[0]) and is_linked(groups, winners[other])
      }
    }
  }

  prove every other in 1..winners.size {
    is_shown(circles, winners[0]) and is_shown(circles, winners[other])
  }

  circles
}
