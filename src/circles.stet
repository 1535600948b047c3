// Finds the circles of preference that let several proposals win.
//
// Say that one possible winner can knock out another. The other still wins some agenda, in which it
// displaced a survivor, which had displaced an earlier one, and so on back to whichever knocked out
// the first. So that chain closes a circle. Only votes that some permitted agenda holds are used,
// since a required order can keep two proposals from ever meeting.
import ./contest {
  Contest, Relation, all_lists, are_the_knockouts, are_the_winners, can_knock_out, can_win,
  ends_in_knockout, is_one_way, is_permitted, is_won_by, max_proposals, may_follow, no_pairs,
  permits_an_agenda, permitted_lists_each_once, survivor_of, winner_stays,
}
import ./counting

part proofs/circles, proofs/winners

pub type Kind =
  | decisive  // Each proposal displaces the next.
  | standoff  // Two proposals, neither of which displaces the other.
  | mixed     // Some steps are decisive, and some are standoffs.

// Each proposal can knock out the next, and the last can knock out the first.
pub data Circle { kind: Kind, proposals: List<Int> }

// The knockouts in which the victor displaces the loser, and also any in which `held_off` loses.
fn steps_among(contest: Contest, knockouts: Relation, held_off: Int?) -> Relation {
  claim never panics
  claim every victor in 0..contest.size {
    every loser in 0..contest.size {
      result[victor][loser]
        == (knockouts[victor][loser] and (contest.displaces[victor][loser] or held_off == loser))
    }
  }

  var steps = no_pairs
  for victor in 0..contest.size {
    for loser in 0..contest.size {
      steps[victor][loser] =
        knockouts[victor][loser] and (contest.displaces[victor][loser] or held_off == loser)
    }
  }

  steps
}

spec fn is_chain(contest: Contest, steps: Relation, chain: [Int], start: Int, goal: Int) -> Bool {
  chain.size > 0
    and chain[0] == start
    and chain[chain.size - 1] == goal
    and (every proposal in chain { contest.has(proposal) })
    and every at in 1..chain.size { steps[chain[at - 1]][chain[at]] }
}

// A breadth-first search. It's written out because graph's `shortest_path` has no claims.
fn shortest_chain(contest: Contest, steps: Relation, start: Int, goal: Int) -> List<Int>? {
  proved require contest.has(start)
  claim never panics
  claim terminates
  claim if result is some(chain) {
    is_chain(contest, steps, chain, start, goal) and chain.all_distinct(proposal => proposal)
  } else {
    every chain: [Int] { not is_chain(contest, steps, chain, start, goal) }
  }

  var reached: List<Int> = [start], chains: List<List<Int>> = [[start]], done = 0
  while done < reached.size {
    invariant 0 <= done <= reached.size and not reached[..done].has(goal)
    invariant are_chains_to(contest, steps, chains, start, reached)
    decreases contest.size - done

    // So once all are done, no step leads out of `reached`.
    invariant every at in 0..done {
      has_steps_from(contest, steps, reached, reached[at], contest.size)
    }

    proof reached_are_few(contest, steps, chains, start, reached)
    (last, chain) = (reached[done], chains[done])
    if last == goal { return chain }
    spec earlier = reached
    for next in 0..contest.size {
      invariant earlier.is_prefix_of(reached)
        and are_chains_to(contest, steps, chains, start, reached)
      invariant has_steps_from(contest, steps, reached, last, next)

      if reached.has(next) or not steps[last][next] { continue }
      reached.push(next)
      chains.push(chain + [next])
    }

    done += 1
  }

  none
}

// The last proposal of a circle is followed by the first.
spec fn Circle.after(self, at: Int) -> Int { @proposals.get(at + 1) else @proposals.first() else 0 }

// Whether a circle has no proposal twice, and each of its steps is as its kind says, and is a vote
// that some permitted agenda holds.
pub spec fn is_true_of(contest: Contest, circle: Circle) -> Bool {
  opaque

  size = circle.proposals.size
  if size < 2 or circle.proposals.any(proposal => not contest.has(proposal)) { return false }
  if not circle.proposals.all_distinct(proposal => proposal) { return false }
  holds = every at in 0..size {
    not contest.displaces[circle.after(at)][circle.proposals[at]]
      and can_knock_out(contest, circle.proposals[at], circle.after(at))
  }

  has_victory = any at in 0..size { contest.displaces[circle.proposals[at]][circle.after(at)] }
  has_standoff = any at in 0..size {
    not contest.displaces[circle.proposals[at]][circle.after(at)]
  }

  holds and match circle.kind {
    :decisive => not has_standoff
    :standoff => size == 2 and not has_victory
    :mixed => has_victory and has_standoff
  }
}

// The circle in which one possible winner knocks out another. It's their standoff if that can go
// either way. Otherwise it's the shortest, and a decisive one if there is any.
fn circle_through(contest: Contest, knockouts: Relation, victor: Int, loser: Int) -> Circle {
  proved require is_one_way(contest), are_the_knockouts(contest, knockouts)
  proved require contest.has(victor), can_win(contest, loser), knockouts[victor][loser]
  claim never panics
  claim terminates
  claim is_true_of(contest, result) and result.proposals.has(victor) and result.proposals.has(loser)

  proof victors_hold(contest)
  if knockouts[loser][victor] {
    return Circle { kind: :standoff, proposals: [loser, victor] }
  }

  displacing = steps_among(contest, knockouts, none)
  if displacing[victor][loser]
      and shortest_chain(contest, displacing, loser, victor) is some(chain) {
    return Circle { kind: :decisive, proposals: chain }
  }

  steps = steps_among(contest, knockouts, victor)
  proof winner_has_a_chain(contest, steps, loser, victor)
  chain = shortest_chain(contest, steps, loser, victor)
    else panic("a possible winner has a chain to every other proposal")

  // Its first step is decisive, and one of the two on either side of `victor` is a standoff.
  prove chain.size > 2 and contest.displaces[chain[0]][chain[1]]
  prove every at in 1..chain.size - 1 { displacing[chain[at - 1]][chain[at]] }
  prove not contest.displaces[victor][loser] or not contest.displaces[chain[chain.size - 2]][victor]
  circle = Circle { kind: :mixed, proposals: chain }
  prove circle.after(circle.proposals.size - 2) == victor
    and circle.after(circle.proposals.size - 1) == loser
  circle
}

// Whether one circle is at least as plain as another: decisive ones first, and then shorter ones.
pub spec fn is_as_plain(one: Circle, other: Circle) -> Bool {
  if (one.kind == :decisive) != (other.kind == :decisive) { return one.kind == :decisive }
  one.proposals.size <= other.proposals.size
}

pub spec fn are_plainest_first(circles: [Circle]) -> Bool {
  every later in 0..circles.size {
    every earlier in 0..later { is_as_plain(circles[earlier], circles[later]) }
  }
}

pub spec fn is_shown(circles: [Circle], proposal: Int) -> Bool {
  any circle in circles { circle.proposals.has(proposal) }
}

// A circle for each two possible winners that can meet.
fn candidates_for(contest: Contest, winners: [Int]) -> List<Circle> {
  proved require is_one_way(contest), are_the_winners(contest, winners)
  proved require permits_an_agenda(contest.size, contest.precedes)
  claim never panics
  claim terminates
  claim every circle in result { is_true_of(contest, circle) }
  claim every one in winners {
    every other in winners {
      if can_meet(contest, one, other) { are_joined(result, one, other) }
    }
  }

  knockouts = counting.possible_knockouts(contest)
  proof victors_hold(contest)
  var candidates = List<Circle>()
  for at, other in winners {
    invariant every later in 0..at {
      every earlier in 0..later {
        if can_meet(contest, winners[earlier], winners[later]) {
          are_joined(candidates, winners[earlier], winners[later])
        }
      }
    }

    for before, one in winners[..at] {
      invariant every later in 0..at + 1 {
        every earlier in 0..if later < at { later } else { before } {
          if can_meet(contest, winners[earlier], winners[later]) {
            are_joined(candidates, winners[earlier], winners[later])
          }
        }
      }

      if knockouts[other][one] {
        candidates.push(circle_through(contest, knockouts, other, one))
      } else if knockouts[one][other] {
        candidates.push(circle_through(contest, knockouts, one, other))
      }
    }
  }

  candidates
}

// For each proposal, a number that it shares with those that are linked to it.
type Clusters = [Int; max_proposals]

// Puts these proposals and all that are linked to them in one cluster, unless they already are.
fn link(edit clusters: Clusters, proposals: [Int]) -> Bool {
  proved require every proposal in proposals { 0 <= proposal < max_proposals }
  claim never panics
  claim if not result {
    clusters == old clusters and every one in proposals {
      every other in proposals { clusters[one] == clusters[other] }
    }
  }

  claim every proposal in 0..max_proposals {
    if is_linked(clusters, proposal) {
      is_linked(old clusters, proposal) or proposals.has(proposal)
    }
  }

  joined = proposals.map(proposal => clusters[proposal])
  if joined.all(cluster => cluster == joined[0]) { return false }
  for edit cluster in clusters {
    if joined.has(cluster) { cluster = joined[0] }
  }

  true
}

// Returns a few circles that between them link all the possible winners. There can be billions of
// circles, so this takes the plainest first, and leaves out any that links nothing new.
pub fn linking(contest: Contest, winners: [Int]) -> List<Circle> {
  proved require is_one_way(contest), are_the_winners(contest, winners)
  proved require permits_an_agenda(contest.size, contest.precedes)
  claim never panics
  claim terminates
  claim every circle in result { is_true_of(contest, circle) }
  claim if winners.size > 1 {
    every winner in winners { is_shown(result, winner) }
  }

  claim are_plainest_first(result)

  var candidates = candidates_for(contest, winners)
  candidates.sort_by(circle => (circle.kind != :decisive, circle.proposals.size))

  var clusters: Clusters = [0; max_proposals], circles = List<Circle>()
  for proposal in 0..max_proposals { clusters[proposal] = proposal }
  for at, circle in candidates {
    invariant every proposal in 0..max_proposals {
      if is_linked(clusters, proposal) { is_shown(circles, proposal) }
    }

    invariant every one in winners {
      every other in winners {
        if one != other and are_joined(candidates[..at], one, other) { is_shown(circles, one) }
      }
    }

    on_circle = circle.proposals.filter(proposal => winners.has(proposal))
    is_new = link(edit clusters, on_circle)
    if is_new { circles.push(circle) }

    // Two winners on a circle that's left out were linked already, so they're shown already.
    prove every one in winners {
      every other in winners {
        if not is_new
            and one != other
            and circle.proposals.has(one)
            and circle.proposals.has(other) {
          is_linked(clusters, one)
        }
      }
    }
  }

  prove every winner in winners {
    if winners.size > 1 { is_shown(circles, winner) }
  } by {
    if winners.size > 1 {
      winner_meets_another(
        contest,
        winner,
        if winner == winners[0] { winners[1] } else { winners[0] },
      )
    }
  }

  circles
}
