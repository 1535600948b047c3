// Finds who can win without counting, which is quick enough to repeat for thousands of absences.
//
// It follows the states forward from the opening, and holds a challenger's votes against all the
// possible survivors at once.
part of counting

// A set of proposals, with a bit for each, as in `Waiting`.
type Bits = Waiting

fn bits_where(size: ProposalCount, has: fn(Int) -> Bool) -> Bits {
  var bits: Bits = 0
  for proposal in 0..size {
    if has(proposal) { bits = including(bits, proposal) }
  }

  bits
}

fn including(bits: Bits, proposal: Int) -> Bits { bits | (1 << proposal) }

// Those that can be left after a challenger, which displaces `displaced`, meets any of `survivors`.
fn after_vote(survivors: Bits, challenger: Int, displaced: Bits) -> Bits {
  holding = survivors & ~displaced
  if survivors & displaced == 0 { holding } else { including(holding, challenger) }
}

// The proposals that win some permitted agenda, in the order that they were listed.
pub fn possible_winners(contest: Contest) -> List<Int> {
  all = everyone(contest)

  // For each set of waiting proposals, those that can have survived until then.
  var survivors = List<Bits>.filled(all + 1, 0)
  var displaced: [Bits; max_proposals] = [0; max_proposals]
  var earlier: [Bits; max_proposals] = [0; max_proposals]
  for proposal in 0..contest.size {
    displaced[proposal] = bits_where(contest.size, other => contest.displaces[proposal][other])
    earlier[proposal] = bits_where(contest.size, other => contest.precedes[other][proposal])
    if is_ready(contest, all, proposal) {
      survivors[without(all, proposal)] = including(0, proposal)
    }
  }

  for waiting in reverse 0..all + 1 {
    before = survivors[waiting]
    for challenger in 0..contest.size {
      if not is_waiting(waiting, challenger) or waiting & earlier[challenger] != 0 { continue }
      survivors[without(waiting, challenger)] |= after_vote(
        before,
        challenger,
        displaced[challenger],
      )
    }
  }

  List
    .filled_by(contest.size, proposal => proposal)
    .filter(proposal => is_waiting(survivors[0], proposal))
}
