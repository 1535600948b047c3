// A set of proposals, with a bit for each. A set is a number, so it can index a table.
import ./contest { max_proposals }

pub type ProposalSet = Int where 0 <= it < 1 << max_proposals

pub fn contains(set: ProposalSet, proposal: Int) -> Bool {
  0 <= proposal < max_proposals and (set >> proposal) & 1 == 1
}

pub fn including(set: ProposalSet, proposal: Int) -> ProposalSet { set | (1 << proposal) }

pub fn without(set: ProposalSet, proposal: Int) -> ProposalSet { set & ~(1 << proposal) }

pub proof fn including_sets_one_bit(set: ProposalSet, proposal: Int) {
  require 0 <= proposal < max_proposals
  claim every other in 0..max_proposals {
    contains(including(set, proposal), other) == (contains(set, other) or other == proposal)
  }
}

pub proof fn without_clears_one_bit(set: ProposalSet, proposal: Int) {
  require contains(set, proposal)
  claim without(set, proposal) < set
  claim without(set, proposal).count_ones() == set.count_ones() - 1
  claim every other in 0..max_proposals {
    contains(without(set, proposal), other) == (contains(set, other) and other != proposal)
  }
}

pub proof fn overlap_is_shared(one: ProposalSet, other: ProposalSet) {
  claim (one & other != 0)
    == any proposal in 0..max_proposals { contains(one, proposal) and contains(other, proposal) }
}
