// Why a file that's accepted always permits an agenda.
part of meeting_file

// Whether `pairs` has each order between `earlier` and a proposal below `limit`.
spec fn lists_orders_of(pairs: [(Int, Int)], precedes: Relation, earlier: Int, limit: Int) -> Bool {
  0 <= earlier < max_proposals and limit <= max_proposals and every later in 0..limit {
    if precedes[earlier][later] { pairs.has((earlier, later)) }
  }
}

proof fn no_order_is_possible(size: Int) {
  require 0 <= size <= max_proposals
  claim permits_an_agenda(size, no_pairs)

  prove keeps_order(size, no_pairs, range_list(0, size))
}

proof fn sorted_order_is_kept(size: Int, precedes: Relation, last_first: [u32]) {
  require size <= max_proposals, last_first.size == size
  require every node in last_first { node < size }
  require every proposal in 0..size { last_first.has(u32(proposal)) }
  require every at in 0..size {
    every later in 0..size {
      if precedes[last_first[at]][later] { last_first[..at].has(u32(later)) }
    }
  }

  claim permits_an_agenda(size, precedes)

  agenda = range_list(0, size).map(at => Int(last_first[size - 1 - at]))
  prove every at in 0..size { agenda[size - 1 - at] == last_first[at] }
  pigeonhole(range_list(0, size), proposal => proposal, agenda)
  prove lists_each_once(size, agenda)
  prove keeps_order(size, precedes, agenda)
}
