// Why `all_lists` has each list once, and why a proposal that displaces every rival survives.
part of contest

proof fn count_with_first(choices: Int, lists: [List<Int>], list: [Int]) {
  require choices >= 0, list.size > 0
  claim range_list(0, choices)
      .flat_map(first => lists.map(rest => [first] + rest))
      .count(other => other == list)
    == if 0 <= list[0] < choices { lists.count(other => other == list[1..]) } else { 0 }

  if choices > 0 { count_with_first(choices - 1, lists, list) }
}

proof fn strongest_survives(contest: Contest, strongest: Int, order: [Int]) {
  require is_one_way(contest), displaces_every_rival(contest, strongest)
  require order.size > 0, every proposal in order { contest.has(proposal) }
  claim contest.has(survivor_of(contest, order))
  claim if order.has(strongest) { survivor_of(contest, order) == strongest }

  if order.size > 1 {
    strongest_survives(contest, strongest, order[..order.size - 1])
  }
}
