// Why `all_lists` has each list once.
part of contest

proof fn count_with_first(choices: Int, lists: [List<Int>], list: [Int]) {
  require choices >= 0, list.size > 0
  claim range_list(0, choices)
      .flat_map(first => lists.map(rest => [first] + rest))
      .count(other => other == list)
    == if 0 <= list[0] < choices { lists.count(other => other == list[1..]) } else { 0 }

  if choices > 0 { count_with_first(choices - 1, lists, list) }
}
