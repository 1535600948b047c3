fn share(bound: Bound, numerator: Int, denominator: Int, base: Base) -> Majority {
  :share(Share { bound, numerator, denominator, base })
}

test "the ways to write a share" {
  expect read_majority(" Simple ") == share(:more_than, 1, 2, :votes_cast)
  expect read_majority("simple of members") == share(:more_than, 1, 2, :all_members)
  expect read_majority("2/3") == share(:at_least, 2, 3, :votes_cast)
  expect read_majority("at least 100% of votes cast") == share(:at_least, 100, 100, :votes_cast)
  expect read_majority("more than 60% of all members") == share(:more_than, 60, 100, :all_members)
}

test "a majority that can't be read, or isn't one, is refused" {
  unreadable = each("", "6", "66.7%", "2/3 of us", "over 2/3", "at least simple", "2/3/4")
  expect read_majority(unreadable) fails :bad_majority
  expect read_majority(
    each("1/2", "50%", "101%", "more than 100%", "2/0", "-2/-3")
  ) fails :not_a_majority
}

test "a share may have spaces round its slash, or before its percent sign" {
  (bound, base) = (each("", "at least ", "more than "), each("", " of all members"))
  (left, right) = (each("", " ", " \t\u{a0}"), each("", " "))
  expect read_majority("{bound}2{left}/{right}3{base}") == read_majority("{bound}2/3{base}")
  expect read_majority("{bound}60{left}%{base}") == read_majority("{bound}60%{base}")
}

test "a space doesn't join the digits of a share, or stand for a part of it" {
  unreadable = each("6 0%", "6 0 %", "1 2/13", "9/1 0", "2 3", "2 /", "/ 3", " %", "2 / 3 %")
  expect read_majority(unreadable) fails :bad_majority
}

test "the ways to write a number of votes" {
  five = each("5 votes", "5 vote", "at least 5 votes", " At \t Least\u{a0}5  VOTES ", "05 votes")
  expect read_majority(five) == :votes(5)
  expect read_majority(each("1 vote", "1 votes", "at least 1 vote")) == :votes(1)
  expect read_majority("{Int.max_value()} votes") == :votes(Int.max_value())
}

test "a number of votes is 1 or more, in digits alone" {
  number = each(
    "0",
    "-1",
    "+5",
    "2.5",
    "5.0",
    "2/3",
    "60%",
    "five",
    "1,200",
    "1 200",
    "9223372036854775808",
  )
  expect read_majority("{each("", "at least ")}{number} votes") fails :bad_vote_count
}

test "a number of votes takes no other bound, and no base" {
  expect read_majority("{each("more than", "at least at least")} 5 votes") fails :bad_vote_count
  base = each("all members", "members", "the votes cast", "votes cast")
  expect read_majority("5 votes of {base}") fails :bad_vote_count
  expect read_majority(
    each("votes", "5votes", "5 votes cast", "5 of all members", "5 votes of us")
  ) fails :bad_majority
}
