fn abc() -> Proposals { Proposals.read("A, B, C") }

test "names keep their spelling, and match in any case and spacing" {
  proposals = Proposals.read(" Draft \t 7 ,C#, Café: v2")
  expect proposals.names == ["Draft 7", "C#", "Café: v2"]
  expect proposals.read_ranking("CAFE\u{301}: V2 > draft  7 > c#")[..3] == [1, 2, 0]
}

test "proposals need distinct names that can be told from separators" {
  expect Proposals.read("") fails :blank_name
  expect Proposals.read("A,,B") fails :blank_name
  expect Proposals.read("A, a") fails :repeated_proposal("a")
  expect Proposals.read("A > B") fails :bad_name("A > B")
  expect Proposals.read("n=2") fails :bad_name("n=2")
  expect Proposals.read("As Before") fails :bad_name("As Before")
  expect Proposals.read("Beforehand").names == ["Beforehand"]
}

test "there may be fifteen proposals, and no more" {
  expect Proposals.read("a,b,c,d,e,f,g,h,i,j,k,l,m,n,o").names.size == 15
  expect Proposals.read("a,b,c,d,e,f,g,h,i,j,k,l,m,n,o,p") fails :too_many_proposals(16)
}

test "a ranking lists every proposal once, and may have ties" {
  expect abc().read_ranking("C>A=B")[..3] == [1, 1, 0]
  expect abc().read_ranking("B") fails :left_out(["A", "C"])
  expect abc().read_ranking("A > B > a") fails :repeated_proposal("A")
  expect abc().read_ranking("A > B > D") fails :unknown_proposal("D")
  expect abc().read_ranking("A >= B > C") fails :blank_name
}

test "an order is a chain of stages" {
  expect abc().read_order("C before A Before B") == [(2, 0), (0, 1)]
  expect abc().read_order("A, B before C") == [(0, 2), (1, 2)]
  expect abc().read_order("A, B") fails :bad_order
  expect abc().read_order("A before") fails :blank_name
  expect abc().read_order("before A before B") fails :blank_name
}

test "an order that could be read in two ways is refused" {
  expect Proposals.read("A, B, C, D").read_order("A before B, C before D") fails :ambiguous_order
}

test "the ways to write a majority" {
  expect read_majority(" Simple ") == majority.simple
  expect read_majority("simple of members").describe(9) == "more than 1/2 of all members"
  expect read_majority("2/3").describe(9) == "at least 2/3 of the votes cast"
  expect read_majority("at least 100% of votes cast").describe(9)
    == "at least 100% of the votes cast"
  expect read_majority("more than 60% of all members").describe(9) == "more than 60% of all members"
}

test "a majority that can't be read, or isn't one, is refused" {
  unreadable = each("", "6", "66.7%", "2/3 of us", "over 2/3", "at least simple", "2/3/4")
  expect read_majority(unreadable) fails :bad_majority
  expect read_majority(
    each("1/2", "50%", "101%", "more than 100%", "2/0", "-2/-3")
  ) fails :not_a_majority
}

test "a share may have spaces round its slash, or before its percent sign" {
  (bound, base) = (each("", "at least ", "more than "), each("", " of all members"))
  (left, right) = (each("", " ", " \t\u{a0}"), each("", " "))
  expect read_majority("{bound}2{left}/{right}3{base}") == read_majority("{bound}2/3{base}")
  expect read_majority("{bound}60{left}%{base}") == read_majority("{bound}60%{base}")
}

test "a space doesn't join the digits of a share, or stand for a part of it" {
  unreadable = each("6 0%", "6 0 %", "1 2/13", "9/1 0", "2 3", "2 /", "/ 3", " %", "2 / 3 %")
  expect read_majority(unreadable) fails :bad_majority
}

test "the ways to write a number of votes" {
  five = each("5 votes", "5 vote", "at least 5 votes", " At \t Least\u{a0}5  VOTES ", "05 votes")
  expect read_majority(five) == :votes(5)
  expect read_majority(each("1 vote", "1 votes", "at least 1 vote")) == :votes(1)
  expect read_majority("{Int.max_value()} votes") == :votes(Int.max_value())
}

test "a number of votes is 1 or more, in digits alone" {
  number = each(
    "0",
    "-1",
    "+5",
    "2.5",
    "5.0",
    "2/3",
    "60%",
    "five",
    "1,200",
    "1 200",
    "9223372036854775808",
  )
  expect read_majority("{each("", "at least ")}{number} votes") fails :bad_vote_count
}

test "a number of votes takes no other bound, and no base" {
  expect read_majority("{each("more than", "at least at least")} 5 votes") fails :bad_vote_count
  base = each("all members", "members", "the votes cast", "votes cast")
  expect read_majority("5 votes of {base}") fails :bad_vote_count
  expect read_majority(
    each("votes", "5votes", "5 votes cast", "5 of all members", "5 votes of us")
  ) fails :bad_majority
}
