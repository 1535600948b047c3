fn two_thirds(bound: Bound, base: Base) -> Majority {
  :share(Share { bound, numerator: 2, denominator: 3, base })
}

test "a simple majority is more for than against" {
  simple = Majority.share(over_half)
  expect simple.is_met(Tally { in_favor: 1, against: 0, members: 9 })
  expect not simple.is_met(Tally { in_favor: 4, against: 4, members: 9 })
}

test "exactly two thirds is at least two thirds, and no more" {
  tally = Tally { in_favor: 6, against: 3, members: 9 }
  expect two_thirds(:at_least, :votes_cast).is_met(tally)
  expect not two_thirds(:more_than, :votes_cast).is_met(tally)
}

test "abstentions only count against a challenger in a share of all members" {
  tally = Tally { in_favor: 4, against: 2, members: 9 }
  expect two_thirds(:at_least, :votes_cast).is_met(tally)
  expect not two_thirds(:at_least, :all_members).is_met(tally)
}

test "the survivor stays if everyone abstains" {
  expect not two_thirds(:at_least, :votes_cast)
    .is_met(Tally { in_favor: 0, against: 0, members: 9 })
}

test "the largest numbers are compared exactly" {
  most = Int.max_value()
  rule = Majority.share(Share {
    bound: :more_than,
    numerator: most - 1,
    denominator: most,
    base: :all_members,
  })

  expect rule.is_met(Tally { in_favor: most, against: 0, members: most })
  expect not rule.is_met(Tally { in_favor: most - 1, against: 1, members: most })
}

test "a majority is over half, and within reach" {
  expect is_majority(:more_than, 1, 2) and is_majority(:at_least, 1, 1)
  expect not is_majority(:at_least, 1, 2) and not is_majority(:more_than, 49, 100)
  expect not is_majority(:more_than, 1, 1) and not is_majority(:at_least, 3, 2)
  expect not is_majority(:at_least, 0, 0)
}

test "a number of votes has to be reached, however many abstain" {
  (rule, members) = (Majority.votes(5), each(5, 9, 1000))
  expect rule.is_met(Tally { in_favor: 5, against: 0, members })
  expect not rule.is_met(Tally { in_favor: 4, against: 0, members })
}

test "a tie or a minority keeps the survivor, even if it has the number of votes" {
  rule = Majority.votes(3)
  expect rule.is_met(Tally { in_favor: 3, against: 2, members: 8 })
  expect not rule.is_met(Tally { in_favor: 4, against: 4, members: 8 })
  expect not rule.is_met(Tally { in_favor: 3, against: 5, members: 8 })
}

test "a share is stated with its bound and its base" {
  expect Share { ..over_half, base: :all_members }.describe() == "more than 1/2 of all members"
  expect Share { bound: :at_least, numerator: 2, denominator: 3, base: :votes_cast }.describe()
    == "at least 2/3 of the votes cast"
  expect Share { bound: :at_least, numerator: 100, denominator: 100, base: :votes_cast }.describe()
    == "at least 100% of the votes cast"
  expect Share { bound: :more_than, numerator: 60, denominator: 100, base: :all_members }.describe()
    == "more than 60% of all members"
}

test "a number of votes is stated in the singular, or with commas" {
  expect Majority.votes(1).describe(1) == "at least 1 vote"
  expect Majority.votes(5).describe(9) == "at least 5 votes"
  expect Majority.votes(1200).describe(1500) == "at least 1,200 votes"
}

test "more for than against is stated too, if the number is half the members or fewer" {
  expect Majority.votes(1).describe(2) == "at least 1 vote, and more for than against"
  expect Majority.votes(5).describe(each(10, 11)) == "at least 5 votes, and more for than against"
  most = Int.max_value()
  expect Majority.votes(most / 2).describe(most).ends_with(" against")
  expect Majority.votes(each(most / 2 + 1, most)).describe(most).ends_with(" votes")
}
