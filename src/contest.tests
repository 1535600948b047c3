import ./samples { circle_of_three, contest_of }

test "each survivor faces the next proposal" {
  expect circle_of_three([]).replay([0, 1, 2]) == [0, 0, 2]
  expect circle_of_three([]).replay([2, 1, 0]) == [2, 1, 0]
}

test "when neither can displace the other, the earlier one stays" {
  expect contest_of(2, [], []).replay([1, 0]) == [1, 1]
}

test "a lone proposal wins without a vote" { expect contest_of(1, [], []).replay([0]) == [0] }
