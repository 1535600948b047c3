fn abc() -> Proposals { Proposals.read("A, B, C") }

test "proposals need names that can be told from separators" {
  expect Proposals.read("") fails :blank_name
  expect Proposals.read("A,,B") fails :blank_name
  expect Proposals.read("A > B") fails :bad_name("A > B")
  expect Proposals.read("n=2") fails :bad_name("n=2")
  expect Proposals.read("As Before") fails :bad_name("As Before")
  expect Proposals.read("Beforehand").names == ["Beforehand"]
}

test "there may be fifteen proposals, and no more" {
  expect Proposals.read("a,b,c,d,e,f,g,h,i,j,k,l,m,n,o").names.size == 15
  expect Proposals.read("a,b,c,d,e,f,g,h,i,j,k,l,m,n,o,p") fails :too_many_proposals(16)
}

test "a ranking lists every proposal once, and may have ties" {
  expect abc().read_ranking("C>A=B")[..3] == [1, 1, 0]
  expect abc().read_ranking("B") fails :left_out(["A", "C"])
  expect abc().read_ranking("A > B > a") fails :repeated_proposal("A")
  expect abc().read_ranking("A > B > D") fails :unknown_proposal("D")
  expect abc().read_ranking("A >= B > C") fails :blank_name
}

test "an order is a chain of stages" {
  expect abc().read_order("C before A Before B") == [(2, 0), (0, 1)]
  expect abc().read_order("A, B before C") == [(0, 2), (1, 2)]
  expect abc().read_order("A, B") fails :bad_order
  expect abc().read_order("A before") fails :blank_name
  expect abc().read_order("before A before B") fails :blank_name
}

test "an order that could be read in two ways is refused" {
  expect Proposals.read("A, B, C, D").read_order("A before B, C before D") fails :ambiguous_order
}
