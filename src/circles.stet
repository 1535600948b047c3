// Finds the circles of preference that let several proposals win.
//
// Say that one proposal holds against another if that one can't displace it. An agenda's winner
// held against the survivor that it displaced and against all that came later, and so on back to
// the opening. So a chain of such steps leads from any possible winner to every other proposal, and
// any two possible winners are in a circle together.
import graph { Graph }
import ./contest { Contest }

pub type Kind =
  | decisive  // Each proposal displaces the next.
  | standoff  // Two proposals, neither of which displaces the other.
  | mixed     // Some steps are decisive, and some are standoffs.

// Each proposal holds against the next, and the last against the first.
pub data Circle { kind: Kind, proposals: List<Int> }

fn graph_of(size: Size, has_edge: fn(Int, Int) -> Bool) -> Graph {
  Graph.filled_by(size, (edges, from) => {
    for to in 0..size {
      if from != to and has_edge(from, to) { edges.add(to) }
    }
  })
}

// The shortest circle through two possible winners, and a decisive one if there is any.
fn circle_through(contest: Contest, one: Int, other: Int) -> Circle {
  if not contest.displaces[one][other] and not contest.displaces[other][one] {
    return Circle { kind: :standoff, proposals: [one, other] }
  }

  // One of them displaces the other, and a path back from the loser closes the circle.
  (victor, loser) = if contest.displaces[one][other] { (one, other) } else { (other, one) }
  displaces = graph_of(contest.size, (a, b) => contest.displaces[a][b])
  if displaces.shortest_path(loser, proposal => proposal == victor) is some(path) {
    return Circle { kind: :decisive, proposals: path }
  }

  holds = graph_of(contest.size, (a, b) => not contest.displaces[b][a])
  path = holds.shortest_path(loser, proposal => proposal == victor)
    else panic("a possible winner has a chain to every other proposal")
  Circle { kind: :mixed, proposals: path }
}

// Returns a few circles that between them link all the possible winners. There can be billions of
// circles, so this takes the plainest first, and leaves out any that links nothing new.
pub fn linking(contest: Contest, winners: [Int]) -> List<Circle> {
  var candidates = List<Circle>()
  for at, other in winners {
    for one in winners[..at] { candidates.push(circle_through(contest, one, other)) }
  }

  candidates.sort_by(circle => (circle.kind != :decisive, circle.proposals.size))

  var linked = graph.UnionFind.new(), circles = List<Circle>()
  for circle in candidates {
    on_circle = circle.proposals.filter(proposal => winners.has(proposal))
    if on_circle.all(winner => linked.find(winner) == linked.find(on_circle[0])) { continue }
    for winner in on_circle { _ = linked.union(winner, on_circle[0]) }
    circles.push(circle)
  }

  circles
}
