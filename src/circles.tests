import random
import ./contest { ProposalCount }
import ./counting
import ./samples { UpToEight, circle_of_three, contest_of }

fn circles_of(contest: Contest) -> List<Circle> {
  linking(contest, counting.count(contest).winners)
}

test "a circle of three is shown once" {
  expect circles_of(circle_of_three([])) == [Circle { kind: :decisive, proposals: [1, 2, 0] }]
}

test "a circle among losers isn't shown" {
  expect circles_of(contest_of(4, [(0, 1), (1, 2), (2, 0), (3, 0), (3, 1), (3, 2)], [])) == []
}

test "order can matter with no circle but a standoff" {
  expect circles_of(contest_of(3, [(0, 2), (1, 2)], []))
    == [Circle { kind: :standoff, proposals: [0, 1] }]
}

test "a circle may go through a standoff with a proposal that can't win" {
  // 1 wins if 2 holds off 0 first. 2 can't win, since 1 comes later and displaces it.
  expect circles_of(contest_of(3, [(0, 1), (1, 2)], [(2, 1)]))
    == [Circle { kind: :mixed, proposals: [1, 2, 0] }]
}

test "shorter circles are taken first, so a longer one that they make needless isn't shown" {
  // 0, 1, 2, 3 is a circle too, and it's the only one in which 1 displaces 2.
  displaces = [(0, 1), (1, 2), (2, 3), (3, 0), (0, 2), (1, 3)]
  expect circles_of(contest_of(4, displaces, [])).map(circle => circle.proposals)
    == [[1, 3, 0], [2, 3, 0]]
}

test "a decisive circle comes before a shorter standoff" {
  expect circles_of(contest_of(4, [(0, 1), (1, 2), (2, 0)], [])) == [
    Circle { kind: :decisive, proposals: [1, 2, 0] },
    Circle { kind: :standoff, proposals: [0, 3] },
  ]
}

// Any pair may be a standoff, but as under a real majority, no two displace each other.
fn random_contest(size: ProposalCount, seed: u32) -> Contest {
  var rng = random.new(seed), displaces = List<(Int, Int)>(), precedes = List<(Int, Int)>()
  for b in 0..size {
    for a in 0..b {
      match rng.below(5) {
        0 | 1 => displaces.push((a, b))
        2 | 3 => displaces.push((b, a))
        else => {}
      }

      if rng.below(5) == 0 { precedes.push((a, b)) }
    }
  }

  contest_of(size, displaces, precedes)
}

fn expect_true_circle(contest: Contest, circle: Circle) {
  size = circle.proposals.size
  expect Set.of(circle.proposals).size == size
  var standoffs = 0
  for at, proposal in circle.proposals {
    next = circle.proposals[(at + 1) % size]
    expect not contest.displaces[next][proposal]
    if not contest.displaces[proposal][next] { standoffs += 1 }
  }

  match circle.kind {
    :decisive => expect size >= 3 and standoffs == 0
    :standoff => expect size == 2 and standoffs == 2
    :mixed => expect 0 < standoffs < size
  }
}

test "the circles are true, and link all the possible winners" (size: UpToEight, seed: u32) {
  contest = random_contest(size, seed)
  winners = counting.count(contest).winners
  circles = linking(contest, winners)
  expect circles.size < winners.size
  for circle in circles { expect_true_circle(contest, circle) }

  var linked = Set.of([winners[0]])
  for _ in circles {
    for circle in circles {
      if circle.proposals.any(proposal => linked.has(proposal)) { linked.extend(circle.proposals) }
    }
  }

  expect winners.all(winner => linked.has(winner))
}

// The fewest steps from `start` to each proposal, or the number of proposals if there's no way.
fn distances(contest: Contest, steps: Relation, start: Int) -> List<Int> {
  var fewest = List.filled(contest.size, Int(contest.size))
  fewest[start] = 0
  for _ in 0..contest.size {
    for a in 0..contest.size {
      for b in 0..contest.size {
        if steps[a][b] { fewest[b] = min(fewest[b], fewest[a] + 1) }
      }
    }
  }

  fewest
}

test "a chain is as short as any" (size: ProposalCount, seed: u32) {
  contest = random_contest(size, seed)
  steps = each(contest.displaces, contest.precedes)  // Many steps, or few.
  for goal, distance in distances(contest, steps, 0) {
    found = shortest_chain(contest, steps, 0, goal).map(chain => chain.size - 1)
    expect found == if distance < size { distance } else { none }
  }
}
