import random
import ./meeting_file
import ./model { Rule, random_group }
import ./samples { UpToSix, all_orders, circle_of_three, contest_of }

// The slow model lists every order, and calls none of the code that it checks.
fn permitted_by_model(contest: Contest) -> List<List<Int>> {
  all_orders(contest.size).filter(order => {
    for at, later in order {
      if order[..at].any(earlier => contest.precedes[later][earlier]) { return false }
    }

    true
  })
}

fn winner_by_model(contest: Contest, agenda: [Int]) -> Int {
  var survivor = agenda[0]
  for next in agenda[1..] {
    if contest.displaces[next][survivor] { survivor = next }
  }

  survivor
}

fn expect_same_as_model(contest: Contest) {
  agendas = permitted_by_model(contest)
  outcome = count(contest)
  expect outcome.agendas == agendas.size
  expect possible_winners(contest) == outcome.winners
  for goal in 0..contest.size {
    won = agendas.filter(agenda => winner_by_model(contest, agenda) == goal)
    expect outcome.wins[goal] == won.size
    expect outcome.examples[goal] == won.first()
    expect outcome.winners.has(goal) == (won.size > 0)
    expect (outcome.certain_winner() == goal) == (won.size > 0 and won.size == agendas.size)
  }
}

fn pairs_where(size: Int, keep: fn(Int, Int) -> Bool) -> List<(Int, Int)> {
  var pairs = List<(Int, Int)>()
  for a in 0..size {
    for b in 0..size {
      if a != b and keep(a, b) { pairs.push((a, b)) }
    }
  }

  pairs
}

test "matches trying every agenda" (size: UpToSix, seed: u32) {
  var rng = random.new(seed)
  displaces = pairs_where(size, (_, _) => rng.below(2) == 0)
  precedes = pairs_where(size, (_, _) => rng.below(10) == 0)
  expect_same_as_model(contest_of(size, displaces, precedes))
}

test "matches trying every agenda, in every contest of three" {
  pairs = pairs_where(3, (_, _) => true)
  subsets = List.filled_by(64, bits => pairs.filter(pair => {
    (bits >> (pairs.find(pair) else panic("it's one of the pairs"))) & 1 == 1
  }))

  for displaces in subsets {
    for precedes in subsets { expect_same_as_model(contest_of(3, displaces, precedes)) }
  }
}

test "in a circle of three, whichever comes last wins" {
  expect count(circle_of_three([])).wins == [2, 2, 2]
  expect count(circle_of_three([(0, 1)])).wins == [0, 2, 1]
}

test "fifteen proposals in an even circle share all 15! agendas equally" {
  outcome = count(contest_of(15, pairs_where(15, (a, b) => (b - a).floor_mod(15) <= 7), []))
  expect outcome.agendas == 1_307_674_368_000
  expect outcome.wins == List.filled(15, 87_178_291_200)
}

test "a proposal that wins two agendas in a trillion still gets its example" {
  // Each proposal displaces all those after it, except that neighbors are the other way round.
  displaces = pairs_where(15, (a, b) => b > a + 1 or a == b + 1)
  contest = contest_of(15, displaces, [])
  outcome = count(contest)
  expect outcome.certain_winner() is none
  expect possible_winners(contest) == outcome.winners
  expect outcome.wins[14] == 2  // The opening pair can be taken either way round.
  for goal, example in outcome.examples {
    agenda = example else panic("every proposal can win")
    expect winner_by_model(contest, agenda) == goal
  }
}

test "the possible knockouts are those of holding every meeting" (
  size: UpToSix,
  rule: Rule,
  seed: u32,
) {
  group = random_group(size, rule, seed)
  found = possible_knockouts(meeting_file.read(group.file()).contest())
  expect Set.of(pairs_where(size, (victor, loser) => found[victor][loser])) == group.knockouts()
}

test "the quick search finds the winners that counting does, at each size up to fifteen" {
  size = each(7..=15)
  var rng = random.new(u32(size))

  // Mostly the lower number is the stronger, so that some proposals can't win.
  displaces = pairs_where(size, (a, b) => (a < b) != (rng.below(8) == 0))
  contest = contest_of(size, displaces, pairs_where(size, (a, b) => a > b and rng.below(20) == 0))
  expect possible_winners(contest) == count(contest).winners
}
