// Why each possible winner can meet another, if there is another.
//
// One permitted agenda can be turned into any other by swapping neighbors, and stays permitted on
// the way. At some swap the winner changes, and the two winners meet in one of those two agendas.
part of circles

spec fn can_meet(contest: Contest, one: Int, other: Int) -> Bool {
  can_knock_out(contest, one, other) or can_knock_out(contest, other, one)
}

spec fn meets_a_winner(contest: Contest, winner: Int) -> Bool {
  any other in 0..contest.size {
    other != winner and can_win(contest, other) and can_meet(contest, winner, other)
  }
}

proof fn survivor_came_up(contest: Contest, order: [Int]) {
  require order.size > 0
  claim order.has(survivor_of(contest, order))

  if order.size > 1 { survivor_came_up(contest, order[..order.size - 1]) }
}

// The vote on `agenda[at]` is one that can be held.
proof fn vote_is_held(contest: Contest, agenda: [Int], at: Int) {
  require is_permitted(contest, agenda), 0 < at < agenda.size

  spec survivor = survivor_of(contest, agenda[..at])
  claim contest.has(survivor) and contest.has(agenda[at]) and survivor != agenda[at]
  claim if contest.displaces[agenda[at]][survivor] {
    survivor_of(contest, agenda[..at + 1]) == agenda[at]
      and can_knock_out(contest, agenda[at], survivor)
  } else {
    survivor_of(contest, agenda[..at + 1]) == survivor
      and can_knock_out(contest, survivor, agenda[at])
  }
}

proof fn winner_meets_later(contest: Contest, agenda: [Int], at: Int, later: Int) {
  require is_permitted(contest, agenda), 0 <= at < later < agenda.size
  require agenda[at] == survivor_of(contest, agenda)
  claim can_knock_out(contest, agenda[at], agenda[later])

  winner_stays(contest, agenda, later)
}

// Whether the two differ just in that the proposal at `at` and the one before it change places.
spec fn are_swapped(agenda: [Int], swapped: [Int], at: Int) -> Bool {
  0 < at < agenda.size
    and swapped.size == agenda.size
    and swapped[at - 1] == agenda[at]
    and swapped[at] == agenda[at - 1]
    and every other in 0..agenda.size {
      if other != at - 1 and other != at { swapped[other] == agenda[other] }
    }
}

proof fn swap_is_permitted(contest: Contest, agenda: [Int], swapped: [Int], at: Int) {
  require is_permitted(contest, agenda), are_swapped(agenda, swapped, at)
  require may_follow(contest, agenda[..at - 1], agenda[at])
  claim is_permitted(contest, swapped)
}

proof fn swapped_winners_meet(contest: Contest, agenda: [Int], swapped: [Int], at: Int) {
  require is_permitted(contest, agenda), is_permitted(contest, swapped)
  require are_swapped(agenda, swapped, at)

  spec one = survivor_of(contest, agenda)
  spec other = survivor_of(contest, swapped)
  claim one == other or can_meet(contest, one, other)

  survivor_came_up(contest, agenda)
  survivor_came_up(contest, swapped)
  if one != other and agenda.find(one) is some(one_at) and agenda.find(other) is some(other_at) {
    if one_at < other_at {
      winner_meets_later(contest, agenda, one_at, other_at)
    } else if other_at == at - 1 and one_at == at {
      // If `other` is out before `one` comes up, then `one` displaces the same survivor either way.
      prove swapped[..at - 1] == agenda[..at - 1]
      winner_stays(contest, agenda, at + 1)
      vote_is_held(contest, swapped, at)
    } else {
      winner_meets_later(
        contest,
        swapped,
        place_after_swap(other_at, at),
        place_after_swap(one_at, at),
      )
    }
  }
}

spec fn place_after_swap(place: Int, at: Int) -> Int {
  if place == at { at - 1 } else if place == at - 1 { at } else { place }
}

// The two agendas agree before `agreed`, and the proposal that `target` has next is at `at`.
proof fn winner_changes_on_the_way(
  contest: Contest,
  agenda: [Int],
  target: [Int],
  agreed: Int,
  at: Int,
) {
  require is_permitted(contest, agenda), is_permitted(contest, target)
  require survivor_of(contest, agenda) != survivor_of(contest, target)
  require 0 <= agreed <= at < agenda.size
  require agenda[..agreed] == target[..agreed], agenda[at] == target[agreed]
  decreases (agenda.size - agreed, at)
  claim meets_a_winner(contest, survivor_of(contest, agenda))

  permitted_lists_each_once(contest, agenda)
  if at > agreed {
    swapped = agenda[..at - 1] + [agenda[at], agenda[at - 1]] + agenda[at + 1..]
    swap_is_permitted(contest, agenda, swapped, at)
    if survivor_of(contest, swapped) == survivor_of(contest, agenda) {
      winner_changes_on_the_way(contest, swapped, target, agreed, at - 1)
    } else {
      swapped_winners_meet(contest, agenda, swapped, at)
      counting.winners_are_counted(contest)
    }
  } else {
    prove agenda.has(target[agreed + 1])
    if agenda.find(target[agreed + 1]) is some(next_at) {
      winner_changes_on_the_way(contest, agenda, target, agreed + 1, next_at)
    }
  }
}

proof fn winner_meets_another(contest: Contest, winner: Int, other: Int) {
  require can_win(contest, winner), can_win(contest, other), winner != other
  claim meets_a_winner(contest, winner)

  agendas = all_lists(contest.size, contest.size)
  if agendas.first_where(agenda => is_won_by(contest, agenda, winner)) is some(won)
      and agendas.first_where(agenda => is_won_by(contest, agenda, other)) is some(lost) {
    permitted_lists_each_once(contest, won)
    prove contest.has(lost[0])
    if won.find(lost[0]) is some(at) { winner_changes_on_the_way(contest, won, lost, 0, at) }
  }
}
