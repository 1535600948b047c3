// Finds the votes that can be held, by following the same states forward from the opening.
part of counting

// For each proposal, whether it can be the survivor when just some set of others is waiting.
type Survivors = [Bool; max_proposals]

// Holds the votes between a challenger and each proposal that can have survived until then.
fn bring_up(
  contest: Contest,
  waiting: ProposalSet,
  challenger: Int,
  edit survivors: [Survivors],
  edit knockouts: Relation,
) {
  proved require permits_an_agenda(contest.size, contest.precedes)
  proved require waiting <= everyone(contest), can_take(contest, waiting, challenger)
  proved require are_all_possible(contest, survivors, knockouts)
  claim never panics
  claim are_all_possible(contest, survivors, knockouts)
  claim only_adds(contest, old survivors, old knockouts, survivors, knockouts, waiting)
  claim has_votes_of(contest, survivors, knockouts, waiting, challenger, contest.size)

  proof without_clears_one_bit(waiting, challenger)
  for survivor in 0..contest.size {
    if not survivors[waiting][survivor] { continue }
    victor = contest.vote(survivor, challenger)
    loser = if victor == survivor { challenger } else { survivor }
    proof vote_is_possible(contest, waiting, survivor, challenger)
    knockouts[victor][loser] = true
    survivors[without(waiting, challenger)][victor] = true
  }
}

// result[a][b]: some permitted agenda has a vote between a and b, and a survives it.
pub fn possible_knockouts(contest: Contest) -> Relation {
  proved require permits_an_agenda(contest.size, contest.precedes)
  claim never panics
  claim terminates
  claim are_the_knockouts(contest, result)

  all = everyone(contest)
  var survivors = List.filled(all + 1, [false; max_proposals]), knockouts = no_pairs
  for first in 0..contest.size {
    invariant has_openings(contest, survivors, first)

    if not is_ready(contest, all, first) { continue }
    proof opening_is_possible(contest, first)
    survivors[without(all, first)][first] = true
  }

  // Taking a proposal makes a set's number smaller, so a row is complete when its turn comes.
  for waiting in reverse 0..all + 1 {
    // Nothing is found that can't happen, and nothing is missed in the rows that are done.
    invariant are_all_possible(contest, survivors, knockouts)
    invariant has_openings(contest, survivors, contest.size)
    invariant has_votes_from(contest, survivors, knockouts, waiting)

    for challenger in 0..contest.size {
      invariant has_votes_from(contest, survivors, knockouts, waiting + 1)
      invariant every done in 0..challenger {
        has_votes_of(contest, survivors, knockouts, waiting, done, contest.size)
      }

      if is_ready(contest, waiting, challenger) {
        bring_up(contest, waiting, challenger, edit survivors, edit knockouts)
      }
    }
  }

  proof no_knockout_is_missed(contest, survivors, knockouts)
  knockouts
}
