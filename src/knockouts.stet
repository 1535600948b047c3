// Finds the votes that can be held, from who can be the survivor at each point.
part of counting

// The proposals that can be the survivor when a challenger comes up.
fn opponents_of(contest: Contest, survivors: [ProposalSet], challenger: Int) -> ProposalSet {
  proved require are_the_survivors(contest, survivors), contest.has(challenger)
  claim never panics
  claim are_opponents_of(contest, challenger, result, survivors.size)

  var opponents: ProposalSet = 0
  for waiting in 0..survivors.size {
    if is_ready(contest, waiting, challenger) { opponents |= survivors[waiting] }
  }

  opponents
}

// result[a][b]: some permitted agenda has a vote between a and b, and a survives it.
pub fn possible_knockouts(contest: Contest) -> Relation {
  proved require permits_an_agenda(contest.size, contest.precedes)
  claim never panics
  claim terminates
  claim are_the_knockouts(contest, result)

  survivors = possible_survivors(contest)
  opponents =
    List.filled_by(contest.size, challenger => opponents_of(contest, survivors, challenger))

  var knockouts = no_pairs
  for victor in 0..contest.size {
    for loser in 0..contest.size {
      invariant has_knockouts_by(contest, knockouts, victor, loser)

      proof knockout_is_a_vote_won(contest, victor, loser)
      displaces = contains(opponents[victor], loser) and contest.displaces[victor][loser]
      holds_off = contains(opponents[loser], victor) and not contest.displaces[loser][victor]
      knockouts[victor][loser] = displaces or holds_off
    }
  }

  knockouts
}
