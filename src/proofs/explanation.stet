// Why no proposal can displace every rival when order matters.
part of explanation

proof fn strongest_survives(contest: Contest, strongest: Int, order: [Int]) {
  require is_one_way(contest), displaces_every_rival(contest, strongest)
  require order.size > 0, every proposal in order { contest.has(proposal) }
  claim contest.has(survivor_of(contest, order))
  claim if order.has(strongest) { survivor_of(contest, order) == strongest }

  if order.size > 1 {
    strongest_survives(contest, strongest, order[..order.size - 1])
  }
}

proof fn strongest_always_wins(contest: Contest, strongest: Int, winner: Int) {
  require is_one_way(contest), displaces_every_rival(contest, strongest), can_win(contest, winner)
  claim winner == strongest

  agendas = all_lists(contest.size, contest.size)
  if agendas.first_where(agenda => is_won_by(contest, agenda, winner)) is some(agenda) {
    permitted_lists_each_once(contest, agenda)
    strongest_survives(contest, strongest, agenda)
  }
}
