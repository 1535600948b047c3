// Says why the order matters or doesn't, in terms of the members' votes.
import unicode
import ./circles { Circle }
import ./contest {
  Contest, are_the_winners, displaces_every_rival, is_one_way, is_permitted, permits_an_agenda,
  permitted_lists_each_once, strongest_always_wins, survivor_of, winner_stays,
}
import ./counting { Outcome }
import ./meeting { Meeting }
import ./wording { list_names }

// One step of a circle.
fn step(meeting: Meeting, contest: Contest, first: Int, second: Int) -> Text {
  proved require contest.has(first), contest.has(second), not contest.displaces[second][first]

  (one, other) = (meeting.proposals[first], meeting.proposals[second])
  votes = meeting.tally(first, second).describe()
  if contest.displaces[first][second] { return "    {one} displaces {other}, {votes}.\n" }
  "    {one} and {other} split {votes}, so neither displaces the other.\n"
}

fn describe(meeting: Meeting, contest: Contest, circle: Circle) -> Text {
  proved require circles.is_true_of(contest, circle)

  title = match circle.kind {
    :decisive => "Circle"
    :standoff => "Standoff"
    :mixed => "Circle with a standoff"
  }

  // A standoff's step back would only repeat its first.
  steps = if circle.kind == :standoff { 1 } else { circle.proposals.size }
  var text = "  {title}: {list_names(meeting, circle.proposals)}\n"
  for at, proposal in circle.proposals[..steps] {
    text.add(step(meeting, contest, proposal, circle.proposals[(at + 1) % circle.proposals.size]))
  }

  text
}

// What's said of circles: a rival that displaces an agenda's winner is out before that comes up.
pub proof fn threat_is_out_first(contest: Contest, agenda: [Int], at: Int, rival: Int) {
  require is_one_way(contest), is_permitted(contest, agenda), 0 <= at < agenda.size
  require agenda[at] == survivor_of(contest, agenda)
  require contest.has(rival), contest.displaces[rival][agenda[at]]
  claim agenda[..at].has(rival) and survivor_of(contest, agenda[..at]) != rival

  permitted_lists_each_once(contest, agenda)
  winner_stays(contest, agenda, at + 1)
  if agenda.find(rival) is some(later) and later > at { winner_stays(contest, agenda, later + 1) }
}

fn why_order_matters(meeting: Meeting, contest: Contest, winners: [Int]) -> Text {
  proved require is_one_way(contest), are_the_winners(contest, winners)
  proved require permits_an_agenda(contest.size, contest.precedes)
  claim every proposal in 0..contest.size {
    if winners.size > 1 { not displaces_every_rival(contest, proposal) }
  } by {
    if winners.size > 1 and displaces_every_rival(contest, proposal) {
      strongest_always_wins(contest, proposal, winners[0])
      strongest_always_wins(contest, proposal, winners[1])
    }
  }

  found = circles.linking(contest, winners)
  var text = "Why the order matters\n  No proposal can displace every rival.\n"
  if found.any(circle => circle.kind != :standoff) {
    text.add(
      "  A proposal can win only if each rival that displaces it is knocked out before they meet.\n"
    )
  }

  if found.any(circle => circle.kind != :decisive) {
    text.add("  In a standoff, whichever is already the survivor stays.\n")
  }

  for circle in found { text.add("\n{describe(meeting, contest, circle)}") }
  text
}

// The rivals that would put `winner` out by opening the agenda with it second.
fn threats_to(contest: Contest, winner: Int) -> List<Int> {
  proved require contest.has(winner)
  claim result.is_empty() == displaces_every_rival(contest, winner)
  claim every rival: Int {
    result.has(rival) == (contest.has(rival) and survivor_of(contest, [rival, winner]) != winner)
  }

  List
    .filled_by(contest.size, rival => rival)
    .filter(rival => rival != winner and not contest.displaces[winner][rival])
}

// With no required order, any rival that the winner can't displace could open the agenda and put
// it out. So if there is such a rival, it's the required order that settles the result.
fn why_winner_is_certain(meeting: Meeting, contest: Contest, winner: Int) -> Text {
  proved require contest.has(winner)

  name = meeting.proposals[winner]
  heading = "Why the order doesn't matter\n"
  if contest.size == 1 { return "{heading}  {name} is the only proposal.\n" }
  threats = threats_to(contest, winner)
  if threats.is_empty() {
    return "{heading}  {name} displaces every rival head to head.\n"
  }

  var text = "{heading}  The required order settles it. Without that, {name} could lose:\n"
  for rival in threats { text.add(step(meeting, contest, rival, winner)) }
  text
}

pub fn why(meeting: Meeting, contest: Contest, outcome: Outcome) -> Text {
  proved require is_one_way(contest), are_the_winners(contest, outcome.winners)
  proved require permits_an_agenda(contest.size, contest.precedes)

  if outcome.certain_winner() is some(winner) {
    return why_winner_is_certain(meeting, contest, winner)
  }

  why_order_matters(meeting, contest, outcome.winners)
}

// Every vote, in a grid. The columns are numbered, since fifteen names wouldn't fit across.
pub fn head_to_head(meeting: Meeting, contest: Contest) -> Text {
  all = meeting.numbers()
  var rows: List<List<Text>> = [["", ""] + all.map(column => "({column + 1})")]
  for row in all {
    cells = all.map(column => {
      if row == column { return "- " }
      mark = if contest.displaces[row][column] { "*" } else { " " }
      "{meeting.tally(row, column).in_favor.with_commas()}{mark}"
    })

    rows.push(["({row + 1})", meeting.proposals[row]] + cells)
  }

  var text = "Members who prefer the row to the column (* is enough to displace it)\n"
  for line in unicode.format_table(rows, [:right, :left] + all.map(_ => unicode.Align.right))
      .lines() {
    text.add("  {line.trim_end()}\n")
  }

  text
}
