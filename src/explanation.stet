// Says why the order matters or doesn't, in terms of the members' votes.
import unicode
import ./circles { Circle }
import ./contest { Contest, are_the_winners, is_one_way }
import ./counting { Outcome }
import ./meeting { Meeting }

// One step of a circle, where `second` can't displace `first`.
fn step(meeting: Meeting, contest: Contest, first: Int, second: Int) -> Text {
  (one, other) = (meeting.proposals[first], meeting.proposals[second])
  votes = meeting.tally(first, second).describe()
  if contest.displaces[first][second] { return "    {one} displaces {other}, {votes}.\n" }
  "    {one} and {other} split {votes}, so neither displaces the other.\n"
}

fn describe(meeting: Meeting, contest: Contest, circle: Circle) -> Text {
  title = match circle.kind {
    :decisive => "Circle"
    :standoff => "Standoff"
    :mixed => "Circle with a standoff"
  }

  // A standoff's step back would only repeat its first.
  steps = if circle.kind == :standoff { 1 } else { circle.proposals.size }
  var text = "  {title}: {meeting.list_names(circle.proposals)}\n"
  for at, proposal in circle.proposals[..steps] {
    text.add(step(meeting, contest, proposal, circle.after(at)))
  }

  text
}

fn why_order_matters(meeting: Meeting, contest: Contest, winners: [Int]) -> Text {
  proved require is_one_way(contest), are_the_winners(contest, winners)

  found = circles.linking(contest, winners)
  var text = "Why the order matters\n  No proposal can displace every rival.\n"
  if found.any(circle => circle.kind != :standoff) {
    text.add("  In a circle, a proposal can win if its threat is knocked out before they meet.\n")
  }

  if found.any(circle => circle.kind != :decisive) {
    text.add("  In a standoff, whichever is already the survivor stays.\n")
  }

  for circle in found { text.add("\n{describe(meeting, contest, circle)}") }
  text
}

// With no required order, any rival that the winner can't displace could open the agenda and put
// it out. So if there is such a rival, it's the required order that settles the result.
fn why_winner_is_certain(meeting: Meeting, contest: Contest, winner: Int) -> Text {
  name = meeting.proposals[winner]
  heading = "Why the order doesn't matter\n"
  if contest.size == 1 { return "{heading}  {name} is the only proposal.\n" }
  threats =
    meeting.numbers().filter(rival => rival != winner and not contest.displaces[winner][rival])
  if threats.is_empty() {
    return "{heading}  {name} displaces every rival head to head.\n"
  }

  var text = "{heading}  The required order settles it. Without that, {name} could lose:\n"
  for rival in threats { text.add(step(meeting, contest, rival, winner)) }
  text
}

pub fn why(meeting: Meeting, contest: Contest, outcome: Outcome) -> Text {
  proved require is_one_way(contest), are_the_winners(contest, outcome.winners)

  if outcome.certain_winner() is some(winner) {
    return why_winner_is_certain(meeting, contest, winner)
  }

  why_order_matters(meeting, contest, outcome.winners)
}

// Every vote, in a grid. The columns are numbered, since fifteen names wouldn't fit across.
pub fn head_to_head(meeting: Meeting, contest: Contest) -> Text {
  all = meeting.numbers()
  var rows: List<List<Text>> = [["", ""] + all.map(column => "({column + 1})")]
  for row in all {
    cells = all.map(column => {
      if row == column { return "- " }
      mark = if contest.displaces[row][column] { "*" } else { " " }
      "{meeting.tally(row, column).in_favor.with_commas()}{mark}"
    })

    rows.push(["({row + 1})", meeting.proposals[row]] + cells)
  }

  var text = "Members who prefer the row to the column (* is enough to displace it)\n"
  for line in unicode.format_table(rows, [:right, :left] + all.map(_ => unicode.Align.right))
      .lines() {
    text.add("  {line.trim_end()}\n")
  }

  text
}
