// Writes what the working group reads.
import unicode
import ./contest { permits_an_agenda }
import ./counting { Outcome }
import ./explanation
import ./meeting { Meeting }
import ./wording { example_line, ground_rules }

fn verdict(meeting: Meeting, outcome: Outcome) -> Text {
  if outcome.certain_winner() is some(winner) {
    name = meeting.proposals[winner]
    return "The result is independent of the agenda: {name} wins under every permitted agenda.\n"
  }

  "The agenda decides: {outcome.winners.size} proposals can win, depending on the order.\n"
}

// A percentage that's never rounded to none or to all, since those would mean more than they say.
fn share(part: Int, whole: Int) -> Text {
  require 0 <= part <= whole, whole >= 1

  tenths = part.mul_div(1000, whole, :half_even) else never
  if tenths == 0 and part > 0 { return "<0.1%" }
  if tenths == 1000 and part < whole { return ">99.9%" }
  "{tenths / 10}.{tenths % 10}%"
}

// Most wins first, and then as they were entered.
fn by_wins(meeting: Meeting, outcome: Outcome) -> List<Int> {
  meeting.numbers().sorted_by(proposal => -outcome.wins[proposal])
}

fn counts(meeting: Meeting, outcome: Outcome) -> Text {
  proved require outcome.agendas > 0

  var rows: List<List<Text>> = [["Proposal", "Agendas won", "Share"]]
  for proposal in by_wins(meeting, outcome) {
    wins = outcome.wins[proposal]
    rows.push([meeting.proposals[proposal], wins.with_commas(), share(wins, outcome.agendas)])
  }

  rows.push(["All permitted", outcome.agendas.with_commas()])
  unicode.format_table(rows, [:left, :right, :right])
}

fn examples(meeting: Meeting, outcome: Outcome) -> Text {
  var text = "Example agendas\n"
  for proposal in by_wins(meeting, outcome) {
    if outcome.examples[proposal] is some(agenda) {
      text.add(example_line(meeting, proposal, agenda))
    }
  }

  text
}

pub fn write(meeting: Meeting) -> Text {
  proved require permits_an_agenda(meeting.proposals.size, meeting.precedes)

  contest = meeting.contest()
  outcome = counting.count(contest)
  sections = [
    verdict(meeting, outcome),
    ground_rules(meeting),
    counts(meeting, outcome),
    examples(meeting, outcome),
    explanation.why(meeting, contest, outcome),
    explanation.head_to_head(meeting, contest),
  ]
  sections.join("\n")
}

expect share(1, 3) == "33.3%" and share(2, 3) == "66.7%"
expect share(0, 5000) == "0.0%" and share(1, 5000) == "<0.1%"
expect share(4999, 5000) == ">99.9%" and share(5000, 5000) == "100.0%"
