// Writes whose absence would matter, in place of the report.
import ./absences
import ./contest { is_won_by }
import ./counting
import ./meeting { Meeting, are_present }
import ./outlook { Limit, Outlook, can_win_without, report_agrees }
import ./wording { example_line, ground_rules, list_names, list_people }

// The agenda that the report would give for a proposal, with these absent too.
fn example_without(meeting: Meeting, absentees: [Int], proposal: Int) -> List<Int> {
  proved require are_present(meeting.ballots, absentees),
    can_win_without(meeting, absentees, proposal)
  claim is_won_by(meeting.without(absentees).contest(), result, proposal)

  smaller = meeting.without(absentees)
  contest = smaller.contest()
  proof report_agrees(meeting, absentees, smaller, contest)
  counting.example_for(contest, proposal)
}

fn entry(meeting: Meeting, outlook: Outlook, proposal: Int, absentees: [Int]) -> Text {
  proved require are_present(meeting.ballots, absentees)
  proved require outlook.winners.has(proposal) != can_win_without(meeting, absentees, proposal)

  (name, people) = (meeting.proposals[proposal], list_people(meeting, absentees))
  if outlook.winners.has(proposal) { return "{name} couldn't win without {people}\n" }
  agenda = example_without(meeting, absentees, proposal)
  "{name} could win without {people}\n{example_line(meeting, proposal, agenda)}"
}

pub fn write(meeting: Meeting, limit: Limit) -> Text {
  outlook = absences.search(meeting, limit)
  rules = "{ground_rules(meeting)}Can win now: {list_names(meeting, outlook.winners)}\n"
  fewest =
    outlook.fewest() else return "Who can win is the same with up to {limit} absent.\n\n{rules}"

  var text = "Who can win could change with {fewest} absent.\n\n{rules}\n"
  for proposal, found in outlook.absentees {
    if found is some(absentees) { text.add(entry(meeting, outlook, proposal, absentees)) }
  }

  text
}
