// Writes whose absence would matter, in place of the report.
import ./absences { Limit, Outlook }
import ./counting
import ./meeting { Meeting }
import ./report

fn entry(meeting: Meeting, outlook: Outlook, proposal: Int, group: [Int]) -> Text {
  (name, people) = (meeting.proposals[proposal], meeting.list_people(group))
  if outlook.winners.has(proposal) { return "{name} couldn't win without {people}\n" }
  agenda = counting.example_for(meeting.without(group).contest(), proposal)
  "{name} could win without {people}\n{report.example_line(meeting, proposal, agenda)}"
}

pub fn write(meeting: Meeting, limit: Limit) -> Text {
  outlook = absences.search(meeting, limit)
  rules = "{report.ground_rules(meeting)}Can win now: {meeting.list_names(outlook.winners)}\n"
  fewest =
    outlook.fewest() else return "Who can win is the same with up to {limit} absent.\n\n{rules}"

  var text = "Who can win could change with {fewest} absent.\n\n{rules}\n"
  for proposal, found in outlook.groups {
    if found is some(group) { text.add(entry(meeting, outlook, proposal, group)) }
  }

  text
}
