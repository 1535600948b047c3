// The lists and lines that the report, a replay and --absences have in common.
import ./meeting { Ballot, Meeting }

pub fn list_names(meeting: Meeting, proposals: [Int]) -> Text {
  proposals.map(proposal => meeting.proposals[proposal]).join(", ")
}

// How one of a ballot's members is listed.
fn who(ballot: Ballot) -> Text { ballot.name else "line:{ballot.line}" }

// A person is known by the number of their ballot, since those who share one are all alike.
pub fn list_people(meeting: Meeting, people: [Int]) -> Text {
  people.map(person => who(meeting.ballots[person])).join("; ")
}

// The line that lists who is absent, or nothing if everyone is present.
pub fn absent_line(meeting: Meeting) -> Text {
  var absentees = List<Int>()
  for person, ballot in meeting.ballots { absentees.grow_by(ballot.absent, person) }
  if absentees.is_empty() { "" } else { "Absent: {list_people(meeting, absentees)}\n" }
}

pub fn majority_line(meeting: Meeting) -> Text {
  "To displace the survivor: {meeting.majority.describe(meeting.members())}\n"
}

// Repeats what was entered, so that the report can be read without the file.
pub fn ground_rules(meeting: Meeting) -> Text {
  var text = "Members: {meeting.members().with_commas()}\n"
  text.add(absent_line(meeting))
  text.add(majority_line(meeting))
  for earlier, name in meeting.proposals {
    later = meeting.numbers().filter(proposal => meeting.precedes[earlier][proposal])
    if not later.is_empty() {
      text.add("Required order: {name} before {list_names(meeting, later)}\n")
    }
  }

  text
}

pub fn example_line(meeting: Meeting, proposal: Int, agenda: [Int]) -> Text {
  "  {meeting.proposals[proposal]} wins with: {list_names(meeting, agenda)}\n"
}
