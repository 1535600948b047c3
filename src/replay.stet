// Plays one agenda through, vote by vote, so that anyone can check an example.
import ./meeting { Meeting }
import ./phrases { Proposals }
import ./problem { Problem }

fn check_order(meeting: Meeting, agenda: [Int]) {
  for at, proposal in agenda {
    if agenda[at + 1..].first_where(later => meeting.precedes[later][proposal]) is some(later) {
      fail Problem.out_of_order(meeting.proposals[later], meeting.proposals[proposal])
    }
  }
}

// `text` is an agenda as the report prints it, such as "A, B, C".
pub fn write(meeting: Meeting, text: Str) -> Text {
  names = meeting.proposals
  agenda = Proposals.of(names).read_agenda(text)
  check_order(meeting, agenda)
  survivors = meeting.contest().replay(agenda)

  var minutes = "To displace the survivor: {meeting.majority.describe()}\n\n"
  minutes.add("{names[agenda[0]]} opens.\n")
  for at in 1..agenda.size {
    (survivor, challenger) = (survivors[at - 1], agenda[at])
    tally = meeting.tally(challenger, survivor)
    verb = if survivors[at] == challenger { "displaces" } else { "fails to displace" }
    minutes.add("{names[challenger]} {verb} {names[survivor]}, {tally.describe()}.\n")
  }

  minutes + "{names[survivors[agenda.size - 1]]} wins.\n"
}
