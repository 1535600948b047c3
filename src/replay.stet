// Plays one agenda through, vote by vote, so that anyone can check an example.
import ./contest { Contest, is_permitted, lists_each_once }
import ./meeting { Meeting }
import ./problem { Problem }
import ./proposals { Proposals }
import ./wording { absent_line, majority_line }

// Refuses just the agendas that the counts leave out.
fn check_order(contest: Contest, names: [Text], agenda: [Int]) {
  proved require lists_each_once(contest.size, agenda)
  claim succeeds == is_permitted(contest, agenda)

  for at, proposal in agenda {
    if agenda[at..].first_where(later => contest.precedes[later][proposal]) is some(later) {
      fail Problem.out_of_order(names[later], names[proposal])
    }
  }
}

fn minutes_of(meeting: Meeting, contest: Contest, agenda: [Int]) -> Text {
  proved require is_permitted(contest, agenda)

  names = meeting.proposals
  survivors = contest.replay(agenda)
  var minutes = "{absent_line(meeting)}{majority_line(meeting)}\n"
  minutes.add("{names[agenda[0]]} opens.\n")
  for at in 1..agenda.size {
    (survivor, challenger) = (survivors[at - 1], agenda[at])
    tally = meeting.tally(challenger, survivor)
    verb = if survivors[at] == challenger { "displaces" } else { "fails to displace" }
    minutes.add("{names[challenger]} {verb} {names[survivor]}, {tally.describe()}.\n")
  }

  minutes + "{names[survivors[agenda.size - 1]]} wins.\n"
}

// `text` is an agenda as the report prints it, such as "A, B, C".
pub fn write(meeting: Meeting, text: Str) -> Text {
  contest = meeting.contest()
  agenda = Proposals.of(meeting.proposals).read_agenda(text)
  check_order(contest, meeting.proposals, agenda)
  minutes_of(meeting, contest, agenda)
}
