// Reads who is known to be absent.
import unicode
import ./meeting { Meeting }
import ./phrases { folded, key_of }
import ./problem { Problem }

// Finds the ballot that "Ann" or "line:8" stands for. `named` has the ballot for each name's key.
fn find_person(meeting: Meeting, named: Map<Text, Int>, who: Str) -> Int {
  // A name in the file ends at the first colon, so none can be taken for a line.
  if who.cut(':') is (label, some(number)) and folded(label) == "line" {
    line = unicode.trim(number).parse_digits(10) else fail Problem.no_shared_ranking(who)
    return meeting.ballots.find_where(ballot => ballot.line == line and ballot.name is none)
      else fail Problem.no_shared_ranking(who)
  }

  named.get(key_of(who)) else fail Problem.unknown_member(who)
}

// Marks one member absent for each of `apologies`.
pub fn record(edit meeting: Meeting, apologies: [Text]) {
  if apologies.is_empty() { return }

  var named = Map<Text, Int>(), present = meeting.present()
  for person, ballot in meeting.ballots {
    if ballot.name is some(name) { named[key_of(name)] = person }
  }

  for who in apologies {
    person = find_person(meeting, named, who)
    ballot = meeting.ballots[person]
    if ballot.present() == 0 {
      if ballot.name is not none { fail Problem.repeated_absence(who) }
      fail Problem.too_many_absent(who, ballot.members)
    }

    if present == 1 { fail Problem.nobody_left(who) }
    meeting.mark_absent(person)
    present -= 1
  }
}
