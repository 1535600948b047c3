// Reads who is known to be absent.
import unicode
import ./meeting { Meeting }
import ./problem { Problem }
import ./spellings { is_keyword, key_of }

// The ballot for each name's key, and for each line with a shared ranking.
type Roster { by_name: Map<Text, Int> = Map(), by_line: Map<Int, Int> = Map() }

// Finds the ballot that "Ann" or "line:8" stands for.
fn find_person(roster: Roster, who: Str) -> Int {
  // A name in the file ends at the first colon, so none can be taken for a line.
  if who.cut(':') is (label, some(number)) and is_keyword(label, "line") {
    line = unicode.trim(number).parse_digits(10) else fail Problem.no_shared_ranking(who)
    return roster.by_line.get(line) else fail Problem.no_shared_ranking(who)
  }

  roster.by_name.get(key_of(who)) else fail Problem.unknown_member(who)
}

// Marks one member absent for each of `apologies`.
pub fn record(edit meeting: Meeting, apologies: [Text]) {
  if apologies.is_empty() { return }

  var roster = Roster {}, present = meeting.present()
  for person, ballot in meeting.ballots {
    if ballot.name is some(name) {
      roster.by_name[key_of(name)] = person
    } else {
      roster.by_line[ballot.line] = person
    }
  }

  for who in apologies {
    person = find_person(roster, who)
    ballot = meeting.ballots[person]
    if ballot.present() == 0 {
      if ballot.name is not none { fail Problem.repeated_absence(who) }
      fail Problem.too_many_absent(who, ballot.members)
    }

    if present == 1 { fail Problem.nobody_left(who) }
    meeting.mark_absent(person)
    present -= 1
  }
}
