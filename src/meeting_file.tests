import random
import ./contest { ProposalCount }
import ./counting
import ./majority { Tally }
import ./model { letters, random_group }
import ./samples { all_orders }

const heading = "proposals: A, B, C\nmajority: simple\n"

const every_kind_of_line = """
  # A comment.
  Majority: 2/3
  proposals: A, B, C

  order: C before A
  member Ann Lee: A > B = C
  3 members: C > B > A
  """

fn mistake_in(file: [u8]) -> Text {
  _ = read(file) catch mistake { return "{mistake.line else 0}: {mistake.problem.message()}" }

  "no mistake"
}

test "reads every kind of line" {
  meeting = read(every_kind_of_line)
  expect meeting.proposals == ["A", "B", "C"]
  expect meeting.majority.describe(meeting.members()) == "at least 2/3 of the votes cast"
  expect meeting.precedes[2][0] and not meeting.precedes[0][2]
  expect meeting.tally(0, 1) == Tally { in_favor: 1, against: 3, members: 4 }
  expect meeting.tally(1, 2) == Tally { in_favor: 0, against: 3, members: 4 }
}

test "a file saved on Windows reads the same" {
  expect read("\u{feff}" + every_kind_of_line.replace("\n", "\r\n")) == read(every_kind_of_line)
}

test "what's missing or repeated is named" {
  expect mistake_in("") == "0: there's no 'proposals:' line"
  expect mistake_in("proposals: A\n1 member: A") == "0: there's no 'majority:' line"
  expect mistake_in(heading) == "0: there are no rankings, such as 'member Ann: A > B'"
  expect mistake_in(heading + "proposals: D") == "3: there's already a 'proposals:' line"
  expect mistake_in(heading + "majority: 2/3") == "3: there's already a 'majority:' line"
  expect mistake_in("1 member: A") == "1: the 'proposals:' line has to come before this one"
}

test "a line that isn't understood is never skipped" {
  line = each("Ann: A > B > C", "A > B > C", "ordre: A before B", "3: A > B > C", ":")
  expect read(heading + line) fails Mistake { line: 3, problem: :unknown_line }
}

test "text that could hide a line or control the terminal is refused" {
  expect read(heading + "# note\rorder: A before B") fails Mistake {
    line: 3,
    problem: :control_character,
  }

  expect read("proposals: A\u{1b}[2J") fails Mistake { line: 1, problem: :control_character }
  expect read(concat([heading, [0xff]])) fails Mistake { line: 3, problem: :not_utf8 }
}

test "a control character is refused at either end of a line too" {
  line = each("\u{c}# note", "# note\u{b}", "\rorder: A before B", "# note\r\r", "# note\u{85}")
  expect read(heading + line + "\n") fails Mistake { line: 3, problem: :control_character }
}

test "a number of members is positive, and the total fits" {
  count = each("0", "-1", "two", "9223372036854775807", "9223372036854775808")
  expect read(heading + "1 member: A > B > C\n{count} members: A > B > C") fails Mistake {
    line: 4,
    problem: :bad_member_count,
  }
}

test "more votes than members are refused at the majority's line, wherever that is" {
  (at, needed) = (each(0..=3), each(1..=4))
  var lines: List<Text> = ["proposals: A, B", "member Ann: B > A", "2 members: A > B"]
  lines.insert(at, "majority: {needed} votes")
  file = lines.join("\n")
  if needed <= 3 {
    expect read(file).majority == :votes(needed)
  } else {
    expect mistake_in(file) == "{at + 1}: this needs 4 votes, but the file has only 3 members"
  }
}

test "an impossible order is refused at the line that closes the loop" {
  expect mistake_in(heading + "order: A before B before C\norder: C before A")
    == "4: no agenda can have A before B before C before A"
  expect mistake_in(heading + "order: B before B") == "3: no agenda can have B before B"
}

test mistake_in {
  "proposals: A,, B"                 => "1: a name is missing"
  heading + "member: A > B > C"      => "3: a name is missing"
  heading + "order: A, B"            => "3: expected an order such as 'A before B'"
  "#\u{7}"                           => "1: there's a control character in it"
  concat([[0xff], "\n"])             => "1: this isn't UTF-8 text"
  "majority: 50%"                    => "1: a majority has to be over half, and no more than everyone"
  "proposals: {letters.join(",")},P" => "1: there are 16 proposals, and the most is 15"
}

test "a refusal says what was expected" {
  expect mistake_in("votes: 3")
    == "1: expected 'proposals:', 'majority:', 'order:', 'member NAME:' or 'N members:'"
  expect mistake_in("proposals: A = B")
    == "1: 'A = B' can't be a name, since '>', '=' and 'before' separate names"
  expect mistake_in("majority: most")
    == "1: expected a majority such as 'simple', '5 votes', '2/3' or 'more than 60% of all members'"
  expect mistake_in("majority: more than 5 votes")
    == "1: expected just 'N votes' or 'at least N votes', where N is 1 or more, in digits"
  expect mistake_in(heading + "0 members: A > B > C")
    == "3: expected 1 or more members, and at most 9223372036854775807 in all"
  expect mistake_in(heading + "order: A before B, C before A")
    == "3: this could be one chain or several, so give each 'before' its own line"
}

type OneOfFour = Int where 0 <= it < 4
type FewPairs = List<(OneOfFour, OneOfFour)> where it.size <= 8

test "orders are refused just when no agenda keeps them all" (pairs: FewPairs) {
  var file = "proposals: A, B, C, D\nmajority: simple\n1 member: A > B > C > D\n"
  var agendas = all_orders(4)
  for at, (earlier, later) in pairs {
    file.add("order: {letters[earlier]} before {letters[later]}\n")
    agendas.retain(agenda => agenda[..agenda.find(later) else panic("it's listed")].has(earlier))
    if agendas.is_empty() {
      expect read(file) fails Mistake { problem: :circular_order(_), .. }
      expect mistake_in(file).starts_with("{at + 4}: ")
      return
    }

    expect counting.count(read(file).contest()).agendas == agendas.size
  }
}

test "a loop through all fifteen proposals is refused" {
  chain = letters.join(" before ")
  expect mistake_in("proposals: {letters.join(", ")}\norder: {chain}\norder: O before A")
    == "3: no agenda can have {chain} before A"
}

test "a slip in one name of a ranking is refused" (size: ProposalCount, seed: u32) {
  var rng = random.new(seed)
  file = random_group(size, :simple, seed).file()
  var ranking = letters[..size].map(name => "{name}")
  rng.shuffle(edit ranking)
  expect read("{file}2 members: {ranking.join(" > ")}") succeeds

  at = rng.below(size)
  name = ranking[at]
  match rng.below(3) {
    0 => _ = ranking.remove(at)
    1 => ranking.insert(rng.below(size + 1), name)
    else => ranking[at] = letters.get(size) else "P"
  }

  wrong = "{file}2 members: {ranking.join(" > ")}"
  expect mistake_in(wrong).starts_with("{file.lines().size + 1}: ")
}

test "a damaged file is refused, or else permits an agenda" (position: u16, new_byte: u8?) {
  var file = copy every_kind_of_line.bytes
  at = Int(position) % file.size
  if new_byte is some(byte) { file[at] = byte } else { file.truncate(at) }
  meeting = read(file) catch _ { return }
  expect counting.count(meeting.contest()).agendas > 0
}
