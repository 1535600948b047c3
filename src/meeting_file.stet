// Reads the secretary's file, a line at a time. README.md describes the format.
import graph
import unicode
import ./contest {
  Relation, keeps_order, lists_each_once, max_proposals, no_pairs, permits_an_agenda,
}
import ./majority { Majority, Members }
import ./majority_phrase { read_majority }
import ./meeting { Ballot, Meeting, Names }
import ./problem { Problem }
import ./proposals { Proposals }
import ./spellings { key_of, read_name }

part proofs/meeting_file

// `line` is none if something is missing from the file as a whole.
pub data Mistake { line: Int?, problem: Problem }

// The line is kept because a number of votes can only be checked once all the members are known.
type MajorityLine { line: Int, rule: Majority }

// What the lines so far have said.
type Draft {
  proposals: Proposals? = none,
  majority: MajorityLine? = none,
  precedes: Relation = no_pairs,
  ballots: List<Ballot> = [],
  members: Members = 0,
  member_keys: Set<Text> = Set(),
}
  claim if @proposals is some(known) {
    permits_an_agenda(known.names.size, @precedes)
  } else {
    @precedes == no_pairs
  }

fn Draft.known_proposals(self) -> read Proposals {
  @proposals else fail Problem.proposals_not_first
}

fn Draft.add_ballot(edit self, line: Int, take name: Text?, members: Members, ranking: Str) {
  places = @known_proposals().read_ranking(ranking)
  @members = @members.checked_add(members) else fail Problem.bad_member_count
  @ballots.push(Ballot { line, name, members, places })
}

// Fails unless some agenda keeps all these orders.
fn check_possible(names: Names, precedes: Relation) {
  claim if succeeds { permits_an_agenda(names.size, precedes) }

  var pairs = List<(Int, Int)>()
  for earlier in 0..names.size {
    invariant every done in 0..earlier { lists_orders_of(pairs, precedes, done, names.size) }

    for later in 0..names.size {
      if precedes[earlier][later] { pairs.push((earlier, later)) }
    }
  }

  order = graph.Graph.from_edges(names.size, pairs) else panic("each pair is of two proposals")
  last_first = order.reverse_toposort() catch cycle {
    fail Problem.circular_order((cycle.nodes + [cycle.nodes[0]]).map(proposal => names[proposal]))
  }

  proof sorted_order_is_kept(names.size, precedes, last_first)
}

// Refuses the line that makes the order impossible, so that some agenda is always permitted.
fn Draft.add_order(edit self, text: Str) {
  var precedes = @precedes
  for (earlier, later) in @known_proposals().read_order(text) { precedes[earlier][later] = true }
  check_possible(@known_proposals().names, precedes)
  @precedes = precedes
}

fn Draft.add_line(edit self, line_number: Int, bytes: [u8]) {
  text = bytes.utf8() else fail Problem.not_utf8

  // Comments are checked too, since a stray carriage return in one could hide a line.
  for c in text.trim_suffix("\r").chars {
    if c != '\t' and c.is_unsafe_to_print() { fail Problem.control_character }
  }

  line = unicode.trim(text)
  if line.is_empty() or line.starts_with("#") { return }

  (label, some(value)) = line.cut(':') else fail Problem.unknown_line
  match unicode.words(unicode.name_key(label))[..] {
    ["proposals"] => {
      if @proposals is not none { fail Problem.repeated_line("proposals") }
      proposals = Proposals.read(value)
      proof no_order_is_possible(proposals.names.size)
      @proposals = proposals
    }
    ["majority"] => {
      if @majority is not none { fail Problem.repeated_line("majority") }
      @majority = MajorityLine { line: line_number, rule: read_majority(value) }
    }
    ["order"] => @add_order(value)
    ["member", ..] => {
      name = read_name(unicode.words(label)[1..].join(" "))
      if not @member_keys.add(key_of(name)) { fail Problem.repeated_member(name) }
      @add_ballot(line_number, name, 1, value)
    }
    [count, "member" | "members"] => {
      members = count.to_int() else fail Problem.bad_member_count
      if members < 1 { fail Problem.bad_member_count }
      @add_ballot(line_number, none, members, value)
    }
    else => fail Problem.unknown_line
  }
}

// Makes the checks that need the whole file.
fn Draft.finish(take self) -> Meeting {
  claim if succeeds { permits_an_agenda(result.proposals.size, result.precedes) }
  claim if succeeds {
    result.majority.is_within_reach(result.ballots.sum(ballot => ballot.members))
  }

  proposals = @proposals else fail Mistake { line: none, problem: :missing_line("proposals") }
  stated = @majority else fail Mistake { line: none, problem: :missing_line("majority") }
  if @ballots.is_empty() { fail Mistake { line: none, problem: :no_rankings } }

  meeting = Meeting {
    proposals: proposals.names,
    majority: stated.rule,
    ballots: @ballots,
    precedes: @precedes,
  }

  if meeting.majority is :votes(needed) and needed > meeting.members() {
    fail Mistake { line: stated.line, problem: :too_many_votes(needed, meeting.members()) }
  }

  meeting
}

pub fn read(file: [u8]) -> Meeting {
  claim if succeeds { permits_an_agenda(result.proposals.size, result.precedes) }
  claim if succeeds {
    result.majority.is_within_reach(result.ballots.sum(ballot => ballot.members))
  }

  contents = file.strip_prefix("\u{feff}") else file
  var draft = Draft {}, line = 0
  for bytes in contents.split('\n') {
    line += 1
    draft.add_line(line, bytes) catch problem { fail Mistake { line, problem } }
  }

  draft.finish()
}
