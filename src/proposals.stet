// Reads the proposals, and the lists that are made of them: rankings, agendas and orders.
import unicode
import ./contest { lists_each_once, max_proposals }
import ./meeting { Names }
import ./problem { Problem }
import ./spellings { key_of, read_name }

fn is_before(word: Str) -> Bool { word.equals_no_case_ascii("before") }

// The proposals, which are looked up by a name's key.
pub type Proposals { pub readonly names: Names, numbers: Map<Text, Int> }
  claim every _, proposal in @numbers { 0 <= proposal < @names.size }

pub fn Proposals.of(names: Names) -> Proposals {
  claim if succeeds { result.names == names }

  var numbers = Map<Text, Int>()
  for proposal, name in names {
    key = key_of(name)
    if numbers.has(key) { fail Problem.repeated_proposal(name) }
    numbers[key] = proposal
  }

  Proposals { names, numbers }
}

// Reads "A, B, C".
pub fn Proposals.read(text: Str) -> Proposals {
  var names = List<Text>()
  for part in text.split(',') {
    name = read_name(part)
    if name.has('>') or name.has('=') or name.words().any(is_before) { fail Problem.bad_name(name) }
    names.push(name)
  }

  if names.size > max_proposals { fail Problem.too_many_proposals(names.size) }
  Proposals.of(names)
}

fn Proposals.find(self, text: Str) -> Int {
  claim if succeeds { 0 <= result < @names.size }

  name = read_name(text)
  @numbers.get(key_of(name)) else fail Problem.unknown_proposal(name)
}

fn Proposals.check_each_once(self, listed: [Int]) {
  proved require every proposal in listed { 0 <= proposal < @names.size }
  claim succeeds == lists_each_once(@names.size, listed)

  for at, proposal in listed {
    if listed[..at].has(proposal) { fail Problem.repeated_proposal(@names[proposal]) }
  }

  var left_out = List<Text>()
  for proposal, name in @names {
    if not listed.has(proposal) { left_out.push(name) }
  }

  if not left_out.is_empty() { fail Problem.left_out(left_out) }
  proof pigeonhole_in_range(listed, proposal => proposal, 0, @names.size)
  proof pigeonhole(range_list(0, @names.size), proposal => proposal, listed)
}

// Reads "B, A, C", which has to list every proposal once.
pub fn Proposals.read_agenda(self, text: Str) -> List<Int> {
  claim if succeeds { lists_each_once(@names.size, result) }

  var agenda = List<Int>()
  for name in text.split(',') { agenda.push(@find(name)) }
  @check_each_once(agenda)
  agenda
}

// Reads "A > B = C", and returns each proposal's place.
pub fn Proposals.read_ranking(self, text: Str) -> [Int; max_proposals] {
  var places = [0; max_proposals], listed = List<Int>()
  for place, tied in text.split('>').list() {
    for name in tied.split('=') {
      proposal = @find(name)
      places[proposal] = place
      listed.push(proposal)
    }
  }

  @check_each_once(listed)
  places
}

// Reads "A before B before C, D", and returns its pairs: A and B, B and C, B and D.
pub fn Proposals.read_order(self, text: Str) -> List<(Int, Int)> {
  words = unicode.words(text)
  var stages = List<Set<Int>>()
  for part in words.split_where(word => is_before(word)) {
    var stage = Set<Int>()
    for name in part.join(" ").split(',') { stage.add(@find(name)) }
    stages.push(stage)
  }

  if stages.size < 2 { fail Problem.bad_order }

  // "A before B, C before D" could be one chain or two separate rules.
  if stages[1..stages.size - 1].any(stage => stage.size > 1) { fail Problem.ambiguous_order }

  var pairs = List<(Int, Int)>()
  for at in 1..stages.size {
    for earlier in stages[at - 1] {
      for later in stages[at] { pairs.push_unique((earlier, later)) }
    }
  }

  pairs
}
