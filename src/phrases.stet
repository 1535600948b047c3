// Reads the parts of a line: names, rankings, agendas, orders and majorities.
import unicode
import ./contest { lists_each_once, max_proposals }
import ./majority { Base, Bound, Majority, Share, VoteCount, is_majority }
import ./meeting { Names }
import ./problem { Problem }

// Leaves one space between words, and none at the ends.
fn tidy(text: Str) -> Text { unicode.words(text).join(" ") }

// Two texts fold to the same if they differ only in case, spacing or characters that aren't drawn.
pub fn folded(text: Str) -> Text {
  var visible = ""
  for c in text.chars {
    if not unicode.is_default_ignorable(c) { visible.push_char(c) }
  }

  unicode.name_key(tidy(visible))
}

const dot_above = '\u{307}'

// Whether a name is the same without this mark on this letter. İ folds to an i with a dot above.
fn is_optional_mark(letter: Char, mark: Char) -> Bool {
  if mark is not '\u{300}'..='\u{36f}' { return false }
  if letter == 'i' { return mark == dot_above }
  unicode.is_letter(letter) and unicode.script(letter) == :greek
}

// Whether NFD puts this between a letter and the accents above it, as it does a dot below.
fn comes_before_accents(c: Char) -> Bool {
  unicode.category(c) == :nonspacing_mark and unicode.nfd("{dot_above}{c}").ends_with("{dot_above}")
}

// Two names are one if they have the same key. Beyond folding, it has one i for Turkish's dotted
// and dotless, one apostrophe, and no accents on Greek letters.
pub fn key_of(name: Str) -> Text {
  plain = folded(name)
  if plain.is_ascii() { return plain }

  var key = "", letter = ' '
  for c in unicode.nfd(plain).chars {
    if is_optional_mark(letter, c) { continue }
    kept = match c {
      'ı' => 'i'
      '‘' | '’' => '\''
      else => c
    }

    key.push_char(kept)
    if not comes_before_accents(kept) { letter = kept }
  }

  key
}

pub fn read_name(text: Str) -> Text {
  if folded(text).is_empty() { fail Problem.blank_name }
  tidy(text)
}

fn is_before(word: Str) -> Bool { word.equals_no_case_ascii("before") }

// The proposals, which are looked up by a name's key.
pub type Proposals { pub readonly names: Names, numbers: Map<Text, Int> }
  claim every _, proposal in @numbers { 0 <= proposal < @names.size }

pub fn Proposals.of(names: Names) -> Proposals {
  claim if succeeds { result.names == names }

  var numbers = Map<Text, Int>()
  for proposal, name in names {
    key = key_of(name)
    if numbers.has(key) { fail Problem.repeated_proposal(name) }
    numbers[key] = proposal
  }

  Proposals { names, numbers }
}

// Reads "A, B, C".
pub fn Proposals.read(text: Str) -> Proposals {
  var names = List<Text>()
  for part in text.split(',') {
    name = read_name(part)
    if name.has('>') or name.has('=') or name.words().any(is_before) { fail Problem.bad_name(name) }
    names.push(name)
  }

  if names.size > max_proposals { fail Problem.too_many_proposals(names.size) }
  Proposals.of(names)
}

fn Proposals.find(self, text: Str) -> Int {
  claim if succeeds { 0 <= result < @names.size }

  name = read_name(text)
  @numbers.get(key_of(name)) else fail Problem.unknown_proposal(name)
}

fn Proposals.check_each_once(self, listed: [Int]) {
  proved require every proposal in listed { 0 <= proposal < @names.size }
  claim succeeds == lists_each_once(@names.size, listed)

  for at, proposal in listed {
    if listed[..at].has(proposal) { fail Problem.repeated_proposal(@names[proposal]) }
  }

  var left_out = List<Text>()
  for proposal, name in @names {
    if not listed.has(proposal) { left_out.push(name) }
  }

  if not left_out.is_empty() { fail Problem.left_out(left_out) }
  proof pigeonhole_in_range(listed, proposal => proposal, 0, @names.size)
  proof pigeonhole(range_list(0, @names.size), proposal => proposal, listed)
}

// Reads "B, A, C", which has to list every proposal once.
pub fn Proposals.read_agenda(self, text: Str) -> List<Int> {
  claim if succeeds { lists_each_once(@names.size, result) }

  var agenda = List<Int>()
  for name in text.split(',') { agenda.push(@find(name)) }
  @check_each_once(agenda)
  agenda
}

// Reads "A > B = C", and returns each proposal's place.
pub fn Proposals.read_ranking(self, text: Str) -> [Int; max_proposals] {
  var places = [0; max_proposals], listed = List<Int>()
  for place, tied in text.split('>').list() {
    for name in tied.split('=') {
      proposal = @find(name)
      places[proposal] = place
      listed.push(proposal)
    }
  }

  @check_each_once(listed)
  places
}

// Reads "A before B before C, D", and returns its pairs: A and B, B and C, B and D.
pub fn Proposals.read_order(self, text: Str) -> List<(Int, Int)> {
  words = unicode.words(text)
  var stages = List<Set<Int>>()
  for part in words.split_where(word => is_before(word)) {
    var stage = Set<Int>()
    for name in part.join(" ").split(',') { stage.add(@find(name)) }
    stages.push(stage)
  }

  if stages.size < 2 { fail Problem.bad_order }

  // "A before B, C before D" could be one chain or two separate rules.
  if stages[1..stages.size - 1].any(stage => stage.size > 1) { fail Problem.ambiguous_order }

  var pairs = List<(Int, Int)>()
  for at in 1..stages.size {
    for earlier in stages[at - 1] {
      for later in stages[at] { pairs.push_unique((earlier, later)) }
    }
  }

  pairs
}

// Reads "2/3" or "60%", with or without spaces beside the sign.
fn read_share(text: Str) -> (Int, Int)? {
  if text.strip_suffix("%") is some(percent) { return (try percent.trim().to_int(), 100) }
  (numerator, denominator) = text.cut('/')
  (try numerator.trim().to_int(), try (try denominator).trim().to_int())
}

// Reads the "5" or "at least 5" that comes before "votes".
fn read_vote_count(text: Str) -> VoteCount? {
  VoteCount.of(try text.trim_prefix("at least ").parse_digits(10))
}

// Reads a number of votes, "simple", or a share with an optional bound before it and an optional
// base after it.
pub fn read_majority(text: Str) -> Majority {
  phrase = tidy(text).lower_ascii()
  (amount, base_words) = phrase.cut_text(" of ")
  base: Base = match base_words else "votes cast" {
    "votes cast" | "the votes cast" => :votes_cast
    "members" | "all members" => :all_members
    else => fail Problem.bad_majority
  }

  if amount.cut_last(' ') is (count, some("vote" | "votes")) {
    if base_words is not none { fail Problem.bad_vote_count }
    return :votes(read_vote_count(count) else fail Problem.bad_vote_count)
  }

  if amount == "simple" { return :share(Share { ..majority.over_half, base }) }
  bound: Bound = if amount.starts_with("more than ") { :more_than } else { :at_least }
  share = amount.trim_prefix("{bound.words} ")
  (numerator, denominator) = read_share(share) else fail Problem.bad_majority
  if not is_majority(bound, numerator, denominator) { fail Problem.not_a_majority }
  :share(Share { bound, numerator, denominator, base })
}
