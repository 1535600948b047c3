// Checks which spellings are one name, in every place where names are compared.
import random
import ./apologies
import ./meeting_file { Mistake }
import ./proposals { Proposals }
import ./replay
import ./wording { absent_line }

// Each row has the ways to write one letter, with spaces between them. No two rows are one letter.
const alphabet: List<Text> = [
  "i I ı İ i\u{307} I\u{307}",
  "í Í ı\u{301} İ\u{301}",
  "ị Ị ı\u{323} İ\u{323}",
  "í\u{307} Í\u{307}",
  "î Î",
  "ï Ï",
  "ｉ Ｉ",
  "e E",
  "é É e\u{301}",
  "ė Ė e\u{307}",
  "s S",
  "ş Ş",
  "α Α ά Ά α\u{301} ὰ ᾶ ἀ Ἄ",
  "α\u{20d7}",
  "ι Ι ί Ί ϊ Ϊ ΐ ῖ ἱ",
  "ο Ο ό Ό \u{1f79} ο\u{200b}\u{301}",
  "σ ς Σ",
  "ρ Ρ ῥ Ῥ",
  "ω Ω ώ Ώ ῶ \u{2126}",
  "o O",
  "и И",
  "й Й",
  "' ‘ ’",
  "`",
  "\u{2bc}",
  ".",
]

fn spellings_of(letter: Int) -> List<Str> { alphabet[letter].words().list() }

fn spelled(letters: [Int], edit rng: random.Rng) -> Text {
  var name = ""
  for letter in letters {
    name.add(rng.choice(spellings_of(letter)) else panic("no row is empty"))
  }

  name
}

fn file_with(name: Str) -> Text {
  "proposals: {name}, B\nmajority: simple\nmember {name}: B > {name}\nmember Bo: {name} > B\n"
}

fn expect_one_name(name: Str, twin: Str) {
  file = file_with(name)
  expect meeting_file.read("{file}member {twin}: B > {name}") fails Mistake {
    line: 5,
    problem: :repeated_member(_),
  }

  expect Proposals.read("{name}, {twin}") fails :repeated_proposal(_)
  expect meeting_file.read("{file}2 members: {twin} > B\norder: B before {twin}")
    == meeting_file.read("{file}2 members: {name} > B\norder: B before {name}")

  var meeting = meeting_file.read(file)
  expect replay.write(meeting, "{twin}, B").ends_with("\n{name} wins.\n")
  apologies.record(edit meeting, [twin])
  expect absent_line(meeting) == "Absent: {name}\n"
  expect apologies.record(edit meeting, [name]) fails :repeated_absence(_)
}

fn expect_two_names(name: Str, other: Str) {
  file = file_with(name)
  expect meeting_file.read("{file}member {other}: B > {name}").members() == 3
  expect Proposals.read("{name}, {other}").names == [name, other]
  expect meeting_file.read("{file}2 members: {other} > B") fails Mistake {
    problem: :unknown_proposal(_),
    ..,
  }

  var meeting = meeting_file.read(file)
  expect replay.write(meeting, "{other}, B") fails :unknown_proposal(_)
  expect apologies.record(edit meeting, [other]) fails :unknown_member(_)
}

test "a letter is the same however it's written" {
  spellings = spellings_of(each(0..alphabet.size))
  for twin in spellings { expect_one_name(spellings[0], twin) }
}

test "no two letters are the same" {
  letter = each(0..alphabet.size)
  for earlier in 0..letter {
    expect_two_names(spellings_of(letter)[0], spellings_of(earlier)[0])
  }
}

test "two names are one just when their letters are the same" (seed: u32) {
  var rng = random.new(seed)
  var letters = List.filled_by(1 + rng.below(6), _ => Int(rng.below(alphabet.size)))
  name = spelled(letters, edit rng)
  expect_one_name(name, spelled(letters, edit rng))

  at = rng.below(letters.size)
  letters[at] = (letters[at] + 1 + rng.below(alphabet.size - 1)) % alphabet.size
  expect_two_names(name, spelled(letters, edit rng))
}

test "a letter that's written as two in capitals still matches them" {
  (name, twin) = each(("Strauß", "STRAUSS"), ("Θρᾴκη", "ΘΡΆΙΚΗ"), ("ﬁle", "FILE"))
  expect_one_name(name, twin)
}

test "any other difference makes two names" {
  (name, other) = each(("José", "Jose"), ("J. Lee", "J.Lee"), ("Ａｎｎ", "Ann"), ("ᾳ", "α"))
  expect_two_names(name, other)
}
