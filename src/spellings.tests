// Checks which spellings are one name, in every place where names are compared.
import random
import server/scenarios
import ./apologies
import ./main { output_of, refusal_of }
import ./meeting_file { Mistake }
import ./proposals { Proposals }
import ./replay
import ./wording { absent_line }

// Each row has the ways to write one letter, with spaces between them. No two rows are one letter.
const alphabet: List<Text> = [
  "i I ı İ i\u{307} I\u{307}",
  "í Í ı\u{301} İ\u{301}",
  "ị Ị ı\u{323} İ\u{323}",
  "í\u{307} Í\u{307}",
  "î Î",
  "ï Ï",
  "ｉ Ｉ",
  "e E",
  "é É e\u{301}",
  "ė Ė e\u{307}",
  "s S",
  "ş Ş",
  "α Α ά Ά α\u{301} ὰ ᾶ ἀ Ἄ",
  "α\u{20d7}",
  "ι Ι ί Ί ϊ Ϊ ΐ ῖ ἱ",
  "ο Ο ό Ό \u{1f79} ο\u{200b}\u{301}",
  "σ ς Σ",
  "ρ Ρ ῥ Ῥ",
  "ω Ω ώ Ώ ῶ \u{2126}",
  "o O",
  "и И",
  "й Й",
  "' ‘ ’",
  "`",
  "\u{2bc}",
  ".",
]

fn spellings_of(letter: Int) -> List<Str> { alphabet[letter].words().list() }

fn spelled(letters: [Int], edit rng: random.Rng) -> Text {
  var name = ""
  for letter in letters {
    name.add(rng.choice(spellings_of(letter)) else panic("no row is empty"))
  }

  name
}

fn file_with(name: Str) -> Text {
  "proposals: {name}, B\nmajority: simple\nmember {name}: B > {name}\nmember Bo: {name} > B\n"
}

fn expect_one_name(name: Str, twin: Str) {
  file = file_with(name)
  expect meeting_file.read("{file}member {twin}: B > {name}") fails Mistake {
    line: 5,
    problem: :repeated_member(_),
  }

  expect Proposals.read("{name}, {twin}") fails :repeated_proposal(_)
  expect meeting_file.read("{file}2 members: {twin} > B\norder: B before {twin}")
    == meeting_file.read("{file}2 members: {name} > B\norder: B before {name}")

  var meeting = meeting_file.read(file)
  expect replay.write(meeting, "{twin}, B").ends_with("\n{name} wins.\n")
  apologies.record(edit meeting, [twin])
  expect absent_line(meeting) == "Absent: {name}\n"
  expect apologies.record(edit meeting, [name]) fails :repeated_absence(_)
}

fn expect_two_names(name: Str, other: Str) {
  file = file_with(name)
  expect meeting_file.read("{file}member {other}: B > {name}").members() == 3
  expect Proposals.read("{name}, {other}").names == [name, other]
  expect meeting_file.read("{file}2 members: {other} > B") fails Mistake {
    problem: :unknown_proposal(_),
    ..,
  }

  var meeting = meeting_file.read(file)
  expect replay.write(meeting, "{other}, B") fails :unknown_proposal(_)
  expect apologies.record(edit meeting, [other]) fails :unknown_member(_)
}

test "a letter is the same however it's written" {
  spellings = spellings_of(each(0..alphabet.size))
  for twin in spellings { expect_one_name(spellings[0], twin) }
}

test "no two letters are the same" {
  letter = each(0..alphabet.size)
  for earlier in 0..letter {
    expect_two_names(spellings_of(letter)[0], spellings_of(earlier)[0])
  }
}

test "two names are one just when their letters are the same" (seed: u32) {
  var rng = random.new(seed)
  var letters = List.filled_by(1 + rng.below(6), _ => Int(rng.below(alphabet.size)))
  name = spelled(letters, edit rng)
  expect_one_name(name, spelled(letters, edit rng))

  at = rng.below(letters.size)
  letters[at] = (letters[at] + 1 + rng.below(alphabet.size - 1)) % alphabet.size
  expect_two_names(name, spelled(letters, edit rng))
}

test "a letter that's written as two in capitals still matches them" {
  (name, twin) = each(("Strauß", "STRAUSS"), ("Θρᾴκη", "ΘΡΆΙΚΗ"), ("ﬁle", "FILE"))
  expect_one_name(name, twin)
}

test "any other difference makes two names" {
  (name, other) = each(("José", "Jose"), ("J. Lee", "J.Lee"), ("Ａｎｎ", "Ann"), ("ᾳ", "α"))
  expect_two_names(name, other)
}

// Any character that Unicode says isn't drawn, but for those that make a whole line be refused.
fn invisible_character(edit rng: random.Rng) -> Char {
  bounds = unicode.property_ranges("Default_Ignorable_Code_Point") else panic("it's a property")
  loop {
    at = 2 * rng.below(bounds.size / 2)
    code = bounds[at] + rng.below(bounds[at + 1] - bounds[at] + 1)
    c = Char.of(u32(code)) else panic("none is a surrogate")
    if not c.is_unsafe_to_print() { return c }
  }
}

// Changes a name's case and spacing, and scatters characters in it that can't be seen.
fn disguised(name: Str, edit rng: random.Rng) -> Text {
  var text = ""
  for c in " {name} ".chars {
    match rng.below(4) {
      0 => text.push_char(unicode.upper_char(c))
      1 => text.add("{c}{invisible_character(edit rng)}")
      2 if c == ' ' => text.add(" {invisible_character(edit rng)}\u{a0}")
      else => text.push_char(c)
    }
  }

  text
}

test "a name means what a reader sees, wherever it's written" (seed: u32) {
  var rng = random.new(seed)
  name = each("Ann", "Draft 7", "Café")
  (twin, blank) = (disguised(name, edit rng), disguised(" ", edit rng))
  start = "proposals: {name}, B\nmajority: simple\nmember {name}: B > {name}\n"

  expect meeting_file.read("{start}member {twin}: B > {name}") fails Mistake {
    problem: :repeated_member(_),
    ..,
  }

  expect meeting_file.read("proposals: {name},{twin}") fails Mistake {
    problem: :repeated_proposal(_),
    ..,
  }

  expect meeting_file.read("{start}member {blank}: B > {name}") fails Mistake {
    problem: :blank_name,
    ..,
  }

  expect meeting_file.read("proposals: B,{blank}") fails Mistake { problem: :blank_name, .. }
  expect meeting_file.read("{start}2 members: {twin} > B\norder: B before {twin}")
    == meeting_file.read("{start}2 members: {name} > B\norder: B before {name}")
}

test "proposals keep their spelling, and match in any case and spacing" {
  proposals = Proposals.read(" Draft \t 7 ,C#, Café: v2")
  expect proposals.names == ["Draft 7", "C#", "Café: v2"]
  expect proposals.read_ranking("CAFE\u{301}: V2 > draft  7 > c#")[..3] == [1, 2, 0]
  expect Proposals.read("A, a") fails :repeated_proposal("a")
}

test "nobody votes twice, and the refusal quotes the second spelling" with scenarios {
  heading = "proposals: A, B, C\nmajority: simple\n"
  expect refusal_of("", input: heading + "member Ann Lee: A > B > C\nMember ann  LEE: C > B > A")
    == "line 4: 'ann LEE' already has a ranking"

  pasted = heading + "member Ann: A > B > C\nmember Ann\u{200b}: A > B > C"
  expect meeting_file.read(pasted) fails Mistake {
    line: 4,
    problem: :repeated_member("Ann\u{200b}"),
  }
}

test "an absent member's name is matched as names in the file are" {
  (name, twin) = each(
    ("Lee, Bo", " lee,   BO "),
    ("Lee, Bo", "Lee,\u{a0}Bo"),
    ("Lee, Bo", "Le\u{200b}e, Bo"),
    ("Café", "Cafe\u{301}"),
  )
  var meeting = meeting_file.read(
    "proposals: A, B\nmajority: simple\nmember Lee, Bo: A > B\nmember Café: A = B"
  )
  apologies.record(edit meeting, [twin])
  expect absent_line(meeting) == "Absent: {name}\n"
}

test "a member isn't counted again under another spelling" with scenarios {
  (name, twin) =
    each(("Yılmaz", "YILMAZ"), ("İpek", "ipek"), ("Νίκος", "ΝΙΚΟΣ"), ("O'Brien", "O’Brien"))
  rankings = "member {name}: A > B\nmember Bo: B > A\nmember {twin}: A > B\n"
  expect refusal_of("", input: "proposals: A, B\nmajority: simple\n{rankings}")
    == "line 5: '{twin}' already has a ranking"
}

test "members and proposals are found under other spellings, and printed as entered"
    with scenarios {
  file = """
    proposals: Kırmızı, Mavi
    majority: simple
    member İpek: Mavi > Kırmızı
    member Νίκος: mavi > kirmizi
    member O’Brien: MAVİ > KIRMIZI
    member José: KIRMIZI > MAVİ
    member Jose: Kırmızı > Mavi
    member Bo: Mavi > Kırmızı

    """

  arguments = `--absent ΝΙΚΟΣ --absent "o'brien" --absent ipek --replay "MAVİ, KIRMIZI"`
  expect output_of(arguments, input: file) == """
    Absent: İpek; Νίκος; O’Brien
    To displace the survivor: more than 1/2 of the votes cast

    Mavi opens.
    Kırmızı displaces Mavi, 2 to 1.
    Kırmızı wins.

    """
}

test "a Turkish dotless i isn't a keyword's i" with scenarios {
  expect refusal_of("", input: "proposals: A, B\nmajorıty: simple\nmember Ann: A > B\n")
    == "line 2: expected 'proposals:', 'majority:', 'order:', 'member NAME:' or 'N members:'"
}
