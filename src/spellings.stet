// When two spellings are one name. README.md lists the differences that don't count.
//
// Compare the names of members and proposals by `key_of`, and by nothing else.
import unicode
import ./problem { Problem }

// Leaves one space between words, and none at the ends.
pub fn tidy(text: Str) -> Text { unicode.words(text).join(" ") }

// Two texts fold to the same if they differ only in case, spacing or characters that aren't drawn.
fn folded(text: Str) -> Text {
  var visible = ""
  for c in text.chars {
    if not unicode.is_default_ignorable(c) { visible.push_char(c) }
  }

  unicode.name_key(tidy(visible))
}

const dot_above = '\u{307}'

// Whether a name is the same without this mark on this letter. İ folds to an i with a dot above.
fn is_optional_mark(letter: Char, mark: Char) -> Bool {
  if mark is not '\u{300}'..='\u{36f}' { return false }
  if letter == 'i' { return mark == dot_above }
  unicode.is_letter(letter) and unicode.script(letter) == :greek
}

// Whether NFD puts this between a letter and the accents above it, as it does a dot below.
fn comes_before_accents(c: Char) -> Bool {
  unicode.category(c) == :nonspacing_mark and unicode.nfd("{dot_above}{c}").ends_with("{dot_above}")
}

// Two names are one if they have the same key. Beyond folding, it has one i for Turkish's dotted
// and dotless, one apostrophe, and no accents on Greek letters.
pub fn key_of(name: Str) -> Text {
  plain = folded(name)
  if plain.is_ascii() { return plain }

  var key = "", letter = ' '
  for c in unicode.nfd(plain).chars {
    if is_optional_mark(letter, c) { continue }
    kept = match c {
      'ı' => 'i'
      '‘' | '’' => '\''
      else => c
    }

    key.push_char(kept)
    if not comes_before_accents(kept) { letter = kept }
  }

  key
}

// The name as it will be printed.
pub fn read_name(text: Str) -> Text {
  if folded(text).is_empty() { fail Problem.blank_name }
  tidy(text)
}

// Whether a word is this keyword, which is given in lower case. It forgives less than a name's key
// does, so a Turkish ı or İ isn't a keyword's i.
pub fn is_keyword(word: Str, keyword: Str) -> Bool { folded(word) == keyword }
