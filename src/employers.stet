// What a member declares, and when two declarations name the same employer.
import text_search
import unicode

pub type EmployerName = Text
  where not it.is_blank() and it.char_count() <= 100, "Enter a name of up to 100 characters."

// Employers are compared by `key`. It's saved with the name, so that a later change to how keys are
// made can't regroup the voters on an earlier proposal.
pub data Employer { name: Text, key: Text }

// A declaration may be older than the way that keys are made, here or in Stet's Unicode tables. Its
// saved key would then part its member from a colleague who declares the very same name today.
pub fn Employer.with_fresh_key(self) -> Employer { Employer { name: @name, key: key_of(@name) } }

// `employer` is none for someone who has declared that they have none.
pub data Declaration { employer: Employer?, at: Moment }

// Returns none if the name has no letter or digit in it.
pub fn named(typed: Str) -> Employer? {
  claim (result is none) == key_of(unicode.trim(typed)).is_empty()
  claim if result is some(made) {
    made.name == unicode.trim(typed) and made.key == key_of(made.name)
  }

  name = unicode.trim(typed)
  key = key_of(name)
  if key.is_empty() { none } else { Employer { name, key } }
}

const company_endings: List<Text> = [
  "ab", "ag", "bv", "co", "company", "corp", "corporation", "gmbh", "inc", "incorporated",
  "limited", "llc", "llp", "ltd", "pbc", "plc", "pty", "sa", "sas",
]

// Colleagues mustn't escape the cap because one wrote "Acme, Inc." and another "ACME".
pub fn key_of(name: Str) -> Text {
  var words = words_of(name)
  if words.size > 1 and words[0] == "the" { _ = words.remove(0) }
  while words.size > 1 and company_endings.has(words[words.size - 1]) { _ = words.pop() }
  words.join("")
}

// Any space or punctuation ends a word, so "Co.Ltd." is two. Single letters in a row are initials,
// and make one word, so "U.S.A." doesn't end in "S.A."
fn words_of(name: Str) -> List<Text> {
  var words = List<Text>(), follows_initial = false
  for part in parts_of(name) {
    is_initial = part.size == 1 and part[0] is 'a'..='z'
    if is_initial and follows_initial { words[words.size - 1] += part } else { words.push(part) }
    follows_initial = is_initial
  }

  words
}

// An ending that's written with periods stays whole, or the one in "S.A.P. S.A." would run into the
// initials before it.
fn parts_of(name: Str) -> List<Text> {
  var parts = List<Text>()
  for dotted in plain(name).words() {
    whole = dotted.replace(".", "")
    spaced = if company_endings.has(whole) { whole } else { dotted.replace(".", " ") }
    for part in spaced.words() { parts.push(part) }
  }

  parts
}

// Leaves only small letters without their accents, digits, periods and spaces.
fn plain(name: Str) -> Text {
  unmarked = name.replace("™", " ")  // NFKC would make letters of it.
  var kept = ""
  for letter in text_search.fold(unicode.nfkc(unmarked)).chars {
    if unicode.is_default_ignorable(letter) { continue }
    if letter == '.' or unicode.is_word_char(letter) {
      kept.push_char(letter)
    } else {
      kept.push(' ')
    }
  }

  kept
}
