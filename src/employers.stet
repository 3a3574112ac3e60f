// What a member declares, and when two declarations name the same employer.
import text_search
import unicode

pub type EmployerName = Text
  where not it.is_blank() and it.char_count() <= 100, "Enter a name of up to 100 characters."

// Employers are compared by `key`. It's saved with the name, so that a later change to how keys are
// made can't regroup the voters on an earlier proposal.
pub data Employer { name: Text, key: Text }

// `employer` is none for someone who has declared that they have none.
pub data Declaration { employer: Employer?, at: Moment }

// Returns none if the name has no letter or digit in it.
pub fn named(name: Str) -> Employer? {
  key = key_of(name)
  if key.is_empty() { none } else { Employer { name: unicode.trim(name), key } }
}

const company_endings: List<Text> = [
  "ab", "ag", "bv", "co", "company", "corp", "corporation", "gmbh", "inc", "incorporated",
  "limited", "llc", "llp", "ltd", "pbc", "plc", "pty", "sa", "sas",
]

// Colleagues mustn't escape the cap because one wrote "Acme, Inc." and another "ACME".
fn key_of(name: Str) -> Text {
  var words = words_of(name)
  if words.size > 1 and words[0] == "the" { _ = words.remove(0) }
  while words.size > 1 and company_endings.has(words[words.size - 1]) { _ = words.pop() }
  words.join("")
}

// A period doesn't end a word, so "S.A." is one. Nor does a character that can't be seen.
fn words_of(name: Str) -> List<Text> {
  var plain = ""
  for letter in text_search.fold(unicode.nfkc(name)).chars {
    if letter == '.' or unicode.is_default_ignorable(letter) { continue }
    if letter != '_' and unicode.is_word_char(letter) {
      plain.push_char(letter)
    } else {
      plain.push(' ')
    }
  }

  plain.words().list().map(word => Text(word))
}
