// What a member declares, and when two declarations name the same employer.
import text_search
import unicode
import ../share/terms { OrganizationName }

pub type EmployerName = OrganizationName

// Employers are compared by `key`. It's saved with the name, so that a later change to how keys are
// made can't regroup the voters on an earlier proposal.
pub data Employer { name: Text, key: Text }

// A declaration may be older than the way that keys are made, here or in Stet's Unicode tables. Its
// saved key would then part its member from a colleague who declares the very same name today.
pub fn Employer.with_fresh_key(self) -> Employer { Employer { name: @name, key: key_of(@name) } }

// Keeps the first spelling of each name.
pub fn distinct(declared: [Employer]) -> List<Employer> {
  claim result.first() == declared.first()
  claim every kept in result { declared.has(kept) }
  claim every one in declared { result.count(kept => kept.key == one.key) == 1 }

  var found = List<Employer>()
  for employer in declared {
    if not found.any(kept => kept.key == employer.key) { found.push(employer) }
  }

  found
}

// `employer` is none for someone who has declared that they have none.
pub data Declaration { employer: Employer?, at: Moment }

const reordering =
  "That name has hidden characters that can reorder it. Type it instead of pasting it."

const use_the_button =
  "If nobody employs you, press “I have no employer”. Otherwise, give its full name."

const no_organization = "That isn't an organization. Give its full name, or no payee."

const one_name = "Enter one name alone, with no line break and no space next to a slash."

const one_alphabet = "A word in that name mixes Latin, Greek or Cyrillic letters, which can look alike. Type each word in one alphabet."

// What's wrong with a name, as it's put to someone who declares it, names it as a payee or links
// it.
pub table Objection | to_declarer: Str              | to_proposer: Str                 | to_linker: Str {
  no_letters        | "Enter your employer's name." | "Enter the organization's name." | "Enter an employer's name."
  reordered         | reordering                    | reordering                       | reordering
  non_employer      | use_the_button                | no_organization                  | "That isn't an employer. Give its full name."
  several_names     | one_name                      | one_name                         | one_name
  mixed_word        | one_alphabet                  | one_alphabet                     | one_alphabet
}

// Returns why a name can't be an employer's or a payee's, or none if it can.
pub fn objection(typed: Str) -> Objection? {
  if key_of(unicode.trim(typed)).is_empty() { return :no_letters }

  // Visitors would read another name than the one that the key is made from.
  for letter in typed.chars {
    if sets_direction(letter) { return :reordered }
  }

  // Unrelated members who gave the same answer would share a cap. This is only refused, and isn't
  // taken to mean that they have no employer, since it could be short for a real one.
  if non_employers.has(joined(words_of(typed))) { return :non_employer }

  // A linked group is headed by its names with slashes between, which would be a new employer.
  if lists_several(unicode.trim(typed)) { return :several_names }

  // No list of look-alikes is complete, and a letter that `latin_twin` misses would make a new key.
  words = unicode.split_where(
    typed,
    letter => not (unicode.is_word_char(letter) or takes_no_room(letter)),
  )
  if words.any(mixes_alphabets) { return :mixed_word }
  none
}

const non_employers: List<Text> = [
  "freelance", "freelancer", "ihavenoemployer", "independent", "independentconsultant",
  "independentcontractor", "independentresearcher", "individual", "myself", "na", "noaffiliation",
  "nobody", "noemployer", "none", "notapplicable", "notemployed", "retired", "self", "selfemployed",
  "student", "unaffiliated", "unemployed", "volunteer", "yettodeclare",
]

fn sets_direction(letter: Char) -> Bool {
  letter is '\u{61c}' | '\u{200e}' | '\u{200f}' | '\u{202a}'..='\u{202e}' | '\u{2066}'..='\u{2069}'
}

fn lists_several(name: Str) -> Bool {
  var follows_space = false, follows_slash = false
  for letter in name.chars {
    if letter is '\n'..='\r' | '\u{85}' | '\u{2028}' | '\u{2029}' { return true }
    if takes_no_room(letter) { continue }

    is_slash = letter is '/' | '\u{2044}' | '\u{2215}' | '\u{ff0f}'
    if (is_slash and follows_space) or (letter.is_space() and follows_slash) { return true }
    (follows_space, follows_slash) = (letter.is_space(), is_slash)
  }

  false
}

fn mixes_alphabets(word: Str) -> Bool {
  var scripts = List<unicode.Script>()

  // A letter in a style of its own, such as a bold one, only has an alphabet after NFKC.
  for letter in "{word}{unicode.nfkc(word)}".chars {
    if not takes_no_room(letter) { scripts.push(unicode.script(letter)) }
  }

  [unicode.Script.latin, :greek, :cyrillic].count(alphabet => scripts.has(alphabet)) > 1
}

// A reader sees no gap where there's a hidden character, or a mark on the character before.
fn takes_no_room(letter: Char) -> Bool {
  unicode.is_default_ignorable(letter)
    or unicode.mark_category(letter) is not none
    or (unicode.category(letter) is :control | :format and not letter.is_space())
}

pub fn named(typed: Str) -> Employer? {
  claim (result is none) == (objection(typed) is not none)
  claim if result is some(made) {
    made.name == unicode.trim(typed) and made.key == key_of(made.name) and not made.key.is_empty()
  }

  if objection(typed) is not none { return none }
  name = unicode.trim(typed)
  Employer { name, key: key_of(name) }
}

const company_endings: List<Text> = [
  "ab", "ag", "aps", "as", "asa", "bv", "co", "company", "corp", "corporation", "ev", "ggmbh",
  "gmbh", "inc", "incorporated", "kg", "kgaa", "kk", "limited", "llc", "llp", "lp", "ltd", "ltda",
  "nv", "oy", "oyj", "pbc", "plc", "private", "pte", "pty", "pvt", "sa", "sarl", "sas", "se", "sl",
  "spa", "srl",
]

// Colleagues mustn't escape the cap because one wrote "Acme, Inc." and another "ACME".
pub fn key_of(name: Str) -> Text {
  var words = words_of(name)
  if words.size > 1 and words[0].letters == "the" { _ = words.remove(0) }
  while start_of_ending(words) is some(start) { words.truncate(start) }
  joined(words)
}

// A word `spells_on` if both it and the one before are written letter by letter, with only periods
// and spaces between them.
data NameWord { letters: Text, spells_on: Bool }

fn joined(words: [NameWord]) -> Text { words.map(word => word.letters).join("") }

// An ending that's spelled out may be read as several words, as "S.à r.l." is, since "S.à" is an
// ending by itself. So this finds the longest that leaves a word before it.
fn start_of_ending(words: [NameWord]) -> Int? {
  var start: Int? = none, letters = ""
  for i in reverse 1..words.size {
    letters = words[i].letters + letters
    if company_endings.has(letters) { start = i }
    if not words[i].spells_on { break }
  }

  start
}

// Any space or punctuation ends a word, so "Co.Ltd." is two. Single letters in a row are initials,
// and make one word, so "U.S.A." doesn't end in "S.A."
fn words_of(name: Str) -> List<NameWord> {
  var words = List<NameWord>(), follows_initial = false
  for phrase in plain(name).split(',') {
    var follows_spelled = false
    for part in parts_of(phrase) {
      is_spelled = part.split('.').list().all(piece => piece.size <= 1)
      spells_on = is_spelled and follows_spelled
      follows_spelled = is_spelled
      if part == "and" and not words.is_empty() { continue }  // So that it matches "&".

      is_initial = part.size == 1 and part[0] is 'a'..='z'
      if is_initial and follows_initial {
        words[words.size - 1].letters += part
      } else {
        words.push(NameWord { letters: part.replace(".", ""), spells_on })
      }

      follows_initial = is_initial
    }
  }

  words
}

// An ending that's written with periods stays whole, or the one in "S.A.P. S.A." would run into the
// initials before it.
fn parts_of(phrase: Str) -> List<Text> {
  var parts = List<Text>()
  for dotted in phrase.words() {
    is_ending = company_endings.has(dotted.replace(".", ""))
    spaced: Text = if is_ending { dotted } else { dotted.replace(".", " ") }
    for part in spaced.words() { parts.push(part) }
  }

  parts
}

// Leaves only small letters without their accents, digits, periods and spaces, with a comma for any
// other punctuation.
fn plain(name: Str) -> Text {
  unmarked = name.replace("™", " ").replace("℠", " ")  // NFKC would make letters of these.
  small = unicode.lower(unicode.nfkc(unmarked))  // `fold` only knows the case of common letters.
  var kept = ""
  for letter in text_search.fold(small).chars {
    if unicode.is_default_ignorable(letter) { continue }

    // In some scripts a mark is a vowel, but after an ASCII character it's only an accent.
    follows_ascii = kept.is_empty() or kept[kept.size - 1] < 128
    if follows_ascii and unicode.mark_category(letter) is not none { continue }

    if letter == '.' or unicode.is_word_char(letter) {
      kept.push_char(latin_twin(letter) else letter)
    } else {
      kept.push(if letter.is_space() { ' ' } else { ',' })
    }
  }

  kept
}

// Takes a small Cyrillic or Greek letter, and returns the Latin one that it or its capital is drawn
// like. Where those two differ, as with nu, the capital decides.
fn latin_twin(letter: Char) -> Char? {
  match letter {
    'а' | 'α' => 'a'
    'в' | 'β' => 'b'
    'с' => 'c'
    'ԁ' => 'd'
    'е' | 'ε' => 'e'
    'н' | 'һ' | 'η' => 'h'
    'і' | 'ӏ' | 'ι' => 'i'
    'ј' | 'ϳ' => 'j'
    'к' | 'κ' => 'k'
    'м' | 'μ' => 'm'
    'ν' => 'n'
    'о' | 'ο' => 'o'
    'р' | 'ρ' => 'p'
    'ԛ' => 'q'
    'ѕ' => 's'
    'т' | 'τ' => 't'
    'ѵ' => 'v'
    'ԝ' => 'w'
    'х' | 'χ' => 'x'
    'у' | 'ү' | 'υ' => 'y'
    'ζ' => 'z'
    else => none
  }
}
