// Why a name can't be an employer's or a payee's, and what the person who typed it is told.
import unicode
import ./matching { key_of, letters_of }

const reordering =
  "That name has hidden characters that can reorder it. Type it instead of pasting it."

const use_the_button =
  "If nobody employs you, press “I have no employer”. Otherwise, give its full name."

const no_organization = "That isn't an organization. Give its full name, or no payee."

const one_name = "Enter one name alone, with no line break and no space next to a slash."

const one_alphabet = "A word in that name mixes Latin, Greek or Cyrillic letters, which can look alike. Type each word in one alphabet."

// What's wrong with a name, as it's put to someone who declares it, names it as a payee or links
// it.
pub table Objection | to_declarer: Str              | to_proposer: Str                 | to_linker: Str {
  no_letters        | "Enter your employer's name." | "Enter the organization's name." | "Enter an employer's name."
  reordered         | reordering                    | reordering                       | reordering
  non_employer      | use_the_button                | no_organization                  | "That isn't an employer. Give its full name."
  several_names     | one_name                      | one_name                         | one_name
  mixed_word        | one_alphabet                  | one_alphabet                     | one_alphabet
}

// Returns none if the name is acceptable. One that has several faults gets the first.
pub fn against(typed: Str) -> Objection? {
  if key_of(unicode.trim(typed)).is_empty() { return :no_letters }

  // Visitors would read another name than the one that the key is made from.
  for letter in typed.chars {
    if sets_direction(letter) { return :reordered }
  }

  // Unrelated members who gave the same answer would share a cap. This is only refused, and isn't
  // taken to mean that they have no employer, since it could be short for a real one.
  if non_employers.has(letters_of(typed)) { return :non_employer }

  // A linked group is headed by its names with slashes between, which would be a new employer.
  if lists_several(unicode.trim(typed)) { return :several_names }

  // No list of look-alikes is complete, and a letter that src/matching.stet misses would make a new
  // key.
  words = unicode.split_where(
    typed,
    letter => not (unicode.is_word_char(letter) or takes_no_room(letter)),
  )
  if words.any(mixes_alphabets) { return :mixed_word }
  none
}

const non_employers: List<Text> = [
  "freelance", "freelancer", "ihavenoemployer", "independent", "independentconsultant",
  "independentcontractor", "independentresearcher", "individual", "myself", "na", "noaffiliation",
  "nobody", "noemployer", "none", "notapplicable", "notemployed", "retired", "self", "selfemployed",
  "student", "unaffiliated", "unemployed", "volunteer", "yettodeclare",
]

fn sets_direction(letter: Char) -> Bool {
  letter is '\u{61c}' | '\u{200e}' | '\u{200f}' | '\u{202a}'..='\u{202e}' | '\u{2066}'..='\u{2069}'
}

fn lists_several(name: Str) -> Bool {
  var follows_space = false, follows_slash = false
  for letter in name.chars {
    if letter is '\n'..='\r' | '\u{85}' | '\u{2028}' | '\u{2029}' { return true }
    if takes_no_room(letter) { continue }

    is_slash = letter is '/' | '\u{2044}' | '\u{2215}' | '\u{ff0f}'
    if (is_slash and follows_space) or (letter.is_space() and follows_slash) { return true }
    (follows_space, follows_slash) = (letter.is_space(), is_slash)
  }

  false
}

fn mixes_alphabets(word: Str) -> Bool {
  var scripts = List<unicode.Script>()

  // A letter in a style of its own, such as a bold one, only has an alphabet after NFKC.
  for letter in "{word}{unicode.nfkc(word)}".chars {
    if not takes_no_room(letter) { scripts.push(unicode.script(letter)) }
  }

  [unicode.Script.latin, :greek, :cyrillic].count(alphabet => scripts.has(alphabet)) > 1
}

// A reader sees no gap where there's a hidden character, or a mark on the character before.
fn takes_no_room(letter: Char) -> Bool {
  unicode.is_default_ignorable(letter)
    or unicode.mark_category(letter) is not none
    or (unicode.category(letter) is :control | :format and not letter.is_space())
}
