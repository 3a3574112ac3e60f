// Which spellings of a name are one employer.
import text_search
import unicode

const company_endings: List<Text> = [
  "ab", "ag", "aps", "as", "asa", "bv", "co", "company", "corp", "corporation", "ev", "ggmbh",
  "gmbh", "inc", "incorporated", "kg", "kgaa", "kk", "limited", "llc", "llp", "lp", "ltd", "ltda",
  "nv", "oy", "oyj", "pbc", "plc", "private", "pte", "pty", "pvt", "sa", "sarl", "sas", "se", "sl",
  "spa", "srl",
]

// Colleagues mustn't escape the cap because one wrote "Acme, Inc." and another "ACME".
pub fn key_of(name: Str) -> Text {
  var words = words_of(name)
  if words.size > 1 and words[0].letters == "the" { _ = words.remove(0) }
  while start_of_ending(words) is some(start) { words.truncate(start) }
  joined(words)
}

// Returns what its key would be if no "The" or ending were dropped.
pub fn letters_of(name: Str) -> Text { joined(words_of(name)) }

// A word `spells_on` if both it and the one before are written letter by letter, with only periods
// and spaces between them.
data NameWord { letters: Text, spells_on: Bool }

fn joined(words: [NameWord]) -> Text { words.map(word => word.letters).join("") }

// An ending that's spelled out may be read as several words, as "S.à r.l." is, since "S.à" is an
// ending by itself. So this finds the longest that leaves a word before it.
fn start_of_ending(words: [NameWord]) -> Int? {
  var start: Int? = none, letters = ""
  for i in reverse 1..words.size {
    letters = words[i].letters + letters
    if company_endings.has(letters) { start = i }
    if not words[i].spells_on { break }
  }

  start
}

// Any space or punctuation ends a word, so "Co.Ltd." is two. Single letters in a row are initials,
// and make one word, so "U.S.A." doesn't end in "S.A."
fn words_of(name: Str) -> List<NameWord> {
  var words = List<NameWord>(), follows_initial = false
  for phrase in plain(name).split(',') {
    var follows_spelled = false
    for part in parts_of(phrase) {
      is_spelled = part.split('.').list().all(piece => piece.size <= 1)
      spells_on = is_spelled and follows_spelled
      follows_spelled = is_spelled
      if part == "and" and not words.is_empty() { continue }  // So that it matches "&".

      is_initial = part.size == 1 and part[0] is 'a'..='z'
      if is_initial and follows_initial {
        words[words.size - 1].letters += part
      } else {
        words.push(NameWord { letters: part.replace(".", ""), spells_on })
      }

      follows_initial = is_initial
    }
  }

  words
}

// An ending that's written with periods stays whole, or the one in "S.A.P. S.A." would run into the
// initials before it.
fn parts_of(phrase: Str) -> List<Text> {
  var parts = List<Text>()
  for dotted in phrase.words() {
    is_ending = company_endings.has(dotted.replace(".", ""))
    spaced: Text = if is_ending { dotted } else { dotted.replace(".", " ") }
    for part in spaced.words() { parts.push(part) }
  }

  parts
}

// Leaves only small letters without their accents, digits, periods and spaces, with a comma for any
// other punctuation.
fn plain(name: Str) -> Text {
  unmarked = name.replace("™", " ").replace("℠", " ")  // NFKC would make letters of these.
  small = unicode.lower(unicode.nfkc(unmarked))  // `fold` only knows the case of common letters.
  var kept = ""
  for letter in text_search.fold(small).chars {
    if unicode.is_default_ignorable(letter) { continue }

    // In some scripts a mark is a vowel, but after an ASCII character it's only an accent.
    follows_ascii = kept.is_empty() or kept[kept.size - 1] < 128
    if follows_ascii and unicode.mark_category(letter) is not none { continue }

    if letter == '.' or unicode.is_word_char(letter) {
      kept.push_char(latin_twin(letter) else letter)
    } else {
      kept.push(if letter.is_space() { ' ' } else { ',' })
    }
  }

  kept
}

// Takes a small Cyrillic or Greek letter, and returns the Latin one that it or its capital is drawn
// like. Where those two differ, as with nu, the capital decides.
fn latin_twin(letter: Char) -> Char? {
  match letter {
    'а' | 'α' => 'a'
    'в' | 'β' => 'b'
    'с' => 'c'
    'ԁ' => 'd'
    'е' | 'ε' => 'e'
    'н' | 'һ' | 'η' => 'h'
    'і' | 'ӏ' | 'ι' => 'i'
    'ј' | 'ϳ' => 'j'
    'к' | 'κ' => 'k'
    'м' | 'μ' => 'm'
    'ν' => 'n'
    'о' | 'ο' => 'o'
    'р' | 'ρ' => 'p'
    'ԛ' => 'q'
    'ѕ' => 's'
    'т' | 'τ' => 't'
    'ѵ' => 'v'
    'ԝ' => 'w'
    'х' | 'χ' => 'x'
    'у' | 'ү' | 'υ' => 'y'
    'ζ' => 'z'
    else => none
  }
}
