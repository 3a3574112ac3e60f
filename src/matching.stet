// Which spellings of a name are one employer. Colleagues mustn't escape the cap because one wrote
// "Acme, Inc." and another "ACME", so names are compared by a key, which is made in these steps:
//
//     The name            The Ácme-Labs S.à r.l.
//     plain_phrases       the acme | labs s.a r.l.
//     pieces_of           the | acme | labs | sa | r | l
//     without_the         acme | labs | sa | r | l
//     without_endings     acme | labs
//     joined              acmelabs
import text_search
import unicode

pub fn key_of(name: Str) -> Text {
  pieces = pieces_of(plain_phrases(name))
  joined(without_endings(without_the(pieces)))
}

// Returns what its key would be if no "The" or ending were dropped.
pub fn letters_of(name: Str) -> Text { joined(pieces_of(plain_phrases(name))) }

// ## Plain letters

// Splits a name at any punctuation but a period. Each phrase has only small letters without their
// accents, digits, periods and spaces.
fn plain_phrases(name: Str) -> List<Text> {
  unmarked = name.replace("™", " ").replace("℠", " ")  // NFKC would make letters of these.
  small = unicode.lower(unicode.nfkc(unmarked))  // `fold` only knows the case of common letters.
  var phrases = List<Text>(), phrase = ""
  for letter in text_search.fold(small).chars {
    if unicode.is_default_ignorable(letter) { continue }

    // In some scripts a mark is a vowel, but after an ASCII character it's only an accent.
    follows_ascii = phrase.is_empty() or phrase[phrase.size - 1] < 128
    if follows_ascii and unicode.mark_category(letter) is not none { continue }

    if letter == '.' or unicode.is_word_char(letter) {
      phrase.push_char(latin_twin(letter) else letter)
    } else if letter.is_space() {
      phrase.push(' ')
    } else {
      phrases.push(replace(edit phrase, ""))
    }
  }

  phrases.push(phrase)
  phrases
}

// Takes a small Cyrillic or Greek letter, and returns the Latin one that it or its capital is drawn
// like. Where those two differ, as with nu, the capital decides.
//
// Refusing a word that mixes alphabets doesn't make this needless. "АСМЕ" is all Cyrillic, so it's
// accepted, and has to match "ACME". A mixed name that was saved earlier still needs its key too.
fn latin_twin(letter: Char) -> Char? {
  match letter {
    'а' | 'α' => 'a'
    'в' | 'β' => 'b'
    'с' => 'c'
    'ԁ' => 'd'
    'е' | 'ε' => 'e'
    'н' | 'һ' | 'η' => 'h'
    'і' | 'ӏ' | 'ι' => 'i'
    'ј' | 'ϳ' => 'j'
    'к' | 'κ' => 'k'
    'м' | 'μ' => 'm'
    'ν' => 'n'
    'о' | 'ο' => 'o'
    'р' | 'ρ' => 'p'
    'ԛ' => 'q'
    'ѕ' => 's'
    'т' | 'τ' => 't'
    'ѵ' => 'v'
    'ԝ' => 'w'
    'х' | 'χ' => 'x'
    'у' | 'ү' | 'υ' => 'y'
    'ζ' => 'z'
    else => none
  }
}

// ## Pieces and words

// A piece is a word, or one of the initials that make up a word. `phrase` is the position of its
// phrase's first piece, so two have the same one if only periods and spaces part them.
data Piece { letters: Text, form: Form, phrase: Int }

type Form =
  | initial      // "s"
  | spelled_out  // "s.a."
  | unbroken     // "acme" or "co."

fn form_of(text: Str) -> Form {
  if text.size == 1 and text[0] is 'a'..='z' { return :initial }
  for letters in text.split('.') {
    if letters.size > 1 { return :unbroken }
  }

  :spelled_out
}

fn joined(pieces: [Piece]) -> Text {
  var letters = ""
  for piece in pieces { letters += piece.letters }
  letters
}

// Single letters in a row make one word, so "U.S.A." doesn't end in "S.A."
fn are_one_word(one: Piece, next: Piece) -> Bool { one.form is :initial and next.form is :initial }

fn pieces_of(phrases: [Text]) -> List<Piece> {
  var pieces = List<Piece>()
  for words in phrases {
    var phrase = pieces.size
    for dotted in words.words() {
      for text in split_at_periods(dotted) {
        // After the first word, "and" only ends a phrase, as "&" does.
        if text == "and" and not pieces.is_empty() {
          phrase = pieces.size
        } else {
          letters: Text = if text.has('.') { text.replace(".", "") } else { text }
          pieces.push(Piece { letters, form: form_of(text), phrase })
        }
      }
    }
  }

  pieces
}

// "Co.Ltd." is two pieces. But an ending stays whole, or the one in "S.A.P. S.A." would run into
// the initials before it.
fn split_at_periods(dotted: Str) -> List<Str> {
  if not dotted.has('.') or company_endings.has(dotted.replace(".", "")) { return [dotted] }
  var texts = dotted.split('.').list()
  texts.retain(text => not text.is_empty())
  texts
}

// ## What's dropped

const company_endings: List<Text> = [
  "ab", "ag", "aps", "as", "asa", "bv", "co", "company", "corp", "corporation", "ev", "ggmbh",
  "gmbh", "inc", "incorporated", "kg", "kgaa", "kk", "limited", "llc", "llp", "lp", "ltd", "ltda",
  "nv", "oy", "oyj", "pbc", "plc", "private", "pte", "pty", "pvt", "sa", "sarl", "sas", "se", "sl",
  "spa", "srl",
]

const longest_ending = company_endings.map(ending => ending.size).max() else 0

// This and `without_endings` always leave a word, so "The" and "Inc" are names.
fn without_the(pieces: [Piece]) -> [Piece] {
  for i in 1..pieces.size {
    if are_one_word(pieces[i - 1], pieces[i]) { continue }
    return if joined(pieces[..i]) == "the" { pieces[i..] } else { pieces }
  }

  pieces
}

fn without_endings(pieces: [Piece]) -> [Piece] {
  var kept = pieces
  while start_of_ending(kept) is some(start) { kept = kept[..start] }
  kept
}

// An ending is the last word, or else the last few if they're spelled out together, as "S.à" and
// "r.l." are. This finds the longest.
fn start_of_ending(pieces: [Piece]) -> Int? {
  var start: Int? = none, letters = ""
  for i in reverse 1..pieces.size {
    letters = pieces[i].letters + letters
    if letters.size > longest_ending { break }
    if are_one_word(pieces[i - 1], pieces[i]) { continue }
    if company_endings.has(letters) { start = i }
    if not are_spelled_out_together(pieces[i - 1], pieces[i]) { break }
  }

  start
}

// Both are written letter by letter, with only periods and spaces between them.
fn are_spelled_out_together(one: Piece, next: Piece) -> Bool {
  one.phrase == next.phrase and one.form is not :unbroken and next.form is not :unbroken
}
